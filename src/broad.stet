// The bumps that only show from further away than the rows right beside them.
part of bumps

// Between close rows, rounding can explain even a sharp turn. So a corner is also looked for among
// rows that are this far apart.
const corner_reach = 3 * ticks_per_inch

// Lifts the points in each dent to the straightedge, so that its rim isn't taken for a curve.
fn with_dents_filled(points: [Point], found: [Bump]) -> List<Point> {
  claim result.size == points.size
  claim every at in 0..points.size { result[at].source == points[at].source }

  var filled = copy points
  for dent in found.filter(bump => bump.kind == :reversal) {
    rim = points[dent.span.first].at
    direction = (points[dent.span.last].at - rim).normalize_or_zero()
    for at in dent.span.first + 1..dent.span.last {
      filled[at].at = rim + direction.scale((points[at].at - rim).dot(direction))
    }
  }

  filled
}

// For part of a curve that runs from tail to nose.
pub fn has_close_rows(points: [Point]) -> Bool {
  any at in 1..points.size { points[at].source.x - points[at - 1].source.x < corner_reach }
}

// For a curve that runs from tail to nose. It judges each point just as `kinks` would if the rows
// that are closer than `corner_reach` weren't there.
fn broad_kinks(points: [Point], stretch: Span, tolerance: Length) -> List<Bump> {
  claim every bump in result { stretch.holds(bump.span) }

  var candidates = List<Bump>()
  for at in stretch.first + 2..stretch.last - 1 {
    span = Span { first: step_back(points, stretch, at), last: step_on(points, stretch, at) }
    if span.first == stretch.first or span.last == stretch.last { continue }

    before = Bend(points[step_back(points, stretch, span.first)], points[span.first], points[at])
    middle = Bend(points[span.first], points[at], points[span.last])
    after = Bend(points[at], points[span.last], points[step_on(points, stretch, span.last)])
    size = kink_size(before, middle, after, tolerance) else continue

    // The rows around a corner look like kinks too. It's the one that stands out furthest.
    furthest = points[span.first + 1..span.last].find_max_by(row => row.at.cross(middle.heading()))
    worst = span.first + 1 + (furthest else panic("the span has a point in it"))
    candidates.push(Bump { kind: :kink, span, worst, size, tolerance })
  }

  worst_of_each(candidates)
}

// The nearest row that's at least `corner_reach` toward the tail, or else the end of the stretch.
fn step_back(points: [Point], stretch: Span, at: Size) -> Size {
  limit = points[at].source.x - corner_reach
  stretch.first + points[stretch.first + 1..at].partition_point(point => point.source.x <= limit)
}

// The same, toward the nose.
fn step_on(points: [Point], stretch: Span, at: Size) -> Size {
  limit = points[at].source.x + corner_reach
  at + 1 + points[at + 1..stretch.last].partition_point(point => point.source.x < limit)
}

// Where a curve eases into a straight run, it hardly bends at the run's ends. So this looks beyond
// them. It goes by inches and not by rows, since a run may be measured more closely than its sides.
fn eased_flat_spots(points: [Point], stretch: Span, tolerance: Length) -> List<Bump> {
  claim every bump in result { stretch.holds(bump.span) }

  track = Track(points[stretch.first..=stretch.last])
  var candidates = List<Bump>(), steps = 2
  while steps < track.points.size {
    for first in 1..track.points.size - 1 - steps by 1 + steps / 16 {
      run = Span { first, last: first + steps }
      size = track.missing_curve(run, tolerance) else continue
      span = Span { first: stretch.first + run.first, last: stretch.first + run.last }
      worst = stretch.first + track.halfway(run)
      candidates.push(Bump { kind: :flat_spot, span, worst, size, tolerance })
    }

    steps += 1 + steps / 8
  }

  worst_of_each(candidates)
}

// Some points, and how many inches along the curve each one is.
type Track { points: [Point], distances: List<F64> }

fn Track.new(points: [Point]) -> Track {
  var distances: List<F64> = [0.0]
  for at in 1..points.size {
    distances.push(distances[at - 1] + (points[at].at - points[at - 1].at).length())
  }

  Track { points, distances }
}

// The span between two points, whichever comes first.
fn between(a: Size, b: Size) -> Span { Span { first: min(a, b), last: max(a, b) } }

// It's the earlier point on a tie.
fn Track.nearest(self, among: Span, distance: F64) -> Size {
  next = among.first + @distances[among.first..among.last].partition_point(each => each < distance)
  if next == among.first { return next }
  midway = (@distances[next - 1] + @distances[next]) / 2.0
  if exceeds(distance - midway, 0) { next } else { next - 1 }
}

fn Track.halfway(self, span: Span) -> Size {
  inside = Span { first: span.first + 1, last: span.last - 1 }
  @nearest(inside, (@distances[span.first] + @distances[span.last]) / 2.0)
}

fn Track.bend(self, span: Span, at: Size) -> Bend {
  Bend(@points[span.first], @points[at], @points[span.last])
}

// If the run is a flat spot, how much further its middle would stand out if it bent as the gentler
// of the curves beyond it does.
fn Track.missing_curve(self, run: Span, tolerance: Length) -> F64? {
  middle = @bend(run, @halfway(run))
  if exceeds(middle.bulge.abs(), tolerance) { return none }
  before = try @curvature_beyond(run, middle, -1, tolerance)
  after = try @curvature_beyond(run, middle, 1, tolerance)
  if not is_straight(@points, run, tolerance) { return none }
  middle.bulge_for(min(before, after)) - middle.bulge
}

// The curvature at one end of the run, or else over the run's own length beyond that end, if it's
// too sharp for a fair curve. `outward` is -1 for the first end and 1 for the last.
fn Track.curvature_beyond(self, run: Span, middle: Bend, outward: Int, tolerance: Length) -> F64? {
  (end, limit) = if outward < 0 { (run.first, 0) } else { (run.last, @points.size - 1) }
  start = @distances[end]
  length = F64(outward) * (@distances[run.last] - @distances[run.first])

  outside = @nearest(between(end + outward, limit), start + length / 2.0)
  across = @bend(between(@halfway(run), outside), end)
  if is_surely_sharper(across, middle, tolerance) { return across.curvature() }
  if end + outward == limit { return none }

  further = between(end + 2 * outward, limit)
  near_span = between(end, @nearest(further, start + length))
  near = @bend(near_span, @halfway(near_span))
  if is_surely_sharper(near, middle, tolerance) { return near.curvature() }

  // Twice the length leaves less to rounding. But most rockers are sharper somewhere further on, so
  // it only confirms what the nearer rows show, and only beside a run that's dead straight.
  if near.curvature() <= fair_ratio * middle.sharpest(tolerance) { return none }
  if exceeds(2.0 * middle.bulge, tolerance) { return none }
  far_span = between(end, @nearest(further, start + 2.0 * length))
  far = @bend(far_span, @halfway(far_span))
  if is_surely_sharper(far, middle, tolerance) { near.curvature() } else { none }
}
