// A flat spot is a run that's straight, or nearly, between two curves. It's abrupt if they bend
// right at its ends, and eased if they only do further on.
part of bumps

// A point is a flat spot, even if it isn't quite straight, if both of its neighbors turn this many
// times as sharply. The middle of a longboard that's measured in five places can come close to 5.
const flat_ratio = 6.0

// Tries straightedges of many lengths at every point, and keeps the worst of those that overlap.
fn flat_spots(points: [Point], stretch: Span, tolerance: Length) -> List<Bump> {
  claim every bump in result { stretch.holds(bump.span) }

  var candidates = List<Bump>()
  for first in stretch.first + 1..stretch.last {
    var last = first + 2
    while last < stretch.last {
      if flat_spot(points, stretch, Span { first, last }, tolerance) is some(bump) {
        candidates.push(bump)
      }

      last += 1 + (last - first) / 8
    }
  }

  worst_of_each(candidates)
}

// A straight run is only a fault between two curves. Its size is how much further the middle would
// stand out if it bent as the gentler of them does.
fn flat_spot(points: [Point], stretch: Span, span: Span, tolerance: Length) -> Bump? {
  claim if result is some(bump) { bump.span == span }

  // A section's bottom or deck may be level across the stringer.
  if points[span.first].at.x <= 0.0 or points[span.last].at.x <= 0.0 { return none }

  stride = (span.last - span.first) / 2
  worst = span.first + stride
  middle = Bend(points[span.first], points[worst], points[span.last])
  before = bend_at(points, stretch, span.first, stride)
  if not is_surely_sharper(before, middle, tolerance) { return none }
  after = bend_at(points, stretch, span.last, stride)
  if not is_surely_sharper(after, middle, tolerance) { return none }

  due = middle.bulge_for(min(before.curvature(), after.curvature()))
  is_slack_point = span.last - span.first == 2 and middle.bulge * flat_ratio < due
  if not is_slack_point and not is_straight(points, span, tolerance) { return none }
  Bump { kind: :flat_spot, span, worst, size: due - middle.bulge, tolerance }
}

// Whether, even allowing for rounding, the side bends too sharply for the run to be fair, and the
// run is missing more than the tolerance of its curve.
fn is_surely_sharper(side: Bend, run: Bend, tolerance: Length) -> Bool {
  // Among close rows this settles nearly every case, and much sooner than the rest would.
  if side.bulge < lengths.to_inches(tolerance) { return false }

  least_due = run.bulge_for(side.gentlest(tolerance))
  least_due > 0.0
    and exceeds(least_due - run.bulge, tolerance)
    and not could_be_fair(side, run, tolerance)
}

fn is_straight(points: [Point], span: Span, tolerance: Length) -> Bool {
  points[span.first + 1..span.last].all(
    point => not exceeds(offset(points, span, point), tolerance)
  )
}

// Where a curve eases into a straight run, it hardly bends at the run's ends. So this looks beyond
// them. It goes by inches and not by rows, since a run may be measured more closely than its sides.
fn eased_flat_spots(points: [Point], stretch: Span, tolerance: Length) -> List<Bump> {
  claim every bump in result { stretch.holds(bump.span) }

  track = Track(points[stretch.first..=stretch.last])
  var candidates = List<Bump>(), steps = 2
  while steps < track.points.size {
    for first in 1..track.points.size - 1 - steps by 1 + steps / 16 {
      run = Span { first, last: first + steps }
      size = track.missing_curve(run, tolerance) else continue
      span = Span { first: stretch.first + run.first, last: stretch.first + run.last }
      worst = stretch.first + track.halfway(run)
      candidates.push(Bump { kind: :flat_spot, span, worst, size, tolerance })
    }

    steps += 1 + steps / 8
  }

  worst_of_each(candidates)
}

// Some points, and how many inches along the curve each one is.
type Track { points: [Point], distances: List<F64> }

fn Track.new(points: [Point]) -> Track {
  var distances: List<F64> = [0.0]
  for at in 1..points.size {
    distances.push(distances[at - 1] + (points[at].at - points[at - 1].at).length())
  }

  Track { points, distances }
}

// The span between two points, whichever comes first.
fn between(a: Size, b: Size) -> Span { Span { first: min(a, b), last: max(a, b) } }

// It's the earlier point on a tie.
fn Track.nearest(self, among: Span, distance: F64) -> Size {
  next = among.first + @distances[among.first..among.last].partition_point(each => each < distance)
  if next == among.first { return next }
  midway = (@distances[next - 1] + @distances[next]) / 2.0
  if exceeds(distance - midway, 0) { next } else { next - 1 }
}

fn Track.halfway(self, span: Span) -> Size {
  inside = Span { first: span.first + 1, last: span.last - 1 }
  @nearest(inside, (@distances[span.first] + @distances[span.last]) / 2.0)
}

fn Track.bend(self, span: Span, at: Size) -> Bend {
  Bend(@points[span.first], @points[at], @points[span.last])
}

// If the run is a flat spot, how much further its middle would stand out if it bent as the gentler
// of the curves beyond it does.
fn Track.missing_curve(self, run: Span, tolerance: Length) -> F64? {
  middle = @bend(run, @halfway(run))
  if exceeds(middle.bulge.abs(), tolerance) { return none }
  before = try @curvature_beyond(run, middle, -1, tolerance)
  after = try @curvature_beyond(run, middle, 1, tolerance)
  if not is_straight(@points, run, tolerance) { return none }
  middle.bulge_for(min(before, after)) - middle.bulge
}

// The curvature at one end of the run, or else over the run's own length beyond that end, if it's
// too sharp for a fair curve. `outward` is -1 for the first end and 1 for the last.
fn Track.curvature_beyond(self, run: Span, middle: Bend, outward: Int, tolerance: Length) -> F64? {
  (end, limit) = if outward < 0 { (run.first, 0) } else { (run.last, @points.size - 1) }
  start = @distances[end]
  length = F64(outward) * (@distances[run.last] - @distances[run.first])

  outside = @nearest(between(end + outward, limit), start + length / 2.0)
  across = @bend(between(@halfway(run), outside), end)
  if is_surely_sharper(across, middle, tolerance) { return across.curvature() }
  if end + outward == limit { return none }

  further = between(end + 2 * outward, limit)
  near_span = between(end, @nearest(further, start + length))
  near = @bend(near_span, @halfway(near_span))
  if is_surely_sharper(near, middle, tolerance) { return near.curvature() }

  // Twice the length leaves less to rounding. But most rockers are sharper somewhere further on, so
  // it only confirms what the nearer rows show, and only beside a run that's dead straight.
  if near.curvature() <= fair_ratio * middle.sharpest(tolerance) { return none }
  if exceeds(2.0 * middle.bulge, tolerance) { return none }
  far_span = between(end, @nearest(further, start + 2.0 * length))
  far = @bend(far_span, @halfway(far_span))
  if is_surely_sharper(far, middle, tolerance) { near.curvature() } else { none }
}
