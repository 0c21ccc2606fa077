// A flat spot is a run that's straight, or nearly, between two curves. It's abrupt if they bend
// right at its ends, and eased if they only do further on.
part of bumps

// A point is a flat spot, even if it isn't quite straight, if both of its neighbors turn this many
// times as sharply. The middle of a longboard that's measured in five places can come close to 5.
const flat_ratio = 6.0

fn abrupt_flat_spots(points: [Point], stretches: [Span], tolerance: Length) -> List<Bump> {
  claim every bump in result { bump.is_within(stretches) }

  hollows = Hollows(points, tolerance)
  var found = List<Bump>(), bridged = copy points
  for stretch in stretches {
    hollows.bridge_ends(points, stretch, edit bridged)
    found.append(abrupt_flat_spots_in(bridged, stretch, tolerance))
  }

  found
}

fn eased_flat_spots(points: [Point], stretches: [Span], tolerance: Length) -> List<Bump> {
  claim every bump in result { bump.is_within(stretches) }

  hollows = Hollows(points, tolerance)
  var found = List<Bump>(), bridged = copy points
  for stretch in stretches {
    hollows.bridge_ends(points, stretch, edit bridged)
    found.append(eased_flat_spots_in(bridged, stretch, tolerance))
  }

  found
}

// For each point that's just over a rim of a hollow, the hollow's far rim. All are by index.
type Hollows { rim_behind: Map<Int, Size>, rim_ahead: Map<Int, Size> }

fn Hollows.new(points: [Point], tolerance: Length) -> Hollows {
  var rim_behind = Map<Int, Size>(), rim_ahead = Map<Int, Size>()
  for gap in curves.gaps(points, Span { first: 0, last: max(points.size - 1, 0) }) {
    if is_in_hollow(points, gap, gap.last - 1, tolerance) { rim_behind[gap.last - 1] = gap.first }
    if is_in_hollow(points, gap, gap.first + 1, tolerance) { rim_ahead[gap.first + 1] = gap.last }
  }

  Hollows { rim_behind, rim_ahead }
}

// Rounding can sink a slight corner into a gap. Bridging that would make a curve of its turn.
fn is_in_hollow(points: [Point], gap: Span, at: Size, tolerance: Length) -> Bool {
  points[at].source.mark != :corner or exceeds(offset(points, gap, points[at]), tolerance)
}

// The turn into a marked hollow isn't a curve for a flat spot to lie beside. So an end of the
// stretch that's just over a rim gives way to the far rim, as if the hollow weren't there.
fn Hollows.bridge_ends(self, points: [Point], stretch: Span, edit bridged: [Point]) {
  bridged[stretch.first] = points[@rim_behind.get(stretch.first) else stretch.first]
  bridged[stretch.last] = points[@rim_ahead.get(stretch.last) else stretch.last]
}

// Trying runs of every length would be far too slow on a dense scan, so each is about an eighth
// longer than the last. Under a hundred lengths then reach across 100,000 rows. Every short run is
// still tried, and a long one is tried at nearly its length.
fn next_length(steps: Size) -> Int { steps + 1 + steps / 8 }

// Tries runs of many lengths at every point, and keeps the worst of those that overlap.
fn abrupt_flat_spots_in(points: [Point], stretch: Span, tolerance: Length) -> List<Bump> {
  claim every bump in result { stretch.holds(bump.span) }

  var candidates = List<Bump>()
  for first in stretch.first + 1..stretch.last {
    var steps = 2
    while steps < stretch.last - first {
      run = Span { first, last: first + steps }
      if abrupt_flat_spot(points, stretch, run, tolerance) is some(bump) { candidates.push(bump) }
      steps = next_length(steps)
    }
  }

  worst_of_each(candidates)
}

// A straight run is only a fault between two curves. Its size is how much further the middle would
// stand out if it bent as the gentler of them does.
fn abrupt_flat_spot(points: [Point], stretch: Span, span: Span, tolerance: Length) -> Bump? {
  claim if result is some(bump) { bump.span == span }

  // A section's bottom or deck may be level across the stringer.
  if points[span.first].at.x <= 0.0 or points[span.last].at.x <= 0.0 { return none }

  stride = (span.last - span.first) / 2
  worst = span.first + stride
  middle = Bend(points[span.first], points[worst], points[span.last])
  before = bend_at(points, stretch, span.first, stride)
  if not is_surely_sharper(before, middle, tolerance) { return none }
  after = bend_at(points, stretch, span.last, stride)
  if not is_surely_sharper(after, middle, tolerance) { return none }

  due = middle.bulge_for(min(before.curvature(), after.curvature()))
  is_slack_point = span.last - span.first == 2 and middle.bulge * flat_ratio < due
  if not is_slack_point and not is_straight(points, span, tolerance) { return none }
  Bump { kind: :flat_spot, span, worst, size: due - middle.bulge, tolerance }
}

// Whether, even allowing for rounding, the side bends too sharply for the run to be fair, and the
// run is missing more than the tolerance of its curve.
fn is_surely_sharper(side: Bend, run: Bend, tolerance: Length) -> Bool {
  // Among close rows this settles nearly every case, and much sooner than the rest would.
  if side.bulge < lengths.to_inches(tolerance) { return false }

  least_due = run.bulge_for(side.gentlest(tolerance))
  least_due > 0.0
    and exceeds(least_due - run.bulge, tolerance)
    and not could_be_fair(side, run, tolerance)
}

fn is_straight(points: [Point], span: Span, tolerance: Length) -> Bool {
  points[span.first + 1..span.last].all(
    point => not exceeds(offset(points, span, point), tolerance)
  )
}

// Where a curve eases into a straight run, it hardly bends at the run's ends. So this looks beyond
// them. It goes by inches and not by rows, since a run may be measured more closely than its sides.
fn eased_flat_spots_in(points: [Point], stretch: Span, tolerance: Length) -> List<Bump> {
  claim every bump in result { stretch.holds(bump.span) }

  track = Track(points[stretch.first..=stretch.last])
  var candidates = List<Bump>(), steps = 2
  while steps < track.points.size {
    // Long runs that start a few rows apart show much the same. Sliding by a sixteenth is half of
    // the step from one length to the next, so it places a run's ends no worse than that does.
    for first in 1..track.points.size - 1 - steps by 1 + steps / 16 {
      run = Span { first, last: first + steps }
      size = track.missing_curve(run, tolerance) else continue
      span = Span { first: stretch.first + run.first, last: stretch.first + run.last }
      worst = stretch.first + track.halfway(run)
      candidates.push(Bump { kind: :flat_spot, span, worst, size, tolerance })
    }

    steps = next_length(steps)
  }

  worst_of_each(candidates)
}

// Some points, and how many inches along the curve each one is.
type Track { points: [Point], distances: List<F64> }

fn Track.new(points: [Point]) -> Track {
  var distances: List<F64> = [0.0]
  for at in 1..points.size {
    distances.push(distances[at - 1] + (points[at].at - points[at - 1].at).length())
  }

  Track { points, distances }
}

// The span between two points, whichever comes first.
fn between(a: Size, b: Size) -> Span { Span { first: min(a, b), last: max(a, b) } }

// It's the earlier point on a tie.
fn Track.nearest(self, among: Span, distance: F64) -> Size {
  next = among.first + @distances[among.first..among.last].partition_point(each => each < distance)
  if next == among.first { return next }
  midway = (@distances[next - 1] + @distances[next]) / 2.0
  if exceeds(distance - midway, 0) { next } else { next - 1 }
}

fn Track.halfway(self, span: Span) -> Size {
  inside = Span { first: span.first + 1, last: span.last - 1 }
  @nearest(inside, (@distances[span.first] + @distances[span.last]) / 2.0)
}

fn Track.bend(self, span: Span, at: Size) -> Bend {
  Bend(@points[span.first], @points[at], @points[span.last])
}

// If the run is a flat spot, how much further its middle would stand out if it bent as the gentler
// of the curves beyond it does.
fn Track.missing_curve(self, run: Span, tolerance: Length) -> F64? {
  middle = @bend(run, @halfway(run))
  if exceeds(middle.bulge.abs(), tolerance) { return none }
  before = try @curvature_beyond(run, middle, -1, tolerance)
  after = try @curvature_beyond(run, middle, 1, tolerance)
  if not is_straight(@points, run, tolerance) { return none }
  middle.bulge_for(min(before, after)) - middle.bulge
}

// The curvature at one end of the run, or else over the run's own length beyond that end, if it's
// too sharp for a fair curve. `outward` is -1 for the first end and 1 for the last.
fn Track.curvature_beyond(self, run: Span, middle: Bend, outward: Int, tolerance: Length) -> F64? {
  (end, limit) = if outward < 0 { (run.first, 0) } else { (run.last, @points.size - 1) }
  start = @distances[end]
  length = F64(outward) * (@distances[run.last] - @distances[run.first])

  outside = @nearest(between(end + outward, limit), start + length / 2.0)
  across = @bend(between(@halfway(run), outside), end)
  if is_surely_sharper(across, middle, tolerance) { return across.curvature() }
  if end + outward == limit { return none }

  further = between(end + 2 * outward, limit)
  near_span = between(end, @nearest(further, start + length))
  near = @bend(near_span, @halfway(near_span))
  if is_surely_sharper(near, middle, tolerance) { return near.curvature() }

  // Twice the length leaves less to rounding. But most rockers are sharper somewhere further on, so
  // it only confirms what the nearer rows show, and only beside a run that's dead straight.
  if near.curvature() <= fair_ratio * middle.sharpest(tolerance) { return none }
  if exceeds(2.0 * middle.bulge, tolerance) { return none }
  far_span = between(end, @nearest(further, start + 2.0 * length))
  far = @bend(far_span, @halfway(far_span))
  if is_surely_sharper(far, middle, tolerance) { near.curvature() } else { none }
}
