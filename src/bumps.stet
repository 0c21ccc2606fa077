// Finds the places where a curve isn't fair, much as a shaper does with a straightedge.
part broad

import ./boards { Measurement }
import ./curves { Bend, Point, Span, bulge }
import ./lengths { Length, exceeds, ticks_per_inch }

// A point is a kink if it turns this many times as sharply as both of its neighbors.
const kink_ratio = 3.0

// A point is a flat spot, even if it isn't quite straight, if both of its neighbors turn this many
// times as sharply. The middle of a longboard that's measured in five places can come close to 5.
const flat_ratio = 6.0

// A fair curve may bend this many times as sharply, or as gently, as it does on both sides.
// Rounding can make that look like any ratio at all, so what could be such a curve is no kink or
// flat spot.
const fair_ratio = 2.0

// From this tolerance down, halving it never loses a flat spot.
const coarsest_tolerance = ticks_per_inch / 8

pub type Kind =
  | reversal   // The curve bends the wrong way, so a straightedge bridges it.
  | flat_spot  // It stops bending, and then starts again.
  | kink       // It turns a corner at one point.

// Some bumps don't show in the rows right beside them, but do from further away.
type View = close_up | broad

// A broad view stops at the stringer, or it would take the far rail for the end of a level bottom.
fn View.stops_at(self, point: Point) -> Bool {
  point.source.mark is not none or (self == :broad and point.at.x <= 0.0)
}

// The fault lies strictly between the ends of `span`. At the point `worst`, it's `size` inches.
// `tolerance` is the one that it showed at, which for a flat spot may be coarser than the board's.
pub data Bump { kind: Kind, span: Span, worst: Size, size: F64, tolerance: Length }
  where span.first < worst < span.last

// A corner or a hollow is never a bump. A row that's marked `flat` can still be a dent.
pub spec fn Kind.may_name(self, row: Measurement) -> Bool {
  row.mark is none or (row.mark == :flat and self == :reversal)
}

pub spec fn Bump.respects_marks(self, points: [Point]) -> Bool {
  @span.last < points.size
    and every at in @span.first + 1..@span.last { @kind.may_name(points[at].source) }
}

// Whether a straightedge across the gap passes more than the tolerance above a measured point.
spec fn is_deep(points: [Point], gap: Span, tolerance: Length) -> Bool {
  gap.last < points.size and any at in gap.first + 1..gap.last {
    not points[at].is_mirrored() and exceeds(offset(points, gap, points[at]), tolerance)
  }
}

// A dent is a deep gap under a straightedge that's rolled from one corner or hollow to the next.
pub spec fn is_dent(points: [Point], gap: Span, tolerance: Length) -> Bool {
  is_deep(points, gap, tolerance) and any stretch: Span {
    curves.is_stretch(points.map(point => point.source.mark is some(:corner | :hollow)), stretch)
      and curves.gaps(points, stretch).has(gap)
  }
}

spec fn has_reversal(found: [Bump], gap: Span) -> Bool {
  any bump in found { bump.kind == :reversal and bump.span == gap }
}

spec fn has_each_dent(found: [Bump], points: [Point], stretch: Span, tolerance: Length) -> Bool {
  every gap in curves.gaps(points, stretch) {
    if is_deep(points, gap, tolerance) { has_reversal(found, gap) }
  }
}

// Whether the point's mark keeps it out of bumps of this kind.
pub fn Kind.is_excused_at(self, point: Point) -> Bool {
  if self == :reversal { point.is_deliberate() } else { point.source.mark is not none }
}

pub fn find(points: [Point], tolerance: Length) -> List<Bump> {
  claim every bump in result { bump.respects_marks(points) }

  // No dent is dropped, whatever else is found beside it.
  claim every gap: Span {
    if is_dent(points, gap, tolerance) { has_reversal(result, gap) }
  }

  // A place that has a flat spot at twice the tolerance has a bump at this one.
  claim if 0 < 2 * tolerance <= coarsest_tolerance {
    every flat in find(points, 2 * tolerance) {
      if flat.kind == :flat_spot { result.any(bump => bump.span.overlaps(flat.span)) }
    }
  }

  found = find_at(points, tolerance)
  if not (0 < 2 * tolerance <= coarsest_tolerance) { return found }

  // At a finer tolerance, less of a run counts as straight, and that part may miss too little curve
  // to show.
  lost = find(points, 2 * tolerance).filter(bump => {
    bump.kind == :flat_spot and not found.any(other => other.span.overlaps(bump.span))
  })

  (found + lost).sorted_by(bump => bump.worst)
}

// Looks at just this tolerance, and for each kind only between the marks that excuse it.
fn find_at(points: [Point], tolerance: Length) -> List<Bump> {
  claim every bump in result { bump.respects_marks(points) }
  claim every gap: Span {
    if is_dent(points, gap, tolerance) { has_reversal(result, gap) }
  }

  close = find_close_up(points, tolerance)
  broad = find_uneven_bends(with_dents_filled(points, close), :broad, tolerance)
  known = close
    + broad.filter(bump => bump.kind == :kink and not close.any(other => other.accounts_for(bump)))

  // A run that seems to ease into a kink is no fault once that's marked or mended.
  eased = broad.filter(bump => {
    bump.kind == :flat_spot and not known.any(other => other.span.overlaps(bump.span))
  })

  (known + eased).sorted_by(bump => bump.worst)
}

pub fn find_close_up(points: [Point], tolerance: Length) -> List<Bump> {
  claim every bump in result { bump.respects_marks(points) }
  claim every gap: Span {
    if is_dent(points, gap, tolerance) { has_reversal(result, gap) }
  }

  dents = find_dents(points, tolerance)
  others = find_uneven_bends(points, :close_up, tolerance)
    .filter(bump => not dents.any(dent => dent.accounts_for(bump)))
  in_measured_half(points, others + dents)
}

// Whether the other is only this fault again.
fn Bump.accounts_for(self, other: Bump) -> Bool {
  match @kind {
    // The edge of a dent is sharp and its floor may be flat, but they are all the one fault.
    :reversal => @span.overlaps(other.span)
    :flat_spot => other.kind == :flat_spot and @span.overlaps(other.span)
    :kink => other.kind == :kink and other.span.first < @worst < other.span.last
  }
}

// Keeps the worst of the candidates that are the same fault.
fn worst_of_each(candidates: [Bump]) -> List<Bump> {
  claim every bump in result { candidates.any(other => identical(other, bump)) }

  var kept = List<Bump>()
  for bump in candidates.sorted_by(candidate => -candidate.size) {
    if not kept.any(worse => worse.accounts_for(bump)) { kept.push(bump) }
  }

  kept
}

pub fn find_dents(points: [Point], tolerance: Length) -> List<Bump> {
  claim every bump in result { bump.respects_marks(points) }
  claim every gap: Span {
    if is_dent(points, gap, tolerance) { has_reversal(result, gap) }
  }

  stretches = curves.split_at(points.map(point => Kind.reversal.is_excused_at(point)))
  var found = List<Bump>()
  for at, stretch in stretches {
    invariant every done in 0..at { has_each_dent(found, points, stretches[done], tolerance) }

    found.append(reversals(points, stretch, tolerance))
  }

  found
}

fn find_uneven_bends(points: [Point], view: View, tolerance: Length) -> List<Bump> {
  claim every bump in result { bump.respects_marks(points) }

  hollows = curves.gaps(points, Span { first: 0, last: max(points.size - 1, 0) })
  var rim_behind = Map<Int, Size>(), rim_ahead = Map<Int, Size>()
  for gap in hollows {
    if is_in_hollow(points, gap, gap.last - 1, tolerance) { rim_behind[gap.last - 1] = gap.first }
    if is_in_hollow(points, gap, gap.first + 1, tolerance) { rim_ahead[gap.first + 1] = gap.last }
  }

  var found = List<Bump>(), bridged = copy points
  for stretch in curves.split_at(points.map(point => view.stops_at(point))) {
    // The turn into a marked hollow isn't a curve for a flat spot to lie beside. So an end of the
    // stretch that's just over a rim gives way to the far rim, as if the hollow weren't there.
    bridged[stretch.first] = points[rim_behind.get(stretch.first) else stretch.first]
    bridged[stretch.last] = points[rim_ahead.get(stretch.last) else stretch.last]
    found.append(match view {
      :close_up => flat_spots(bridged, stretch, tolerance) + kinks(points, stretch, tolerance)
      :broad => eased_flat_spots(bridged, stretch, tolerance)
        + if curves.is_loop(points) { [] } else { broad_kinks(points, stretch, tolerance) }
    })
  }

  found
}

// Rounding can sink a slight corner into a gap. Bridging that would make a curve of its turn.
fn is_in_hollow(points: [Point], gap: Span, at: Size, tolerance: Length) -> Bool {
  points[at].source.mark != :corner or exceeds(offset(points, gap, points[at]), tolerance)
}

// Puts the bumps in order. What's wholly in a section's mirrored half is left out, since it's also
// found in the measured half.
fn in_measured_half(points: [Point], found: [Bump]) -> List<Bump> {
  claim every bump in result { found.any(other => identical(other, bump)) }
  claim every bump in found {
    result.any(other => identical(other, bump))
      or every at in bump.span.first + 1..min(bump.span.last, points.size) {
        points[at].is_mirrored()
      }
  }

  found
    .filter(bump => points[bump.span.first + 1..bump.span.last].any(p => not p.is_mirrored()))
    .sorted_by(bump => bump.worst)
}

fn reversals(points: [Point], stretch: Span, tolerance: Length) -> List<Bump> {
  claim every bump in result { bump.kind == :reversal and stretch.holds(bump.span) }
  claim has_each_dent(result, points, stretch, tolerance)

  gaps = curves.gaps(points, stretch)
  var found = List<Bump>()
  for at, gap in gaps {
    invariant every done in 0..at {
      if is_deep(points, gaps[done], tolerance) { has_reversal(found, gaps[done]) }
    }

    depths = points[gap.first + 1..gap.last].map(point => offset(points, gap, point))
    deepest = depths.find_max_by(depth => depth) else panic("a gap has a point in it")
    if depths.any(depth => exceeds(depth, tolerance)) {
      worst = gap.first + 1 + deepest
      found.push(Bump { kind: :reversal, span: gap, worst, size: depths[deepest], tolerance })
    }
  }

  found
}

// Tries straightedges of many lengths at every point, and keeps the worst of those that overlap.
fn flat_spots(points: [Point], stretch: Span, tolerance: Length) -> List<Bump> {
  claim every bump in result { stretch.holds(bump.span) }

  var candidates = List<Bump>()
  for first in stretch.first + 1..stretch.last {
    var last = first + 2
    while last < stretch.last {
      if flat_spot(points, stretch, Span { first, last }, tolerance) is some(bump) {
        candidates.push(bump)
      }

      last += 1 + (last - first) / 8
    }
  }

  worst_of_each(candidates)
}

// A straight run is only a fault between two curves. Its size is how much further the middle would
// stand out if it bent as the gentler of them does.
fn flat_spot(points: [Point], stretch: Span, span: Span, tolerance: Length) -> Bump? {
  claim if result is some(bump) { bump.span == span }

  // A section's bottom or deck may be level across the stringer.
  if points[span.first].at.x <= 0.0 or points[span.last].at.x <= 0.0 { return none }

  stride = (span.last - span.first) / 2
  worst = span.first + stride
  middle = Bend(points[span.first], points[worst], points[span.last])
  before = bend_at(points, stretch, span.first, stride)
  if not is_surely_sharper(before, middle, tolerance) { return none }
  after = bend_at(points, stretch, span.last, stride)
  if not is_surely_sharper(after, middle, tolerance) { return none }

  due = middle.bulge_for(min(before.curvature(), after.curvature()))
  is_slack_point = span.last - span.first == 2 and middle.bulge * flat_ratio < due
  if not is_slack_point and not is_straight(points, span, tolerance) { return none }
  Bump { kind: :flat_spot, span, worst, size: due - middle.bulge, tolerance }
}

// Whether, even allowing for rounding, the side bends too sharply for the run to be fair, and the
// run is missing more than the tolerance of its curve.
fn is_surely_sharper(side: Bend, run: Bend, tolerance: Length) -> Bool {
  // Among close rows this settles nearly every case, and much sooner than the rest would.
  if side.bulge < lengths.to_inches(tolerance) { return false }

  least_due = run.bulge_for(side.gentlest(tolerance))
  least_due > 0.0
    and exceeds(least_due - run.bulge, tolerance)
    and not could_be_fair(side, run, tolerance)
}

fn is_straight(points: [Point], span: Span, tolerance: Length) -> Bool {
  points[span.first + 1..span.last].all(
    point => not exceeds(offset(points, span, point), tolerance)
  )
}

fn kinks(points: [Point], stretch: Span, tolerance: Length) -> List<Bump> {
  claim every bump in result { stretch.holds(bump.span) }

  var found = List<Bump>()
  for at in stretch.first + 2..stretch.last - 1 {
    // The apex of a rail, where a section turns back toward the stringer, is meant to be tight.
    if points[at].at.x >= max(points[at - 1].at.x, points[at + 1].at.x) { continue }

    before = bend_at(points, stretch, at - 1, 1)
    middle = bend_at(points, stretch, at, 1)
    after = bend_at(points, stretch, at + 1, 1)
    if kink_size(before, middle, after, tolerance) is some(size) {
      span = Span { first: at - 1, last: at + 1 }
      found.push(Bump { kind: :kink, span, worst: at, size, tolerance })
    }
  }

  found
}

// If the middle bend is a kink, how much less it would stand out if it bent as its sharper neighbor
// does.
fn kink_size(before: Bend, middle: Bend, after: Bend, tolerance: Length) -> F64? {
  if could_be_fair(middle, before, tolerance) or could_be_fair(middle, after, tolerance) {
    return none
  }

  due = middle.bulge_for(max(before.curvature().abs(), after.curvature().abs()))
  most_due = middle.bulge_for(max(before.sharpest(tolerance), after.sharpest(tolerance)))
  if middle.bulge > due * kink_ratio and exceeds(middle.bulge - max(due, most_due), tolerance) {
    return middle.bulge - due
  }

  none
}

// Whether two bends may have been within `fair_ratio` of each other before they were rounded.
fn could_be_fair(sharper: Bend, gentler: Bend, tolerance: Length) -> Bool {
  sharper.gentlest(tolerance) <= fair_ratio * gentler.sharpest(tolerance)
}

// Looks `stride` points each way, or as far as the stretch goes.
fn bend_at(points: [Point], stretch: Span, at: Size, stride: Size) -> Bend {
  Bend(points[max(at - stride, stretch.first)], points[at], points[min(at + stride, stretch.last)])
}

// How far a point is from a straightedge laid across the span.
fn offset(points: [Point], span: Span, point: Point) -> F64 {
  bulge(points[span.first], point, points[span.last]).abs()
}
