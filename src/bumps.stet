// Finds the places where a curve isn't fair, much as a shaper does with a straightedge.
part reversals, flat_spots, kinks

import ./boards { Measurement }
import ./curves { Bend, Point, Span, bulge }
import ./lengths { Length, exceeds, ticks_per_inch }

// A fair curve may bend this many times as sharply, or as gently, as it does on both sides.
// Rounding can make that look like any ratio at all, so what could be such a curve is no kink or
// flat spot.
const fair_ratio = 2.0

// From this tolerance down, halving it never loses a flat spot.
const coarsest_tolerance = ticks_per_inch / 8

pub type Kind =
  | reversal   // The curve bends the wrong way, so a straightedge bridges it.
  | flat_spot  // It stops bending, and then starts again.
  | kink       // It turns a corner at one point.

// Some bumps don't show in the rows right beside them, but do from further away.
type View = close_up | broad

// A broad view stops at the stringer, or it would take the far rail for the end of a level bottom.
fn View.stops_at(self, point: Point) -> Bool {
  point.source.mark is not none or (self == :broad and point.at.x <= 0.0)
}

// The fault lies strictly between the ends of `span`. At the point `worst`, it's `size` inches.
// `tolerance` is the one that it showed at, which for a flat spot may be coarser than the board's.
pub data Bump { kind: Kind, span: Span, worst: Size, size: F64, tolerance: Length }
  where span.first < worst < span.last

// A corner or a hollow is never a bump. A row that's marked `flat` can still be a dent.
pub spec fn Kind.may_name(self, row: Measurement) -> Bool {
  row.mark is none or (row.mark == :flat and self == :reversal)
}

pub spec fn Bump.respects_marks(self, points: [Point]) -> Bool {
  @span.last < points.size
    and every at in @span.first + 1..@span.last { @kind.may_name(points[at].source) }
}

// Whether a straightedge across the gap passes more than the tolerance above a measured point.
spec fn is_deep(points: [Point], gap: Span, tolerance: Length) -> Bool {
  gap.last < points.size and any at in gap.first + 1..gap.last {
    not points[at].is_mirrored() and exceeds(offset(points, gap, points[at]), tolerance)
  }
}

// A dent is a deep gap under a straightedge that's rolled from one corner or hollow to the next.
pub spec fn is_dent(points: [Point], gap: Span, tolerance: Length) -> Bool {
  is_deep(points, gap, tolerance) and any stretch: Span {
    curves.is_stretch(points.map(point => point.source.mark is some(:corner | :hollow)), stretch)
      and curves.gaps(points, stretch).has(gap)
  }
}

spec fn has_reversal(found: [Bump], gap: Span) -> Bool {
  any bump in found { bump.kind == :reversal and bump.span == gap }
}

spec fn has_each_dent(found: [Bump], points: [Point], stretch: Span, tolerance: Length) -> Bool {
  every gap in curves.gaps(points, stretch) {
    if is_deep(points, gap, tolerance) { has_reversal(found, gap) }
  }
}

// Whether the point's mark keeps it out of bumps of this kind.
pub fn Kind.is_excused_at(self, point: Point) -> Bool {
  if self == :reversal { point.is_deliberate() } else { point.source.mark is not none }
}

pub fn find(points: [Point], tolerance: Length) -> List<Bump> {
  claim every bump in result { bump.respects_marks(points) }

  // No dent is dropped, whatever else is found beside it.
  claim every gap: Span {
    if is_dent(points, gap, tolerance) { has_reversal(result, gap) }
  }

  // A place that has a flat spot at twice the tolerance has a bump at this one.
  claim if 0 < 2 * tolerance <= coarsest_tolerance {
    every flat in find(points, 2 * tolerance) {
      if flat.kind == :flat_spot { result.any(bump => bump.span.overlaps(flat.span)) }
    }
  }

  found = find_at(points, tolerance)
  if not (0 < 2 * tolerance <= coarsest_tolerance) { return found }

  // At a finer tolerance, less of a run counts as straight, and that part may miss too little curve
  // to show.
  lost = find(points, 2 * tolerance).filter(bump => {
    bump.kind == :flat_spot and not found.any(other => other.span.overlaps(bump.span))
  })

  (found + lost).sorted_by(bump => bump.worst)
}

// Looks at just this tolerance, and for each kind only between the marks that excuse it.
fn find_at(points: [Point], tolerance: Length) -> List<Bump> {
  claim every bump in result { bump.respects_marks(points) }
  claim every gap: Span {
    if is_dent(points, gap, tolerance) { has_reversal(result, gap) }
  }

  close = find_close_up(points, tolerance)
  broad = find_uneven_bends(with_dents_filled(points, close), :broad, tolerance)
  known = close
    + broad.filter(bump => bump.kind == :kink and not close.any(other => other.accounts_for(bump)))

  // A run that seems to ease into a kink is no fault once that's marked or mended.
  eased = broad.filter(bump => {
    bump.kind == :flat_spot and not known.any(other => other.span.overlaps(bump.span))
  })

  (known + eased).sorted_by(bump => bump.worst)
}

pub fn find_close_up(points: [Point], tolerance: Length) -> List<Bump> {
  claim every bump in result { bump.respects_marks(points) }
  claim every gap: Span {
    if is_dent(points, gap, tolerance) { has_reversal(result, gap) }
  }

  dents = find_dents(points, tolerance)
  others = find_uneven_bends(points, :close_up, tolerance)
    .filter(bump => not dents.any(dent => dent.accounts_for(bump)))
  in_measured_half(points, others + dents)
}

// Whether the other is only this fault again.
fn Bump.accounts_for(self, other: Bump) -> Bool {
  match @kind {
    // The edge of a dent is sharp and its floor may be flat, but they are all the one fault.
    :reversal => @span.overlaps(other.span)
    :flat_spot => other.kind == :flat_spot and @span.overlaps(other.span)
    :kink => other.kind == :kink and other.span.first < @worst < other.span.last
  }
}

// Keeps the worst of the candidates that are the same fault.
fn worst_of_each(candidates: [Bump]) -> List<Bump> {
  claim every bump in result { candidates.any(other => identical(other, bump)) }

  var kept = List<Bump>()
  for bump in candidates.sorted_by(candidate => -candidate.size) {
    if not kept.any(worse => worse.accounts_for(bump)) { kept.push(bump) }
  }

  kept
}

fn find_uneven_bends(points: [Point], view: View, tolerance: Length) -> List<Bump> {
  claim every bump in result { bump.respects_marks(points) }

  hollows = curves.gaps(points, Span { first: 0, last: max(points.size - 1, 0) })
  var rim_behind = Map<Int, Size>(), rim_ahead = Map<Int, Size>()
  for gap in hollows {
    if is_in_hollow(points, gap, gap.last - 1, tolerance) { rim_behind[gap.last - 1] = gap.first }
    if is_in_hollow(points, gap, gap.first + 1, tolerance) { rim_ahead[gap.first + 1] = gap.last }
  }

  var found = List<Bump>(), bridged = copy points
  for stretch in curves.split_at(points.map(point => view.stops_at(point))) {
    // The turn into a marked hollow isn't a curve for a flat spot to lie beside. So an end of the
    // stretch that's just over a rim gives way to the far rim, as if the hollow weren't there.
    bridged[stretch.first] = points[rim_behind.get(stretch.first) else stretch.first]
    bridged[stretch.last] = points[rim_ahead.get(stretch.last) else stretch.last]
    found.append(match view {
      :close_up => flat_spots(bridged, stretch, tolerance) + kinks(points, stretch, tolerance)
      :broad => eased_flat_spots(bridged, stretch, tolerance)
        + if curves.is_loop(points) { [] } else { broad_kinks(points, stretch, tolerance) }
    })
  }

  found
}

// Rounding can sink a slight corner into a gap. Bridging that would make a curve of its turn.
fn is_in_hollow(points: [Point], gap: Span, at: Size, tolerance: Length) -> Bool {
  points[at].source.mark != :corner or exceeds(offset(points, gap, points[at]), tolerance)
}

// Puts the bumps in order. What's wholly in a section's mirrored half is left out, since it's also
// found in the measured half.
fn in_measured_half(points: [Point], found: [Bump]) -> List<Bump> {
  claim every bump in result { found.any(other => identical(other, bump)) }
  claim every bump in found {
    result.any(other => identical(other, bump))
      or every at in bump.span.first + 1..min(bump.span.last, points.size) {
        points[at].is_mirrored()
      }
  }

  found
    .filter(bump => points[bump.span.first + 1..bump.span.last].any(p => not p.is_mirrored()))
    .sorted_by(bump => bump.worst)
}

// Whether two bends may have been within `fair_ratio` of each other before they were rounded.
fn could_be_fair(sharper: Bend, gentler: Bend, tolerance: Length) -> Bool {
  sharper.gentlest(tolerance) <= fair_ratio * gentler.sharpest(tolerance)
}

// Looks `stride` points each way, or as far as the stretch goes.
fn bend_at(points: [Point], stretch: Span, at: Size, stride: Size) -> Bend {
  Bend(points[max(at - stride, stretch.first)], points[at], points[min(at + stride, stretch.last)])
}

// How far a point is from a straightedge laid across the span.
fn offset(points: [Point], span: Span, point: Point) -> F64 {
  bulge(points[span.first], point, points[span.last]).abs()
}
