// Finds the places where a curve isn't fair, much as a shaper does with a straightedge.
//
// Each kind of bump has a part of its own. This file puts together what they find: `find_all` goes
// through the tolerances, and at each one looks first at the nearest rows and then at further ones.
part reversals, flat_spots, kinks

import ./boards { Measurement }
import ./curves { Bend, Point, Span, bulge }
import ./lengths { Length, exceeds, ticks_per_inch }

// A fair curve may bend this many times as sharply, or as gently, as it does on both sides.
// Rounding can make that look like any ratio at all, so what could be such a curve is no kink or
// flat spot.
const fair_ratio = 2.0

// From this tolerance down, halving it never loses a flat spot.
const coarsest_tolerance = ticks_per_inch / 8

pub type Kind =
  | reversal   // The curve bends the wrong way, so a straightedge bridges it.
  | flat_spot  // It stops bending, and then starts again.
  | kink       // It turns a corner at one point.

// The fault lies strictly between the ends of `span`. At the point `worst`, it's `size` inches.
// `tolerance` is the one that it showed at, which for a flat spot may be coarser than the board's.
pub data Bump { kind: Kind, span: Span, worst: Size, size: F64, tolerance: Length }
  where span.first < worst < span.last

// A corner or a hollow is never a bump. A row that's marked `flat` can still be a dent.
pub spec fn Kind.may_name(self, row: Measurement) -> Bool {
  row.mark is none or (row.mark == :flat and self == :reversal)
}

pub spec fn Bump.respects_marks(self, points: [Point]) -> Bool {
  @span.last < points.size
    and every at in @span.first + 1..@span.last { @kind.may_name(points[at].source) }
}

spec fn Bump.is_within(self, stretches: [Span]) -> Bool {
  any stretch in stretches { stretch.holds(@span) }
}

// Whether a straightedge across the gap passes more than the tolerance above a measured point.
spec fn is_deep(points: [Point], gap: Span, tolerance: Length) -> Bool {
  gap.last < points.size and any at in gap.first + 1..gap.last {
    not points[at].is_mirrored() and exceeds(offset(points, gap, points[at]), tolerance)
  }
}

// A dent is a deep gap under a straightedge that's rolled from one corner or hollow to the next.
pub spec fn is_dent(points: [Point], gap: Span, tolerance: Length) -> Bool {
  is_deep(points, gap, tolerance) and any stretch: Span {
    curves.is_stretch(points.map(point => point.source.mark is some(:corner | :hollow)), stretch)
      and curves.gaps(points, stretch).has(gap)
  }
}

spec fn has_reversal(found: [Bump], gap: Span) -> Bool {
  any bump in found { bump.kind == :reversal and bump.span == gap }
}

spec fn has_each_dent(found: [Bump], points: [Point], stretch: Span, tolerance: Length) -> Bool {
  every gap in curves.gaps(points, stretch) {
    if is_deep(points, gap, tolerance) { has_reversal(found, gap) }
  }
}

// Whether the point's mark keeps it out of bumps of this kind.
pub fn Kind.is_excused_at(self, point: Point) -> Bool {
  if self == :reversal { point.is_deliberate() } else { point.source.mark is not none }
}

// Finds the bumps at this tolerance, and keeps the flat spots that only a coarser one shows.
pub fn find_all(points: [Point], tolerance: Length) -> List<Bump> {
  claim every bump in result { bump.respects_marks(points) }

  // No dent is dropped, whatever else is found beside it.
  claim every gap: Span {
    if is_dent(points, gap, tolerance) { has_reversal(result, gap) }
  }

  // A place that has a flat spot at twice the tolerance has a bump at this one.
  claim if 0 < 2 * tolerance <= coarsest_tolerance {
    every flat in find_all(points, 2 * tolerance) {
      if flat.kind == :flat_spot { result.any(bump => bump.span.overlaps(flat.span)) }
    }
  }

  found = find_at_one_tolerance(points, tolerance)
  if not (0 < 2 * tolerance <= coarsest_tolerance) { return found }

  // At a finer tolerance, less of a run counts as straight, and that part may miss too little curve
  // to show.
  lost = find_all(points, 2 * tolerance)
    .filter(bump => bump.kind == :flat_spot and not bump.overlaps_any(found))

  (found + lost).sorted_by(bump => bump.worst)
}

fn find_at_one_tolerance(points: [Point], tolerance: Length) -> List<Bump> {
  claim every bump in result { bump.respects_marks(points) }
  claim every gap: Span {
    if is_dent(points, gap, tolerance) { has_reversal(result, gap) }
  }

  near = find_from_nearest_rows(points, tolerance)
  (near + find_from_further_rows(points, near, tolerance)).sorted_by(bump => bump.worst)
}

// Finds the bumps that show against the rows right beside them.
pub fn find_from_nearest_rows(points: [Point], tolerance: Length) -> List<Bump> {
  claim every bump in result { bump.respects_marks(points) }
  claim every gap: Span {
    if is_dent(points, gap, tolerance) { has_reversal(result, gap) }
  }

  dents = find_dents(points, tolerance)

  // Any mark excuses a flat spot or a kink.
  stretches = curves.split_at(points.map(point => point.source.mark is not none))
  uneven =
    abrupt_flat_spots(points, stretches, tolerance) + close_kinks(points, stretches, tolerance)
  others = uneven.filter(bump => not dents.any(dent => dent.accounts_for(bump)))
  in_measured_half(points, others + dents)
}

// Finds the bumps that only show against rows further off, and so aren't among those in `near`.
fn find_from_further_rows(points: [Point], near: [Bump], tolerance: Length) -> List<Bump> {
  claim every bump in result { bump.respects_marks(points) }

  filled = with_dents_filled(points, near)

  // This also stops at the stringer, or it would take the far rail for the end of a level bottom.
  stretches =
    curves.split_at(filled.map(point => point.source.mark is not none or point.at.x <= 0.0))
  kinks = broad_kinks(filled, stretches, tolerance)
    .filter(kink => not near.any(other => other.accounts_for(kink)))

  // A run that seems to ease into a kink is no fault once that's marked or mended.
  known = near + kinks
  eased =
    eased_flat_spots(filled, stretches, tolerance).filter(flat => not flat.overlaps_any(known))
  kinks + eased
}

fn Bump.overlaps_any(self, others: [Bump]) -> Bool {
  others.any(other => other.span.overlaps(@span))
}

// Whether the other is only this fault again.
fn Bump.accounts_for(self, other: Bump) -> Bool {
  match @kind {
    // The edge of a dent is sharp and its floor may be flat, but they are all the one fault.
    :reversal => @span.overlaps(other.span)
    :flat_spot => other.kind == :flat_spot and @span.overlaps(other.span)
    :kink => other.kind == :kink and other.span.first < @worst < other.span.last
  }
}

// Keeps the worst of the candidates that are the same fault.
fn worst_of_each(candidates: [Bump]) -> List<Bump> {
  claim every bump in result { candidates.any(other => identical(other, bump)) }

  var kept = List<Bump>()
  for bump in candidates.sorted_by(candidate => -candidate.size) {
    if not kept.any(worse => worse.accounts_for(bump)) { kept.push(bump) }
  }

  kept
}

// Puts the bumps in order. What's wholly in a section's mirrored half is left out, since it's also
// found in the measured half.
fn in_measured_half(points: [Point], found: [Bump]) -> List<Bump> {
  claim every bump in result { found.any(other => identical(other, bump)) }
  claim every bump in found {
    result.any(other => identical(other, bump))
      or every at in bump.span.first + 1..min(bump.span.last, points.size) {
        points[at].is_mirrored()
      }
  }

  found
    .filter(bump => points[bump.span.first + 1..bump.span.last].any(p => not p.is_mirrored()))
    .sorted_by(bump => bump.worst)
}

// Whether two bends may have been within `fair_ratio` of each other before they were rounded.
fn could_be_fair(sharper: Bend, gentler: Bend, tolerance: Length) -> Bool {
  sharper.gentlest(tolerance) <= fair_ratio * gentler.sharpest(tolerance)
}

// Looks `stride` points each way, or as far as the stretch goes.
fn bend_at(points: [Point], stretch: Span, at: Size, stride: Size) -> Bend {
  Bend(points[max(at - stride, stretch.first)], points[at], points[min(at + stride, stretch.last)])
}

// How far a point is from a straightedge laid across the span.
fn offset(points: [Point], span: Span, point: Point) -> F64 {
  bulge(points[span.first], point, points[span.last]).abs()
}
