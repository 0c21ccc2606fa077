// Names the measurement that's most responsible for a bump.
//
// That needn't be where the bump shows: a point that stands too far out makes a dent on each side
// of it. So each suspect is left out in turn, to see whose absence leaves the fairest curve.
import ./boards { Measurement }
import ./bumps { Bump }
import ./curves { Bend, Point, Span }
import ./lengths { Length }
import ./splines

// How many points on each side of a bump are looked at to judge it.
const context = 4

// A bump, with the measurement to check and that measurement's `excess`.
pub data Fault { bump: Bump, culprit: Measurement, excess: F64? }

pub fn faults(points: [Point], tolerance: Length) -> List<Fault> {
  // A row is never in a bump that its mark excuses, and never blamed for one.
  claim every fault in result { fault.bump.respects_marks(points) }
  claim every fault in result { fault.bump.kind.may_name(fault.culprit) }
  claim every fault in result {
    any point in points { point.source == fault.culprit }
  }

  // Each bump that's found gets a fault.
  claim identical(result.map(fault => fault.bump), bumps.find(points, tolerance))

  bumps.find(points, tolerance).map(bump => {
    at = culprit(points, bump)
    Fault { bump, culprit: points[at].source, excess: excess(points, at) }
  })
}

// Returns the index of the point to check.
fn culprit(points: [Point], bump: Bump) -> Size {
  claim result == bump.worst or (result < points.size and bump.kind.may_name(points[result].source))

  nearby = points[max(bump.span.first - context, 0)..min(bump.span.last + context + 1, points.size)]

  // Leaving out one of many close rows doesn't take a corner away. It can only hide it.
  if bump.kind == :kink and not curves.is_loop(points) and bumps.has_close_rows(nearby) {
    return bump.worst
  }

  suspects = [bump.worst, bump.worst - 1, bump.worst + 1, bump.span.first, bump.span.last]
    .filter(at => not bump.kind.is_excused_at(points[at]))
    .filter(at => bump.kind == :kink or not is_datum(points, at))
  suspects.min_by(at => unfairness_without(nearby, points[at], bump.tolerance)) else bump.worst
}

// A section is measured from its `0, 0`, so that can't be mismeasured. It can only lack a `corner`.
fn is_datum(points: [Point], at: Size) -> Bool {
  at > 0 and points[at].source.x == 0 and points[at].source.y == 0
}

// The size of the bumps that remain comes first, and how unevenly the curve bends settles a tie.
fn unfairness_without(points: [Point], suspect: Point, tolerance: Length) -> (F64, F64) {
  // Going by the line also leaves out the suspect's mirror image.
  rest = points.filter(point => point.source.line != suspect.source.line)

  // A `flat` mark leaves with its row, and the straight run that it excused doesn't count against
  // it.
  remaining =
    bumps.find_close_up(rest, tolerance).filter(bump => not bump.kind.is_excused_at(suspect))
  (remaining.sum(bump => bump.size), unevenness(rest))
}

// Adds up the changes in curvature from point to point. Each is relative to the curvature there, or
// a tight nose or rail would outweigh all the rest.
fn unevenness(points: [Point]) -> F64 {
  var total = 0.0
  for at in 3..points.size {
    a = Bend(points[at - 3], points[at - 2], points[at - 1]).curvature()
    b = Bend(points[at - 2], points[at - 1], points[at]).curvature()
    if a != b { total += ((a - b) / (a.abs() + b.abs())).powi(2) }
  }

  total
}

// How many inches a point stands outside the smooth curve through its neighbors. It's negative for
// one that's inside. It's none at the end of a curve, or beyond the point's own side of a section,
// where there's nothing to go by.
fn excess(points: [Point], at: Size) -> F64? {
  if at == 0 or at == points.size - 1 { return none }
  behind = points[..at].last_items(context)
  var neighbors = behind + points[at + 1..].first_items(context)

  // Leaving out a row mustn't join two `flat` ones into a straight run that wasn't there.
  if points[at].source.mark != :flat {
    for edit point in neighbors {
      if point.source.mark == :flat { point.source.mark = none }
    }
  }

  place = points[at].at
  direction = try (points[at + 1].at - points[at - 1].at).normalize()
  side = own_side(neighbors, Span { first: behind.size - 1, last: behind.size })
  due = try splines.through(neighbors).part(side).crossings(place, direction).first()
  (place - due).cross(direction)
}

// Widens the span for as long as the curve keeps going that way. So it stops at a section's rail,
// and takes in none of the other side.
fn own_side(points: [Point], span: Span) -> Span {
  heading = points[span.last].at - points[span.first].at
  is_onward = List.filled_by(points.size - 1, at => {
    step = points[at + 1].at - points[at].at
    step.dot(heading) > 0.0 and step.x * heading.x >= 0.0
  })

  var side = span
  while is_onward.get(side.first - 1) == true { side.first -= 1 }
  while is_onward.get(side.last) == true { side.last += 1 }
  side
}
