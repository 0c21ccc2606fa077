// Names the measurement that's most responsible for a bump.
//
// That needn't be where the bump shows: a point that stands too far out makes a dent on each side
// of it. So each suspect is left out in turn, to see whose absence leaves the fairest curve.
import ./bumps { Bump }
import ./curves { Bend, Point }
import ./lengths { Length }
import ./splines

// How many points on each side of a bump are looked at to judge it.
const context = 4

// Returns the index of the point to check.
pub fn culprit(points: [Point], bump: Bump, tolerance: Length) -> Size {
  nearby = points[max(bump.span.first - context, 0)..min(bump.span.last + context + 1, points.size)]
  var best = bump.worst, best_score = unfairness_without(nearby, points[best], tolerance)
  for suspect in [bump.worst - 1, bump.worst + 1, bump.span.first, bump.span.last] {
    if points[suspect].source.mark is not none { continue }
    score = unfairness_without(nearby, points[suspect], tolerance)
    if score < best_score {
      best = suspect
      best_score = score
    }
  }

  best
}

// The size of the bumps that remain comes first, and how unevenly the curve bends settles a tie.
fn unfairness_without(points: [Point], suspect: Point, tolerance: Length) -> (F64, F64) {
  // Going by the line also leaves out the suspect's mirror image.
  rest = points.filter(point => point.source.line != suspect.source.line)
  (bumps.find(rest, tolerance).sum(bump => bump.size), unevenness(rest))
}

// Adds up the changes in curvature from point to point. Each is relative to the curvature there, or
// a tight nose or rail would outweigh all the rest.
fn unevenness(points: [Point]) -> F64 {
  var total = 0.0
  for at in 3..points.size {
    a = Bend(points[at - 3], points[at - 2], points[at - 1]).curvature()
    b = Bend(points[at - 2], points[at - 1], points[at]).curvature()
    if a != b { total += ((a - b) / (a.abs() + b.abs())).powi(2) }
  }

  total
}

// How many inches a point stands outside the smooth curve through its neighbors. It's negative for
// one that's inside, and none at the end of a curve, where there's nothing to go by.
pub fn excess(points: [Point], at: Size) -> F64? {
  if at == 0 or at == points.size - 1 { return none }
  neighbors = points[max(at - context, 0)..at] + points[at + 1..].first_items(context)
  place = points[at].at
  direction = try (points[at + 1].at - points[at - 1].at).normalize()
  crossings = splines.through(neighbors).crossings(place, direction)
  nearest = try crossings.min_by(crossing => (crossing - place).length())
  (place - nearest).cross(direction)
}
