// Names the measurement that's most responsible for a bump.
//
// That needn't be where the bump shows: a point that stands too far out makes a dent on each side
// of it. So each suspect is left out in turn, to see whose absence leaves the fairest curve. If
// no one row's absence removes a dent, two or three neighbors are left out together.
import ./boards { Measurement }
import ./bumps { Bump }
import ./curves { Bend, Point, Span }
import ./lengths { Length }
import ./splines

// How many points on each side of a bump are looked at to judge it.
const context = 4

// The most neighboring rows that are taken to be wrong together.
const most_wrong = 3

// A bump, with the measurement to check and that measurement's `excess`.
pub data Fault { bump: Bump, culprit: Measurement, excess: F64? }

pub fn faults(points: [Point], tolerance: Length) -> List<Fault> {
  // A row is never in a bump that its mark excuses, and never blamed for one.
  claim every fault in result { fault.bump.respects_marks(points) }
  claim every fault in result { fault.bump.kind.may_name(fault.culprit) }
  claim every fault in result {
    any point in points { point.source == fault.culprit }
  }

  // Each bump that's found gets a fault.
  claim identical(result.map(fault => fault.bump), bumps.find_all(points, tolerance))

  bumps.find_all(points, tolerance).map(bump => {
    wrong = wrong_neighbors(points, bump)

    // This goes by the line, since the deepest point may be a mirror image.
    deepest = points[bump.worst].source.line
    at = wrong.min_by(row => (points[row].source.line - deepest).abs()) else culprit(points, bump)
    left_out = wrong.map(row => points[row])
    Fault { bump, culprit: points[at].source, excess: excess(points, at, left_out) }
  })
}

// For a dent that remains whichever one row is left out, returns the indexes of the fewest
// neighbors without which it's gone. Otherwise there are none.
fn wrong_neighbors(points: [Point], bump: Bump) -> List<Size> {
  claim every at in result { at < points.size and bump.kind.may_name(points[at].source) }

  if bump.kind != :reversal or not cures(points, bump, 1).is_empty() { return [] }
  for count in 2..=most_wrong {
    runs = cures(points, bump, count).filter(run => run.all(at => may_be_wrong(points, at, bump)))
    fairest = runs.min_by(run => {
      // With very few rows left, any curve is as fair as another. Then it's those in the dent.
      outside = run.count(at => at <= bump.span.first or at >= bump.span.last)
      (unfairness_without(points, bump, run.map(at => points[at])), outside)
    })

    if fairest is some(run) { return run }
  }

  []
}

// Lists the indexes of each run of `count` rows without which the dent is gone.
fn cures(points: [Point], dent: Bump, count: Size) -> List<List<Size>> {
  // A dent is just as deep for as long as it has its rims and its deepest row.
  key_rows = [points[dent.span.first], points[dent.worst], points[dent.span.last]]
  nearby = surroundings(points, dent)
  var found = List<List<Size>>()
  for first in nearby.first..=nearby.last + 1 - count {
    run = points[first..first + count]
    if run.any(point => point.is_mirrored()) { continue }
    if run.any(point => is_among(key_rows, point)) and not remains_without(points, dent, run) {
      found.push(List.filled_by(count, at => first + at))
    }
  }

  found
}

fn remains_without(points: [Point], dent: Bump, left_out: [Point]) -> Bool {
  kept = kept_nearby(points, dent, left_out)
  bumps.find_dents(kept.map(at => points[at]), dent.tolerance).any(other => {
    dent.span.overlaps(Span { first: kept[other.span.first], last: kept[other.span.last] })
  })
}

// The points that are looked at to judge a bump.
fn surroundings(points: [Point], bump: Bump) -> Span {
  last = min(bump.span.last + context, points.size - 1)
  Span { first: max(bump.span.first - context, 0), last }
}

// The indexes of those that aren't left out.
fn kept_nearby(points: [Point], bump: Bump, left_out: [Point]) -> List<Size> {
  nearby = surroundings(points, bump)
  var kept = List<Size>()
  for at in nearby.first..=nearby.last {
    if not is_among(left_out, points[at]) { kept.push(at) }
  }

  kept
}

// Going by the line also takes in a row's mirror image.
fn is_among(rows: [Point], point: Point) -> Bool {
  rows.any(row => row.source.line == point.source.line)
}

// Returns the index of the point to check.
fn culprit(points: [Point], bump: Bump) -> Size {
  claim result == bump.worst or (result < points.size and bump.kind.may_name(points[result].source))

  around = surroundings(points, bump)
  nearby = points[around.first..=around.last]

  // Leaving out one of many close rows doesn't take a corner away. It can only hide it.
  if bump.kind == :kink and not curves.is_loop(points) and bumps.has_close_rows(nearby) {
    return bump.worst
  }

  suspects = [bump.worst, bump.worst - 1, bump.worst + 1, bump.span.first, bump.span.last].filter(
    at => may_be_wrong(points, at, bump)
  )
  suspects.min_by(at => unfairness_without(points, bump, [points[at]])) else bump.worst
}

fn may_be_wrong(points: [Point], at: Size, bump: Bump) -> Bool {
  not bump.kind.is_excused_at(points[at]) and (bump.kind == :kink or not is_datum(points, at))
}

// A section is measured from its `0, 0`, so that can't be mismeasured. It can only lack a `corner`.
fn is_datum(points: [Point], at: Size) -> Bool {
  at > 0 and points[at].source.x == 0 and points[at].source.y == 0
}

// The size of the bumps that remain comes first, and how unevenly the curve bends settles a tie.
fn unfairness_without(points: [Point], bump: Bump, suspects: [Point]) -> (F64, F64) {
  rest = kept_nearby(points, bump, suspects).map(at => points[at])

  // A `flat` mark leaves with its row, and the straight run that it excused doesn't count against
  // it.
  remaining = bumps.find_from_nearest_rows(rest, bump.tolerance)
    .filter(other => not suspects.any(suspect => other.kind.is_excused_at(suspect)))
  (remaining.sum(other => other.size), unevenness(rest))
}

// Adds up the changes in curvature from point to point. Each is relative to the curvature there, or
// a tight nose or rail would outweigh all the rest.
fn unevenness(points: [Point]) -> F64 {
  var total = 0.0
  for at in 3..points.size {
    a = Bend(points[at - 3], points[at - 2], points[at - 1]).curvature()
    b = Bend(points[at - 2], points[at - 1], points[at]).curvature()
    if a != b { total += ((a - b) / (a.abs() + b.abs())).powi(2) }
  }

  total
}

// How many inches a point stands outside the smooth curve through its neighbors. It's negative for
// one that's inside. It's none at the end of a curve, or beyond the point's own side of a section,
// where there's nothing to go by. No rows that are `left_out` count as neighbors.
fn excess(points: [Point], at: Size, left_out: [Point] = []) -> F64? {
  // With their mirror images, the rows that are left out may be twice as many points.
  reach = context + 2 * left_out.size
  before = points[..at].last_items(reach).filter(point => not is_among(left_out, point))
  after = points[at + 1..].first_items(reach).filter(point => not is_among(left_out, point))
  previous = try before.last()
  next = try after.first()
  behind = before.last_items(context)
  var neighbors = behind + after.first_items(context)

  // Leaving out a row mustn't join two `flat` ones into a straight run that wasn't there.
  if points[at].source.mark != :flat or left_out.any(point => point.source.mark != :flat) {
    for edit point in neighbors {
      if point.source.mark == :flat { point.source.mark = none }
    }
  }

  place = points[at].at
  direction = try (next.at - previous.at).normalize()
  side = own_side(neighbors, Span { first: behind.size - 1, last: behind.size })
  due = try splines.through(neighbors).part(side).crossings(place, direction).first()
  (place - due).cross(direction)
}

// Widens the span for as long as the curve keeps going that way. So it stops at a section's rail,
// and takes in none of the other side.
fn own_side(points: [Point], span: Span) -> Span {
  heading = points[span.last].at - points[span.first].at
  is_onward = List.filled_by(points.size - 1, at => {
    step = points[at + 1].at - points[at].at
    step.dot(heading) > 0.0 and step.x * heading.x >= 0.0
  })

  var side = span
  while is_onward.get(side.first - 1) == true { side.first -= 1 }
  while is_onward.get(side.last) == true { side.last += 1 }
  side
}
