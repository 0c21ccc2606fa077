// Names the measurement that's most responsible for a bump.
//
// That needn't be where the bump shows: a point that stands too far out makes a dent on each side
// of it. So each suspect is left out in turn, to see whose absence leaves the fairest curve. If
// no one row's absence removes a dent, two or three neighbors are left out together.
import ./boards { Measurement }
import ./bumps { Bump }
import ./curves { Bend, Point, Span }
import ./lengths { Length }
import ./splines

// How many points on each side of a bump are looked at to judge it.
const context = 4

// The most neighboring rows that are taken to be wrong together.
const most_wrong = 3

// A bump, with the measurement to check and that measurement's `excess`.
pub data Fault { bump: Bump, culprit: Measurement, excess: F64? }

// The point whose row is to be checked, and all the points that are taken to be wrong, which
// include it. Here a row always goes by the index of its point.
data Choice { at: Size, wrong: Span }

fn Choice.alone(at: Size) -> Choice { Choice { at, wrong: only(at) } }

fn only(at: Size) -> Span { Span { first: at, last: at } }

pub fn faults(points: [Point], tolerance: Length) -> List<Fault> {
  // A row is never in a bump that its mark excuses, and never blamed for one.
  claim every fault in result { fault.bump.respects_marks(points) }
  claim every fault in result { fault.bump.kind.may_name(fault.culprit) }
  claim every fault in result {
    any point in points { point.source == fault.culprit }
  }

  // Each bump that's found gets a fault.
  claim identical(result.map(fault => fault.bump), bumps.find_all(points, tolerance))

  bumps.find_all(points, tolerance).map(bump => {
    choice = choose(points, bump)
    Fault { bump, culprit: points[choice.at].source, excess: excess(points, choice) }
  })
}

fn choose(points: [Point], bump: Bump) -> Choice {
  claim result.at == bump.worst
    or (result.at < points.size and bump.kind.may_name(points[result.at].source))

  match bump.kind {
    // Leaving out one of many close rows doesn't take a corner away. It can only hide it.
    :kink if is_among_close_rows(points, bump) => Choice.alone(bump.worst)
    :reversal if wrong_together(points, bump) is some(wrong) => {
      Choice { at: nearest_to_deepest(points, bump, wrong), wrong }
    }
    :reversal | :flat_spot | :kink => Choice.alone(fairest_to_leave_out(points, bump))
  }
}

fn is_among_close_rows(points: [Point], bump: Bump) -> Bool {
  nearby = surroundings(points, bump)
  not curves.is_loop(points) and bumps.has_close_rows(points[nearby.first..=nearby.last])
}

// The one row without which the curve is fairest.
fn fairest_to_leave_out(points: [Point], bump: Bump) -> Size {
  claim result == bump.worst or (result < points.size and bump.kind.may_name(points[result].source))

  suspects = [bump.worst, bump.worst - 1, bump.worst + 1, bump.span.first, bump.span.last].filter(
    at => may_be_wrong(points, at, bump)
  )
  suspects.min_by(at => unfairness_without(points, bump, only(at))) else bump.worst
}

// The fewest neighbors without which the dent is gone. It's none if one row is enough, or if
// `most_wrong` aren't.
fn wrong_together(points: [Point], dent: Bump) -> Span? {
  claim if result is some(run) {
    every at in run.first..=run.last { at < points.size and dent.kind.may_name(points[at].source) }
  }

  if not cures(points, dent, 1).is_empty() { return none }
  for count in 2..=most_wrong {
    runs = cures(points, dent, count).filter(run => may_all_be_wrong(points, run, dent))
    fairest = runs.min_by(run => {
      // With very few rows left, any curve is as fair as another. Then it's those in the dent.
      outside = run.indexes().count(at => at <= dent.span.first or at >= dent.span.last)
      (unfairness_without(points, dent, run), outside)
    })

    if fairest is not none { return fairest }
  }

  none
}

// This goes by the line, since the deepest point may be a mirror image.
fn nearest_to_deepest(points: [Point], dent: Bump, run: Span) -> Size {
  deepest = points[dent.worst].source.line
  run.indexes().min_by(at => (points[at].source.line - deepest).abs()) else panic("a run has rows")
}

// Lists each run of `count` rows without which the dent is gone.
fn cures(points: [Point], dent: Bump, count: Size) -> List<Span> {
  // A dent is just as deep for as long as it has its rims and its deepest row.
  key_rows = [dent.span.first, dent.worst, dent.span.last]
  nearby = surroundings(points, dent)
  var found = List<Span>()
  for first in nearby.first..=nearby.last + 1 - count {
    run = Span { first, last: first + count - 1 }
    if points[run.first..=run.last].any(point => point.is_mirrored()) { continue }
    if key_rows.any(at => is_among(points, run, at)) and not remains_without(points, dent, run) {
      found.push(run)
    }
  }

  found
}

fn remains_without(points: [Point], dent: Bump, left_out: Span) -> Bool {
  kept = without(points, surroundings(points, dent), left_out)
  bumps.find_dents(kept.map(at => points[at]), dent.tolerance).any(other => {
    dent.span.overlaps(Span { first: kept[other.span.first], last: kept[other.span.last] })
  })
}

// The points that are looked at to judge a bump.
fn surroundings(points: [Point], bump: Bump) -> Span { widened(points, bump.span, context) }

// Takes in `reach` more points each way, or as many as the curve has.
fn widened(points: [Point], span: Span, reach: Size) -> Span {
  Span { first: max(span.first - reach, 0), last: min(span.last + reach, points.size - 1) }
}

// The points of the span that remain once some rows are left out, with their mirror images.
fn without(points: [Point], span: Span, left_out: Span) -> List<Size> {
  var kept = List<Size>()
  for at in span.first..=span.last {
    if not is_among(points, left_out, at) { kept.push(at) }
  }

  kept
}

// Going by the line also takes in a row's mirror image.
fn is_among(points: [Point], run: Span, at: Size) -> Bool {
  line = points[at].source.line
  points[run.first..=run.last].any(point => point.source.line == line)
}

fn may_all_be_wrong(points: [Point], run: Span, bump: Bump) -> Bool {
  every at in run.first..run.last + 1 { may_be_wrong(points, at, bump) }
}

fn may_be_wrong(points: [Point], at: Size, bump: Bump) -> Bool {
  not bump.kind.is_excused_at(points[at]) and (bump.kind == :kink or not is_datum(points, at))
}

// A section is measured from its `0, 0`, so that can't be mismeasured. It can only lack a `corner`.
fn is_datum(points: [Point], at: Size) -> Bool {
  at > 0 and points[at].source.x == 0 and points[at].source.y == 0
}

// The size of the bumps that remain comes first, and how unevenly the curve bends settles a tie.
fn unfairness_without(points: [Point], bump: Bump, left_out: Span) -> (F64, F64) {
  rest = without(points, surroundings(points, bump), left_out).map(at => points[at])

  // A `flat` mark leaves with its row, and the straight run that it excused doesn't count against
  // it.
  suspects = points[left_out.first..=left_out.last]
  remaining = bumps.find_from_nearest_rows(rest, bump.tolerance)
    .filter(other => not suspects.any(suspect => other.kind.is_excused_at(suspect)))
  (remaining.sum(other => other.size), unevenness(rest))
}

// Adds up the changes in curvature from point to point. Each is relative to the curvature there, or
// a tight nose or rail would outweigh all the rest.
fn unevenness(points: [Point]) -> F64 {
  var total = 0.0
  for at in 3..points.size {
    a = Bend(points[at - 3], points[at - 2], points[at - 1]).curvature()
    b = Bend(points[at - 2], points[at - 1], points[at]).curvature()
    if a != b { total += ((a - b) / (a.abs() + b.abs())).powi(2) }
  }

  total
}

// How many inches the chosen point stands outside the smooth curve through its neighbors. It's
// negative for one that's inside. It's none at the end of a curve, or beyond the point's own side
// of a section, where there's nothing to go by.
fn excess(points: [Point], choice: Choice) -> F64? {
  (behind, ahead) = neighbors(points, choice)
  if behind.is_empty() or ahead.is_empty() { return none }
  sound = (behind + ahead).map(at => points[at])

  // Leaving out a row mustn't join two `flat` ones into a straight run that wasn't there.
  is_flat_run = choice.wrong.indexes().all(at => points[at].source.mark == :flat)
  curve = if is_flat_run { sound } else { without_flat_marks(sound) }
  distance_outside(curve, Span { first: behind.size - 1, last: behind.size }, points[choice.at])
}

// The nearest points behind the chosen one, and ahead of it, that aren't taken to be wrong.
fn neighbors(points: [Point], choice: Choice) -> (List<Size>, List<Size>) {
  count = choice.wrong.last - choice.wrong.first + 1

  // With their mirror images, the wrong rows may be twice as many points. But a row that's wrong
  // alone keeps its own mirror image as a neighbor.
  nearby = widened(points, only(choice.at), context + 2 * count)
  kept = if count == 1 { nearby.indexes() } else { without(points, nearby, choice.wrong) }
  behind = kept.filter(at => at < choice.at)
  ahead = kept.filter(at => at > choice.at)
  (behind.last_items(context), ahead.first_items(context))
}

fn without_flat_marks(take points: List<Point>) -> List<Point> {
  for edit point in points {
    if point.source.mark == :flat { point.source.mark = none }
  }

  points
}

// Measures square to `gap`, which spans the two points of the curve that the point lies between.
fn distance_outside(curve: [Point], gap: Span, point: Point) -> F64? {
  direction = try (curve[gap.last].at - curve[gap.first].at).normalize()
  side = splines.through(curve).part(own_side(curve, gap))
  due = try side.crossings(point.at, direction).first()
  (point.at - due).cross(direction)
}

// Widens the span for as long as the curve keeps going that way. So it stops at a section's rail,
// and takes in none of the other side.
fn own_side(points: [Point], span: Span) -> Span {
  heading = points[span.last].at - points[span.first].at
  is_onward = List.filled_by(points.size - 1, at => {
    step = points[at + 1].at - points[at].at
    step.dot(heading) > 0.0 and step.x * heading.x >= 0.0
  })

  var side = span
  while is_onward.get(side.first - 1) == true { side.first -= 1 }
  while is_onward.get(side.last) == true { side.last += 1 }
  side
}
