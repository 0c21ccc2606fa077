// A kink is a corner that isn't marked: a row where the curve turns far more sharply than on either
// side. The sides are judged by the very next rows, or else by rows that are further apart.
part of bumps

// A point is a kink if it turns this many times as sharply as both of its neighbors.
const kink_ratio = 3.0

// Between close rows, rounding can explain even a sharp turn. So a corner is also looked for among
// rows that are this far apart.
const corner_reach = 3 * ticks_per_inch

// Judges each row against the very next ones.
fn close_kinks(points: [Point], stretches: [Span], tolerance: Length) -> List<Bump> {
  claim every bump in result { bump.is_within(stretches) }

  stretches.flat_map(stretch => close_kinks_in(points, stretch, tolerance))
}

// Judges each row just as `close_kinks` would if those closer than `corner_reach` weren't there.
// That goes by the distance from the tail, so a section has none.
fn broad_kinks(points: [Point], stretches: [Span], tolerance: Length) -> List<Bump> {
  claim every bump in result { bump.is_within(stretches) }

  if curves.is_loop(points) { return [] }
  stretches.flat_map(stretch => broad_kinks_in(points, stretch, tolerance))
}

fn close_kinks_in(points: [Point], stretch: Span, tolerance: Length) -> List<Bump> {
  claim every bump in result { stretch.holds(bump.span) }

  var found = List<Bump>()
  for at in stretch.first + 2..stretch.last - 1 {
    // The apex of a rail, where a section turns back toward the stringer, is meant to be tight.
    if points[at].at.x >= max(points[at - 1].at.x, points[at + 1].at.x) { continue }

    before = bend_at(points, stretch, at - 1, 1)
    middle = bend_at(points, stretch, at, 1)
    after = bend_at(points, stretch, at + 1, 1)
    if kink_size(before, middle, after, tolerance) is some(size) {
      span = Span { first: at - 1, last: at + 1 }
      found.push(Bump { kind: :kink, span, worst: at, size, tolerance })
    }
  }

  found
}

// If the middle bend is a kink, how much less it would stand out if it bent as its sharper neighbor
// does.
fn kink_size(before: Bend, middle: Bend, after: Bend, tolerance: Length) -> F64? {
  if could_be_fair(middle, before, tolerance) or could_be_fair(middle, after, tolerance) {
    return none
  }

  due = middle.bulge_for(max(before.curvature().abs(), after.curvature().abs()))
  most_due = middle.bulge_for(max(before.sharpest(tolerance), after.sharpest(tolerance)))
  if middle.bulge > due * kink_ratio and exceeds(middle.bulge - max(due, most_due), tolerance) {
    return middle.bulge - due
  }

  none
}

fn broad_kinks_in(points: [Point], stretch: Span, tolerance: Length) -> List<Bump> {
  claim every bump in result { stretch.holds(bump.span) }

  var candidates = List<Bump>()
  for at in stretch.first + 2..stretch.last - 1 {
    span = Span { first: step_back(points, stretch, at), last: step_on(points, stretch, at) }
    if span.first == stretch.first or span.last == stretch.last { continue }

    before = Bend(points[step_back(points, stretch, span.first)], points[span.first], points[at])
    middle = Bend(points[span.first], points[at], points[span.last])
    after = Bend(points[at], points[span.last], points[step_on(points, stretch, span.last)])
    size = kink_size(before, middle, after, tolerance) else continue

    // The rows around a corner look like kinks too. It's the one that stands out furthest.
    furthest = points[span.first + 1..span.last].find_max_by(row => row.at.cross(middle.heading()))
    worst = span.first + 1 + (furthest else panic("the span has a point in it"))
    candidates.push(Bump { kind: :kink, span, worst, size, tolerance })
  }

  worst_of_each(candidates)
}

// The nearest row that's at least `corner_reach` toward the tail, or else the end of the stretch.
fn step_back(points: [Point], stretch: Span, at: Size) -> Size {
  limit = points[at].source.x - corner_reach
  stretch.first + points[stretch.first + 1..at].partition_point(point => point.source.x <= limit)
}

// The same, toward the nose.
fn step_on(points: [Point], stretch: Span, at: Size) -> Size {
  limit = points[at].source.x + corner_reach
  at + 1 + points[at + 1..stretch.last].partition_point(point => point.source.x < limit)
}

// For part of a curve that runs from tail to nose.
pub fn has_close_rows(points: [Point]) -> Bool {
  any at in 1..points.size { points[at].source.x - points[at - 1].source.x < corner_reach }
}
