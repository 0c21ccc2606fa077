// Lays each of a board's curves out on a plane, all in the same way, so that one search for bumps
// serves them all: going along the points, the foam is on the left, so a fair curve turns left.
import vectors { Vec2, vec2 }
import ./boards { Board, Measurement, Part, Section }
import ./lengths { Length, exceeds, to_inches }

// A place in inches, and the measurement that put it there.
pub data Point { at: Vec2<F64>, source: Measurement }

pub data Curve { part: Part, points: List<Point> }

// Some consecutive points of a curve, by index, with both ends included.
pub data Span { first: Size, last: Size }

pub spec fn Span.holds(self, inner: Span) -> Bool { @first <= inner.first and inner.last <= @last }

pub fn Span.indexes(self) -> List<Size> { List.filled_by(@last - @first + 1, at => @first + at) }

// Whether they share more than an end.
pub fn Span.overlaps(self, other: Span) -> Bool {
  max(@first, other.first) < min(@last, other.last)
}

// Returns the measurements just as the file has them.
pub fn plot(measurements: [Measurement]) -> List<Point> {
  measurements.map(source => Point { at: vec2(to_inches(source.x), to_inches(source.y)), source })
}

// Whether the point stands for this row. It has the row's mark, or that of the hollow that it's in.
spec fn Point.stands_for(self, row: Measurement) -> Bool {
  @source == row
    or (row.mark is none | some(:flat) and @source == Measurement { ..row, mark: :hollow })
}

// A section's rows as they come on the way round, from the far rail and back to it.
pub spec fn all_round(section: Section) -> [Measurement] {
  rail = section.rail_index()
  far_side(section.points[..=rail]) + section.points + far_side(section.points[rail..])
}

spec fn far_side(rows: [Measurement]) -> [Measurement] { rows.filter(row => row.x > 0).reversed() }

pub fn of_board(board: Board) -> List<Curve> {
  // The curves have the rows' own marks, spread over their hollows, and no others.
  claim result.size == lay_out(board).size
  claim every at, curve in lay_out(board) {
    result[at].part == curve.part and identical(result[at].points, mark_whole_hollows(curve.points))
  }

  // So a point that isn't in a hollow is just as its row was written.
  claim every curve in result {
    every point in curve.points { point.source.mark == :hollow or board.has_row(point.source) }
  }

  lay_out(board).map(curve => Curve { ..curve, points: mark_whole_hollows(curve.points) })
}

spec fn Curve.is_of(self, part: Part, rows: [Measurement]) -> Bool {
  @part == part and @points.map(point => point.source) == rows
}

fn lay_out(board: Board) -> List<Curve> {
  // Every row is carried onto its curve, in order and with its mark.
  spec first_section = if board.foil.is_empty() { 2 } else { 3 }
  claim result.size == first_section + board.sections.size
  claim result[0].is_of(:outline, board.outline) and result[1].is_of(:bottom, board.bottom)
  claim board.foil.is_empty() or result[2].is_of(:foil, board.foil)
  claim every at, section in board.sections {
    result[first_section + at].is_of(:section(section.from_tail), all_round(section))
  }

  claim every curve in result {
    every point in curve.points { board.has_row(point.source) }
  }

  var all: List<Curve> = [
    Curve { part: :outline, points: plot_sizes(board.outline) },
    Curve { part: :bottom, points: plot(board.bottom) },
  ]

  if not board.foil.is_empty() {
    all.push(Curve { part: :foil, points: plot_sizes(board.foil) })
  }

  for section in board.sections {
    all.push(Curve { part: :section(section.from_tail), points: of_section(section) })
  }

  all
}

// For half-widths or thicknesses. They're plotted downward, to have the foam on their left.
fn plot_sizes(rows: [Measurement]) -> List<Point> {
  plot(rows).map(point => Point { ..point, at: vec2(point.at.x, -point.at.y) })
}

// Goes all the way round, from the far rail and back to it. A hollow or a ridge at the stringer
// only shows with both halves there.
pub fn of_section(section: Section) -> List<Point> {
  claim result.map(point => point.source) == all_round(section)
  claim every point in result { section.points.has(point.source) }

  half = plot(section.points)
  rail = section.rail_index()
  mirror(half[..=rail]) + half + mirror(half[rail..])
}

fn mirror(points: [Point]) -> List<Point> {
  claim result.map(point => point.source) == far_side(points.map(point => point.source))

  proof filter_keeps_sources(points)
  off_stringer = points.filter(point => point.source.x > 0)
  off_stringer.reversed().map(point => Point { ..point, at: vec2(-point.at.x, point.at.y) })
}

proof fn filter_keeps_sources(points: [Point]) {
  claim points.filter(point => point.source.x > 0).map(point => point.source)
    == points.map(point => point.source).filter(row => row.x > 0)

  if points.size > 0 { filter_keeps_sources(points[..points.size - 1]) }
}

// Whether it's a corner or in a hollow. A `flat` mark says less: only that a run is straight.
pub fn Point.is_deliberate(self) -> Bool { @source.mark is some(:corner | :hollow) }

pub fn Point.is_mirrored(self) -> Bool { @at.x < 0.0 }

// A section ends at the row where it began. The other curves don't.
pub fn is_loop(points: [Point]) -> Bool { points[0].source == points[points.size - 1].source }

// Spreads each `hollow` mark to all the points that are in the same hollow.
fn mark_whole_hollows(points: [Point]) -> List<Point> {
  require points.size > 0
  spec all = gaps(points, Span { first: 0, last: points.size - 1 })

  // No mark is lost.
  claim result.size == points.size
  claim every at in 0..points.size { result[at].stands_for(points[at].source) }

  // A mark that's inside a hollow covers all of it.
  claim every gap in all {
    if any at in gap.first + 1..gap.last { points[at].source.mark == :hollow } {
      every at in gap.first + 1..gap.last { result[at].source.mark is some(:corner | :hollow) }
    }
  }

  // No mark spreads further than its own hollow, where it could hide a dent.
  claim every at in 0..points.size {
    result[at].source == points[at].source
      or any gap in all { gap.first < at < gap.last and has_own_mark(points, all, gap) }
  }

  hollows = gaps(points, Span { first: 0, last: points.size - 1 })
  var marked = copy points
  for gap in hollows {
    if not is_marked_hollow(points, hollows, gap) { continue }
    for at in gap.first + 1..gap.last {
      if not points[at].is_deliberate() { marked[at].source.mark = :hollow }
    }
  }

  marked
}

// Whether a `hollow` mark is inside the gap, or on a rim that it doesn't share with another. What's
// across the stringer from a hollow is only its mirror image.
spec fn has_own_mark(points: [Point], hollows: [Span], gap: Span) -> Bool {
  any at, point in points {
    point.source.mark == :hollow
      and (gap.first < at < gap.last
        or (at == gap.first and (point.source.x == 0 or hollows.all(other => other.last != at)))
        or (at == gap.last and (point.source.x == 0 or hollows.all(other => other.first != at))))
  }
}

fn is_marked_hollow(points: [Point], hollows: [Span], gap: Span) -> Bool {
  points[gap.first + 1..gap.last].any(point => point.source.mark == :hollow)
    or is_marked_from_rim(points, hollows, gap.first, -1)
    or is_marked_from_rim(points, hollows, gap.last, 1)
}

// A mark on a hollow's rim covers it, unless it could be meant for another that lies `outward`.
fn is_marked_from_rim(points: [Point], hollows: [Span], rim: Size, outward: Int) -> Bool {
  if points[rim].source.mark != :hollow { return false }
  if points[rim].source.x == 0 { return true }

  beyond = if is_loop(points) { (rim + outward).floor_mod(points.size - 1) } else { rim + outward }
  points.get(beyond)?.source.mark != :hollow
    and not hollows.any(other => other.first < beyond < other.last)
}

// Whether the span runs from one break, or an end of the curve, to the next.
pub spec fn is_stretch(is_break: [Bool], span: Span) -> Bool {
  span.first < span.last < is_break.size
    and (span.first == 0 or is_break[span.first])
    and (span.last == is_break.size - 1 or is_break[span.last])
    and every at in span.first + 1..span.last { not is_break[at] }
}

// Cuts a curve at each break. A break ends one stretch and begins the next.
pub fn split_at(is_break: [Bool]) -> List<Span> {
  claim every stretch in result {
    stretch.last < is_break.size
      and every at in stretch.first + 1..stretch.last { not is_break[at] }
  }

  // No stretch is left out.
  claim every stretch: Span {
    if is_stretch(is_break, stretch) { result.has(stretch) }
  }

  var stretches = List<Span>(), first = 0
  for last in 1..is_break.size {
    invariant first < last and (first == 0 or is_break[first] or last == is_break.size)
    invariant every at in first + 1..last { not is_break[at] }
    invariant every stretch: Span {
      if is_stretch(is_break, stretch) and stretch.last < last { stretches.has(stretch) }
    }

    if is_break[last] or last == is_break.size - 1 {
      stretches.push(Span { first, last })
      first = last
    }
  }

  stretches
}

// Rolls a straightedge along the stretch, and returns each place where it bridges some points.
pub fn gaps(points: [Point], stretch: Span) -> List<Span> {
  claim every gap in result { stretch.holds(gap) }
  claim every gap in result { gap.last > gap.first + 1 }

  var edges = List<Span>()
  for last in stretch.first + 1..stretch.last + 1 {
    invariant every edge in edges { stretch.holds(edge) }

    var first = last - 1
    while edges.last() is some(edge)
        and exceeds(-bulge(points[edge.first], points[first], points[last]), 0) {
      first = edge.first
      _ = edges.pop()
    }

    edges.push(Span { first, last })
  }

  edges.filter(edge => edge.last > edge.first + 1)
}

// How far `middle` stands out from a straightedge laid from `before` to `after`. It's negative in a
// hollow.
pub fn bulge(before: Point, middle: Point, after: Point) -> F64 {
  (middle.at - before.at).cross((after.at - before.at).normalize_or_zero())
}

// The circle through three points, given by the steps from each to the next.
pub type Bend { pub readonly bulge: F64, arriving: Vec2<F64>, leaving: Vec2<F64> }

pub fn Bend.new(before: Point, middle: Point, after: Point) -> Bend {
  Bend {
    bulge: bulge(before, middle, after),
    arriving: middle.at - before.at,
    leaving: after.at - middle.at,
  }
}

fn Bend.leverage(self) -> F64 { @arriving.length() * @leaving.length() / 2.0 }

// One over the circle's radius.
pub fn Bend.curvature(self) -> F64 { @bulge / @leverage() }

// Points halfway between the two steps' directions, even if one step is much the longer.
pub fn Bend.heading(self) -> Vec2<F64> {
  @arriving.normalize_or_zero() + @leaving.normalize_or_zero()
}

// How far the middle point would stand out on a circle of another curvature.
pub fn Bend.bulge_for(self, curvature: F64) -> F64 { curvature * @leverage() }

// How much of the bulge may come from rounding to the tolerance. It's more on a slope, where both
// of a row's numbers move the point toward the straightedge or away from it.
fn Bend.doubt(self, tolerance: Length) -> F64 {
  direction = (@arriving + @leaving).normalize_or_zero()
  to_inches(tolerance) * (direction.x.abs() + direction.y.abs())
}

// The least and the most curvature that the points may have had before they were rounded.
pub fn Bend.gentlest(self, tolerance: Length) -> F64 { (@bulge - @doubt(tolerance)) / @leverage() }
pub fn Bend.sharpest(self, tolerance: Length) -> F64 { (@bulge + @doubt(tolerance)) / @leverage() }
