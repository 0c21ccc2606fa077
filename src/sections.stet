// Finds the sections that can't be cut as they're written. These faults aren't bumps, so no mark
// excuses them, and they're worked out exactly from the rows.
import ./boards { Board, Measurement, Section }
import ./lengths { Length }

// Returns the outline's row at the section, if the section is wider by more than the tolerance.
pub fn overhung_row(board: Board, section: Section) -> Measurement? {
  row = try boards.measured_at(board.outline, section.from_tail, each => each.x)
  if section.rail().x - row.y > board.tolerance { row } else { none }
}

pub spec fn disagree(section: Section, row: Measurement, tolerance: Length) -> Bool {
  row.x == section.from_tail
    and section.points.last() is some(deck)
    and not (row.y - tolerance <= deck.y <= row.y + tolerance)
}

// Returns the foil's row at the section, if their thicknesses differ by more than the tolerance.
pub fn disagreeing_row(board: Board, section: Section) -> Measurement? {
  claim if result is some(row) {
    board.foil.has(row) and disagree(section, row, board.tolerance)
  }

  claim if boards.is_in_order(board.foil) {
    every row in board.foil {
      if disagree(section, row, board.tolerance) { result == row }
    }
  }

  row = try boards.measured_at(board.foil, section.from_tail, each => each.x)
  if (section.deck_row().y - row.y).abs() > board.tolerance { row } else { none }
}

// Whether the two edges meet at one point that's inside both. An edge is straight, and goes by the
// index of the row where it ends.
spec fn cross(rows: [Measurement], edge: Int, other: Int) -> Bool {
  0 < edge < rows.size
    and 0 < other < rows.size
    and meets_inside(rows[edge - 1], rows[edge], rows[other - 1], rows[other])
    and meets_inside(rows[other - 1], rows[other], rows[edge - 1], rows[edge])
}

// The line through c and d meets the one from a to b at `share / whole` of the way along it.
spec fn meets_inside(a: Measurement, b: Measurement, c: Measurement, d: Measurement) -> Bool {
  whole = (b.x - a.x) * (d.y - c.y) - (b.y - a.y) * (d.x - c.x)
  share = (c.x - a.x) * (d.y - c.y) - (c.y - a.y) * (d.x - c.x)
  0 < share < whole or whole < share < 0
}

// If the two edges cross, a crossing is named, and theirs doesn't come before it.
spec fn is_covered(rows: [Measurement], named: (Int, Int)?, edge: Int, other: Int) -> Bool {
  if cross(rows, edge, other) {
    named is some(pair) and pair <= (min(edge, other), max(edge, other))
  }
}

// Returns the first edge that's crossed, and the first that crosses it.
pub fn first_crossing(rows: [Measurement]) -> (Int, Int)? {
  claim if result is some((edge, other)) { edge < other and cross(rows, edge, other) }
  claim every edge in 1..rows.size {
    every other in 1..rows.size { is_covered(rows, result, edge, other) }
  }

  // Going out from the stringer, an edge need only be tried against those that start alongside it.
  edges = List.filled_by(rows.size - 1, at => at + 1).sorted_by(edge => innermost(rows, edge))
  prove every edge in 1..rows.size { edges.has(edge) }
  var first: (Int, Int)? = none
  for at, edge in edges {
    invariant every done in 0..at {
      every later in done + 1..edges.size { is_covered(rows, first, edges[done], edges[later]) }
    }

    if first_crossing_of(rows, edge, edges[at + 1..]) is some(pair) {
      first = min(first else pair, pair)
    }
  }

  first
}

// The same for one edge and some others, which are in order from the stringer.
fn first_crossing_of(rows: [Measurement], edge: Int, others: [Int]) -> (Int, Int)? {
  proved require every other in others { 0 < other < rows.size }
  proved require every at in 0..others.size {
    every later in at..others.size {
      innermost(rows, others[at]) <= innermost(rows, others[later])
    }
  }

  claim if result is some((a, b)) { a < b and cross(rows, a, b) }
  claim every other in others { is_covered(rows, result, edge, other) }

  var first: (Int, Int)? = none
  for at, other in others {
    if innermost(rows, other) >= outermost(rows, edge) {
      // The rest start further out still, and edges can only cross where they overlap.
      prove every later in at..others.size { not cross(rows, edge, others[later]) } by {
        crossing_edges_overlap(rows, edge, others[later])
      }

      break
    }

    if straddles(rows, edge, other) and straddles(rows, other, edge) {
      pair = (min(edge, other), max(edge, other))
      first = min(first else pair, pair)
    }
  }

  first
}

proof fn crossing_edges_overlap(rows: [Measurement], edge: Int, other: Int) {
  claim if cross(rows, edge, other) {
    min(rows[other - 1].x, rows[other].x) < max(rows[edge - 1].x, rows[edge].x)
  }
}

fn innermost(rows: [Measurement], edge: Int) -> Length { min(rows[edge - 1].x, rows[edge].x) }
fn outermost(rows: [Measurement], edge: Int) -> Length { max(rows[edge - 1].x, rows[edge].x) }

// Whether the edge has an end on each side of the other's line, and neither on it.
fn straddles(rows: [Measurement], edge: Int, other: Int) -> Bool {
  start = side(rows[other - 1], rows[other], rows[edge - 1])
  end = side(rows[other - 1], rows[other], rows[edge])
  start < 0 < end or end < 0 < start
}

// It's positive if the row is to the left of the line from a to b, and negative to the right.
fn side(a: Measurement, b: Measurement, row: Measurement) -> i128 {
  (i128(b.x) - a.x) * (i128(row.y) - a.y) - (i128(b.y) - a.y) * (i128(row.x) - a.x)
}
