// Finds the sections that can't be cut as they're written. These faults aren't bumps, so no mark
// excuses them, and they're worked out exactly from the rows.
import ./boards { Board, Measurement, Section }
import ./lengths { Length }

// Returns the outline's row at the section, if the section is wider by more than the tolerance.
pub fn overhung_row(board: Board, section: Section) -> Measurement? {
  row = try boards.measured_at(board.outline, section.from_tail, each => each.x)
  if section.rail().x - row.y > board.tolerance { row } else { none }
}

// Returns the first edge that's crossed, and the first that crosses it. An edge is straight, and
// goes by the index of the row where it ends.
pub fn first_crossing(rows: [Measurement]) -> (Int, Int)? {
  // Going out from the stringer, an edge need only be tried against those that start alongside it.
  edges = List.filled_by(rows.size - 1, at => at + 1).sorted_by(edge => innermost(rows, edge))
  var first: (Int, Int)? = none
  for at, edge in edges {
    for other in edges[at + 1..] {
      if innermost(rows, other) >= outermost(rows, edge) { break }
      if not straddles(rows, edge, other) or not straddles(rows, other, edge) { continue }
      pair = (min(edge, other), max(edge, other))
      first = min(first else pair, pair)
    }
  }

  first
}

fn innermost(rows: [Measurement], edge: Int) -> Length { min(rows[edge - 1].x, rows[edge].x) }
fn outermost(rows: [Measurement], edge: Int) -> Length { max(rows[edge - 1].x, rows[edge].x) }

// Whether the edge has an end on each side of the other's line, and neither on it.
fn straddles(rows: [Measurement], edge: Int, other: Int) -> Bool {
  start = side(rows[other - 1], rows[other], rows[edge - 1])
  end = side(rows[other - 1], rows[other], rows[edge])
  start < 0 < end or end < 0 < start
}

// It's positive if the row is to the left of the line from a to b, and negative to the right.
fn side(a: Measurement, b: Measurement, row: Measurement) -> i128 {
  (i128(b.x) - a.x) * (i128(row.y) - a.y) - (i128(b.y) - a.y) * (i128(row.x) - a.x)
}
