// A board's measurements, and how they're read from its file.
import ./lengths { Length, show, ticks_per_inch }
import ./sheet { Line, Mistake }

// What the shaper says is deliberate about a measurement.
pub type Mark = corner | hollow | flat

// One row of the file.
//   outline: x is the distance from the tail, and y is how far the rail is from the stringer
//   bottom:  x is the distance from the tail, and y is the height above a level baseline
//   foil:    x is the distance from the tail, and y is the thickness on the stringer
//   section: x is the distance from the stringer, and y is the height above the bottom curve
pub data Measurement { line: Int, x: Length, y: Length, mark: Mark? = none }

// Half of a cross section: from the stringer along the bottom, round the rail and back on the deck.
pub data Section { line: Int, from_tail: Length, points: List<Measurement> }

pub data Board {
  outline: List<Measurement> = [],
  bottom: List<Measurement> = [],
  foil: List<Measurement> = [],  // It's empty if the board has no foil.
  sections: List<Section> = [],  // These are in order, from the tail.
  tolerance: Length = ticks_per_inch / 32,
}

// Names one of a board's curves.
pub type Part = outline | bottom | foil | section(from_tail: Length)

pub spec fn Board.has_row(self, row: Measurement) -> Bool {
  @outline.has(row)
    or @bottom.has(row)
    or @foil.has(row)
    or any section in @sections { section.points.has(row) }
}

pub fn Board.nose(self) -> Measurement { @outline[@outline.size - 1] }

// The first of a section's widest points, where the bottom gives way to the deck.
pub fn Section.rail_index(self) -> Size {
  @points.find_max_by(point => point.x) else panic("a section has points")
}

pub fn Section.rail(self) -> Measurement { @points[@rail_index()] }

// It's measured on the stringer, so this row's height is the section's thickness.
pub fn Section.deck_row(self) -> Measurement { @points[@points.size - 1] }

// `items` are in order from the tail.
pub fn measured_at<T: Copy>(items: [T], along: Length, from_tail: fn(T) -> Length) -> T? {
  item = try items.get(items.partition_point(each => from_tail(each) < along))
  if from_tail(item) == along { item } else { none }
}

pub spec fn is_in_order(rows: [Measurement]) -> Bool {
  every at in 0..rows.size {
    every later in at + 1..rows.size { rows[at].x < rows[later].x }
  }
}

// Whether the row is what the line says: two lengths, and a mark just if there's a third cell.
pub spec fn is_read_from(row: Measurement, line: Line) -> Bool {
  cells = line.cells()
  row.line == line.number
    and match row.mark {
      none => cells.size == 2
      some(mark) => cells.size == 3 and cells[2] == mark.name
    }
    and lengths.parse(cells[0]) returns x
    and row.x == x
    and lengths.parse(cells[1]) returns y
    and row.y == y
}

// Whether the line is a heading, a setting, or one of the board's rows.
pub spec fn Board.accounts_for(self, line: Line) -> Bool {
  line.keyword().0 is "tolerance" | "outline" | "bottom" | "foil" | "section"
    or (parse_row(line) returns row and @has_row(row))
}

pub fn parse(text: Str) -> Board {
  // Each row is just what its line of the file says, and no line that has a row is passed over.
  claim if succeeds {
    every row: Measurement {
      if result.has_row(row) {
        any line in sheet.lines(text) { is_read_from(row, line) }
      }
    }
  }

  claim if succeeds {
    every line in sheet.lines(text) { result.accounts_for(line) }
  }

  claim if succeeds { is_in_order(result.foil) }

  var board = Board {}, has_tolerance = false
  var heading_lines = Map<Part, Int>(), current: Part? = none
  lines = sheet.lines(text)
  for at, line in lines {
    invariant every done in 0..at { board.accounts_for(lines[done]) }

    if line.keyword() is ("tolerance", value) {
      if has_tolerance { fail line.mistake("the tolerance is given twice") }
      has_tolerance = true
      board.tolerance = line.size(value)
    } else if parse_heading(line) is some(part) {
      if heading_lines.has(part) { fail line.mistake("`{line.text}` is given twice") }
      heading_lines[part] = line.number
      current = part
      if part is :section(from_tail) {
        board.sections.push(Section { line: line.number, from_tail, points: [] })
      }
    } else {
      part = current else fail line.mistake(
        "expected `outline`, `bottom`, `foil`, `section DISTANCE` or `tolerance LENGTH`"
      )

      board.add_row(part, line)
    }
  }

  board.sections.sort_by(section => section.from_tail)
  board.check_complete(heading_lines)
  board
}

fn parse_heading(line: Line) -> Part? {
  match line.keyword() {
    ("outline", "") => :outline
    ("bottom", "") => :bottom
    ("foil", "") => :foil
    ("section", distance) => :section(line.size(distance))
    else => none
  }
}

fn parse_row(line: Line) -> Measurement {
  claim if succeeds { is_read_from(result, line) }

  cells = line.cells()
  if cells.size is not 2 | 3 {
    fail line.mistake("expected a heading, or a row such as `12, 7 1/4` or `12, 7 1/4, corner`")
  }

  var point = Measurement { line: line.number, x: line.size(cells[0]), y: line.length(cells[1]) }
  if cells.get(2) is some(word) {
    mark = Mark.from_name(word) else fail line.mistake("`{word}` isn't corner, hollow or flat")
    point.mark = mark
  }

  point
}

fn Board.add_row(edit self, part: Part, line: Line) {
  claim if succeeds { parse_row(line) returns row and @has_row(row) }
  claim every row: Measurement {
    if (old self).has_row(row) { @has_row(row) }
  }

  claim if is_in_order(old @foil) { is_in_order(@foil) }

  point = parse_row(line)
  match part {
    :outline => {
      if point.y < 0 { fail line.mistake("the outline can't cross the stringer") }
      line.check_order(@outline.last()?.x, point.x)
      @outline.push(point)
    }
    :bottom => {
      line.check_order(@bottom.last()?.x, point.x)
      @bottom.push(point)
    }
    :foil => {
      if point.y < 0 { fail line.mistake("a thickness can't be negative") }
      line.check_order(@foil.last()?.x, point.x)
      @foil.push(point)
    }
    :section(_) => @sections[@sections.size - 1].points.push(point)
  }
}

fn Board.check_complete(self, heading_lines: Map<Part, Int>) {
  if @outline.size < 2 {
    fail missing("an `outline`, with a row for the tail and one for the nose")
  }

  if @bottom.size < 2 {
    fail missing("a `bottom`, with a row for the tail and one for the nose")
  }

  if @sections.is_empty() { fail missing("a `section`, to give it a thickness") }

  @check_ends_at_nose("bottom", @bottom)
  for section in @sections { section.check_complete(@nose().x) }

  // A board needn't have a foil, but one that's begun has to be whole.
  if heading_lines.get(:foil) is some(line) {
    if @foil.size < 2 {
      message = "the foil needs a row for the tail and one for the nose"
      fail Mistake { line, message }
    }

    @check_ends_at_nose("foil", @foil)
  }
}

fn Board.check_ends_at_nose(self, name: Str, rows: [Measurement]) {
  end = rows[rows.size - 1]
  if end.x != @nose().x {
    message = "the {name} has to end where the outline does, at {show(@nose().x)}"
    fail Mistake { line: end.line, message }
  }
}

fn missing(what: Str) -> Mistake { Mistake { line: none, message: "the board needs {what}" } }

fn Section.check_complete(self, board_length: Length) {
  if @from_tail > board_length {
    fail Mistake { line: @line, message: "this section is beyond the nose" }
  }

  [first, .., last] = @points
    else fail Mistake { line: @line, message: "a section needs at least two rows" }

  if first.x != 0 or first.y != 0 {
    fail Mistake { line: first.line, message: "a section starts on the bottom curve, at `0, 0`" }
  }

  if last.x != 0 or last.y <= 0 {
    fail Mistake { line: last.line, message: "a section ends on the deck, at `0, THICKNESS`" }
  }

  var seen = Set<(Int, Int)>()
  for point in @points[1..@points.size - 1] {
    if point.x == 0 {
      fail Mistake { line: point.line, message: "only a section's two ends are on the stringer" }
    }

    if seen.has((point.x, point.y)) {
      fail Mistake { line: point.line, message: "this point is already in the section" }
    }

    seen.add((point.x, point.y))
  }
}
