import ./shapes { inch }

const plank = """
  outline  # A comment.
  0, 5
  3', 9 1/2, corner
  72, 0

  bottom
  0, 2
  72, 5
  section 36
  0, 0, hollow
  9 1/2, -1/8
  0, 2 1/2
  """

test "a board is read with its marks and line numbers" {
  board = parse(plank)
  expect board.outline[1] == Measurement { line: 3, x: 36 * inch, y: 19 * inch / 2, mark: :corner }
  expect board.bottom.map(point => point.line) == [7, 8]
  expect board.sections[0].from_tail == 36 * inch
  expect board.sections[0].points.map(point => point.y) == [0, -inch / 8, 5 * inch / 2]
  expect board.nose().x == 72 * inch
  expect board.tolerance == inch / 32
}

test "a file from Windows reads the same" {
  expect parse("\u{feff}" + plank.replace("\n", "\r\n")) == parse(plank)
}

test "sections may come in any order, and the tolerance anywhere" {
  board = parse("{plank}\nsection 0\n0, 0\n0, 1/2\ntolerance\t1/16")
  expect board.sections.map(section => section.from_tail) == [0, 36 * inch]
  expect board.tolerance == inch / 16
}

// Changes the plank's file, and returns what's said to be wrong with it.
fn complaint(from: Str, to: Str) -> Text {
  _ = parse(plank.split_text(from).join(to)) catch e { return "{e.line else 0}: {e.message}" }
  "accepted"
}

test complaint {
  "outline", "outlien"                 => "1: expected `outline`, `bottom`, `foil`, `section DISTANCE` or `tolerance LENGTH`"
  "bottom", "outline"                  => "6: `outline` is given twice"
  "bottom", "tolerance 1\ntolerance 1" => "7: the tolerance is given twice"
  "bottom", "tolerance -1"             => "6: `-1` can't be negative"
  "0, 5", "0 5"                        => "2: expected a heading, or a row such as `12, 7 1/4` or `12, 7 1/4, corner`"
  "0, 5", "1, 5"                       => "2: the first row has to be at the tail, which is 0"
  "0, 5", "0, -5"                      => "2: the outline can't cross the stringer"
  "0, 5", "0, 101'"                    => "2: `101'` is more than 100 feet"
  "corner", "wing"                     => "3: `wing` isn't corner, hollow or flat"
  "72, 0", "36, 0"                     => "4: each row has to be further from the tail than the one before"
  "72, 5", "71, 5"                     => "8: the bottom has to end where the outline does, at 72\""
  "72, 5", ""                          => "0: the board needs a `bottom`, with a row for the tail and one for the nose"
  "section 36", "section 73"           => "9: this section is beyond the nose"
  "section 36", "section 1\nsection 2" => "9: a section needs at least two rows"
  "0, 0, hollow", "0, 1"               => "10: a section starts on the bottom curve, at `0, 0`"
  "0, 2 1/2", "1, 2"                   => "12: a section ends on the deck, at `0, THICKNESS`"
  "0, 2 1/2", "0, 0"                   => "12: a section ends on the deck, at `0, THICKNESS`"
  "9 1/2, -1/8", "0, 1"                => "11: only a section's two ends are on the stringer"
  "9 1/2, -1/8", "9, 1\n9, 1"          => "12: this point is already in the section"
}

test "a board needs an outline and a section" {
  expect parse("") fails Mistake { line: none, .. }
  expect parse(plank.cut_text("section").0) fails Mistake { line: none, .. }
}

test "a foil may come anywhere among the headings, and be no thickness at all" {
  foil = "foil\n0, 1/2\n3', 2 1/2, flat\n72, 0\n"
  next = each("outline", "bottom", "section", "tolerance")
  board = parse("{plank}\ntolerance 1/16".replace(next, foil + next))
  expect board.foil.map(row => (row.x, row.y))
    == [(0, inch / 2), (36 * inch, 5 * inch / 2), (72 * inch, 0)]
  expect board.foil.map(row => row.mark) == [none, :flat, none]
  expect parse(plank).foil == []
}

// The foil's heading is on line 1, so it's read before the nose is known.
fn foil_complaint(rows: Str) -> Text { complaint("outline", "foil\n{rows}\noutline") }

test foil_complaint {
  "0, 1\n72, 1"               => "accepted"
  "0, 1\n72, 1\nfoil"         => "4: `foil` is given twice"
  ""                          => "1: the foil needs a row for the tail and one for the nose"
  "0, 1"                      => "1: the foil needs a row for the tail and one for the nose"
  "1, 1\n72, 1"               => "2: the first row has to be at the tail, which is 0"
  "0, 1\n36, 2\n36, 2\n72, 1" => "4: each row has to be further from the tail than the one before"
  "0, 1\n36, 2\n12, 2\n72, 1" => "4: each row has to be further from the tail than the one before"
  "0, 1\n71, 1"               => "3: the foil has to end where the outline does, at 72\""
  "0, 1\n72, 1\n73, 1"        => "4: the foil has to end where the outline does, at 72\""
  "0, 1\n72, -1/64"           => "3: a thickness can't be negative"
}
