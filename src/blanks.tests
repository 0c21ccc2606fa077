import ./shapes { inch }

const wedge = "foam 1/8\nfoam rails 1/2\n0, 10, 2, 1\n30, 20, 0, 3\n6', 6, 7, 3"

test "a blank is read, and a face's own foam comes before the general one" {
  blank = parse(wedge)
  expect blank.length() == 72 * inch
  expect blank.stations[1]
    == Station { along: 30 * inch, width: 20 * inch, rocker: 0, thickness: 3 * inch }
  expect Face.all.map(face => blank.required.at(face) * 8 / inch) == [1, 1, 4, 1, 1]
}

// Changes the wedge's file, and returns what's said to be wrong with it.
fn complaint(from: Str, to: Str) -> Text {
  _ = parse(wedge.replace(from, to)) catch e { return "{e.line else 0}: {e.message}" }
  "accepted"
}

test complaint {
  "foam 1/8", ""            => "0: say how much foam to leave at the tail, as in `foam 1/8`"
  "foam 1/8", "foam -1/8"   => "1: `-1/8` can't be negative"
  "rails", ""               => "2: this foam is given twice"
  "0, 10, 2, 1", "0, 10, 2" => "3: expected `foam [FACE] LENGTH`, `tape LENGTH` or `DISTANCE, WIDTH, ROCKER, THICKNESS`"
  "0, 10, 2, 1", ""         => "4: the first row has to be at the tail, which is 0"
  "6'", "30"                => "5: each row has to be further from the tail than the one before"
}

test "a blank needs two rows" {
  expect parse("foam 0\n0, 1, 0, 1") fails Mistake { line: none, .. }
}

// The spare foam toward the tail, nose, rails, bottom and deck, in eighths.
fn eighths_spare(along: Int, out: Int, up: Int) -> List<Int> {
  spare = parse(wedge).spare(Spot { along: along * inch, out: out * inch, up: up * inch })
  Face.all.map(face => spare.at(face) * 8 / inch)
}

test "the spare foam at a station, between two, and off the end" {
  expect eighths_spare(30, 9, 1) == [239, 335, 4, 7, 15]
  expect eighths_spare(15, 8, 1) == [119, 455, -8, -1, 15]
  expect eighths_spare(73, 0, 8) == [583, -9, 20, 7, 15]
}

test "a point that's short of foam by less than a tick is short" {
  blank = parse("foam 0\n0, 0, 0, 1\n7, 2, 1, 1")
  seventh = inch / 7
  expect blank.spare(Spot { along: inch, out: seventh, up: seventh + 1 }).least() == 0
  expect blank.spare(Spot { along: inch, out: seventh, up: seventh }).bottom < 0
  expect blank.spare(Spot { along: inch, out: seventh + 1, up: inch }).rails < 0
  expect blank.spare(Spot { along: inch, out: 0, up: inch + seventh + 1 }).deck < 0
}

test "each face's own foam goes to that face alone" {
  face = each(Face.all)
  required = parse("foam {face.name} 1\nfoam 0\n0, 1, 0, 1\n9, 1, 0, 1").required
  expect Face.all.filter(other => required.at(other) != 0) == [face] and required.at(face) == inch
}

test "a tape is read from any line, and is written like any other length" {
  (written, spacing) =
    each(("1/16", inch / 16), (`1/3"`, inch / 3), ("0.000000001", 6), ("0' 1 # coarse", inch))
  var lines = wedge.lines().map(line => Text(line))
  at = each(0..=5)
  lines.insert(at, "tape {written}")
  tape = TapeLine { line: at + 1, spacing }
  expect parse(lines.join("\n")) == Blank { ..parse(wedge), tape }
  expect parse(wedge).tape is none
}

test "a tape that's out of range is refused at its line" {
  expect complaint("foam rails 1/2", "tape {each("0", "-1/16", "1.000000001", "1'")}")
    == `2: the tape's marks have to be more than 0" and at most 1" apart`
}

test "a tape that isn't a length is refused at its line" {
  written = each("", "fine", "1/7", "1/16, 1/8")
  expect complaint("foam rails 1/2", "tape {written}").starts_with("2: `{written}` ")
}
