import ./search
import ./shapes { box_corners, inch }

// The start, and the heights at the tail and the nose.
fn numbers(position: Position) -> List<Int> {
  [position.along, position.up, position.up + position.rise]
}

// Where the board goes if it fits everywhere.
fn nearest_marks(ideal: Position, tape: Tape) -> List<Int> {
  numbers(nearest_first(ideal, tape)[0])
}

test "each number goes to its own nearest mark, or the lower of two" (
  start: i16,
  tail: i16,
  nose: i16,
) {
  tape = each(6, inch / 64, inch / 16, inch / 10, inch / 3, inch)

  // In sixths of a mark, so that many are exactly halfway.
  sixths = [Int(start), Int(tail), Int(nose)]
  ticks = sixths.map(count => count * tape / 6)
  ideal = Position {
    along: ticks[0],
    up: ticks[1],
    rise: ticks[2] - ticks[1],
    length: 30_000 * inch,
  }

  expect nearest_marks(ideal, tape) == sixths.map(count => (count + 2).floor_div(6) * tape)
}

test "a coarse tape doesn't stand a short board on end" {
  length = each(inch / 2, inch, 3 * inch / 2)
  ideal = Position { along: 0, up: 7 * inch / 16, rise: inch / 4, length }
  expect nearest_marks(ideal, inch) == [0, inch, inch]
}

// The slab is small enough for the model to try every quarter inch at which the box could fit.
test "the nearest marks that fit are chosen, or else the nearest" (lift: u8, climb: u8, room: u8) {
  tape = inch / 4
  (low, high) = (Int(lift) % 32, Int(lift) % 32 + Int(climb) % 128)
  thickness = "{128 + Int(room) % 32}/64"
  blank = blanks.parse("foam 0\n0, 22, {low}/64, {thickness}\n63, 22, {high}/64, {thickness}")
  ideal = search.best_position(blank, box_corners, 60 * inch)

  var tried = List<(Bool, i128, List<Int>)>()
  for along in 0..=4 * inch by tape {
    for up in -inch..=2 * inch by tape {
      for nose in -inch..=4 * inch by tape {
        position = Position { along, up, rise: nose - up, length: 60 * inch }
        moves = [along - ideal.along, up - ideal.up, nose - ideal.up - ideal.rise]
        is_short = positions.least_spare(blank, box_corners, position).least() < 0
        tried.push((is_short, moves.sum(move => i128(move) * move), [along, up, nose]))
      }
    }
  }

  expect numbers(onto_marks(blank, box_corners, ideal, tape)) == tried.sorted()[0].2
}

test "of two marks that are equally near, it's the higher if only that one fits" {
  blank = blanks.parse("foam 0\n0, 22, 1/16, 2 1/4\n64, 22, 1/16, 2 1/4")
  ideal = Position { along: 2 * inch, up: inch / 8, rise: 0, length: 60 * inch }
  expect numbers(onto_marks(blank, box_corners, ideal, inch / 4)) == [2 * inch, inch / 4, inch / 4]
}

test "a board is moved up to sixteen marks to make it fit" {
  (tail_foam, start) = each(("3", 3 * inch), ("3.01", 2 * inch))
  blank = blanks.parse("foam 0\nfoam tail {tail_foam}\n0, 22, 0, 2\n64, 22, 0, 2")
  ideal = Position { along: 2 * inch, up: 0, rise: 0, length: 60 * inch }
  expect numbers(onto_marks(blank, box_corners, ideal, inch / 16)) == [start, 0, 0]
}
