import ./lengths

const inch = lengths.ticks_per_inch

// The start, and the heights at the tail and the nose.
fn numbers(position: Position) -> List<Int> {
  [position.along, position.up, position.up + position.rise]
}

test "each number goes to its own nearest mark, or the lower of two" (
  start: i16,
  tail: i16,
  nose: i16,
) {
  tape = each(6, inch / 64, inch / 16, inch / 10, inch / 3, inch)

  // In sixths of a mark, so that many are exactly halfway.
  sixths = [Int(start), Int(tail), Int(nose)]
  ticks = sixths.map(count => count * tape / 6)
  ideal = Position {
    along: ticks[0],
    up: ticks[1],
    rise: ticks[2] - ticks[1],
    length: 30_000 * inch,
  }

  expect numbers(onto_marks(ideal, tape)) == sixths.map(count => (count + 2).floor_div(6) * tape)
}

test "a coarse tape doesn't stand a short board on end" {
  length = each(inch / 2, inch, 3 * inch / 2)
  ideal = Position { along: 0, up: 7 * inch / 16, rise: inch / 4, length }
  expect numbers(onto_marks(ideal, inch)) == [0, inch, inch]
}
