import ./shapes { inch }

test "a tilted board is turned, and not sheared" {
  position = Position { along: 10 * inch, up: inch, rise: 30 * inch, length: 50 * inch }
  expect position.place(Spot { along: 50 * inch, out: 7, up: 0 })
    == Spot { along: 50 * inch, out: 7, up: 31 * inch }
  expect position.place(Spot { along: 0, out: 7, up: 5 * inch })
    == Spot { along: 7 * inch, out: 7, up: 5 * inch }
}

test "each face is judged by the point that's nearest to it" {
  blank = blanks.parse("foam 1\n0, 20, 0, 10\n50, 20, 0, 10")
  spots = [Spot { along: 0, out: 8 * inch, up: 0 }, Spot { along: 40 * inch, out: 0, up: 6 * inch }]
  spare = least_spare(blank, spots, Position {
    along: 3 * inch,
    up: 4 * inch,
    rise: 0,
    length: 40 * inch,
  })

  expect blanks.Face.all.map(face => spare.at(face) / inch) == [2, 6, 1, 3, -1]
}
