import ./shapes

fn crossing_in(rows: Str) -> (Int, Int)? {
  board = shapes.board("outline; 0,1; 9,1; bottom; 0,0; 9,0; section 0; {rows}")
  first_crossing(board.sections[0].points)
}

test "touching isn't crossing, but a billionth more is, however large the section" {
  rest = "1200,-1200; 1200,1200; 0,600"
  expect crossing_in("0,0; 600,900; {rest}") is none
  expect crossing_in("0,0; 600,900.000000001; {rest}") == (1, 4)
}

test "edges that run along each other don't cross" {
  expect crossing_in("0,0; 2,2; 4,2; 6,0; 9,0; 9,2; 0,2") is none
}

test "an upright edge can be crossed" { expect crossing_in("0,0; 4,0; 4,3; 9,1; 0,2") == (2, 4) }
