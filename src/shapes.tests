// Boards and curves for the other tests to share. Rows are separated by semicolons here.
import ./blanks { Spot }
import ./boards { Board }
import ./curves { Point }
import ./lengths

pub const inch = lengths.ticks_per_inch

// This is a board's tolerance unless its file gives another. Like any length, it's in ticks.
pub const usual_tolerance = inch / 32

// Marks to the inch, for a measurement that isn't rounded.
pub const exactly = 1_000_000_000

pub const shortboard: Str = embed "../examples/shortboard.txt"
pub const blank: Str = embed "../examples/blank.txt"

// A square-edged board that's 9" by 10" by 2".
pub const small_box =
  "outline; 0,5; 9,5; bottom; 0,0; 9,0; section 4; 0,0; 5,0,corner; 5,2,corner; 0,2"

// The corners of a box that's 60" by 20" by 2".
pub const box_corners: List<Spot> = [
  Spot { along: 0, out: 10 * inch, up: 0 },
  Spot { along: 0, out: 10 * inch, up: 2 * inch },
  Spot { along: 60 * inch, out: 10 * inch, up: 0 },
  Spot { along: 60 * inch, out: 10 * inch, up: 2 * inch },
]

pub fn board(rows: Str) -> Board { boards.parse(rows.replace(";", "\n")) }

pub fn outline(rows: Str) -> List<Point> {
  length = (rows.cut_last(';').1 else "").cut(',').0
  whole = board("outline; {rows}; bottom; 0,0; {length},0; section 0; 0,0; 0,1")
  curves.of_board(whole)[0].points
}

pub fn bottom(rows: Str) -> List<Point> {
  length = (rows.cut_last(';').1 else "").cut(',').0
  whole = board("bottom; {rows}; outline; 0,1; {length},1; section 0; 0,0; 0,1")
  curves.of_board(whole)[1].points
}

pub fn section(rows: Str) -> List<Point> {
  curves.of_board(board("section 0; {rows}; outline; 0,1; 9,1; bottom; 0,0; 9,0"))[2].points
}
