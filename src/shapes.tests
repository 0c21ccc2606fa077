// Boards and curves for the other tests to share. Rows are separated by semicolons here.
import ./boards { Board }
import ./curves { Point }

pub const shortboard: Str = embed "../examples/shortboard.txt"
pub const blank: Str = embed "../examples/blank.txt"

pub fn board(rows: Str) -> Board { boards.parse(rows.replace(";", "\n")) }

pub fn outline(rows: Str) -> List<Point> {
  length = (rows.cut_last(';').1 else "").cut(',').0
  whole = board("outline; {rows}; bottom; 0,0; {length},0; section 0; 0,0; 0,1")
  curves.of_board(whole)[0].points
}

pub fn bottom(rows: Str) -> List<Point> {
  length = (rows.cut_last(';').1 else "").cut(',').0
  whole = board("bottom; {rows}; outline; 0,1; {length},1; section 0; 0,0; 0,1")
  curves.of_board(whole)[1].points
}

pub fn section(rows: Str) -> List<Point> {
  curves.of_board(board("section 0; {rows}; outline; 0,1; 9,1; bottom; 0,0; 9,0"))[2].points
}
