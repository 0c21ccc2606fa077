// Boards and curves for the other tests to share. Rows are separated by semicolons here.
import ./blanks { Spot }
import ./boards { Board, Mark }
import ./curves { Point }
import ./lengths { show }

pub const inch = lengths.ticks_per_inch

// This is a board's tolerance unless its file gives another. Like any length, it's in ticks.
pub const usual_tolerance = inch / 32

// Marks to the inch, for a measurement that isn't rounded.
pub const exactly = 1_000_000_000

pub const shortboard: Str = embed "../examples/shortboard.txt"
pub const blank: Str = embed "../examples/blank.txt"

// A square-edged board that's 9" by 10" by 2".
pub const small_box =
  "outline; 0,5; 9,5; bottom; 0,0; 9,0; section 4; 0,0; 5,0,corner; 5,2,corner; 0,2"

// It leaves the small box just the required foam.
pub const snug_slab = "foam 1/3; 0, 10 2/3, 0.1, 2 2/3; 9 2/3, 10 2/3, 0.1, 2 2/3"

// Planks are 72" long, with straight rails and a level bottom. Each needs a section.
pub const plank = "outline; 0,9; 72,9; bottom; 0,0; 72,0"
pub const narrow_plank = "outline; 0,7 1/4; 72,7 1/4; bottom; 0,0; 72,0"
pub const wide_plank = "outline; 0,10; 72,10; bottom; 0,0; 72,0"

// A section with square rails.
pub fn box_section(from_tail: Int, thickness: Str, width: Str = "9") -> Text {
  "section {from_tail}; 0,0; {width},0,corner; {width},{thickness},corner; 0,{thickness}"
}

// It's as wide as the narrow plank.
pub const vee_section = "section 36; 0,0,corner; 6 3/4,1/8; 7 1/4,5/8; 6 1/2,1 1/4; 0,1 7/8"

// It has only a thickness, for a board of any length whose other curves are what's tested.
pub const thin_section = "section 0; 0,0; 0,2"

// A whole board, 72" by 18" by 2".
pub const square_plank = "{plank}; {box_section(36, "2")}"

// A level blank that's 4" longer than a plank.
pub fn slab(width: Int, thickness: Str) -> Text {
  "foam 1/8; 0,{width},0,{thickness}; 76,{width},0,{thickness}"
}

// The corners of a box that's 60" by 20" by 2".
pub const box_corners: List<Spot> = [
  Spot { along: 0, out: 10 * inch, up: 0 },
  Spot { along: 0, out: 10 * inch, up: 2 * inch },
  Spot { along: 60 * inch, out: 10 * inch, up: 0 },
  Spot { along: 60 * inch, out: 10 * inch, up: 2 * inch },
]

pub fn board(rows: Str) -> Board { boards.parse(rows.replace(";", "\n")) }

// The rows of a level curve that's as long as this one.
fn level_with(rows: Str) -> Text { "0,1; {(rows.cut_last(';').1 else "").cut(',').0},1" }

pub fn outline(rows: Str) -> List<Point> {
  curves.of_board(board("outline; {rows}; bottom; {level_with(rows)}; {thin_section}"))[0].points
}

pub fn bottom(rows: Str) -> List<Point> {
  curves.of_board(board("bottom; {rows}; outline; {level_with(rows)}; {thin_section}"))[1].points
}

fn foil(rows: Str) -> List<Point> {
  level = level_with(rows)
  curves.of_board(
    board("foil; {rows}; outline; {level}; bottom; {level}; {thin_section}")
  )[2].points
}

pub fn section(rows: Str) -> List<Point> {
  curves.of_board(board("section 0; {rows}; outline; 0,1; 9,1; bottom; 0,0; 9,0"))[2].points
}

// Each part of a board's skin that one run of rows can describe.
pub type Skin = outline | bottom | foil | section_bottom | deck

// `foam` is how far the skin stands out at `x`. Both are in ticks.
pub data SkinRow { x: Int, foam: Int, mark: Mark? = none }

// Makes a curve that has the rows as this skin, from the tail or the stringer. A section's other
// side is level, and its row at the rail is marked `other_edge`.
pub fn Skin.curve(self, rows: [SkinRow], other_edge: Mark? = :corner) -> List<Point> {
  upward = rows.map(row => written(row.x, row.foam, row.mark))
  downward = rows.map(row => written(row.x, rows[0].foam - row.foam, row.mark))
  rail = rows[rows.size - 1].x
  match self {
    :outline => outline(upward.join(";"))
    :bottom => bottom(downward.join(";"))
    :foil => foil(upward.join(";"))
    :section_bottom => section("{downward.join(";")}; {written(rail, 99 * inch, other_edge)}; 0,99")
    :deck => section("0,0; {written(rail, 0, other_edge)}; {upward.reversed().join(";")}")
  }
}

fn written(x: Int, y: Int, mark: Mark?) -> Text {
  "{show(x)},{show(y)}{mark.map(each => ",{each.name}") else ""}"
}
