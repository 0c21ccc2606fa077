import ./boards { Mark }
import ./shapes
import ./surface

// The smallest and the largest steps meet ordinary ones, to strain the floats.
table Step | inches: Str {
  tiny     | "0.000000001"
  small    | "1/64"
  inch     | "1"
  foot     | "12"
  huge     | "149"
}

data Row { run: Step, height: Step, is_below: Bool, mark: Mark? }
type Rows = List<Row> where 1 <= it.size <= 8

// Uses the same rows for the outline, the bottom, any foil and a section.
fn wild_board(rows: Rows, tolerance: Step?, foil_at_tail: Step?) -> Board {
  var outline = "", others = "", x = 0
  for row in rows {
    x += lengths.parse(row.run.inches)
    rest = "{row.height.inches}{row.mark.map(mark => ",{mark.name}") else ""};"
    outline.add("{show(x)},{rest}")
    others.add("{show(x)},{if row.is_below { "-" } else { "" }}{rest}")
  }

  foil = foil_at_tail.map(step => "foil; 0,{step.inches}; {outline}") else ""
  shapes.board("""
    tolerance {tolerance?.inches else "0"}; outline; 0,1; {outline} bottom; 0,0; {others}
    section 0; 0,0; {others} 0,1; section {show(x)}; 0,0; 0,1; {foil}
    """)
}

test "any board that can be read gets a report, and a misfit names a line" (
  rows: Rows,
  tolerance: Step?,
  foil_at_tail: Step?,
  spacing: blanks.Tape?,
) {
  board = wild_board(rows, tolerance, foil_at_tail)
  bumps = on_bumps(board)
  expect bumps.has_faults == bumps.text.contains("check line")

  if on_sections(board) is some(faults) { expect faults.text.contains("check line") }

  tape = spacing.map(ticks => blanks.TapeLine { line: 1, spacing: ticks })
  blank = blanks.Blank { ..blanks.parse(shapes.blank), tape }
  fit = on_fit(fitting.fit(blank, surface.sample(board)))
  expect fit.has_faults == fit.text.contains("check line")
}

test "rows that are a billionth of an inch apart don't overflow" {
  outline = "outline; 0,2; 0.000000001,2; 99,2; 198,1; 297,0"
  board = shapes.board("{outline}; bottom; 0,0; 297,0; section 0; 0,0; 0,1")

  // Rows so close can't show that the tail is straight, so the turn at 99" isn't a kink.
  expect on_bumps(board).text == "No bumps over 1/32\".\n"
}

test "a section that's a billionth thick, scaled to the thickest foil, doesn't overflow or fit" {
  rails = each("9,1200", "9,-1200", "9,-1200; 9,1200")
  board = shapes.board("""
    outline; 0,9; 9,9; bottom; 0,0; 9,0; foil; 0,{each("1", "1200")}; 9,1
    section 4; 0,0; {rails}; 0,0.000000001
    """)
  largest = blanks.parse("foam 0\n0, 1200, -1200, 1200\n1200, 1200, 1200, 1200")
  expect on_fit(fitting.fit(largest, surface.sample(board))).has_faults
}

// Each row has a step from the one before, a size, and a number that picks its mark.
type Draws = List<(u8, u8, u8)> where 2 <= it.size <= 16

const marks: List<Str> = [",corner", ",hollow", ",flat", "", "", "", "", ""]

test "rows get the same bumps in the foil as in the outline" (draws: Draws, tolerance: Step?) {
  // An arch with a few rough rows gets flat spots and kinks, and not only reversals.
  roughness = each(1, 32, 256)
  xs = List.filled_by(draws.size, at => draws[..at].sum(draw => Int(draw.0) % 6 + 1))
  nose = xs[xs.size - 1]
  rows = List.filled_by(draws.size, at => {
    size = min(xs[at], nose / 3) * (nose - xs[at]) + Int(draws[at].1) / roughness
    "{xs[at]},{size}/64{marks[Int(draws[at].2) % marks.size]}"
  })

  level = "0,1; {nose},1"
  rest = "bottom; {level}; section 0; 0,0; 0,1; tolerance {tolerance?.inches else "1/32"}"
  as_outline = on_bumps(shapes.board("outline; {rows.join(";")}; {rest}"))
  as_foil = on_bumps(shapes.board("foil; {rows.join(";")}; outline; {level}; {rest}"))
  expect as_foil == Report { ..as_outline, text: as_outline.text.replace("outline", "foil") }
}

// The slab is about as large as the box needs, so it often fits only between marks, or not at all.
test "the tape is blamed just when the board would fit without it" (sizes: [u8; 4]) {
  slices = surface.sample(shapes.board(shapes.small_box))
  [lift, climb, room, slack] = sizes.map(size => Int(size) % 16) else panic("there are four")
  rows = """
    foam 1/8
    0, 11, {lift}/64, {142 + room}/64
    {590 + slack}/64, 11, {lift + climb}/64, {142 + room}/64
    """
  tape = each("1/16", "1/3", "1")
  plain = on_fit(fitting.fit(blanks.parse(rows), slices))
  taped = on_fit(fitting.fit(blanks.parse("{rows}\n\ntape {tape}"), slices))

  advice = "    check line 5 of the blank (tape {tape}\"): without it, no foam is lacking"
  checks = taped.text.lines().filter(line => line.contains("check line"))
  expect checks.is_empty() != taped.has_faults
  for check in checks {
    expect if plain.has_faults { not check.contains("tape") } else { check == advice }
  }
}
