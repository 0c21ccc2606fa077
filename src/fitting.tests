import ./lengths { show }
import ./shapes

// Changes a row of the example board, and tries it in a blank.
fn fit_with(row: Str, typed: Str, blank: Str = shapes.blank) -> Fit {
  fit(blanks.parse(blank), surface.sample(boards.parse(shapes.shortboard.replace(row, typed))))
}

// Lists each shortage's face, its cause and the row that's blamed.
fn summary(found: Fit) -> List<Text> {
  :short(all) = found.verdict else return ["fits"]
  all.map(shortage => match shortage.blame {
    :row(cause, row) => "{shortage.face.name} {cause.name} {show(row.x)} {show(row.y)}"
    :tape(_) => "{shortage.face.name} tape"
  })
}

test "the example board fits the example blank" { expect summary(fit_with("#", "#")) == ["fits"] }

test "a board that's too wide blames its outline" {
  expect summary(fit_with("36, 9 5/8", "36, 11")) == [`rails width 36" 11"`]
}

test "a section that's wider than the outline answers for the width, but only at its own place" {
  board = shapes.board("outline; 0,4; 9,5; bottom; 0,0; 9,0; section 6; 0,0; 6,1; 0,2")
  found = fit(blanks.parse("foam 0\n0, 9 3/4, 0, 3\n9, 9 3/4, 0, 3"), surface.sample(board))
  expect summary(found) == [`rails width 6" 1"`, `rails width 9" 5"`]
}

test "a board with no width still has a row to blame at the rails" {
  board = shapes.board("outline; 0,0; 9,0; bottom; 0,0; 9,0; section 6; 0,0; 0,2")
  found = fit(blanks.parse("foam 1\n0, 1, 0, 4\n11, 1, 0, 4"), surface.sample(board))
  expect summary(found) == [`rails width 0" 0"`]
}

test "a board that's too thick blames its section" {
  // It's pushed down onto the blank's bottom in two other places too.
  bottom = `bottom thickness 0" 3"`
  expect summary(fit_with("0, 2 1/2", "0, 3")) == [bottom, bottom, bottom, `deck thickness 0" 3"`]
}

test "the tip of the nose isn't blamed for a row behind it that's too wide" {
  expect summary(fit_with("68, 3 7/16", "68, 13 7/16")) == [`rails width 68" 13 7/16"`]
}

test "the tip of the nose isn't blamed for a width that it doesn't have" {
  pointed = "foam 0\n0, 24, 0, 8\n66, 24, 0, 8\n73, 1/2, 0, 8\n74, 1/2, 0, 8"
  expect summary(fit_with("#", "#", pointed)) == [`rails width 68" 3 7/16"`]
}

test "a board with too much nose rocker blames its bottom curve" {
  expect summary(fit_with("74, 5", "74, 9")).has(`deck rocker 74" 9"`)
}

test "a board with too much tail rocker blames the row at its tail" {
  expect summary(fit_with("0, 2 1/4", "0, 6")).has(`deck rocker 0" 6"`)
}

test "a board that's too long blames its length" {
  block = "foam 0\n0, 24, 0, 6\n70, 24, 0, 6"
  expect summary(fit_with("#", "#", block)) == [`tail length 74" 5"`, `nose length 74" 5"`]
}

// Where a blank tapers, the worst place can be nearer to another row than to the wrong one.
test "the only row that's outside the blank is the one that's called too wide or too thick" {
  cause = each(Cause.thickness, :width)
  wrong = each(6, 12, 18)
  var outline = "", sections = ""
  for x in 0..=24 by 6 {
    size = if x == wrong { "3" } else { "1" }
    outline.add("{x},{if cause == :width { size } else { "1" }};")
    sections.add("section {x}; 0,0; 0,{if cause == :thickness { size } else { "1" }};")
  }

  // The blank has room for the other rows, and is pinched somewhere beside the wrong one.
  pinched = wrong + each(-1, 1) * each(1..=5)
  stations = [0, 6, 12, 18, 24, pinched].sorted().map(x => {
    size = if x == pinched { 0.25 } else { 2.5 }
    if cause == :width { "{x},{2.0 * size},0,2" } else { "{x},9,0,{size}" }
  })

  blank = blanks.parse("foam 0\n{stations.join("\n")}")
  board = shapes.board("outline; {outline} bottom; 0,0; 24,0; {sections}")

  :short(all) = fit(blank, surface.sample(board)).verdict else panic("that row is outside")
  blamed = all.filter_map(shortage => {
    if shortage.blame is :row(given, row) and given == cause { row.y } else { none }
  })

  expect blamed.min() == 3 * lengths.ticks_per_inch
}

// Who's blamed at the deck, for a level board 24" long in a blank that's just as long. The blank is
// 3" thick, except at `pinched`, where it's 1".
fn blamed_at_pinch(rows: Str, pinched: Int) -> List<Text> {
  board = shapes.board("outline; 0,1; 24,1; bottom; 0,0; 24,0; {rows}")
  stations = "0,9,0,3; {pinched - 1},9,0,3; {pinched},9,1,1; {pinched + 1},9,0,3; 24,9,0,3"
  blank = blanks.parse("foam 0; {stations}".replace(";", "\n"))
  level = Position { along: 0, up: lengths.from_inches(0.5), rise: 0, length: board.nose().x }
  found = shortages(blank, surface.sample(board), level, none)
  summary(Fit { position: level, verdict: :short(found) }).filter(line => line.starts_with("deck"))
}

test "between two rows of the foil, the one that lacks more is blamed, though it's further" {
  expect blamed_at_pinch("foil; 0,3 1/4; 24,3 1/2; section 0; 0,0; 0,1", 4)
    == [`deck foil 24" 3 1/2"`]
  expect blamed_at_pinch("foil; 0,3 1/2; 24,2 3/4; section 0; 0,0; 0,1", 20)
    == [`deck foil 0" 3 1/2"`]
}

test "if neither row of the foil lacks any, it's the nearer, or else the one toward the tail" {
  (pinched, row) = each((11, `0" 2"`), (12, `0" 2"`), (13, `24" 2 1/4"`))
  expect blamed_at_pinch("foil; 0,2; 24,2 1/4; section 0; 0,0; 0,1", pinched) == ["deck foil {row}"]
}

test "a section is blamed only if it's the place, and is thicker than the foil's curve there" {
  // The foil has no row at 12", where it's 2" thick.
  (section, blamed) = each(
    ("12; 0,0; 0,2.000000001", `thickness 0" 2.000000001"`),
    ("12; 0,0; 0,2", `foil 0" 1 3/4"`),
    ("12; 0,0; 0,1", `foil 0" 1 3/4"`),
    ("12; 0,0; 1,2 1/8; 0,2", `foil 0" 1 3/4"`),
    ("6; 0,0; 0,2 1/2", `foil 0" 1 3/4"`),
  )

  expect blamed_at_pinch("foil; 0,1 3/4; 24,2 1/4; section {section}", 12) == ["deck {blamed}"]
}

test "too much rocker still blames the bottom curve when there's a foil" {
  foil = "foil\n0, 5/8\n12, 1 5/8\n36, 2 1/2\n62, 1 1/2\n74, 3/8\nbottom  #"
  design = shapes.shortboard.replace("bottom  #", foil)
  expect summary(fit(blanks.parse(shapes.blank), surface.sample(boards.parse(design)))) == ["fits"]

  bent = boards.parse(design.replace("74, 5", "74, 9"))
  expect summary(fit(blanks.parse(shapes.blank), surface.sample(bent))).has(`deck rocker 74" 9"`)
}

test "a section with few rows fits a slab that's just as thick" {
  board = shapes.board("outline; 0,9; 9,9; bottom; 0,0; 9,0; section 4; 0,0; 9,1; 0,2.5")
  slab = blanks.parse("foam 0\n0, 20, 0, 2.5\n9, 20, 0, 2.5")
  expect summary(fit(slab, surface.sample(board))) == ["fits"]
}

test "a keel needs foam all along the board, and not only where it was measured" {
  keel = "0,0; 1.25,0,corner; 1.8,-1/2,corner; 2.3,0,corner; 10,0,corner; 10,2,corner; 0,2"
  board =
    shapes.board("outline; 0,10; 9,10; bottom; 0,0; 9,0; section 0; {keel}; section 9; {keel}")
  blank = blanks.parse("foam 0\n0, 22, 0, 2.5\n4, 22, 0.4, 2.1\n9, 22, 0, 2.5")
  expect fit(blank, surface.sample(board)).verdict is :short(_)
}

test "a board that's nowhere measured under 2 1/2 thick doesn't fit a blank that thins to 2" {
  sections = [(0, "2 3/4"), (3, "2 1/2"), (72, "2 1/2")].map(((x, thickness)) => {
    shapes.box_section(x, thickness)
  })

  board = shapes.board("{shapes.plank}; {sections.join(";")}")
  blank = blanks.parse("foam 0\n0, 22, 0, 3\n36, 22, 0, 2\n72, 22, 0, 3")
  expect fit(blank, surface.sample(board)).verdict is :short(_)
}

fn box() -> List<Slice> { surface.sample(shapes.board(shapes.small_box)) }

test "a box fits with exactly the required foam, and not with a billionth less" {
  slab = "foam 1/3\n0, 10 2/3, 0, 2 2/3\n9 2/3, 10 2/3, 0, 2 2/3"
  expect fit(blanks.parse(slab), box()).verdict is :fits(spare) and spare.least() == 0

  face = each(Face.all)
  expect fit(blanks.parse("{slab}\nfoam {face.name} 0.333333334"), box()).verdict is :short([_, ..])
}

test "a board doesn't fit if its width needs one position and its thickness another" {
  blank = blanks.parse("foam 0\n0, 12, 0, 1\n12, 12, 0, 1\n13, 8, 0, 3\n25, 8, 0, 3")
  expect fit(blank, box()).verdict is :short([_, ..])
}

test "each run of short slices is reported once" {
  expect runs([true, true, false, false, true])
    == [Span { first: 0, last: 1 }, Span { first: 4, last: 4 }]
}
