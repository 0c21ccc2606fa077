// These tests run the real main on a simulated machine.
import server/scenarios { CommandResult, run_command, start_command, write_file }
import ./expected { fits, fits_in_middle, misfit, no_bumps, placed }
import ./lengths { to_inches }
import ./shapes {
  blank, box_section, narrow_plank, plank, shortboard, slab, small_box, snug_slab, square_plank,
  thin_section, vee_section, wide_plank,
}

fn with_tool(scene: fn()) {
  scenarios.run(main, autostart: false, files: [("board", shortboard), ("blank", blank)], scene)
}

// Changes one row of the example board.
fn mistype(row: Str, typed: Str) { write_file("board", shortboard.replace(row, typed)) }

test "the example board is fair" with scenarios {
  with_tool(() => {
    expect run_command("board") == CommandResult { stdout: no_bumps }
  })
}

test "bumps of every kind are listed from the tail forward" with scenarios {
  stdout = """
    4 bumps over 1/32":
      18" from the tail: flat spot in the bottom curve between 12" and 24", missing 1/8" of curve
        check line 22 (18", 9/16"): it leaves 3/32" less foam than the curve through its neighbors
      36" from the tail: reversal in the section's bottom at the stringer, 1/8" deep
        check line 51 (8 1/2", -1/8"): it leaves 11/64" more foam than the curve through its neighbors
      42" from the tail: flat spot in the outline between 36" and 48", missing 9/64" of curve
        check line 12 (48", 9 5/32"): it leaves 17/64" more foam than the curve through its neighbors
      48" from the tail: kink in the outline between 42" and 54", 5/16" high
        check line 12 (48", 9 5/32"): it leaves 17/64" more foam than the curve through its neighbors

    """
  with_tool(() => {
    board = shortboard.replace("48, 8 29/32", "48, 9 5/32").replace("18, 15/32", "18, 9/16")
    write_file("board", board.replace(", hollow", ""))
    expect run_command("board") == CommandResult { exit_code: 1, stdout }
  })
}

test "a dent in a deck is placed along the board and across it" with scenarios {
  with_tool(() => {
    mistype("4, 2 13/32", "4, 2 3/32")
    expect run_command("board").stdout.contains(
      `36" from the tail: reversal in the section's deck 4" out from the stringer, 11/64" deep`
    )
  })
}

test "bad input is refused, with its file and line" with scenarios {
  with_tool(() => {
    mistype("hollow", "holow")
    stderr = "bumps: board:49: `holow` isn't corner, hollow or flat\n"
    expect run_command("board") == CommandResult { exit_code: 2, stderr }
    expect run_command("x")
      == CommandResult { exit_code: 2, stderr: "bumps: x: no such file or folder\n" }
    expect run_command("").exit_code == 2
    expect run_command("--help").stdout.contains("usage")
  })
}

test "a reader that goes away ends the tool with 141" with scenarios {
  with_tool(() => {
    process = start_command("board")
    process.close_output()
    expect process.wait_for_exit(1m) == 141
  })
}

test "the example board fits the example blank" with scenarios {
  spare = `tail 1 31/32", nose 1 49/64", rails 47/64", bottom 5/64", deck 5/64"`
  with_tool(() => {
    expect run_command("board blank") == fits(placed("2 7/64", "25/64", "27/64"), spare)
  })
}

test "a blank that's too narrow is a fault" with scenarios {
  shortage = """
      38 3/4" from the tail: 5/16" short at the rails, in a run from 32" to 43 1/4"
        check line 10 (36", 9 5/8"): the board is too wide there
    """
  with_tool(() => {
    write_file("blank", blank.replace("39, 21 1/2", "39, 19"))
    expect run_command("board blank")
      == misfit(placed("7/64", "21/32", "9/64"), "1 place", shortage)
  })
}

test "a board that fits but has a bump still has faults" with scenarios {
  with_tool(() => {
    mistype(", hollow", "")
    ran = run_command("board blank")
    expect ran.exit_code == 1 and ran.stdout.contains("It fits")
  })
}

test "nothing is reported if the blank's file is bad" with scenarios {
  with_tool(() => {
    write_file("blank", blank.replace("foam 1/8", "foam -1"))
    expect run_command("board blank")
      == CommandResult { exit_code: 2, stderr: "bumps: blank:3: `-1` can't be negative\n" }
  })
}

// Reads the length that follows some words of a report.
fn inches_after(text: Str, words: Str) -> F64 {
  rest = text.cut_text(words).1 else panic("the report has those words")
  to_inches(lengths.parse(rest.cut('"').0))
}

// Works from the printed words alone, with its own trigonometry and its own idea of the blank.
test "the position that's printed leaves the required foam in a sloping slab" with scenarios {
  climb = each(-9.0, 0.0, 2.5, 14.0)
  tape = each("", "tape 1/3", "tape 1/8")
  with_tool(() => {
    write_file("blank", "foam 1/4\n0, 20, 0, 5\n76, 20, {climb}, 5\n{tape}")
    text = run_command("board blank").stdout
    expect text.contains("It fits")

    start = inches_after(text, "starts ")
    lift = inches_after(text, "it's ")
    angle = ((inches_after(text, "tail, and ") - lift) / 74.0).asin()
    for spot in surface.sample(boards.parse(shortboard)).flat_map(slice => copy slice.spots) {
      x = start + to_inches(spot.along) * angle.cos() - to_inches(spot.up) * angle.sin()
      y = lift + to_inches(spot.along) * angle.sin() + to_inches(spot.up) * angle.cos()
      expect 0.25 <= x <= 75.75 and 0.25 <= y - climb * x / 76.0 <= 4.75
      expect to_inches(spot.out) <= 9.75
    }
  })
}

fn run_on(board_rows: Str, blank_rows: Str) -> CommandResult {
  write_file("board", board_rows.replace(";", "\n"))
  write_file("blank", blank_rows.replace(";", "\n"))
  run_command("board blank")
}

test "the only position that fits is printed with no rounding" with scenarios {
  spare = `tail 0", nose 0", rails 0", bottom 0", deck 0"`
  with_tool(() => {
    expect run_on(small_box, snug_slab) == fits(placed("1/3", "13/30", "13/30"), spare)
  })
}

test "the file's tolerance decides whether a dent is reported" with scenarios {
  dented = small_box.replace("0,5;", "0,5; 4,4 7/8;")
  with_tool(() => {
    expect run_on("tolerance 1/8; {dented}", snug_slab).stdout.starts_with(`No bumps over 1/8".`)
    expect run_on("tolerance 7/64; {dented}", snug_slab).stdout.starts_with(`1 bump over 7/64":`)
  })
}

test "a face that has just enough foam isn't listed with one that's short" with scenarios {
  with_tool(() => {
    expect run_on(small_box, "{snug_slab}; foam rails 1/2").stdout
      .contains("too little foam in 1 place:")
  })
}

test "each fault has a distance on the board, and quotes the line that it names" with scenarios {
  lines = shortboard.lines()
  row = each("6, 5 25/32", "54, 7 31/32", "6, 1 1/2", "68, 3 1/32", "4, 1 1/2", "3, 1 7/16")
  index = lines.find(row) else panic("the example has that row")
  var typed = lines.map(line => Text(line))
  typed[index] = row.replace(", ", ", 1")  // This adds ten inches.

  with_tool(() => {
    write_file("board", typed.join("\n"))
    ran = run_command("board blank")
    expect ran.exit_code == 1 and ran.stdout.contains("check line {index + 1} ")

    printed = ran.stdout.lines()
    for at, line in printed {
      (distance, some(_)) = line.cut_text(" from the tail: ") else continue
      expect 0.0 <= to_inches(lengths.parse(distance.trim())) <= 74.0
      (number, quoted) = printed[at + 1].trim_prefix("    check line ").cut(' ')
      named = typed[(number.to_int() else panic("a line's number")) - 1]
      cells = named.cut('#').0.split(',').list()[..2]
      expect quoted is some(text)
        and text.starts_with(
          "({cells.map(cell => lengths.show(lengths.parse(cell.trim()))).join(", ")})"
        )
    }

    expect ran.stdout.count(" from the tail: ") == ran.stdout.count("check line ")
  })
}

test "a bottom that's marked flat is level when the fit is judged" with scenarios {
  bottom = "bottom; 0,1; 6,1/4; 12,0,flat; 60,0,flat; 66,1/4; 72,1"
  stations = each(
    "0,20,0,3 3/8; 76,20,0,3 3/8",
    "0,20,0,4; 20,20,0,3; 32,20,-1/2,2 7/8; 44,20,-1/2,2 7/8; 56,20,0,3; 76,20,0,4",
  )

  with_tool(() => {
    expect run_on("outline; 0,9; 72,9; {bottom}; {box_section(36, "2")}", "foam 1/8; {stations}")
      == fits_in_middle("3/16", "7/8", "1/16")
  })
}

test "rails that are marked flat don't swell" with scenarios {
  outline = "outline; 0,6; 6,8; 12,9,flat; 60,9,flat; 66,8; 72,6"
  with_tool(() => {
    expect run_on("{outline}; bottom; 0,0; 72,0; {box_section(36, "2")}", slab(19, "3"))
      == fits_in_middle("1/2", "3/8", "3/8")
  })
}

const lone_section = """
  outline; 0,4; 36,9 5/8; 72,0; bottom; 0,2; 36,0; 72,5
  section 36; 0,0,hollow; 4,-1/32; 8 1/2,-1/8; 9 3/8,3/16; 9 5/8,13/16
  9 1/4,1 1/2; 7 1/2,2 1/16; 4,2 13/32; 0,2 1/2
  """

fn run_without_blank(board_rows: Str) -> CommandResult {
  write_file("board", board_rows.replace(";", "\n"))
  run_command("board")
}

test "a section that's wider than the outline is a fault" with scenarios {
  stdout = """
    {no_bumps}
    1 fault in the sections:
      36" from the tail: the section is 1" wider than the outline
        check line 14 (10 5/8", 13/16"): line 3 has the outline at 9 5/8"

    """
  with_tool(() => {
    expect run_without_blank(lone_section.replace("9 5/8,13/16", "10 5/8,13/16"))
      == CommandResult { exit_code: 1, stdout }
  })
}

test "a marked concave that goes through the deck is a fault" with scenarios {
  stdout = """
    {no_bumps}
    1 fault in the sections:
      36" from the tail: the section crosses itself
        check line 11 (4", 3"): the edge that ends here crosses the one that ends at line 18

    """
  with_tool(() => {
    expect run_without_blank(lone_section.replace("4,-1/32", "4,3"))
      == CommandResult { exit_code: 1, stdout }
  })
}

test "the sections' faults are listed from the tail forward, and before the fit" with scenarios {
  sections = [(72, "9 1/4"), (0, "9 1/32"), (24, "9 3/64"), (36, "9 1/8"), (48, "8")].map(
    ((x, width)) => box_section(x, "2", width)
  )
  board = "outline; 0,9; 24,9; 48,9; 72,9; bottom; 0,0; 72,0; {sections.join(";")}"
  faults = """
    2 faults in the sections:
      24" from the tail: the section is 3/64" wider than the outline
        check line 21 (9 3/64", 0"): line 3 has the outline at 9"
      72" from the tail: the section is 1/4" wider than the outline
        check line 11 (9 1/4", 0"): line 5 has the outline at 9"

    """
  fit = fits_in_middle("1/2", "5/8", "3/8").stdout.trim_prefix(no_bumps)
  with_tool(() => {
    expect run_on(board, slab(20, "3"))
      == CommandResult { exit_code: 1, stdout: "{no_bumps}\n{faults}{fit}" }
  })
}

// The rows between a section's ends. They're on a small grid, so that many tie, touch or line up.
type Grid = List<(u8, u8)> where it.size <= 7

// Solves for where the two lines meet, as a share of each edge, which has to be inside both.
fn meet_inside(a: (Int, Int), b: (Int, Int), c: (Int, Int), d: (Int, Int)) -> Bool {
  whole = F64((b.0 - a.0) * (d.1 - c.1) - (b.1 - a.1) * (d.0 - c.0))
  along_first = F64((c.0 - a.0) * (d.1 - c.1) - (c.1 - a.1) * (d.0 - c.0))
  along_second = F64((c.0 - a.0) * (b.1 - a.1) - (c.1 - a.1) * (b.0 - a.0))
  whole != 0.0 and 0.0 < along_first / whole < 1.0 and 0.0 < along_second / whole < 1.0
}

// What the report should say of a section at the tail whose first row is on line 9, if the outline
// is 2" out there and the tolerance is 1".
fn faults_by_hand(rows: [(Int, Int)]) -> List<Text> {
  check = List.filled_by(rows.size, at => "check line {9 + at} ({rows[at].0}\", {rows[at].1}\")")
  var found = List<Text>()
  if rows.find_where(row => rows.all(other => other.0 <= row.0)) is some(at) and rows[at].0 > 3 {
    found.push("is {rows[at].0 - 2}\" wider than the outline")
    found.push("{check[at]}: line 3 has the outline at 2\"")
  }

  for a in 1..rows.size {
    for b in 1..rows.size {
      if not meet_inside(rows[a - 1], rows[a], rows[b - 1], rows[b]) { continue }
      found.push("crosses itself")
      found.push("{check[a]}: the edge that ends here crosses the one that ends at line {9 + b}")
      return found
    }
  }

  found
}

test "a drawn section gets just the faults that it has, whatever its marks" (grid: Grid)
    with scenarios {
  mark = each("", ",corner", ",hollow", ",flat")
  inner = Set.of(grid.map(((x, y)) => (Int(x) % 5 + 1, Int(y) % 5 - 1))).keys()
  rows = [(0, 0)] + inner + [(0, 2)]
  section = rows.map(((x, y)) => "{x},{y}{mark}").join(";")
  with_tool(() => {
    ran = run_without_blank(
      "tolerance 1; outline; 0,2; 9,2; bottom; 0,0; 9,0; section 0; {section}"
    )
    listed = ran.stdout.cut_text(" in the sections:\n").1 else ""
    expect listed.lines()
        .map(line => Text(line.trim().trim_prefix(`0" from the tail: the section `)))
      == faults_by_hand(rows)
    expect ran.exit_code == if ran.stdout.contains("check line") { 1 } else { 0 }
  })
}

// It runs straight from `0, 6` to `18, 9`, and straight on to `72, 9`.
fn hipped_board(spacing: Int, mark: Str) -> Text {
  rows = List.filled_by(72 / spacing + 1, at => {
    x = at * spacing
    "{x},{36 + min(x, 18)}/6{if x == 18 { mark } else { "" }}"
  })

  "outline; {rows.join(";")}; bottom; 0,0; 72,0; {box_section(36, "2")}"
}

test "a corner is one kink however closely it's measured, until it's marked" with scenarios {
  spacing = each(3, 2, 1)
  with_tool(() => {
    ran = run_without_blank(hipped_board(spacing, ""))
    expect ran.exit_code == 1
    expect ran.stdout.starts_with("1 bump over 1/32\":\n  18\" from the tail: kink in the outline")
    expect ran.stdout.contains("check line {2 + 18 / spacing} (18\", 9\")")
    expect run_without_blank(hipped_board(spacing, ",corner")) == CommandResult { stdout: no_bumps }
  })
}

test "a flat spot that the curve eases into is reported, until it's marked" with scenarios {
  heights = [71, 40, 18, 4, 0, 0, 0, 0, 4, 18, 40, 71, 111]
  rows = List.filled_by(heights.size, at => "{6 * at},{heights[at]}/32").join(";")
  board = "outline; 0,9; 72,9; bottom; {rows}; {box_section(36, "2")}"
  with_tool(() => {
    ran = run_without_blank(board)
    expect ran.exit_code == 1 and ran.stdout.starts_with("1 bump over")
    expect ran.stdout.contains(`flat spot in the bottom curve between 24" and 42"`)
    expect run_without_blank(board.replace("30,0/32", "30,0,flat"))
      == CommandResult { stdout: no_bumps }
  })
}

test "a foil that stops short of the nose is refused" with scenarios {
  stderr = "bumps: board:10: the foil has to end where the outline does, at 72\"\n"
  with_tool(() => {
    expect run_without_blank("{plank}; foil; 0,5/8; 36,2 1/2; 60,1 1/2; {box_section(36, "2 1/2")}")
      == CommandResult { exit_code: 2, stderr }
  })
}

test "a mistyped heading is refused with a list that has the foil" with scenarios {
  headings = "`outline`, `bottom`, `foil`, `section DISTANCE` or `tolerance LENGTH`"
  with_tool(() => {
    expect run_without_blank("foyl; 0,2; 72,2; {square_plank}")
      == CommandResult { exit_code: 2, stderr: "bumps: board:1: expected {headings}\n" }
  })
}

test "a dip in the foil is a reversal" with scenarios {
  foil = "foil; 0,5/8; 12,3/4; 24,2 1/4; 36,2 1/2; 48,2 1/4; 60,1 5/8; 72,3/8"
  stdout = """
    1 bump over 1/32":
      12" from the tail: reversal in the foil between 0" and 24", 11/16" deep
        check line 9 (12", 3/4"): it leaves 7/8" less foam than the curve through its neighbors

    """
  with_tool(() => {
    expect run_without_blank("{plank}; {foil}; {box_section(36, "2 1/2")}")
      == CommandResult { exit_code: 1, stdout }
  })
}

test "a foil's hollow, flat and corner are bumps only without their marks" with scenarios {
  board = """
    foil; 0,1/2; 6,5/8; 12,1 1/8,hollow; 18,1 3/4; 24,2 1/4; 30,2 1/2; 36,2 1/2,flat; 42,2 1/2
    48,2 1/2; 54,2 5/16; 60,1 15/16; 63,1 3/4; 66,1 1/2,corner; 68,1; 70,1/2; 72,0
    {plank}; {box_section(36, "2 1/2")}
    """
  (row, bump) = each(
    ("12,1 1/8,hollow", "reversal"),
    ("36,2 1/2,flat", "flat spot"),
    ("66,1 1/2,corner", "kink"),
  )

  with_tool(() => {
    expect run_without_blank(board) == CommandResult { stdout: no_bumps }
    unmarked = board.replace(row, row.cut_last(',').0)
    expect run_without_blank(unmarked).stdout.contains("{bump} in the foil")
  })
}

test "bumps at one distance are listed for outline, bottom, foil and section" with scenarios {
  board = """
    section 36; 0,0; 9,0,corner; 9,2,corner; 0,1; foil; 0,2; 36,1; 72,2
    bottom; 0,0; 36,1; 72,0; outline; 0,10; 36,9; 72,10
    """
  with_tool(() => {
    parts = run_without_blank(board).stdout.lines().filter_map(line => {
      Text((try line.cut_text(`36" from the tail: reversal in the `).1).cut(' ').0)
    })

    expect parts == ["outline", "bottom", "foil", "section's"]
  })
}

test "a section that's off the foil's row by more than the tolerance is a fault" with scenarios {
  sections = [
    box_section(60, "1 29/64"),
    box_section(36, "2 3/4", width: "9 1/4"),
    box_section(12, "1 21/32"),
    box_section(24, "1"),
  ]

  foil = "foil; 0,5/8; 12,1 5/8; 36,2 1/2; 60,1 1/2; 72,3/8"
  stdout = """
    {no_bumps}
    3 faults in the sections:
      36" from the tail: the section is 1/4" wider than the outline
        check line 15 (9 1/4", 0"): line 3 has the outline at 9"
      36" from the tail: the section is 1/4" thicker than the foil
        check line 17 (0", 2 3/4"): line 31 has the foil at 2 1/2"
      60" from the tail: the section is 3/64" thinner than the foil
        check line 12 (0", 1 29/64"): line 32 has the foil at 1 1/2"

    """
  with_tool(() => {
    board = "outline; 0,9; 36,9; 72,9; bottom; 0,0; 72,0; {sections.join(";")}; {foil}"
    expect run_without_blank(board) == CommandResult { exit_code: 1, stdout }
  })
}

test "a section's last row gives its thickness, which is listed before its crossing"
    with scenarios {
  mark = each("", ",corner", ",hollow", ",flat")
  board = "{plank}; foil; 0,3{mark}; 72,3; section 0; 0,0; 4,3; 9,0; 0,2 2/3{mark}"
  faults = """
    2 faults in the sections:
      0" from the tail: the section is 1/3" thinner than the foil
        check line 14 (0", 2 2/3"): line 8 has the foil at 3"
      0" from the tail: the section crosses itself
    """
  with_tool(() => {
    expect run_without_blank(board).stdout.contains(faults)
    expect not run_without_blank("{board}; tolerance 1/3").stdout.contains("than the foil")
  })
}

test "a foil thins the board past its only section, so that it fits a tapered blank"
    with scenarios {
  board = "{plank}; {box_section(36, "2 1/2")}"
  foil = "foil; 0,1,flat; 24,2 1/2,flat; 48,2 1/2,flat; 72,1,flat"
  tapered = "foam 1/8; 0,20,0,1 3/8; 26,20,0,3; 50,20,0,3; 76,20,0,1 3/8"
  with_tool(() => {
    expect run_on("{board}; {foil}", tapered) == fits_in_middle("1/4", "7/8", "1/8")
    expect run_on(board, tapered).stdout.contains("It doesn't fit")
  })
}

test "a concave deepens as its section is scaled to the foil" with scenarios {
  section = "section 36; 0,0,hollow; 9,-1/4,corner; 9,1,corner; 0,1"
  with_tool(() => {
    expect run_on("{plank}; foil; 0,2; 72,2; {section}", slab(20, "3"))
      == fits_in_middle("3/4", "7/8", "1/8")
  })
}

test "a foil that's too thick is blamed, at a row between the quarter inches" with scenarios {
  board = """
    outline; 0,9; 72 1/4,9; bottom; 0,0; 72 1/4,0
    foil; 0,2; 36 1/8,3,corner; 72 1/4,2; {box_section(12, "2")}
    """
  shortages = """
      0" from the tail: 1/8" short at the bottom, in a run from 0" to 72 1/4"
        check line 9 (36 1/8", 3"): the foil is too thick there
      36 1/8" from the tail: 1/8" short at the deck, in a run from 31 3/4" to 40 1/2"
        check line 9 (36 1/8", 3"): the foil is too thick there
    """
  with_tool(() => {
    expect run_on(board, "foam 1/8; 0,20,0,3; 76 1/4,20,0,3")
      == misfit(placed("2", "0", "0"), "2 places", shortages)
  })
}

test "a section that's thicker than the foil still has to fit, and is blamed" with scenarios {
  board = "{plank}; foil; 0,2; 72,2; section 36; 0,0; 9,0,corner; 9,1 1/2,corner; 0,3"
  shortages = """
      0" from the tail: 1/8" short at the bottom, in a run from 0" to 72"
        check line 14 (0", 3"): that section is too thick
      36" from the tail: 1/8" short at the deck
        check line 14 (0", 3"): that section is too thick
    """
  with_tool(() => {
    expect run_on(board, slab(20, "3")) == misfit(placed("2", "0", "0"), "2 places", shortages)
  })
}

test "a vee gets no belly" with scenarios {
  with_tool(() => {
    expect run_on("{narrow_plank}; foil; 0,1 7/8; 72,1 7/8; {vee_section}", slab(16, "2 3/8"))
      == fits_in_middle("1/4", "5/8", "1/8")
  })
}

test "a hard edge gets no belly" with scenarios {
  section = "section 36; 0,0; 8 3/4,0,corner; 10,1/2; 9,1 3/4; 0,2 1/2"
  with_tool(() => {
    expect run_on("{wide_plank}; {section}", slab(21, "2 7/8"))
      == fits_in_middle("3/16", "3/8", "1/16")
  })
}

test "a ridge on the deck gets no crown" with scenarios {
  section = "section 36; 0,0; 6 1/2,1/4; 7 1/4,1; 6 3/4,1 7/8; 0,2,corner"
  with_tool(() => {
    expect run_on("{narrow_plank}; {section}", slab(16, "2 1/2"))
      == fits_in_middle("1/4", "5/8", "1/8")
  })
}

test "a concave's hard edge is its lowest point once it's scaled to the foil" with scenarios {
  section = "section 36; 0,0,hollow; 8 3/4,-1/8,corner; 10,3/8; 9,1 1/2; 0,2"
  with_tool(() => {
    expect run_on("{wide_plank}; foil; 0,3; 72,3; {section}", slab(21, "3 11/16"))
      == fits_in_middle("7/16", "3/8", "1/8")
  })
}

test "a section with a corner that's really too thick is short by the true amount" with scenarios {
  concave = "section 36; 0,0,hollow; 6 3/4,-1/2,corner; 7 1/4,5/8; 6 1/2,1 1/4; 0,1 7/8"
  (section, thickness, up, short) =
    each((vee_section, "2", "1/16", "1/16"), (concave, "2 3/8", "1/2", "1/8"))
  shortages = """
      0" from the tail: {short}" short at the bottom, in a run from 0" to 72"
        check line 12 (0", 1 7/8"): that section is too thick
      0" from the tail: {short}" short at the deck, in a run from 0" to 72"
        check line 12 (0", 1 7/8"): that section is too thick
    """
  with_tool(() => {
    expect run_on("{narrow_plank}; {section}", slab(16, thickness))
      == misfit(placed("2", up, up), "2 places", shortages)
  })
}

test "a corner holds its own section, and not the board between sections" with scenarios {
  (middle, words) = each((12, `55/64" short at the bottom`), (36, "It fits the blank"))
  square = [middle, 72].map(from_tail => box_section(from_tail, "1 7/8", width: "7 1/4"))
  sections = "{vee_section.replace("36", "0")}; {square.join(";")}"
  with_tool(() => {
    expect run_on("{narrow_plank}; {sections}", slab(16, "2 3/8")).stdout.contains(words)
  })
}

test "a tape of nothing is refused at its line, and so is a second tape" with scenarios {
  with_tool(() => {
    expect run_on(square_plank, "foam 1/8; tape 0; 0,20,0,3; 76,20,0,3") == CommandResult {
      exit_code: 2,
      stderr: "bumps: blank:2: the tape's marks have to be more than 0\" and at most 1\" apart\n",
    }

    expect run_on(square_plank, "tape 1/16; foam 1/8; 0,20,0,3; 76,20,0,3; tape 1/16")
      == CommandResult { exit_code: 2, stderr: "bumps: blank:5: the tape is given twice\n" }
  })
}

test "the position is on the nearest marks, but only if there's a tape" with scenarios {
  rows = "foam 1/8; 0,20,0,2 25/32; 76 7/32,20,0,2 25/32"
  taped = `tail 2", nose 1 31/32", rails 7/8", bottom 1/4", deck 9/32"`
  plain = `tail 1 63/64", nose 1 63/64", rails 7/8", bottom 17/64", deck 17/64"`
  with_tool(() => {
    expect run_on(square_plank, "tape 1/16; {rows}") == fits(placed("2 1/8", "3/8", "3/8"), taped)
    expect run_on(square_plank, rows) == fits(placed("2 7/64", "25/64", "25/64"), plain)
  })
}

test "of two marks that are equally near, it's the lower, even below the baseline" with scenarios {
  spare = `tail 1 7/8", nose 2 1/8", rails 7/8", bottom 1/8", deck 3/8"`
  with_tool(() => {
    expect run_on(square_plank, `foam 1/8; 0,20,-1,2 3/4; 76 1/4,20,-1,2 3/4; tape 1/4"`)
      == fits(placed("2", "-3/4", "-3/4"), spare)
  })
}

test "each end of a tilted board goes to its own nearest mark" with scenarios {
  spare = `tail 1 53/64", nose 1 7/8", rails 7/8", bottom 21/64", deck 23/64"`
  with_tool(() => {
    expect run_on(square_plank, "foam 1/8; tape 1/8; 0,20,0,3 1/32; 76,20,1 1/4,3 1/32")
      == fits(placed("2", "1/2", "1 3/4"), spare)
  })
}

test "the closest position of a board that doesn't fit is on the marks too" with scenarios {
  shortages = """
      0" from the tail: 1/8" short at the bottom, in a run from 0" to 72"
        check line 10 (9", 2"): that section is too thick
      0" from the tail: 1/8" short at the deck, in a run from 0" to 72"
        check line 10 (9", 2"): that section is too thick
    """
  with_tool(() => {
    expect run_on(square_plank, "foam 1/8; tape 1/16; 0,20,0,2; 76 7/32,20,0,2")
      == misfit(placed("2 1/8", "0", "0"), "2 places", shortages)
  })
}

test "a board that fits only between marks doesn't fit" with scenarios {
  with_tool(() => {
    expect run_on(small_box, "{snug_slab}; tape 1/30") == run_on(small_box, snug_slab)

    ran = run_on(small_box, "{snug_slab}; tape 1/16")
    expect ran.exit_code == 1 and ran.stdout.contains(`starts 5/16" from`)
    expect ran.stdout.contains(`1/32" short at the tail`)
    expect ran.stdout.contains(`1/64" short at the deck`)
  })
}

test "a board that lacks foam on the nearest marks goes to the next that fit" with scenarios {
  rows = "foam 1/8; 0,20,1/64,2 13/32; 76,20,2 45/64,2 13/32"
  spare = `tail 1 35/64", nose 2 5/32", rails 7/8", bottom 0", deck 3/32"`
  with_tool(() => {
    expect run_on(square_plank, rows).stdout.contains(`starts 2 1/16" from`)
    expect run_on(square_plank, "{rows}; tape 1/4") == fits(placed("1 3/4", "1/4", "2 3/4"), spare)
  })
}

test "a flat spot that shows at 1/16 is reported in the same words at 1/32" with scenarios {
  board = """
    bottom; 0,1 17/32; 6,3/4; 12,1/4; 18,1/16; 24,0; 30,0; 36,0; 42,1/16; 48,1/4; 54,3/4
    60,1 17/32; 66,2 19/32; 72,3 15/16; outline; 0,9; 72,9; {thin_section}
    """
  (setting, tolerance) = each(("tolerance 1/16", "1/16"), ("", "1/32"))
  stdout = """
    1 bump over {tolerance}":
      30" from the tail: flat spot in the bottom curve between 18" and 42", missing 1/2" of curve
        check line 7 (30", 0"): it leaves 1/64" less foam than the curve through its neighbors

    """
  with_tool(() => {
    expect run_without_blank("{board}; {setting}") == CommandResult { exit_code: 1, stdout }
  })
}

test "a deep dent leaves less foam, though its row is nearer to the other side" with scenarios {
  (rows, place, depth, line) = each(
    ("0,0; 9,0,corner; 9,2,corner; 0,1/4", "deck at", `1 3/4"`, `11 (0", 1/4")`),
    (
      "0,0,corner; 4,1 1/2; 9,0,corner; 9,2,corner; 0,2",
      `bottom 4" out from`,
      `1 1/2"`,
      `9 (4", 1 1/2")`,
    ),
  )

  stdout = """
    1 bump over 1/32":
      36" from the tail: reversal in the section's {place} the stringer, {depth} deep
        check line {line}: it leaves {depth} less foam than the curve through its neighbors

    """
  with_tool(() => {
    expect run_without_blank("{plank}; section 36; {rows}")
      == CommandResult { exit_code: 1, stdout }
  })
}

test "of two neighboring rows that are too high, the deeper is named" with scenarios {
  board = """
    bottom; 0,2 1/4; 6,1 9/16; 12,1; 18,9/16; 24,1/4; 30,1/16; 36,1/2; 42,17/32; 48,1/4; 54,9/16
    60,1; 66,1 9/16; 72,2 1/4; outline; 0,9; 72,9; {thin_section}
    """
  stdout = """
    1 bump over 1/32":
      36" from the tail: reversal in the bottom curve between 30" and 48", 3/8" deep
        check line 8 (36", 1/2"): it leaves 1/2" less foam than the curve through its neighbors

    """
  with_tool(() => {
    expect run_without_blank(board) == CommandResult { exit_code: 1, stdout }
  })
}

test "of three neighboring rows that are too narrow, the deepest is named" with scenarios {
  board = """
    outline; 0,5 1/2; 6,6 7/8; 12,8; 18,8 7/8; 24,9 1/2; 30,9 1/8; 36,9; 42,9 1/8; 48,9 1/2
    54,8 7/8; 60,8; 66,6 7/8; 72,5 1/2; bottom; 0,0; 72,0; {thin_section}
    """
  stdout = """
    1 bump over 1/32":
      36" from the tail: reversal in the outline between 24" and 48", 1/2" deep
        check line 8 (36", 9"): it leaves 1" less foam than the curve through its neighbors

    """
  with_tool(() => {
    expect run_without_blank(board) == CommandResult { exit_code: 1, stdout }
  })
}

// It's 10'6" long. The example board fits near its tail, and nearly fits much further along.
const long_blank = """
  foam 1/8; 0,13 1/2,3 1/2,2 5/8; 12,19 3/4,2,3; 24,23,7/8,3 1/4; 36,24 1/4,1/4,3 1/2
  48,24 1/2,0,3 5/8; 60,24 1/2,0,3 3/4; 72,24 1/2,1/8,3 5/8; 84,24 1/4,3/8,3 5/8
  96,23 3/4,1,3 3/8; 108,21 3/4,2,3 1/8; 120,17,3 3/8,2 7/8; 126,13 1/2,4 1/4,2 5/8
  """

test "a board that fits a long blank still does when less foam is required" with scenarios {
  spare = `tail 1 31/32", nose 3 53/64", rails 2 15/64", bottom 3/64", deck 1/16"`
  with_tool(() => {
    expect run_on(shortboard, "{long_blank}; foam nose 46")
      == fits(placed("1 31/32", "2 27/32", "-1 23/32"), spare)

    ran = run_on(shortboard, "{long_blank}; {each("", "tape 1/16")}")
    expect ran.exit_code == 0 and ran.stdout.contains("It fits the blank")
  })
}

test "a board that would fit without the tape has the tape's line to check" with scenarios {
  (rows, start, up, shortage, line) = each(
    (
      "foam 1/8; tape 1/16; 0,20,1/64,2 9/32; 76,20,1/64,2 9/32",
      "2",
      "1/8",
      `1/64" short at the bottom, in a run from 0" to 72"`,
      `2 of the blank (tape 1/16")`,
    ),
    (
      "foam 1/8; 0,20,0,3; 72 1/4,20,0,3; tape 0.25",
      "0",
      "1/2",
      `1/8" short at the tail`,
      `4 of the blank (tape 1/4")`,
    ),
  )

  advice = """
      0" from the tail: {shortage}
        check line {line}: without it, no foam is lacking
    """
  with_tool(() => {
    expect run_on(square_plank, rows) == misfit(placed(start, up, up), "1 place", advice)
  })
}
