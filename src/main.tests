// These tests run the real main on a simulated machine. This file has the ways to run it, and tests
// its input, its output and its exit codes. The folder command/ has a file for each kind of rule.
import server/scenarios { CommandResult, run_command, start_command, write_file }
import ./command/expected { fits, fits_in_middle, misfit, placed }
import ./lengths { to_inches }
import ./shapes {
  blank, box_section, narrow_plank, plank, shortboard, slab, small_box, snug_slab, square_plank,
  vee_section, wide_plank,
}

// The files `board` and `blank` start out as the examples.
pub fn with_tool(scene: fn()) {
  scenarios.run(main, autostart: false, files: [("board", shortboard), ("blank", blank)], scene)
}

// Changes one row of the example board.
pub fn mistype(row: Str, typed: Str) { write_file("board", shortboard.replace(row, typed)) }

// As in shapes.tests, rows may be separated by semicolons.
pub fn run_on(board_rows: Str, blank_rows: Str) -> CommandResult {
  write_file("board", board_rows.replace(";", "\n"))
  write_file("blank", blank_rows.replace(";", "\n"))
  run_command("board blank")
}

pub fn run_without_blank(board_rows: Str) -> CommandResult {
  write_file("board", board_rows.replace(";", "\n"))
  run_command("board")
}

test "bad input is refused, with its file and line" with scenarios {
  with_tool(() => {
    mistype("hollow", "holow")
    stderr = "bumps: board:49: `holow` isn't corner, hollow or flat\n"
    expect run_command("board") == CommandResult { exit_code: 2, stderr }
    expect run_command("x")
      == CommandResult { exit_code: 2, stderr: "bumps: x: no such file or folder\n" }
    expect run_command("").exit_code == 2
    expect run_command("--help").stdout.contains("usage")
  })
}

test "a reader that goes away ends the tool with 141" with scenarios {
  with_tool(() => {
    process = start_command("board")
    process.close_output()
    expect process.wait_for_exit(1m) == 141
  })
}

test "the example board fits the example blank" with scenarios {
  spare = `tail 1 31/32", nose 1 49/64", rails 47/64", bottom 5/64", deck 5/64"`
  with_tool(() => {
    expect run_command("board blank") == fits(placed("2 7/64", "25/64", "27/64"), spare)
  })
}

test "a blank that's too narrow is a fault" with scenarios {
  shortage = """
      38 3/4" from the tail: 5/16" short at the rails, in a run from 32" to 43 1/4"
        check line 10 (36", 9 5/8"): the board is too wide there
    """
  with_tool(() => {
    write_file("blank", blank.replace("39, 21 1/2", "39, 19"))
    expect run_command("board blank")
      == misfit(placed("7/64", "21/32", "9/64"), "1 place", shortage)
  })
}

test "a board that fits but has a bump still has faults" with scenarios {
  with_tool(() => {
    mistype(", hollow", "")
    ran = run_command("board blank")
    expect ran.exit_code == 1 and ran.stdout.contains("It fits")
  })
}

test "nothing is reported if the blank's file is bad" with scenarios {
  with_tool(() => {
    write_file("blank", blank.replace("foam 1/8", "foam -1"))
    expect run_command("board blank")
      == CommandResult { exit_code: 2, stderr: "bumps: blank:3: `-1` can't be negative\n" }
  })
}

// Reads the length that follows some words of a report.
fn inches_after(text: Str, words: Str) -> F64 {
  rest = text.cut_text(words).1 else panic("the report has those words")
  to_inches(lengths.parse(rest.cut('"').0))
}

// Works from the printed words alone, with its own trigonometry and its own idea of the blank.
test "the position that's printed leaves the required foam in a sloping slab" with scenarios {
  climb = each(-9.0, 0.0, 2.5, 14.0)
  tape = each("", "tape 1/3", "tape 1/8")
  with_tool(() => {
    write_file("blank", "foam 1/4\n0, 20, 0, 5\n76, 20, {climb}, 5\n{tape}")
    text = run_command("board blank").stdout
    expect text.contains("It fits")

    start = inches_after(text, "starts ")
    lift = inches_after(text, "it's ")
    angle = ((inches_after(text, "tail, and ") - lift) / 74.0).asin()
    for spot in surface.sample(boards.parse(shortboard)).flat_map(slice => copy slice.spots) {
      x = start + to_inches(spot.along) * angle.cos() - to_inches(spot.up) * angle.sin()
      y = lift + to_inches(spot.along) * angle.sin() + to_inches(spot.up) * angle.cos()
      expect 0.25 <= x <= 75.75 and 0.25 <= y - climb * x / 76.0 <= 4.75
      expect to_inches(spot.out) <= 9.75
    }
  })
}

test "the only position that fits is printed with no rounding" with scenarios {
  spare = `tail 0", nose 0", rails 0", bottom 0", deck 0"`
  with_tool(() => {
    expect run_on(small_box, snug_slab) == fits(placed("1/3", "13/30", "13/30"), spare)
  })
}

test "a face that has just enough foam isn't listed with one that's short" with scenarios {
  with_tool(() => {
    expect run_on(small_box, "{snug_slab}; foam rails 1/2").stdout
      .contains("too little foam in 1 place:")
  })
}

test "a bottom that's marked flat is level when the fit is judged" with scenarios {
  bottom = "bottom; 0,1; 6,1/4; 12,0,flat; 60,0,flat; 66,1/4; 72,1"
  stations = each(
    "0,20,0,3 3/8; 76,20,0,3 3/8",
    "0,20,0,4; 20,20,0,3; 32,20,-1/2,2 7/8; 44,20,-1/2,2 7/8; 56,20,0,3; 76,20,0,4",
  )

  with_tool(() => {
    expect run_on("outline; 0,9; 72,9; {bottom}; {box_section(36, "2")}", "foam 1/8; {stations}")
      == fits_in_middle("3/16", "7/8", "1/16")
  })
}

test "rails that are marked flat don't swell" with scenarios {
  outline = "outline; 0,6; 6,8; 12,9,flat; 60,9,flat; 66,8; 72,6"
  with_tool(() => {
    expect run_on("{outline}; bottom; 0,0; 72,0; {box_section(36, "2")}", slab(19, "3"))
      == fits_in_middle("1/2", "3/8", "3/8")
  })
}

test "a foil that stops short of the nose is refused" with scenarios {
  stderr = "bumps: board:10: the foil has to end where the outline does, at 72\"\n"
  with_tool(() => {
    expect run_without_blank("{plank}; foil; 0,5/8; 36,2 1/2; 60,1 1/2; {box_section(36, "2 1/2")}")
      == CommandResult { exit_code: 2, stderr }
  })
}

test "a mistyped heading is refused with a list that has the foil" with scenarios {
  headings = "`outline`, `bottom`, `foil`, `section DISTANCE` or `tolerance LENGTH`"
  with_tool(() => {
    expect run_without_blank("foyl; 0,2; 72,2; {square_plank}")
      == CommandResult { exit_code: 2, stderr: "bumps: board:1: expected {headings}\n" }
  })
}

test "a foil thins the board past its only section, so that it fits a tapered blank"
    with scenarios {
  board = "{plank}; {box_section(36, "2 1/2")}"
  foil = "foil; 0,1,flat; 24,2 1/2,flat; 48,2 1/2,flat; 72,1,flat"
  tapered = "foam 1/8; 0,20,0,1 3/8; 26,20,0,3; 50,20,0,3; 76,20,0,1 3/8"
  with_tool(() => {
    expect run_on("{board}; {foil}", tapered) == fits_in_middle("1/4", "7/8", "1/8")
    expect run_on(board, tapered).stdout.contains("It doesn't fit")
  })
}

test "a concave deepens as its section is scaled to the foil" with scenarios {
  section = "section 36; 0,0,hollow; 9,-1/4,corner; 9,1,corner; 0,1"
  with_tool(() => {
    expect run_on("{plank}; foil; 0,2; 72,2; {section}", slab(20, "3"))
      == fits_in_middle("3/4", "7/8", "1/8")
  })
}

test "a foil that's too thick is blamed, at a row between the quarter inches" with scenarios {
  board = """
    outline; 0,9; 72 1/4,9; bottom; 0,0; 72 1/4,0
    foil; 0,2; 36 1/8,3,corner; 72 1/4,2; {box_section(12, "2")}
    """
  shortages = """
      0" from the tail: 1/8" short at the bottom, in a run from 0" to 72 1/4"
        check line 9 (36 1/8", 3"): the foil is too thick there
      36 1/8" from the tail: 1/8" short at the deck, in a run from 31 3/4" to 40 1/2"
        check line 9 (36 1/8", 3"): the foil is too thick there
    """
  with_tool(() => {
    expect run_on(board, "foam 1/8; 0,20,0,3; 76 1/4,20,0,3")
      == misfit(placed("2", "0", "0"), "2 places", shortages)
  })
}

test "a section that's thicker than the foil still has to fit, and is blamed" with scenarios {
  board = "{plank}; foil; 0,2; 72,2; section 36; 0,0; 9,0,corner; 9,1 1/2,corner; 0,3"
  shortages = """
      0" from the tail: 1/8" short at the bottom, in a run from 0" to 72"
        check line 14 (0", 3"): that section is too thick
      36" from the tail: 1/8" short at the deck
        check line 14 (0", 3"): that section is too thick
    """
  with_tool(() => {
    expect run_on(board, slab(20, "3")) == misfit(placed("2", "0", "0"), "2 places", shortages)
  })
}

test "a vee gets no belly" with scenarios {
  with_tool(() => {
    expect run_on("{narrow_plank}; foil; 0,1 7/8; 72,1 7/8; {vee_section}", slab(16, "2 3/8"))
      == fits_in_middle("1/4", "5/8", "1/8")
  })
}

test "a hard edge gets no belly" with scenarios {
  section = "section 36; 0,0; 8 3/4,0,corner; 10,1/2; 9,1 3/4; 0,2 1/2"
  with_tool(() => {
    expect run_on("{wide_plank}; {section}", slab(21, "2 7/8"))
      == fits_in_middle("3/16", "3/8", "1/16")
  })
}

test "a ridge on the deck gets no crown" with scenarios {
  section = "section 36; 0,0; 6 1/2,1/4; 7 1/4,1; 6 3/4,1 7/8; 0,2,corner"
  with_tool(() => {
    expect run_on("{narrow_plank}; {section}", slab(16, "2 1/2"))
      == fits_in_middle("1/4", "5/8", "1/8")
  })
}

test "a concave's hard edge is its lowest point once it's scaled to the foil" with scenarios {
  section = "section 36; 0,0,hollow; 8 3/4,-1/8,corner; 10,3/8; 9,1 1/2; 0,2"
  with_tool(() => {
    expect run_on("{wide_plank}; foil; 0,3; 72,3; {section}", slab(21, "3 11/16"))
      == fits_in_middle("7/16", "3/8", "1/8")
  })
}

test "a section with a corner that's really too thick is short by the true amount" with scenarios {
  concave = "section 36; 0,0,hollow; 6 3/4,-1/2,corner; 7 1/4,5/8; 6 1/2,1 1/4; 0,1 7/8"
  (section, thickness, up, short) =
    each((vee_section, "2", "1/16", "1/16"), (concave, "2 3/8", "1/2", "1/8"))
  shortages = """
      0" from the tail: {short}" short at the bottom, in a run from 0" to 72"
        check line 12 (0", 1 7/8"): that section is too thick
      0" from the tail: {short}" short at the deck, in a run from 0" to 72"
        check line 12 (0", 1 7/8"): that section is too thick
    """
  with_tool(() => {
    expect run_on("{narrow_plank}; {section}", slab(16, thickness))
      == misfit(placed("2", up, up), "2 places", shortages)
  })
}

test "a corner holds its own section, and not the board between sections" with scenarios {
  (middle, words) = each((12, `55/64" short at the bottom`), (36, "It fits the blank"))
  square = [middle, 72].map(from_tail => box_section(from_tail, "1 7/8", width: "7 1/4"))
  sections = "{vee_section.replace("36", "0")}; {square.join(";")}"
  with_tool(() => {
    expect run_on("{narrow_plank}; {sections}", slab(16, "2 3/8")).stdout.contains(words)
  })
}

test "a tape of nothing is refused at its line, and so is a second tape" with scenarios {
  with_tool(() => {
    expect run_on(square_plank, "foam 1/8; tape 0; 0,20,0,3; 76,20,0,3") == CommandResult {
      exit_code: 2,
      stderr: "bumps: blank:2: the tape's marks have to be more than 0\" and at most 1\" apart\n",
    }

    expect run_on(square_plank, "tape 1/16; foam 1/8; 0,20,0,3; 76,20,0,3; tape 1/16")
      == CommandResult { exit_code: 2, stderr: "bumps: blank:5: the tape is given twice\n" }
  })
}

test "the position is on the nearest marks, but only if there's a tape" with scenarios {
  rows = "foam 1/8; 0,20,0,2 25/32; 76 7/32,20,0,2 25/32"
  taped = `tail 2", nose 1 31/32", rails 7/8", bottom 1/4", deck 9/32"`
  plain = `tail 1 63/64", nose 1 63/64", rails 7/8", bottom 17/64", deck 17/64"`
  with_tool(() => {
    expect run_on(square_plank, "tape 1/16; {rows}") == fits(placed("2 1/8", "3/8", "3/8"), taped)
    expect run_on(square_plank, rows) == fits(placed("2 7/64", "25/64", "25/64"), plain)
  })
}

test "of two marks that are equally near, it's the lower, even below the baseline" with scenarios {
  spare = `tail 1 7/8", nose 2 1/8", rails 7/8", bottom 1/8", deck 3/8"`
  with_tool(() => {
    expect run_on(square_plank, `foam 1/8; 0,20,-1,2 3/4; 76 1/4,20,-1,2 3/4; tape 1/4"`)
      == fits(placed("2", "-3/4", "-3/4"), spare)
  })
}

test "each end of a tilted board goes to its own nearest mark" with scenarios {
  spare = `tail 1 53/64", nose 1 7/8", rails 7/8", bottom 21/64", deck 23/64"`
  with_tool(() => {
    expect run_on(square_plank, "foam 1/8; tape 1/8; 0,20,0,3 1/32; 76,20,1 1/4,3 1/32")
      == fits(placed("2", "1/2", "1 3/4"), spare)
  })
}

test "the closest position of a board that doesn't fit is on the marks too" with scenarios {
  shortages = """
      0" from the tail: 1/8" short at the bottom, in a run from 0" to 72"
        check line 10 (9", 2"): that section is too thick
      0" from the tail: 1/8" short at the deck, in a run from 0" to 72"
        check line 10 (9", 2"): that section is too thick
    """
  with_tool(() => {
    expect run_on(square_plank, "foam 1/8; tape 1/16; 0,20,0,2; 76 7/32,20,0,2")
      == misfit(placed("2 1/8", "0", "0"), "2 places", shortages)
  })
}

test "a board that fits only between marks doesn't fit" with scenarios {
  with_tool(() => {
    expect run_on(small_box, "{snug_slab}; tape 1/30") == run_on(small_box, snug_slab)

    ran = run_on(small_box, "{snug_slab}; tape 1/16")
    expect ran.exit_code == 1 and ran.stdout.contains(`starts 5/16" from`)
    expect ran.stdout.contains(`1/32" short at the tail`)
    expect ran.stdout.contains(`1/64" short at the deck`)
  })
}

test "a board that lacks foam on the nearest marks goes to the next that fit" with scenarios {
  rows = "foam 1/8; 0,20,1/64,2 13/32; 76,20,2 45/64,2 13/32"
  spare = `tail 1 35/64", nose 2 5/32", rails 7/8", bottom 0", deck 3/32"`
  with_tool(() => {
    expect run_on(square_plank, rows).stdout.contains(`starts 2 1/16" from`)
    expect run_on(square_plank, "{rows}; tape 1/4") == fits(placed("1 3/4", "1/4", "2 3/4"), spare)
  })
}

// It's 10'6" long. The example board fits near its tail, and nearly fits much further along.
const long_blank = """
  foam 1/8; 0,13 1/2,3 1/2,2 5/8; 12,19 3/4,2,3; 24,23,7/8,3 1/4; 36,24 1/4,1/4,3 1/2
  48,24 1/2,0,3 5/8; 60,24 1/2,0,3 3/4; 72,24 1/2,1/8,3 5/8; 84,24 1/4,3/8,3 5/8
  96,23 3/4,1,3 3/8; 108,21 3/4,2,3 1/8; 120,17,3 3/8,2 7/8; 126,13 1/2,4 1/4,2 5/8
  """

test "a board that fits a long blank still does when less foam is required" with scenarios {
  spare = `tail 1 31/32", nose 3 53/64", rails 2 15/64", bottom 3/64", deck 1/16"`
  with_tool(() => {
    expect run_on(shortboard, "{long_blank}; foam nose 46")
      == fits(placed("1 31/32", "2 27/32", "-1 23/32"), spare)

    ran = run_on(shortboard, "{long_blank}; {each("", "tape 1/16")}")
    expect ran.exit_code == 0 and ran.stdout.contains("It fits the blank")
  })
}

test "a board that would fit without the tape has the tape's line to check" with scenarios {
  (rows, start, up, shortage, line) = each(
    (
      "foam 1/8; tape 1/16; 0,20,1/64,2 9/32; 76,20,1/64,2 9/32",
      "2",
      "1/8",
      `1/64" short at the bottom, in a run from 0" to 72"`,
      `2 of the blank (tape 1/16")`,
    ),
    (
      "foam 1/8; 0,20,0,3; 72 1/4,20,0,3; tape 0.25",
      "0",
      "1/2",
      `1/8" short at the tail`,
      `4 of the blank (tape 1/4")`,
    ),
  )

  advice = """
      0" from the tail: {shortage}
        check line {line}: without it, no foam is lacking
    """
  with_tool(() => {
    expect run_on(square_plank, rows) == misfit(placed(start, up, up), "1 place", advice)
  })
}
