// These tests run the real main on a simulated machine. This file has the ways to run it, and tests
// its input, its output and its exit codes. The folder command/ has a file for each kind of rule.
import server/scenarios { CommandResult, run_command, start_command, write_file }
import ./shapes { blank, box_section, plank, shortboard, square_plank, thin_section }

// The files `board` and `blank` start out as the examples.
pub fn with_tool(scene: fn()) {
  scenarios.run(main, autostart: false, files: [("board", shortboard), ("blank", blank)], scene)
}

// Changes one row of the example board.
pub fn mistype(row: Str, typed: Str) { write_file("board", shortboard.replace(row, typed)) }

// As in shapes.tests, rows may be separated by semicolons.
pub fn run_on(board_rows: Str, blank_rows: Str) -> CommandResult {
  write_file("board", board_rows.replace(";", "\n"))
  write_file("blank", blank_rows.replace(";", "\n"))
  run_command("board blank")
}

pub fn run_without_blank(board_rows: Str) -> CommandResult {
  write_file("board", board_rows.replace(";", "\n"))
  run_command("board")
}

test "bad input is refused, with its file and line" with scenarios {
  with_tool(() => {
    mistype("hollow", "holow")
    stderr = "bumps: board:49: `holow` isn't corner, hollow or flat\n"
    expect run_command("board") == CommandResult { exit_code: 2, stderr }
    expect run_command("x")
      == CommandResult { exit_code: 2, stderr: "bumps: x: no such file or folder\n" }
    expect run_command("").exit_code == 2
    expect run_command("--help").stdout.contains("usage")
  })
}

test "a length that can't be held exactly is refused, and isn't rounded" with scenarios {
  why = "can't be held exactly: use halves down to 1/1024, thirds, or up to nine decimals"
  with_tool(() => {
    expect run_without_blank("outline; 0,9; 36,9 1/7; 72,9; bottom; 0,0; 72,0; {thin_section}")
      == CommandResult { exit_code: 2, stderr: "bumps: board:3: `9 1/7` {why}\n" }
  })
}

test "a mistyped heading is refused with a list that has the foil" with scenarios {
  headings = "`outline`, `bottom`, `foil`, `section DISTANCE` or `tolerance LENGTH`"
  with_tool(() => {
    expect run_without_blank("foyl; 0,2; 72,2; {square_plank}")
      == CommandResult { exit_code: 2, stderr: "bumps: board:1: expected {headings}\n" }
  })
}

test "a foil that stops short of the nose is refused" with scenarios {
  stderr = "bumps: board:10: the foil has to end where the outline does, at 72\"\n"
  with_tool(() => {
    expect run_without_blank("{plank}; foil; 0,5/8; 36,2 1/2; 60,1 1/2; {box_section(36, "2 1/2")}")
      == CommandResult { exit_code: 2, stderr }
  })
}

test "nothing is reported if the blank's file is bad" with scenarios {
  with_tool(() => {
    write_file("blank", blank.replace("foam 1/8", "foam -1"))
    expect run_command("board blank")
      == CommandResult { exit_code: 2, stderr: "bumps: blank:3: `-1` can't be negative\n" }
  })
}

test "a tape of nothing is refused at its line, and so is a second tape" with scenarios {
  with_tool(() => {
    expect run_on(square_plank, "foam 1/8; tape 0; 0,20,0,3; 76,20,0,3") == CommandResult {
      exit_code: 2,
      stderr: "bumps: blank:2: the tape's marks have to be more than 0\" and at most 1\" apart\n",
    }

    expect run_on(square_plank, "tape 1/16; foam 1/8; 0,20,0,3; 76,20,0,3; tape 1/16")
      == CommandResult { exit_code: 2, stderr: "bumps: blank:5: the tape is given twice\n" }
  })
}

test "a board that fits but has a bump still has faults" with scenarios {
  with_tool(() => {
    mistype(", hollow", "")
    ran = run_command("board blank")
    expect ran.exit_code == 1 and ran.stdout.contains("It fits")
  })
}

test "a reader that goes away ends the tool with 141" with scenarios {
  with_tool(() => {
    process = start_command("board")
    process.close_output()
    expect process.wait_for_exit(1m) == 141
  })
}
