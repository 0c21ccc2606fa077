// These tests run the real main on a simulated machine.
import server/scenarios { CommandResult, run_command, start_command, write_file }
import ./shapes { shortboard }

fn with_tool(scene: fn()) {
  scenarios.run(main, autostart: false, files: [("board", shortboard)], scene)
}

// Changes one row of the example board.
fn mistype(row: Str, typed: Str) { write_file("board", shortboard.replace(row, typed)) }

test "the example board is fair" with scenarios {
  with_tool(() => {
    expect run_command("board") == CommandResult { stdout: "No bumps over 1/32\".\n" }
  })
}

test "bumps of every kind are listed from the tail forward" with scenarios {
  stdout = """
    4 bumps over 1/32":
      18" from the tail: flat spot in the bottom curve between 12" and 24", missing 1/8" of curve
        check line 22 (18", 9/16"): it leaves 3/32" less foam than the curve through its neighbors
      36" from the tail: reversal in the section's bottom at the stringer, 1/8" deep
        check line 51 (8 1/2", -1/8"): it leaves 11/64" more foam than the curve through its neighbors
      42" from the tail: flat spot in the outline between 36" and 48", missing 9/64" of curve
        check line 12 (48", 9 5/32"): it leaves 17/64" more foam than the curve through its neighbors
      48" from the tail: kink in the outline between 42" and 54", 5/16" high
        check line 12 (48", 9 5/32"): it leaves 17/64" more foam than the curve through its neighbors

    """
  with_tool(() => {
    board = shortboard.replace("48, 8 29/32", "48, 9 5/32").replace("18, 15/32", "18, 9/16")
    write_file("board", board.replace(", hollow", ""))
    expect run_command("board") == CommandResult { exit_code: 1, stdout }
  })
}

test "a dent in a deck is placed along the board and across it" with scenarios {
  with_tool(() => {
    mistype("4, 2 13/32", "4, 2 3/32")
    expect run_command("board").stdout.contains(
      `36" from the tail: reversal in the section's deck 4" out from the stringer, 11/64" deep`
    )
  })
}

test "bad input is refused, with its file and line" with scenarios {
  with_tool(() => {
    mistype("hollow", "holow")
    stderr = "bumps: board:49: `holow` isn't corner, hollow or flat\n"
    expect run_command("board") == CommandResult { exit_code: 2, stderr }
    expect run_command("x")
      == CommandResult { exit_code: 2, stderr: "bumps: x: no such file or folder\n" }
    expect run_command("").exit_code == 2
    expect run_command("--help").stdout.contains("usage")
  })
}

test "a reader that goes away ends the tool with 141" with scenarios {
  with_tool(() => {
    process = start_command("board")
    process.close_output()
    expect process.wait_for_exit(1m) == 141
  })
}
