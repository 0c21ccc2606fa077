// Which bumps the command reports, and in what order.
import server/scenarios { CommandResult, run_command, write_file }
import ../main { mistype, run_on, run_without_blank, with_tool }
import ../shapes { box_section, plank, shortboard, small_box, snug_slab, thin_section }
import ./expected { no_bumps }

test "the example board is fair" with scenarios {
  with_tool(() => {
    expect run_command("board") == CommandResult { stdout: no_bumps }
  })
}

test "bumps of every kind are listed from the tail forward" with scenarios {
  stdout = """
    4 bumps over 1/32":
      18" from the tail: flat spot in the bottom curve between 12" and 24", missing 1/8" of curve
        check line 22 (18", 9/16"): it leaves 3/32" less foam than the curve through its neighbors
      36" from the tail: reversal in the section's bottom at the stringer, 1/8" deep
        check line 51 (8 1/2", -1/8"): it leaves 11/64" more foam than the curve through its neighbors
      42" from the tail: flat spot in the outline between 36" and 48", missing 9/64" of curve
        check line 12 (48", 9 5/32"): it leaves 17/64" more foam than the curve through its neighbors
      48" from the tail: kink in the outline between 42" and 54", 5/16" high
        check line 12 (48", 9 5/32"): it leaves 17/64" more foam than the curve through its neighbors

    """
  with_tool(() => {
    board = shortboard.replace("48, 8 29/32", "48, 9 5/32").replace("18, 15/32", "18, 9/16")
    write_file("board", board.replace(", hollow", ""))
    expect run_command("board") == CommandResult { exit_code: 1, stdout }
  })
}

test "bumps at one distance are listed for outline, bottom, foil and section" with scenarios {
  board = """
    section 36; 0,0; 9,0,corner; 9,2,corner; 0,1; foil; 0,2; 36,1; 72,2
    bottom; 0,0; 36,1; 72,0; outline; 0,10; 36,9; 72,10
    """
  with_tool(() => {
    parts = run_without_blank(board).stdout.lines().filter_map(line => {
      Text((try line.cut_text(`36" from the tail: reversal in the `).1).cut(' ').0)
    })

    expect parts == ["outline", "bottom", "foil", "section's"]
  })
}

test "the file's tolerance decides whether a dent is reported" with scenarios {
  dented = small_box.replace("0,5;", "0,5; 4,4 7/8;")
  with_tool(() => {
    expect run_on("tolerance 1/8; {dented}", snug_slab).stdout.starts_with(`No bumps over 1/8".`)
    expect run_on("tolerance 7/64; {dented}", snug_slab).stdout.starts_with(`1 bump over 7/64":`)
  })
}

test "a dent in a deck is placed along the board and across it" with scenarios {
  with_tool(() => {
    mistype("4, 2 13/32", "4, 2 3/32")
    expect run_command("board").stdout.contains(
      `36" from the tail: reversal in the section's deck 4" out from the stringer, 11/64" deep`
    )
  })
}

test "a dip in the foil is a reversal" with scenarios {
  foil = "foil; 0,5/8; 12,3/4; 24,2 1/4; 36,2 1/2; 48,2 1/4; 60,1 5/8; 72,3/8"
  stdout = """
    1 bump over 1/32":
      12" from the tail: reversal in the foil between 0" and 24", 11/16" deep
        check line 9 (12", 3/4"): it leaves 7/8" less foam than the curve through its neighbors

    """
  with_tool(() => {
    expect run_without_blank("{plank}; {foil}; {box_section(36, "2 1/2")}")
      == CommandResult { exit_code: 1, stdout }
  })
}

test "a flat spot that the curve eases into is reported, until it's marked" with scenarios {
  heights = [71, 40, 18, 4, 0, 0, 0, 0, 4, 18, 40, 71, 111]
  rows = List.filled_by(heights.size, at => "{6 * at},{heights[at]}/32").join(";")
  board = "outline; 0,9; 72,9; bottom; {rows}; {box_section(36, "2")}"
  with_tool(() => {
    ran = run_without_blank(board)
    expect ran.exit_code == 1 and ran.stdout.starts_with("1 bump over")
    expect ran.stdout.contains(`flat spot in the bottom curve between 24" and 42"`)
    expect run_without_blank(board.replace("30,0/32", "30,0,flat"))
      == CommandResult { stdout: no_bumps }
  })
}

test "a flat spot that shows at 1/16 is reported in the same words at 1/32" with scenarios {
  board = """
    bottom; 0,1 17/32; 6,3/4; 12,1/4; 18,1/16; 24,0; 30,0; 36,0; 42,1/16; 48,1/4; 54,3/4
    60,1 17/32; 66,2 19/32; 72,3 15/16; outline; 0,9; 72,9; {thin_section}
    """
  (setting, tolerance) = each(("tolerance 1/16", "1/16"), ("", "1/32"))
  stdout = """
    1 bump over {tolerance}":
      30" from the tail: flat spot in the bottom curve between 18" and 42", missing 1/2" of curve
        check line 7 (30", 0"): it leaves 1/64" less foam than the curve through its neighbors

    """
  with_tool(() => {
    expect run_without_blank("{board}; {setting}") == CommandResult { exit_code: 1, stdout }
  })
}

test "an unmarked corner is a kink, with its height and the rows on each side" with scenarios {
  outline = "outline; 0,6; 6,7; 12,8; 18,9; 24,9; 30,9; 36,9"
  stdout = """
    1 bump over 1/32":
      18" from the tail: kink in the outline between 12" and 24", 1/2" high
        check line 5 (18", 9"): it leaves 1/4" more foam than the curve through its neighbors

    """
  with_tool(() => {
    expect run_without_blank("{outline}; bottom; 0,0; 36,0; {thin_section}")
      == CommandResult { exit_code: 1, stdout }
  })
}

// It runs straight from `0, 6` to `18, 9`, and straight on to `72, 9`.
fn hipped_board(spacing: Int, mark: Str) -> Text {
  rows = List.filled_by(72 / spacing + 1, at => {
    x = at * spacing
    "{x},{36 + min(x, 18)}/6{if x == 18 { mark } else { "" }}"
  })

  "outline; {rows.join(";")}; bottom; 0,0; 72,0; {box_section(36, "2")}"
}

test "a corner is one kink however closely it's measured, until it's marked" with scenarios {
  spacing = each(3, 2, 1)
  with_tool(() => {
    ran = run_without_blank(hipped_board(spacing, ""))
    expect ran.exit_code == 1
    expect ran.stdout.starts_with("1 bump over 1/32\":\n  18\" from the tail: kink in the outline")
    expect ran.stdout.contains("check line {2 + 18 / spacing} (18\", 9\")")
    expect run_without_blank(hipped_board(spacing, ",corner")) == CommandResult { stdout: no_bumps }
  })
}

test "a foil's hollow, flat and corner are bumps only without their marks" with scenarios {
  board = """
    foil; 0,1/2; 6,5/8; 12,1 1/8,hollow; 18,1 3/4; 24,2 1/4; 30,2 1/2; 36,2 1/2,flat; 42,2 1/2
    48,2 1/2; 54,2 5/16; 60,1 15/16; 63,1 3/4; 66,1 1/2,corner; 68,1; 70,1/2; 72,0
    {plank}; {box_section(36, "2 1/2")}
    """
  (row, bump) = each(
    ("12,1 1/8,hollow", "reversal"),
    ("36,2 1/2,flat", "flat spot"),
    ("66,1 1/2,corner", "kink"),
  )

  with_tool(() => {
    expect run_without_blank(board) == CommandResult { stdout: no_bumps }
    unmarked = board.replace(row, row.cut_last(',').0)
    expect run_without_blank(unmarked).stdout.contains("{bump} in the foil")
  })
}
