// Which line the command says to check, and how much foam it says that row leaves.
import server/scenarios { CommandResult, run_command, write_file }
import ../lengths { to_inches }
import ../main { run_without_blank, with_tool }
import ../shapes { plank, shortboard, thin_section }

test "each fault has a distance on the board, and quotes the line that it names" with scenarios {
  lines = shortboard.lines()
  row = each("6, 5 25/32", "54, 7 31/32", "6, 1 1/2", "68, 3 1/32", "4, 1 1/2", "3, 1 7/16")
  index = lines.find(row) else panic("the example has that row")
  var typed = lines.map(line => Text(line))
  typed[index] = row.replace(", ", ", 1")  // This adds ten inches.

  with_tool(() => {
    write_file("board", typed.join("\n"))
    ran = run_command("board blank")
    expect ran.exit_code == 1 and ran.stdout.contains("check line {index + 1} ")

    printed = ran.stdout.lines()
    for at, line in printed {
      (distance, some(_)) = line.cut_text(" from the tail: ") else continue
      expect 0.0 <= to_inches(lengths.parse(distance.trim())) <= 74.0
      (number, quoted) = printed[at + 1].trim_prefix("    check line ").cut(' ')
      named = typed[(number.to_int() else panic("a line's number")) - 1]
      cells = named.cut('#').0.split(',').list()[..2]
      expect quoted is some(text)
        and text.starts_with(
          "({cells.map(cell => lengths.show(lengths.parse(cell.trim()))).join(", ")})"
        )
    }

    expect ran.stdout.count(" from the tail: ") == ran.stdout.count("check line ")
  })
}

test "an end row is named with no amount, since it has no curve to go by" with scenarios {
  bottom = `bottom; 0,2.25; 1',1; 2',.25; 3',0; 4',1/4"; 5'0",1; 6',2-1/4"; 7',3`
  stdout = """
    1 bump over 1/16":
      72" from the tail: reversal in the bottom curve between 60" and 84", 1/4" deep
        check line 10 (84", 3"): the curve is fairest without it

    """
  with_tool(() => {
    expect run_without_blank("tolerance 1/16; {bottom}; outline; 0,9; 84,9; {thin_section}")
      == CommandResult { exit_code: 1, stdout }
  })
}

test "a dent in a run that's marked flat is measured from the straight run" with scenarios {
  outline = "outline; 0,6; 6,8; 12,9,flat; 36,8 3/4,flat; 60,9,flat; 66,8; 72,6"
  stdout = """
    1 bump over 1/32":
      36" from the tail: reversal in the outline between 12" and 60", 1/4" deep
        check line 5 (36", 8 3/4"): it leaves 1/4" less foam than the curve through its neighbors

    """
  with_tool(() => {
    expect run_without_blank("{outline}; bottom; 0,0; 72,0; {thin_section}")
      == CommandResult { exit_code: 1, stdout }
  })
}

test "a deep dent leaves less foam, though its row is nearer to the other side" with scenarios {
  (rows, place, depth, line) = each(
    ("0,0; 9,0,corner; 9,2,corner; 0,1/4", "deck at", `1 3/4"`, `11 (0", 1/4")`),
    (
      "0,0,corner; 4,1 1/2; 9,0,corner; 9,2,corner; 0,2",
      `bottom 4" out from`,
      `1 1/2"`,
      `9 (4", 1 1/2")`,
    ),
  )

  stdout = """
    1 bump over 1/32":
      36" from the tail: reversal in the section's {place} the stringer, {depth} deep
        check line {line}: it leaves {depth} less foam than the curve through its neighbors

    """
  with_tool(() => {
    expect run_without_blank("{plank}; section 36; {rows}")
      == CommandResult { exit_code: 1, stdout }
  })
}

test "of two neighboring rows that are too high, the deeper is named" with scenarios {
  board = """
    bottom; 0,2 1/4; 6,1 9/16; 12,1; 18,9/16; 24,1/4; 30,1/16; 36,1/2; 42,17/32; 48,1/4; 54,9/16
    60,1; 66,1 9/16; 72,2 1/4; outline; 0,9; 72,9; {thin_section}
    """
  stdout = """
    1 bump over 1/32":
      36" from the tail: reversal in the bottom curve between 30" and 48", 3/8" deep
        check line 8 (36", 1/2"): it leaves 1/2" less foam than the curve through its neighbors

    """
  with_tool(() => {
    expect run_without_blank(board) == CommandResult { exit_code: 1, stdout }
  })
}

test "of three neighboring rows that are too narrow, the deepest is named" with scenarios {
  board = """
    outline; 0,5 1/2; 6,6 7/8; 12,8; 18,8 7/8; 24,9 1/2; 30,9 1/8; 36,9; 42,9 1/8; 48,9 1/2
    54,8 7/8; 60,8; 66,6 7/8; 72,5 1/2; bottom; 0,0; 72,0; {thin_section}
    """
  stdout = """
    1 bump over 1/32":
      36" from the tail: reversal in the outline between 24" and 48", 1/2" deep
        check line 8 (36", 9"): it leaves 1" less foam than the curve through its neighbors

    """
  with_tool(() => {
    expect run_without_blank(board) == CommandResult { exit_code: 1, stdout }
  })
}
