// Whether a board fits, where, and what's blamed if it doesn't.
import server/scenarios { run_command, write_file }
import ../boards
import ../lengths { to_inches }
import ../main { run_on, with_tool }
import ../shapes { blank, box_section, plank, shortboard, slab, small_box, snug_slab, square_plank }
import ../surface
import ./expected { fits, misfit, placed }

test "the example board fits the example blank" with scenarios {
  spare = `tail 1 31/32", nose 1 49/64", rails 47/64", bottom 5/64", deck 5/64"`
  with_tool(() => {
    expect run_command("board blank") == fits(placed("2 7/64", "25/64", "27/64"), spare)
  })
}

test "the only position that fits is printed with no rounding" with scenarios {
  spare = `tail 0", nose 0", rails 0", bottom 0", deck 0"`
  with_tool(() => {
    expect run_on(small_box, snug_slab) == fits(placed("1/3", "13/30", "13/30"), spare)
  })
}

// Reads the length that follows some words of a report.
fn inches_after(text: Str, words: Str) -> F64 {
  rest = text.cut_text(words).1 else panic("the report has those words")
  to_inches(lengths.parse(rest.cut('"').0))
}

// Works from the printed words alone, with its own trigonometry and its own idea of the blank.
test "the position that's printed leaves the required foam in a sloping slab" with scenarios {
  climb = each(-9.0, 0.0, 2.5, 14.0)
  tape = each("", "tape 1/3", "tape 1/8")
  with_tool(() => {
    write_file("blank", "foam 1/4\n0, 20, 0, 5\n76, 20, {climb}, 5\n{tape}")
    text = run_command("board blank").stdout
    expect text.contains("It fits")

    start = inches_after(text, "starts ")
    lift = inches_after(text, "it's ")
    angle = ((inches_after(text, "tail, and ") - lift) / 74.0).asin()
    for spot in surface.sample(boards.parse(shortboard)).flat_map(slice => copy slice.spots) {
      x = start + to_inches(spot.along) * angle.cos() - to_inches(spot.up) * angle.sin()
      y = lift + to_inches(spot.along) * angle.sin() + to_inches(spot.up) * angle.cos()
      expect 0.25 <= x <= 75.75 and 0.25 <= y - climb * x / 76.0 <= 4.75
      expect to_inches(spot.out) <= 9.75
    }
  })
}

// It's 10'6" long. The example board fits near its tail, and nearly fits much further along.
const long_blank = """
  foam 1/8; 0,13 1/2,3 1/2,2 5/8; 12,19 3/4,2,3; 24,23,7/8,3 1/4; 36,24 1/4,1/4,3 1/2
  48,24 1/2,0,3 5/8; 60,24 1/2,0,3 3/4; 72,24 1/2,1/8,3 5/8; 84,24 1/4,3/8,3 5/8
  96,23 3/4,1,3 3/8; 108,21 3/4,2,3 1/8; 120,17,3 3/8,2 7/8; 126,13 1/2,4 1/4,2 5/8
  """

test "a board that fits a long blank still does when less foam is required" with scenarios {
  spare = `tail 1 31/32", nose 3 53/64", rails 2 15/64", bottom 3/64", deck 1/16"`
  with_tool(() => {
    expect run_on(shortboard, "{long_blank}; foam nose 46")
      == fits(placed("1 31/32", "2 27/32", "-1 23/32"), spare)

    ran = run_on(shortboard, "{long_blank}; {each("", "tape 1/16")}")
    expect ran.exit_code == 0 and ran.stdout.contains("It fits the blank")
  })
}

test "a blank that's too narrow is a fault" with scenarios {
  shortage = """
      38 3/4" from the tail: 5/16" short at the rails, in a run from 32" to 43 1/4"
        check line 10 (36", 9 5/8"): the board is too wide there
    """
  with_tool(() => {
    write_file("blank", blank.replace("39, 21 1/2", "39, 19"))
    expect run_command("board blank")
      == misfit(placed("7/64", "21/32", "9/64"), "1 place", shortage)
  })
}

test "the rails' own foam can make a board too wide" with scenarios {
  shortage = """
      0" from the tail: 1/8" short at the rails, in a run from 0" to 72"
        check line 2 (0", 9"): the board is too wide there
    """
  with_tool(() => {
    expect run_on(square_plank, "foam 1/8; foam rails 1/4; 0,18 1/4,0,3; 76,18 1/4,0,3")
      == misfit(placed("2", "1/2", "1/2"), "1 place", shortage)
  })
}

test "a face that has just enough foam isn't listed with one that's short" with scenarios {
  with_tool(() => {
    expect run_on(small_box, "{snug_slab}; foam rails 1/2").stdout
      .contains("too little foam in 1 place:")
  })
}

test "a board that's too long is short at both ends, and its nose is blamed" with scenarios {
  shortages = """
      0" from the tail: 1/8" short at the tail
        check line 6 (72", 0"): the board is too long for the blank
      72" from the tail: 1/8" short at the nose
        check line 6 (72", 0"): the board is too long for the blank
    """
  with_tool(() => {
    expect run_on(square_plank, "foam 1/8; 0,20,0,3; 72,20,0,3")
      == misfit(placed("0", "1/2", "1/2"), "2 places", shortages)
  })
}

test "too much rocker shows at the tail, the middle and the nose" with scenarios {
  board = "outline; 0,9; 72,9; bottom; 0,1; 36,0,corner; 72,1; {box_section(36, "2")}"
  shortages = """
      0" from the tail: 1/8" short at the deck, in a run from 0" to 4 1/4"
        check line 5 (0", 1"): the bottom curve strays from the blank's there
      36" from the tail: 1/8" short at the bottom, in a run from 31 3/4" to 40 1/4"
        check line 6 (36", 0"): the bottom curve strays from the blank's there
      72" from the tail: 1/8" short at the deck, in a run from 67 3/4" to 72"
        check line 7 (72", 1"): the bottom curve strays from the blank's there
    """
  with_tool(() => {
    expect run_on(board, slab(20, "3")) == misfit(placed("2", "0", "0"), "3 places", shortages)
  })
}

test "a foil that's too thick is blamed, at a row between the quarter inches" with scenarios {
  board = """
    outline; 0,9; 72 1/4,9; bottom; 0,0; 72 1/4,0
    foil; 0,2; 36 1/8,3,corner; 72 1/4,2; {box_section(12, "2")}
    """
  shortages = """
      0" from the tail: 1/8" short at the bottom, in a run from 0" to 72 1/4"
        check line 9 (36 1/8", 3"): the foil is too thick there
      36 1/8" from the tail: 1/8" short at the deck, in a run from 31 3/4" to 40 1/2"
        check line 9 (36 1/8", 3"): the foil is too thick there
    """
  with_tool(() => {
    expect run_on(board, "foam 1/8; 0,20,0,3; 76 1/4,20,0,3")
      == misfit(placed("2", "0", "0"), "2 places", shortages)
  })
}

test "a section that's thicker than the foil still has to fit, and is blamed" with scenarios {
  board = "{plank}; foil; 0,2; 72,2; section 36; 0,0; 9,0,corner; 9,1 1/2,corner; 0,3"
  shortages = """
      0" from the tail: 1/8" short at the bottom, in a run from 0" to 72"
        check line 14 (0", 3"): that section is too thick
      36" from the tail: 1/8" short at the deck
        check line 14 (0", 3"): that section is too thick
    """
  with_tool(() => {
    expect run_on(board, slab(20, "3")) == misfit(placed("2", "0", "0"), "2 places", shortages)
  })
}
