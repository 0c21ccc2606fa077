// The position on the marks of a tape, and when the tape is blamed.
import server/scenarios
import ../main { run_on, with_tool }
import ../shapes { small_box, snug_slab, square_plank }
import ./expected { fits, misfit, placed }

test "the position is on the nearest marks, but only if there's a tape" with scenarios {
  rows = "foam 1/8; 0,20,0,2 25/32; 76 7/32,20,0,2 25/32"
  taped = `tail 2", nose 1 31/32", rails 7/8", bottom 1/4", deck 9/32"`
  plain = `tail 1 63/64", nose 1 63/64", rails 7/8", bottom 17/64", deck 17/64"`
  with_tool(() => {
    expect run_on(square_plank, "tape 1/16; {rows}") == fits(placed("2 1/8", "3/8", "3/8"), taped)
    expect run_on(square_plank, rows) == fits(placed("2 7/64", "25/64", "25/64"), plain)
  })
}

test "of two marks that are equally near, it's the lower, even below the baseline" with scenarios {
  spare = `tail 1 7/8", nose 2 1/8", rails 7/8", bottom 1/8", deck 3/8"`
  with_tool(() => {
    expect run_on(square_plank, `foam 1/8; 0,20,-1,2 3/4; 76 1/4,20,-1,2 3/4; tape 1/4"`)
      == fits(placed("2", "-3/4", "-3/4"), spare)
  })
}

test "each end of a tilted board goes to its own nearest mark" with scenarios {
  spare = `tail 1 53/64", nose 1 7/8", rails 7/8", bottom 21/64", deck 23/64"`
  with_tool(() => {
    expect run_on(square_plank, "foam 1/8; tape 1/8; 0,20,0,3 1/32; 76,20,1 1/4,3 1/32")
      == fits(placed("2", "1/2", "1 3/4"), spare)
  })
}

test "a board that lacks foam on the nearest marks goes to the next that fit" with scenarios {
  rows = "foam 1/8; 0,20,1/64,2 13/32; 76,20,2 45/64,2 13/32"
  spare = `tail 1 35/64", nose 2 5/32", rails 7/8", bottom 0", deck 3/32"`
  with_tool(() => {
    expect run_on(square_plank, rows).stdout.contains(`starts 2 1/16" from`)
    expect run_on(square_plank, "{rows}; tape 1/4") == fits(placed("1 3/4", "1/4", "2 3/4"), spare)
  })
}

test "the closest position of a board that doesn't fit is on the marks too" with scenarios {
  shortages = """
      0" from the tail: 1/8" short at the bottom, in a run from 0" to 72"
        check line 10 (9", 2"): that section is too thick
      0" from the tail: 1/8" short at the deck, in a run from 0" to 72"
        check line 10 (9", 2"): that section is too thick
    """
  with_tool(() => {
    expect run_on(square_plank, "foam 1/8; tape 1/16; 0,20,0,2; 76 7/32,20,0,2")
      == misfit(placed("2 1/8", "0", "0"), "2 places", shortages)
  })
}

test "a board that fits only between marks doesn't fit" with scenarios {
  with_tool(() => {
    expect run_on(small_box, "{snug_slab}; tape 1/30") == run_on(small_box, snug_slab)

    ran = run_on(small_box, "{snug_slab}; tape 1/16")
    expect ran.exit_code == 1 and ran.stdout.contains(`starts 5/16" from`)
    expect ran.stdout.contains(`1/32" short at the tail`)
    expect ran.stdout.contains(`1/64" short at the deck`)
  })
}

test "a board that would fit without the tape has the tape's line to check" with scenarios {
  (rows, start, up, shortage, line) = each(
    (
      "foam 1/8; tape 1/16; 0,20,1/64,2 9/32; 76,20,1/64,2 9/32",
      "2",
      "1/8",
      `1/64" short at the bottom, in a run from 0" to 72"`,
      `2 of the blank (tape 1/16")`,
    ),
    (
      "foam 1/8; 0,20,0,3; 72 1/4,20,0,3; tape 0.25",
      "0",
      "1/2",
      `1/8" short at the tail`,
      `4 of the blank (tape 1/4")`,
    ),
  )

  advice = """
      0" from the tail: {shortage}
        check line {line}: without it, no foam is lacking
    """
  with_tool(() => {
    expect run_on(square_plank, rows) == misfit(placed(start, up, up), "1 place", advice)
  })
}
