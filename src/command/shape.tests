// The shape that has to fit: how `flat` marks, corners and the foil decide it between rows.
import server/scenarios
import ../main { run_on, with_tool }
import ../shapes { box_section, narrow_plank, plank, slab, vee_section, wide_plank }
import ./expected { fits_in_middle, misfit, placed }

test "a bottom that's marked flat is level when the fit is judged" with scenarios {
  bottom = "bottom; 0,1; 6,1/4; 12,0,flat; 60,0,flat; 66,1/4; 72,1"
  stations = each(
    "0,20,0,3 3/8; 76,20,0,3 3/8",
    "0,20,0,4; 20,20,0,3; 32,20,-1/2,2 7/8; 44,20,-1/2,2 7/8; 56,20,0,3; 76,20,0,4",
  )

  with_tool(() => {
    expect run_on("outline; 0,9; 72,9; {bottom}; {box_section(36, "2")}", "foam 1/8; {stations}")
      == fits_in_middle("3/16", "7/8", "1/16")
  })
}

test "rails that are marked flat don't swell" with scenarios {
  outline = "outline; 0,6; 6,8; 12,9,flat; 60,9,flat; 66,8; 72,6"
  with_tool(() => {
    expect run_on("{outline}; bottom; 0,0; 72,0; {box_section(36, "2")}", slab(19, "3"))
      == fits_in_middle("1/2", "3/8", "3/8")
  })
}

test "a vee gets no belly" with scenarios {
  with_tool(() => {
    expect run_on("{narrow_plank}; foil; 0,1 7/8; 72,1 7/8; {vee_section}", slab(16, "2 3/8"))
      == fits_in_middle("1/4", "5/8", "1/8")
  })
}

test "a hard edge gets no belly" with scenarios {
  section = "section 36; 0,0; 8 3/4,0,corner; 10,1/2; 9,1 3/4; 0,2 1/2"
  with_tool(() => {
    expect run_on("{wide_plank}; {section}", slab(21, "2 7/8"))
      == fits_in_middle("3/16", "3/8", "1/16")
  })
}

test "a ridge on the deck gets no crown" with scenarios {
  section = "section 36; 0,0; 6 1/2,1/4; 7 1/4,1; 6 3/4,1 7/8; 0,2,corner"
  with_tool(() => {
    expect run_on("{narrow_plank}; {section}", slab(16, "2 1/2"))
      == fits_in_middle("1/4", "5/8", "1/8")
  })
}

test "a section with a corner that's really too thick is short by the true amount" with scenarios {
  concave = "section 36; 0,0,hollow; 6 3/4,-1/2,corner; 7 1/4,5/8; 6 1/2,1 1/4; 0,1 7/8"
  (section, thickness, up, short) =
    each((vee_section, "2", "1/16", "1/16"), (concave, "2 3/8", "1/2", "1/8"))
  shortages = """
      0" from the tail: {short}" short at the bottom, in a run from 0" to 72"
        check line 12 (0", 1 7/8"): that section is too thick
      0" from the tail: {short}" short at the deck, in a run from 0" to 72"
        check line 12 (0", 1 7/8"): that section is too thick
    """
  with_tool(() => {
    expect run_on("{narrow_plank}; {section}", slab(16, thickness))
      == misfit(placed("2", up, up), "2 places", shortages)
  })
}

test "a corner holds its own section, and not the board between sections" with scenarios {
  (middle, words) = each((12, `55/64" short at the bottom`), (36, "It fits the blank"))
  square = [middle, 72].map(from_tail => box_section(from_tail, "1 7/8", width: "7 1/4"))
  sections = "{vee_section.replace("36", "0")}; {square.join(";")}"
  with_tool(() => {
    expect run_on("{narrow_plank}; {sections}", slab(16, "2 3/8")).stdout.contains(words)
  })
}

test "a foil thins the board past its only section, so that it fits a tapered blank"
    with scenarios {
  board = "{plank}; {box_section(36, "2 1/2")}"
  foil = "foil; 0,1,flat; 24,2 1/2,flat; 48,2 1/2,flat; 72,1,flat"
  tapered = "foam 1/8; 0,20,0,1 3/8; 26,20,0,3; 50,20,0,3; 76,20,0,1 3/8"
  with_tool(() => {
    expect run_on("{board}; {foil}", tapered) == fits_in_middle("1/4", "7/8", "1/8")
    expect run_on(board, tapered).stdout.contains("It doesn't fit")
  })
}

test "a concave deepens as its section is scaled to the foil" with scenarios {
  section = "section 36; 0,0,hollow; 9,-1/4,corner; 9,1,corner; 0,1"
  with_tool(() => {
    expect run_on("{plank}; foil; 0,2; 72,2; {section}", slab(20, "3"))
      == fits_in_middle("3/4", "7/8", "1/8")
  })
}

test "a concave's hard edge is its lowest point once it's scaled to the foil" with scenarios {
  section = "section 36; 0,0,hollow; 8 3/4,-1/8,corner; 10,3/8; 9,1 1/2; 0,2"
  with_tool(() => {
    expect run_on("{wide_plank}; foil; 0,3; 72,3; {section}", slab(21, "3 11/16"))
      == fits_in_middle("7/16", "3/8", "1/8")
  })
}
