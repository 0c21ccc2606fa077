// The faults of a section that can't be cut as it's written.
import server/scenarios { CommandResult }
import ../main { run_on, run_without_blank, with_tool }
import ../shapes { box_section, plank, slab }
import ./expected { fits_in_middle, no_bumps }

const lone_section = """
  outline; 0,4; 36,9 5/8; 72,0; bottom; 0,2; 36,0; 72,5
  section 36; 0,0,hollow; 4,-1/32; 8 1/2,-1/8; 9 3/8,3/16; 9 5/8,13/16
  9 1/4,1 1/2; 7 1/2,2 1/16; 4,2 13/32; 0,2 1/2
  """

test "a section that's wider than the outline is a fault" with scenarios {
  stdout = """
    {no_bumps}
    1 fault in the sections:
      36" from the tail: the section is 1" wider than the outline
        check line 14 (10 5/8", 13/16"): line 3 has the outline at 9 5/8"

    """
  with_tool(() => {
    expect run_without_blank(lone_section.replace("9 5/8,13/16", "10 5/8,13/16"))
      == CommandResult { exit_code: 1, stdout }
  })
}

test "a section that's off the foil's row by more than the tolerance is a fault" with scenarios {
  sections = [
    box_section(60, "1 29/64"),
    box_section(36, "2 3/4", width: "9 1/4"),
    box_section(12, "1 21/32"),
    box_section(24, "1"),
  ]

  foil = "foil; 0,5/8; 12,1 5/8; 36,2 1/2; 60,1 1/2; 72,3/8"
  stdout = """
    {no_bumps}
    3 faults in the sections:
      36" from the tail: the section is 1/4" wider than the outline
        check line 15 (9 1/4", 0"): line 3 has the outline at 9"
      36" from the tail: the section is 1/4" thicker than the foil
        check line 17 (0", 2 3/4"): line 31 has the foil at 2 1/2"
      60" from the tail: the section is 3/64" thinner than the foil
        check line 12 (0", 1 29/64"): line 32 has the foil at 1 1/2"

    """
  with_tool(() => {
    board = "outline; 0,9; 36,9; 72,9; bottom; 0,0; 72,0; {sections.join(";")}; {foil}"
    expect run_without_blank(board) == CommandResult { exit_code: 1, stdout }
  })
}

test "a marked concave that goes through the deck is a fault" with scenarios {
  stdout = """
    {no_bumps}
    1 fault in the sections:
      36" from the tail: the section crosses itself
        check line 11 (4", 3"): the edge that ends here crosses the one that ends at line 18

    """
  with_tool(() => {
    expect run_without_blank(lone_section.replace("4,-1/32", "4,3"))
      == CommandResult { exit_code: 1, stdout }
  })
}

test "a section's last row gives its thickness, which is listed before its crossing"
    with scenarios {
  mark = each("", ",corner", ",hollow", ",flat")
  board = "{plank}; foil; 0,3{mark}; 72,3; section 0; 0,0; 4,3; 9,0; 0,2 2/3{mark}"
  faults = """
    2 faults in the sections:
      0" from the tail: the section is 1/3" thinner than the foil
        check line 14 (0", 2 2/3"): line 8 has the foil at 3"
      0" from the tail: the section crosses itself
    """
  with_tool(() => {
    expect run_without_blank(board).stdout.contains(faults)
    expect not run_without_blank("{board}; tolerance 1/3").stdout.contains("than the foil")
  })
}

test "the sections' faults are listed from the tail forward, and before the fit" with scenarios {
  sections = [(72, "9 1/4"), (0, "9 1/32"), (24, "9 3/64"), (36, "9 1/8"), (48, "8")].map(
    ((x, width)) => box_section(x, "2", width)
  )
  board = "outline; 0,9; 24,9; 48,9; 72,9; bottom; 0,0; 72,0; {sections.join(";")}"
  faults = """
    2 faults in the sections:
      24" from the tail: the section is 3/64" wider than the outline
        check line 21 (9 3/64", 0"): line 3 has the outline at 9"
      72" from the tail: the section is 1/4" wider than the outline
        check line 11 (9 1/4", 0"): line 5 has the outline at 9"

    """
  fit = fits_in_middle("1/2", "5/8", "3/8").stdout.trim_prefix(no_bumps)
  with_tool(() => {
    expect run_on(board, slab(20, "3"))
      == CommandResult { exit_code: 1, stdout: "{no_bumps}\n{faults}{fit}" }
  })
}

// The rows between a section's ends. They're on a small grid, so that many tie, touch or line up.
type Grid = List<(u8, u8)> where it.size <= 7

// Solves for where the two lines meet, as a share of each edge, which has to be inside both.
fn meet_inside(a: (Int, Int), b: (Int, Int), c: (Int, Int), d: (Int, Int)) -> Bool {
  whole = F64((b.0 - a.0) * (d.1 - c.1) - (b.1 - a.1) * (d.0 - c.0))
  along_first = F64((c.0 - a.0) * (d.1 - c.1) - (c.1 - a.1) * (d.0 - c.0))
  along_second = F64((c.0 - a.0) * (b.1 - a.1) - (c.1 - a.1) * (b.0 - a.0))
  whole != 0.0 and 0.0 < along_first / whole < 1.0 and 0.0 < along_second / whole < 1.0
}

// What the report should say of a section at the tail whose first row is on line 9, if the outline
// is 2" out there and the tolerance is 1".
fn faults_by_hand(rows: [(Int, Int)]) -> List<Text> {
  check = List.filled_by(rows.size, at => "check line {9 + at} ({rows[at].0}\", {rows[at].1}\")")
  var found = List<Text>()
  if rows.find_where(row => rows.all(other => other.0 <= row.0)) is some(at) and rows[at].0 > 3 {
    found.push("is {rows[at].0 - 2}\" wider than the outline")
    found.push("{check[at]}: line 3 has the outline at 2\"")
  }

  for a in 1..rows.size {
    for b in 1..rows.size {
      if not meet_inside(rows[a - 1], rows[a], rows[b - 1], rows[b]) { continue }
      found.push("crosses itself")
      found.push("{check[a]}: the edge that ends here crosses the one that ends at line {9 + b}")
      return found
    }
  }

  found
}

test "a drawn section gets just the faults that it has, whatever its marks" (grid: Grid)
    with scenarios {
  mark = each("", ",corner", ",hollow", ",flat")
  inner = Set.of(grid.map(((x, y)) => (Int(x) % 5 + 1, Int(y) % 5 - 1))).keys()
  rows = [(0, 0)] + inner + [(0, 2)]
  section = rows.map(((x, y)) => "{x},{y}{mark}").join(";")
  with_tool(() => {
    ran = run_without_blank(
      "tolerance 1; outline; 0,2; 9,2; bottom; 0,0; 9,0; section 0; {section}"
    )
    listed = ran.stdout.cut_text(" in the sections:\n").1 else ""
    expect listed.lines()
        .map(line => Text(line.trim().trim_prefix(`0" from the tail: the section `)))
      == faults_by_hand(rows)
    expect ran.exit_code == if ran.stdout.contains("check line") { 1 } else { 0 }
  })
}
