// Puts what was found into a shaper's words.
import ./blame { Fault }
import ./blanks { Face }
import ./boards { Board, Measurement }
import ./curves { Curve, Span }
import ./fitting { Cause, Fit, Shortage }
import ./lengths { from_inches, show, sixty_fourth }
import ./positions { Position }
import ./bumps
import ./sections

pub data Report { text: Text, has_faults: Bool }

// One fault, as two lines. `culprit` is the number of the line to check, and what that says.
data Entry { from_tail: Int, what: Text, culprit: Text, why: Text }

fn quote(row: Measurement) -> Text { "{row.line} ({show(row.x)}, {show(row.y)})" }

fn list(entries: [Entry]) -> Text {
  var text = ""
  for entry in entries.sorted_by(each => each.from_tail) {
    text.add("  {show(entry.from_tail)} from the tail: {entry.what}\n")
    text.add("    check line {entry.culprit}: {entry.why}\n")
  }

  text
}

spec fn is_unexcused_row(board: Board, row: Measurement, fault: Fault) -> Bool {
  board.has_row(row) and fault.bump.kind.may_name(row)
}

pub fn on_bumps(board: Board) -> Report {
  // No row is in a bump that's reported, or is blamed for it, if the shaper's mark excuses it.
  claim before bump_entry(curve, fault) {
    span = fault.bump.span
    is_unexcused_row(board, fault.culprit, fault)
      and span.last < curve.points.size
      and every at in span.first + 1..span.last {
        is_unexcused_row(board, curve.points[at].source, fault)
      }
  }

  // A board that has a dent is never said to have no bumps.
  claim every curve in curves.of_board(board) {
    every gap: Span {
      if bumps.is_dent(curve.points, gap, board.tolerance) { result.has_faults }
    }
  }

  var entries = List<Entry>()
  for curve in curves.of_board(board) {
    for fault in blame.faults(curve.points, board.tolerance) {
      entries.push(bump_entry(curve, fault))
    }
  }

  limit = show(board.tolerance)
  if entries.is_empty() {
    return Report { text: "No bumps over {limit}.\n", has_faults: false }
  }

  text = "{entries.size.with_noun("bump")} over {limit}:\n{list(entries)}"
  Report { text, has_faults: true }
}

fn bump_entry(curve: Curve, fault: Fault) -> Entry {
  bump = fault.bump
  x = curve.points[bump.worst].source.x
  first = curve.points[bump.span.first]
  last = curve.points[bump.span.last]
  between = "between {show(first.source.x)} and {show(last.source.x)}"
  place = match curve.part {
    :outline => "the outline {between}"
    :bottom => "the bottom curve {between}"
    :foil => "the foil {between}"
    :section(_) => {
      side = if last.at.x < first.at.x { "deck" } else { "bottom" }
      across = if x == 0 { "at" } else { "{show(x)} out from" }
      "the section's {side} {across} the stringer"
    }
  }

  what = match bump.kind {
    :reversal => "reversal in {place}, {roughly(bump.size)} deep"
    :flat_spot => "flat spot in {place}, missing {roughly(bump.size)} of curve"
    :kink => "kink in {place}, {roughly(bump.size)} high"
  }

  from_tail = if curve.part is :section(distance) { distance } else { x }
  Entry { from_tail, what, culprit: quote(fault.culprit), why: explain(fault.excess) }
}

fn explain(excess: F64?) -> Text {
  inches = excess else return "the curve is fairest without it"
  foam = if inches > 0.0 { "more" } else { "less" }
  "it leaves {roughly(inches.abs())} {foam} foam than the curve through its neighbors"
}

fn roughly(inches: F64) -> Text {
  nearest = lengths.nearest_sixty_fourth(from_inches(inches))
  if nearest == 0 { "under {show(sixty_fourth)}" } else { show(nearest) }
}

// There's no report if every section can be cut.
pub fn on_sections(board: Board) -> Report? {
  claim every section in board.sections {
    if sections.first_crossing(section.points) is not none { result?.has_faults == true }
  }

  claim every section in board.sections {
    if sections.disagreeing_row(board, section) is not none { result?.has_faults == true }
  }

  var entries = List<Entry>()
  for section in board.sections {
    if sections.overhung_row(board, section) is some(row) {
      entries.push(Entry {
        from_tail: section.from_tail,
        what: "the section is {show(section.rail().x - row.y)} wider than the outline",
        culprit: quote(section.rail()),
        why: "line {row.line} has the outline at {show(row.y)}",
      })
    }

    if sections.disagreeing_row(board, section) is some(row) {
      excess = section.deck_row().y - row.y
      comparison = if excess > 0 { "thicker" } else { "thinner" }
      entries.push(Entry {
        from_tail: section.from_tail,
        what: "the section is {show(excess.abs())} {comparison} than the foil",
        culprit: quote(section.deck_row()),
        why: "line {row.line} has the foil at {show(row.y)}",
      })
    }

    if sections.first_crossing(section.points) is some((edge, other)) {
      other_line = section.points[other].line
      entries.push(Entry {
        from_tail: section.from_tail,
        what: "the section crosses itself",
        culprit: quote(section.points[edge]),
        why: "the edge that ends here crosses the one that ends at line {other_line}",
      })
    }
  }

  if entries.is_empty() { return none }
  text = "{entries.size.with_noun("fault")} in the sections:\n{list(entries)}"
  Report { text, has_faults: true }
}

pub fn on_fit(fit: Fit) -> Report {
  claim result.has_faults == (fit.verdict is :short(_))

  match fit.verdict {
    :fits(spare) => {
      amounts = Face.all.map(face => "{face.name} {show(spare.at(face).round_down(sixty_fourth))}")
      text = """
        It fits the blank, in this position:
        {describe(fit.position)}
        Foam to spare, beyond what's required:
          {amounts.join(", ")}

        """
      Report { text, has_faults: false }
    }
    :short(shortages) => {
      text = """
        It doesn't fit the blank in any position that was tried. The closest was:
        {describe(fit.position)}
        That leaves too little foam in {shortages.size.with_noun("place")}:
        {list(shortages.map(shortage_entry))}
        """
      Report { text, has_faults: true }
    }
  }
}

// These numbers aren't rounded, since it's this very position that was checked.
fn describe(position: Position) -> Text {
  "  the board's baseline starts {show(position.along)} from the blank's tail, on its stringer\n"
    + "  it's {show(position.up)} above the blank's baseline at the tail,"
    + " and {show(position.up_at_nose())} at the nose"
}

fn shortage_entry(shortage: Shortage) -> Entry {
  var what = "{show(shortage.amount.round_up(sixty_fourth))} short at the {shortage.face.name}"
  if shortage.from < shortage.to {
    what.add(", in a run from {show(shortage.from)} to {show(shortage.to)}")
  }

  (culprit, why) = match shortage.blame {
    :row(cause, row) => (quote(row), explain_shortage(cause))
    :tape(tape) =>
      ("{tape.line} of the blank (tape {show(tape.spacing)})", "without it, no foam is lacking")
  }

  Entry { from_tail: shortage.worst_at, what, culprit, why }
}

fn explain_shortage(cause: Cause) -> Text {
  match cause {
    :length => "the board is too long for the blank"
    :width => "the board is too wide there"
    :thickness => "that section is too thick"
    :foil => "the foil is too thick there"
    :rocker => "the bottom curve strays from the blank's there"
  }
}
