// Puts what was found into a shaper's words.
import ./blame { Fault }
import ./boards { Board, Measurement }
import ./curves { Curve }
import ./lengths { from_inches, show, sixty_fourth }

pub data Report { text: Text, has_faults: Bool }

// One fault, as two lines.
data Entry { from_tail: Int, what: Text, culprit: Measurement, why: Text }

fn list(entries: [Entry]) -> Text {
  var text = ""
  for entry in entries.sorted_by(each => each.from_tail) {
    culprit = entry.culprit
    text.add("  {show(entry.from_tail)} from the tail: {entry.what}\n")
    text.add("    check line {culprit.line} ({show(culprit.x)}, {show(culprit.y)}): {entry.why}\n")
  }

  text
}

pub fn on_bumps(board: Board) -> Report {
  entries = curves.of_board(board).flat_map(curve => {
    blame.faults(curve.points, board.tolerance).map(fault => bump_entry(curve, fault))
  })

  limit = show(board.tolerance)
  if entries.is_empty() {
    return Report { text: "No bumps over {limit}.\n", has_faults: false }
  }

  text = "{entries.size.with_noun("bump")} over {limit}:\n{list(entries)}"
  Report { text, has_faults: true }
}

fn bump_entry(curve: Curve, fault: Fault) -> Entry {
  bump = fault.bump
  x = curve.points[bump.worst].source.x
  first = curve.points[bump.span.first]
  last = curve.points[bump.span.last]
  between = "between {show(first.source.x)} and {show(last.source.x)}"
  place = match curve.part {
    :outline => "the outline {between}"
    :bottom => "the bottom curve {between}"
    :section(_) => {
      side = if last.at.x < first.at.x { "deck" } else { "bottom" }
      across = if x == 0 { "at" } else { "{show(x)} out from" }
      "the section's {side} {across} the stringer"
    }
  }

  what = match bump.kind {
    :reversal => "reversal in {place}, {roughly(bump.size)} deep"
    :flat_spot => "flat spot in {place}, missing {roughly(bump.size)} of curve"
    :kink => "kink in {place}, {roughly(bump.size)} high"
  }

  from_tail = if curve.part is :section(distance) { distance } else { x }
  Entry { from_tail, what, culprit: fault.culprit, why: explain(fault.excess) }
}

fn explain(excess: F64?) -> Text {
  inches = excess else return "the curve is fairest without it"
  foam = if inches > 0.0 { "more" } else { "less" }
  "it leaves {roughly(inches.abs())} {foam} foam than the curve through its neighbors"
}

fn roughly(inches: F64) -> Text {
  nearest = lengths.nearest_sixty_fourth(from_inches(inches))
  if nearest == 0 { "under {show(sixty_fourth)}" } else { show(nearest) }
}
