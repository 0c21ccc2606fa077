// Moves a position onto the marks of the shaper's tape. Whether it then fits is judged apart.
import ./blanks { Tape }
import ./positions { Position }

// What it means for the start, and the heights at the tail and the nose, to be on marks.
pub spec fn is_on_marks(position: Position, tape: Tape) -> Bool {
  position.along % tape == 0
    and position.up % tape == 0
    and (position.up + position.rise) % tape == 0
}

// `ideal` is where the board would be put if there were no tape.
pub fn onto_marks(ideal: Position, tape: Tape) -> Position {
  claim is_on_marks(result, tape)

  nearest_first(ideal, tape, 1)[0]
}

// Lists the positions whose numbers are each within `reach` marks of their nearest one.
fn nearest_first(ideal: Position, tape: Tape, reach: Int) -> List<Position> {
  claim every position in result { is_on_marks(position, tape) }

  var found = List<Position>()
  for along in marks_near(ideal.along, tape, reach) {
    for up in marks_near(ideal.up, tape, reach) {
      for nose in marks_near(ideal.up_at_nose(), tape, reach) {
        // As in the search, the board is tilted by at most 30 degrees.
        if (nose - up).abs() <= ideal.length / 2 {
          found.push(Position { ..ideal, along, up, rise: nose - up })
        }
      }
    }
  }

  // The sort is stable, so of two that are equally near, the lower numbers come first.
  found.sorted_by(position => squared_distance(position, ideal))
}

fn marks_near(ticks: Int, tape: Tape, reach: Int) -> List<Int> {
  claim every mark in result { mark % tape == 0 }

  nearest = (ticks + (tape - 1) / 2).floor_div(tape)
  List.filled_by(2 * reach + 1, at => (nearest - reach + at) * tape)
}

fn squared_distance(a: Position, b: Position) -> i128 {
  along = i128(a.along - b.along)
  tail = i128(a.up - b.up)
  nose = i128(a.up_at_nose() - b.up_at_nose())
  along * along + tail * tail + nose * nose
}
