// Moves a position onto the marks of the shaper's tape. Whether it then fits is judged apart.
import ./blanks { Blank, Spot, Tape, leaves_foam }
import ./positions { Position, steepest_rise }

// How many marks each way are tried for each number, in case the nearest lack foam.
const reach = 16

// What it means for the start, and the heights at the tail and the nose, to be on marks.
pub spec fn is_on_marks(position: Position, tape: Tape) -> Bool {
  position.along % tape == 0
    and position.up % tape == 0
    and (position.up + position.rise) % tape == 0
}

spec fn fits(blank: Blank, spots: [Spot], position: Position) -> Bool {
  every spot in spots { leaves_foam(blank, position.place(spot)) }
}

// `ideal` is where the board would be put if there were no tape. This returns the nearest marks at
// which it fits, or else the nearest of all.
pub fn onto_marks(blank: Blank, spots: [Spot], ideal: Position, tape: Tape) -> Position {
  claim is_on_marks(result, tape)

  // The board isn't left short of foam while any marks that are tried would give it enough.
  claim every choice in nearest_first(ideal, tape) {
    if fits(blank, spots, choice) { fits(blank, spots, result) }
  }

  choices = nearest_first(ideal, tape)
  choices[first_fit(blank, spots, choices) else 0]
}

// A point that rules out one choice rules out most of the others, so those are tried first.
fn first_fit(blank: Blank, spots: [Spot], choices: [Position]) -> Size? {
  // A choice is passed over only if it lacks foam.
  claim if result is some(at) { at < choices.size and fits(blank, spots, choices[at]) }
  claim every at in 0..(result else choices.size) { not fits(blank, spots, choices[at]) }

  var tight = List<Spot>()
  for at, position in choices {
    invariant every spot in tight { spots.has(spot) }

    if tight.any(spot => blank.spare(position.place(spot)).least() < 0) { continue }
    worst = spots.min_by(spot => blank.spare(position.place(spot)).least()) else return at
    if blank.spare(position.place(worst)).least() >= 0 { return at }
    tight.push(worst)
  }

  none
}

// Lists the positions whose numbers are each within `reach` marks of their nearest one.
fn nearest_first(ideal: Position, tape: Tape) -> List<Position> {
  claim every position in result { is_on_marks(position, tape) }

  var found = List<Position>()
  for along in marks_near(ideal.along, tape) {
    for up in marks_near(ideal.up, tape) {
      for nose in marks_near(ideal.up_at_nose(), tape) {
        if (nose - up).abs() <= steepest_rise(ideal.length) {
          found.push(Position { ..ideal, along, up, rise: nose - up })
        }
      }
    }
  }

  // The sort is stable, so of two that are equally near, the lower numbers come first.
  found.sorted_by(position => squared_distance(position, ideal))
}

fn marks_near(ticks: Int, tape: Tape) -> List<Int> {
  claim every mark in result { mark % tape == 0 }

  nearest = (ticks + (tape - 1) / 2).floor_div(tape)
  List.filled_by(2 * reach + 1, at => (nearest - reach + at) * tape)
}

fn squared_distance(a: Position, b: Position) -> i128 {
  along = i128(a.along - b.along)
  tail = i128(a.up - b.up)
  nose = i128(a.up_at_nose() - b.up_at_nose())
  along * along + tail * tail + nose * nose
}
