// Tries positions for a board in a blank. This only proposes one: whether it fits is judged apart.
part sweep

import ./blanks { Blank, ByFace, Face, Spot }
import ./lengths { from_inches, sixty_fourth, ticks_per_inch, to_inches }
import ./positions { Position, least_spare }

// How far a board is slid or tilted from the first fit that the sweep finds, to get a roomier one.
const nudge = 3 * ticks_per_inch

// A higher score is better. It's the foam that's lacking, negated, and then `comfort`.
data Trial { position: Position, score: (Int, F64) }

// The quick search closes in on one part of the blank, so it can pass over a fit in another.
pub fn best_position(blank: Blank, spots: [Spot], length: Int) -> Position {
  require spots.size > 0

  quick = with_few_spots(blank, spots, tight => best_tilt(blank, tight, length))
  if least_spare(blank, spots, quick).least() >= 0 { return quick }
  found = sweep(blank, spots, length) else return quick
  with_few_spots(blank, spots, tight => best_near(blank, tight, found))
}

// A board has thousands of sampled points, but only a few come near the blank's skin. So this
// searches with a few, adds those that turn out to be tighter, and searches again until none is.
fn with_few_spots(blank: Blank, spots: [Spot], best_for: fn([Spot]) -> Trial) -> Position {
  var tight: List<Spot> = [spots[0], spots[spots.size - 1]]
  loop {
    position = best_for(tight).position
    tighter = tighter_spots(blank, spots, tight, position)
    if tighter.is_empty() { return position }
    tight.append(tighter)
  }
}

// For each face, the point with the least foam to spare, unless one of `tight` has as little.
fn tighter_spots(blank: Blank, spots: [Spot], tight: [Spot], position: Position) -> List<Spot> {
  expected = least_spare(blank, tight, position)
  spares = spots.map(spot => blank.spare(position.place(spot)))
  Face.all.filter_map(face => {
    at = spares.find_min_by(spare => spare.at(face)) else panic("a board has points")
    if spares[at].at(face) < expected.at(face) { spots[at] } else { none }
  })
}

// The start and the rise of `found` are in the middle of their ranges, so they're tried, and the
// result is no worse.
fn best_near(blank: Blank, spots: [Spot], found: Position) -> Trial {
  tilt = min(nudge, found.length / 2 - found.rise.abs())
  best_between(found.rise - tilt, found.rise + tilt, rise => {
    best_between(found.along - nudge, found.along + nudge, along => {
      best_lift(blank, spots, Position { ..found, along, up: 0, rise })
    })
  })
}

// Tilts the board by up to 30 degrees each way.
fn best_tilt(blank: Blank, spots: [Spot], length: Int) -> Trial {
  best_between(-length / 2, length / 2, rise => {
    best_slide(blank, spots, Position { along: 0, up: 0, rise, length })
  })
}

fn best_slide(blank: Blank, spots: [Spot], tilted: Position) -> Trial {
  spare = least_spare(blank, spots, tilted)
  best_between(-spare.tail, spare.nose, along => best_lift(blank, spots, Position {
    ..tilted,
    along,
  }))
}

// Lifting the board moves foam from the deck to the bottom, so the best height needs no search.
fn best_lift(blank: Blank, spots: [Spot], slid: Position) -> Trial {
  spare = least_spare(blank, spots, slid)
  margins = [min(spare.tail, spare.nose), spare.rails, (spare.bottom + spare.deck).floor_div(2)]
  Trial {
    position: Position { ..slid, up: middle(-spare.bottom, spare.deck) },
    score: (margins.sum(margin => min(margin, 0)), margins.sum(margin => comfort(margin))),
  }
}

// More spare foam is always better, but it matters most where there's least.
fn comfort(margin: Int) -> F64 { -1.0 / to_inches(max(margin, 0) + 4 * sixty_fourth) }

// Halfway from low to high. It's moved to a sixty-fourth, which a shaper can measure, unless that
// would take it out from between them.
fn middle(low: Int, high: Int) -> Int {
  claim if low <= high { low <= result <= high }

  exact = (low + high).floor_div(2)
  rounded = lengths.nearest_sixty_fourth(exact)
  if min(low, high) <= rounded <= max(low, high) { rounded } else { exact }
}

// Tries sixty-fourths from low to high, widely spaced at first and then closer around the best.
fn best_between(low: Int, high: Int, attempt: fn(Int) -> Trial) -> Trial {
  var best_value = middle(low, high), best = attempt(best_value)
  var from = low, to = high
  loop {
    step = max(((to - from) / 24).round_up(sixty_fourth), sixty_fourth)
    for multiple in from.ceil_div(step)..=to.floor_div(step) {
      trial = attempt(multiple * step)
      if trial.score > best.score {
        best = trial
        best_value = multiple * step
      }
    }

    if step == sixty_fourth { return best }
    from = max(best_value - step, low)
    to = min(best_value + step, high)
  }
}
