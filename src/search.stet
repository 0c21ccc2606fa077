// Tries positions for a board in a blank. This only proposes one: whether it fits is judged apart.
part sweep

import ./blanks { Blank, ByFace, Face, Spot }
import ./lengths { from_inches, sixty_fourth, ticks_per_inch, to_inches }
import ./positions { Position, least_spare, steepest_rise }

// How far a board is slid or tilted from the first fit that the sweep finds, to get a roomier one.
const nudge = 3 * ticks_per_inch

// Each pass of `best_between` cuts its range into this many steps, and the next keeps two of them.
// So four passes take any tilt of a 6' board to a sixty-fourth. Fewer steps would pass over more
// fits, and more would cost by the square, since every tilt is tried at every slide.
const steps_per_pass = 24

// This is added to each margin of foam before it's weighed, so that a margin of nothing isn't
// infinitely bad. It counts as twice as bad as one of 1/16", which still leaves the others a say.
const cushion = 4 * sixty_fourth

// `lacking` is the foam that the position lacks, added up over length, width and thickness.
data Trial { position: Position, lacking: Int, comfort: F64 }

fn Trial.lacks_foam(self) -> Bool { @lacking > 0 }

fn Trial.is_better_than(self, other: Trial) -> Bool {
  if @lacking == other.lacking { @comfort > other.comfort } else { @lacking < other.lacking }
}

// A board has thousands of sampled points, but only a few come near the blank's skin. So a search
// goes by just these, and adds any that turn out to be tighter.
data Tight { spots: List<Spot> }

// It starts with a point at each end of the board.
fn Tight.new(all: [Spot]) -> Tight { Tight { spots: [all[0], all[all.size - 1]] } }

// For each face, adds the point with the least foam to spare in this position, unless one that's
// here has as little. Returns whether it added any.
fn Tight.add_tighter(edit self, blank: Blank, all: [Spot], position: Position) -> Bool {
  expected = least_spare(blank, @spots, position)
  spares = all.map(spot => blank.spare(position.place(spot)))
  tighter = Face.all.filter_map(face => {
    at = spares.find_min_by(spare => spare.at(face)) else panic("a board has points")
    if spares[at].at(face) < expected.at(face) { all[at] } else { none }
  })

  @spots.extend(tighter)
  not tighter.is_empty()
}

// The quick search closes in on one part of the blank, so it can pass over a fit in another.
pub fn best_position(blank: Blank, spots: [Spot], length: Int) -> Position {
  require spots.size > 0

  quick = with_few_spots(blank, spots, tight => best_tilt(blank, tight, length))
  if least_spare(blank, spots, quick).least() >= 0 { return quick }
  found = sweep(blank, spots, length) else return quick
  with_few_spots(blank, spots, tight => best_near(blank, tight, found))
}

// Searches with the tight points, again and again until no other turns out to be tighter.
fn with_few_spots(blank: Blank, spots: [Spot], best_for: fn([Spot]) -> Trial) -> Position {
  var tight = Tight(spots)
  loop {
    position = best_for(tight.spots).position
    if not tight.add_tighter(blank, spots, position) { return position }
  }
}

// The start and the rise of `found` are in the middle of their ranges, so they're tried, and the
// result is no worse.
fn best_near(blank: Blank, spots: [Spot], found: Position) -> Trial {
  tilt = min(nudge, steepest_rise(found.length) - found.rise.abs())
  best_between(found.rise - tilt, found.rise + tilt, rise => {
    best_between(found.along - nudge, found.along + nudge, along => {
      best_lift(blank, spots, Position { ..found, along, up: 0, rise })
    })
  })
}

fn best_tilt(blank: Blank, spots: [Spot], length: Int) -> Trial {
  steepest = steepest_rise(length)
  best_between(-steepest, steepest, rise => {
    best_slide(blank, spots, Position { along: 0, up: 0, rise, length })
  })
}

fn best_slide(blank: Blank, spots: [Spot], tilted: Position) -> Trial {
  spare = least_spare(blank, spots, tilted)
  best_between(-spare.tail, spare.nose, along => best_lift(blank, spots, Position {
    ..tilted,
    along,
  }))
}

// Lifting the board moves foam from the deck to the bottom, so the best height needs no search.
fn best_lift(blank: Blank, spots: [Spot], slid: Position) -> Trial {
  spare = least_spare(blank, spots, slid)
  margins = [min(spare.tail, spare.nose), spare.rails, (spare.bottom + spare.deck).floor_div(2)]
  Trial {
    position: Position { ..slid, up: middle(-spare.bottom, spare.deck) },
    lacking: margins.sum(margin => max(-margin, 0)),
    comfort: margins.sum(margin => comfort(margin)),
  }
}

// More spare foam is always better, but it matters most where there's least.
fn comfort(margin: Int) -> F64 { -1.0 / to_inches(max(margin, 0) + cushion) }

// Halfway from low to high. It's moved to a sixty-fourth, which a shaper can measure, unless that
// would take it out from between them.
fn middle(low: Int, high: Int) -> Int {
  claim if low <= high { low <= result <= high }

  exact = (low + high).floor_div(2)
  rounded = lengths.nearest_sixty_fourth(exact)
  if min(low, high) <= rounded <= max(low, high) { rounded } else { exact }
}

// Tries sixty-fourths from low to high, widely spaced at first and then closer around the best.
fn best_between(low: Int, high: Int, attempt: fn(Int) -> Trial) -> Trial {
  var best_value = middle(low, high), best = attempt(best_value)
  var from = low, to = high
  loop {
    step = max(((to - from) / steps_per_pass).round_up(sixty_fourth), sixty_fourth)
    for multiple in from.ceil_div(step)..=to.floor_div(step) {
      trial = attempt(multiple * step)
      if trial.is_better_than(best) {
        best = trial
        best_value = multiple * step
      }
    }

    if step == sixty_fourth { return best }
    from = max(best_value - step, low)
    to = min(best_value + step, high)
  }
}
