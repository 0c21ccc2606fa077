// Goes through every start and tilt, in sixty-fourths, for a fit that the quick search passed over.
// There are millions, so it rules out whole ranges of them at a time, and halves the others.
part of search

// A position is also ruled out if it has less than this to spare at the bottom and the deck
// together. Otherwise a board that's a hair too thick would have to be tried everywhere.
const least_room = sixty_fourth

// Whole sixty-fourths, in ticks, with both ends included.
data Range { low: Int, high: Int }

fn Range.center(self) -> Int { ((@low + @high) / 2).round_down(sixty_fourth) }

fn Range.halves(self) -> [Range; 2] {
  [Range { low: @low, high: @center() }, Range { low: @center() + sixty_fourth, high: @high }]
}

// The positions that have any of these starts and rises, at any height.
data Region { starts: Range, rises: Range, length: Int }

fn Region.at(self, along: Int, rise: Int) -> Position {
  Position { along, up: 0, rise, length: @length }
}

fn sweep(blank: Blank, spots: [Spot], length: Int) -> Position? {
  // The baseline can start beyond an end of the blank, but no further than it is from the board.
  beyond = (spots[0].along.abs() + spots[0].up.abs()).round_up(sixty_fourth)
  starts = Range { low: -beyond, high: blank.length().round_down(sixty_fourth) + beyond }
  steepest = steepest_rise(length).round_down(sixty_fourth)
  rises = Range { low: -steepest, high: steepest }

  var regions: List<Region> = [Region { starts, rises, length }]
  var tight = Tight(spots)
  while regions.pop() is some(region) {
    if not could_fit(blank, tight.spots, region) { continue }
    trial = best_lift(blank, tight.spots, region.at(region.starts.center(), region.rises.center()))
    if trial.lacks_foam() {
      regions.append(split(blank, tight.spots, region))
      continue
    }

    if not tight.add_tighter(blank, spots, trial.position) { return trial.position }
    regions.push(region)
  }

  none
}

// Narrowing the starts is no use until just one of them could be ruled out. So the rises go first.
fn split(blank: Blank, spots: [Spot], region: Region) -> List<Region> {
  center = region.starts.center()
  one_start = Region { ..region, starts: Range { low: center, high: center } }
  if region.rises.low < region.rises.high and could_fit(blank, spots, one_start) {
    return region.rises.halves().map(rises => Region { ..region, rises })
  }

  if region == one_start { return [] }
  region.starts.halves().map(starts => Region { ..region, starts })
}

// It's false only if no position in the region leaves the foam, with `least_room` to spare.
fn could_fit(blank: Blank, spots: [Spot], region: Region) -> Bool {
  var least = most_spare(blank, spots[0], region)

  // The points that were added last are the likeliest to be tight here too.
  for spot in reverse spots {
    least = least.lesser(most_spare(blank, spot, region))
    if min(min(least.tail, least.nose), least.rails) < 0 { return false }
    if least.bottom + least.deck < least_room { return false }
  }

  true
}

// Before it's lifted, the point has no more than this to spare anywhere in the region.
fn most_spare(blank: Blank, spot: Spot, region: Region) -> ByFace {
  a = region.at(0, region.rises.low).place(spot)
  b = region.at(0, region.rises.high).place(spot)

  // As the board tilts, the point moves on an arc, which bows out by less than this.
  turn = F64(region.rises.high - region.rises.low) / F64(region.length)
  bow = from_inches(to_inches((a.along - b.along).abs() + (a.up - b.up).abs()) * turn / 4.0)

  from = region.starts.low + min(a.along, b.along) - bow
  to = region.starts.high + max(a.along, b.along) + bow
  (lowest, highest) = (min(a.up, b.up) - bow, max(a.up, b.up) + bow)
  spare = blank.most_spare(Spot { along: from, out: spot.out, up: highest }, to)
  ByFace { ..spare, deck: spare.deck + highest - lowest }
}
