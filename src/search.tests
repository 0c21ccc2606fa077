import random
import ./blanks { ByFace, Station }
import ./shapes { box_corners, inch }

test "a box is centered in a roomy slab" {
  blank = blanks.parse("foam 1/8\n0, 22, 0, 3\n64, 22, 0, 3")
  expect best_position(blank, box_corners, 60 * inch)
    == Position { along: 2 * inch, up: inch / 2, rise: 0, length: 60 * inch }
}

test "a fit with nothing to spare is found, even between sixty-fourths" {
  blank = blanks.parse("foam 0.1\n0, 20.2, 0, 2.2\n60.2, 20.2, 0, 2.2")
  expect best_position(blank, box_corners, 60 * inch)
    == Position { along: inch / 10, up: inch / 10, rise: 0, length: 60 * inch }
}

test "a board is slid to the one end that's wide enough" {
  blank = blanks.parse("foam 0\n0, 10, 0, 3\n30, 20, 0, 3\n91, 21, 0, 3")
  expect least_spare(blank, box_corners, best_position(blank, box_corners, 60 * inch)).least() >= 0
}

// Wraps a blank closely round a curved board in some position, which the search has to find again.
test "a hidden position is found" (slide: u8, tilt: i8, overhang: u8) {
  hidden = Position {
    along: (Int(slide) + 8) * inch / 16,
    up: inch,
    rise: Int(tilt) * inch / 50,
    length: 72 * inch,
  }

  var spots = List<Spot>(), stations = List<Station>()
  for x in 0..=72 by 6 {
    curve = (x - 33) * (x - 33) * inch / 400
    keel = Spot { along: x * inch, out: 10 * inch - 2 * curve, up: curve }
    spots.extend([keel, Spot { ..keel, up: curve + 2 * inch }])
    placed = hidden.place(keel)
    stations.push(Station {
      along: placed.along,
      width: 2 * keel.out + inch / 4,
      rocker: placed.up - inch / 32,
      thickness: 2 * inch + inch / 16,
    })
  }

  nose = stations[stations.size - 1]
  stations.insert(0, Station { ..stations[0], along: 0 })
  stations.push(Station { ..nose, along: nose.along + (Int(overhang) + 8) * inch / 16 })
  blank = Blank { stations, required: ByFace { tail: 0, nose: 0, rails: 0, bottom: 0, deck: 0 } }
  expect least_spare(blank, spots, hidden).least() >= 0
  expect least_spare(blank, spots, best_position(blank, spots, 72 * inch)).least() >= 0
}

// A board 48" long with a curved bottom, by its keel and its deck every 6".
fn curved_board() -> List<Spot> {
  List.filled_by(18, at => {
    x = at / 2 * 6
    curve = (x - 21) * (x - 21) * inch / 400
    Spot { along: x * inch, out: 10 * inch - 2 * curve, up: curve + at % 2 * 2 * inch }
  })
}

// The rows of a blank that leave `margin` beyond each of the board's points, and no more.
fn wrap(spots: [Spot], position: Position, margin: ByFace) -> List<Station> {
  var stations = List<Station>()
  for pair in spots.chunks(2) {
    (keel, deck) = (position.place(pair[0]), position.place(pair[1]))
    for along in Set.of([keel.along, deck.along]).keys().sorted() {
      stations.push(Station {
        along,
        width: 2 * (keel.out + margin.rails),
        rocker: keel.up - margin.bottom,
        thickness: deck.up - keel.up + margin.bottom + margin.deck,
      })
    }
  }

  stations
}

fn all_round(ticks: Int) -> ByFace {
  ByFace { tail: ticks, nose: ticks, rails: ticks, bottom: ticks, deck: ticks }
}

// The board has 1/32" to spare in one part of the blank. Each of the others lacks a little foam, so
// it's far better than the places between them.
test "a fit with 1/32 to spare is found wherever it lies, among near misses" (seed: u64) {
  var rng = random.new(seed)
  spots = curved_board()
  parts = rng.between(2, 6)
  roomy = rng.below(parts)
  spare = all_round(inch / 32)

  var stations = List<Station>(), hidden = List<Position>()
  for part in 0..parts {
    along = (stations.last()?.along else 0) + 12 * inch + rng.below(30 * inch)
    position = Position {
      along,
      up: rng.below(inch),
      rise: rng.between(-6 * inch, 6 * inch),
      length: 48 * inch,
    }

    lack = ByFace { ..spare, deck: -inch / 32 - rng.between(1, inch / 16) }
    stations.append(wrap(spots, position, if part == roomy { spare } else { lack }))
    hidden.push(position)
  }

  nose = stations[stations.size - 1]
  stations.insert(0, Station { ..stations[0], along: 0 })
  stations.push(Station { ..nose, along: nose.along + inch / 32 + rng.below(30 * inch) })
  blank = Blank { stations, required: all_round(0) }
  expect least_spare(blank, spots, hidden[roomy]).least() == inch / 32
  expect least_spare(blank, spots, best_position(blank, spots, 48 * inch)).least() >= 0
}

// The sweep rules positions out by this bound, so one that's too low would lose a fit.
test "no position in a region leaves a point more foam than its bound" (seed: u64) {
  var rng = random.new(seed)
  rows = List.filled_by(20, at => "{5 * at},{rng.below(20)},{rng.below(20)},{rng.below(20)}")
  blank = blanks.parse("foam 1/8\n{rows.join("\n")}")
  spot = Spot { along: rng.below(48 * inch), out: inch, up: rng.between(-9 * inch, 9 * inch) }
  (start, rise) = (rng.between(-9 * inch, 60 * inch), rng.between(-24 * inch, 24 * inch))
  starts = Range { low: start, high: start + rng.below(each(1, 20 * inch)) }
  rises = Range { low: rise, high: rng.between(rise, 24 * inch) }
  region = Region { starts, rises, length: 48 * inch }

  most = most_spare(blank, spot, region)
  for _ in 0..20 {
    position = region.at(rng.between(starts.low, starts.high), rng.between(rises.low, rises.high))
    spare = blank.spare(position.place(spot))
    expect Face.all.all(face => spare.at(face) <= most.at(face))
  }
}

// The slab slopes by up to 29 degrees. The box is far above its own baseline, which when tilted
// can start well behind the blank. The slab is just wide enough, and 1/32" longer at each end.
test "the sweep finds a snug fit at any tilt, wherever the baseline is" (tilt: i8, lift: u8) {
  spots = box_corners.map(spot => Spot { ..spot, up: spot.up + Int(lift) * inch / 10 })
  tilted = Position { along: 0, up: 0, rise: Int(tilt) * inch * 29 / 128, length: 60 * inch }
  corners = spots.map(spot => tilted.place(spot))
  ends = corners.map(corner => corner.along).sorted()
  slope = F64(corners[2].up - corners[0].up) / F64(corners[2].along - corners[0].along)
  thickness = from_inches(2.0 * slope.hypot(1.0)) + inch / 16
  length = ends[3] - ends[0] + inch / 16
  stations: List<Station> = [0, length].map(along => {
    Station { along, width: 20 * inch, rocker: from_inches(slope * to_inches(along)), thickness }
  })

  blank = Blank { stations, required: all_round(0) }
  expect sweep(blank, spots, 60 * inch) is some(found)
    and least_spare(blank, spots, found).least() >= 0
}
