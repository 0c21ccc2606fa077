// A slab of foam: how it's read from its file, and how much foam it leaves around a point.
import ./lengths { Length, ticks_per_inch }
import ./sheet { Line, Mistake }

pub type Face = tail | nose | rails | bottom | deck

// A length for each face of the blank.
pub data ByFace { tail: Int, nose: Int, rails: Int, bottom: Int, deck: Int }

pub fn ByFace.at(self, face: Face) -> Int {
  match face {
    :tail => @tail
    :nose => @nose
    :rails => @rails
    :bottom => @bottom
    :deck => @deck
  }
}

pub fn ByFace.least(self) -> Int { min(min(min(@tail, @nose), @rails), min(@bottom, @deck)) }

// Takes the smaller length for each face.
pub fn ByFace.lesser(self, other: ByFace) -> ByFace {
  ByFace {
    tail: min(@tail, other.tail),
    nose: min(@nose, other.nose),
    rails: min(@rails, other.rails),
    bottom: min(@bottom, other.bottom),
    deck: min(@deck, other.deck),
  }
}

fn ByFace.greater(self, other: ByFace) -> ByFace {
  ByFace {
    tail: max(@tail, other.tail),
    nose: max(@nose, other.nose),
    rails: max(@rails, other.rails),
    bottom: max(@bottom, other.bottom),
    deck: max(@deck, other.deck),
  }
}

// A point, by its distance from the tail, out from the stringer and up from the baseline. It stands
// for its mirror image too.
pub data Spot { along: Int, out: Int, up: Int }

// One row of the file. `rocker` is the height of the blank's bottom.
pub data Station { along: Length, width: Length, rocker: Length, thickness: Length }

// The distance from one mark of the shaper's tape to the next.
pub type Tape = Int where 0 < it <= ticks_per_inch

// A tape, and the number of the line in the file that gives it.
pub data TapeLine { line: Int, spacing: Tape }

pub data Blank { stations: List<Station>, required: ByFace, tape: TapeLine? = none }
  where stations.size >= 2 and stations[0].along == 0 and required.least() >= 0,
    every i in 1..stations.size { stations[i - 1].along < stations[i].along }

pub fn Blank.length(self) -> Length { @stations[@stations.size - 1].along }

// What it means for a point in the blank to have the required foam around it, with no rounding.
pub spec fn leaves_foam(blank: Blank, spot: Spot) -> Bool {
  stations = blank.stations
  foam = blank.required
  foam.tail <= spot.along <= stations[stations.size - 1].along - foam.nose
    and every i in 1..stations.size {
      if is_in_piece(stations, i, spot.along) {
        leaves_foam_between(stations[i - 1], stations[i], foam, spot)
      }
    }
}

// Whether `along` is between station `i` and the one before. A station goes with the piece it ends.
spec fn is_in_piece(stations: [Station], i: Int, along: Int) -> Bool {
  1 <= i < stations.size
    and (i == 1 or stations[i - 1].along < along)
    and along <= stations[i].along
}

// The blank is straight from one station to the next. Both sides are multiplied by `run`.
spec fn leaves_foam_between(a: Station, b: Station, foam: ByFace, spot: Spot) -> Bool {
  run = b.along - a.along
  of_a = b.along - spot.along
  of_b = spot.along - a.along
  2 * (spot.out + foam.rails) * run <= a.width * of_a + b.width * of_b
    and (spot.up - foam.bottom) * run >= a.rocker * of_a + b.rocker * of_b
    and (spot.up + foam.deck) * run
      <= (a.rocker + a.thickness) * of_a + (b.rocker + b.thickness) * of_b
}

// How much more foam than is required lies between a point and each face. It's negative where
// there's too little. A point that's off an end is compared with the blank at that end.
pub fn Blank.spare(self, spot: Spot) -> ByFace {
  claim (result.least() >= 0) == leaves_foam(self, spot)

  along = spot.along.clamp(0, @length())
  next = @next_station(along)
  a = @stations[next - 1]
  b = @stations[next]
  of_a = b.along - along
  of_b = along - a.along

  // Each face is rounded toward the inside of the blank.
  width = mean_rounded_down(a.width, of_a, b.width, of_b)
  bottom = -mean_rounded_down(-a.rocker, of_a, -b.rocker, of_b)
  deck = mean_rounded_down(a.rocker + a.thickness, of_a, b.rocker + b.thickness, of_b)

  // Rounding changes none of the three comparisons.
  spec run = b.along - a.along
  prove (2 * (spot.out + @required.rails) <= width)
    == (2 * (spot.out + @required.rails) * run <= a.width * of_a + b.width * of_b)
  prove (spot.up - @required.bottom >= bottom)
    == ((spot.up - @required.bottom) * run >= a.rocker * of_a + b.rocker * of_b)
  prove (spot.up + @required.deck <= deck)
    == ((spot.up + @required.deck) * run
      <= (a.rocker + a.thickness) * of_a + (b.rocker + b.thickness) * of_b)
  @spare_within(spot, width, bottom, deck)
}

// The same, given the blank's width and the heights of its bottom and its deck at the point.
fn Blank.spare_within(self, spot: Spot, width: Int, bottom: Int, deck: Int) -> ByFace {
  ByFace {
    tail: spot.along - @required.tail,
    nose: @length() - spot.along - @required.nose,
    rails: width.floor_div(2) - spot.out - @required.rails,
    bottom: spot.up - bottom - @required.bottom,
    deck: deck - spot.up - @required.deck,
  }
}

// The most that a point has to spare toward each face as it slides forward to `to`. The blank is
// straight between its stations, so that's at one of them or at an end of the slide.
pub fn Blank.most_spare(self, spot: Spot, to: Int) -> ByFace {
  var most = @spare(spot).greater(@spare(Spot { ..spot, along: to }))
  for station in @stations[@stations.partition_point(each => each.along <= spot.along)..] {
    if station.along >= to { break }
    slid = Spot { ..spot, along: station.along }
    deck = station.rocker + station.thickness
    most = most.greater(@spare_within(slid, station.width, station.rocker, deck))
  }

  most
}

// Returns the index of the station that ends the straight piece where `along` is.
fn Blank.next_station(self, along: Int) -> Size {
  require 0 <= along <= @stations[@stations.size - 1].along
  claim 1 <= result < @stations.size
  claim every i in 1..@stations.size { is_in_piece(@stations, i, along) == (i == result) }

  max(@stations.partition_point(station => station.along < along), 1)
}

fn mean_rounded_down(a: Int, weight_a: Int, b: Int, weight_b: Int) -> Int {
  require weight_a + weight_b > 0
  claim result * (weight_a + weight_b) <= a * weight_a + b * weight_b
  claim (result + 1) * (weight_a + weight_b) > a * weight_a + b * weight_b

  Int((i128(a) * weight_a + i128(b) * weight_b).floor_div(weight_a + weight_b))
}

pub fn parse(text: Str) -> Blank {
  // The foam for the key none applies to each face that has none of its own.
  var stations = List<Station>(), foam = Map<Face?, Length>()
  var tape: TapeLine? = none
  for line in sheet.lines(text) {
    if line.keyword() is ("foam", setting) {
      face = Face.from_name(setting.words().first() else "")
      if foam.has(face) { fail line.mistake("this foam is given twice") }
      foam[face] = line.size(setting.trim_prefix(face?.name else "").trim())
    } else if line.keyword() is ("tape", setting) {
      if tape is not none { fail line.mistake("the tape is given twice") }
      tape = TapeLine { line: line.number, spacing: parse_tape(line, setting) }
    } else {
      station = parse_station(line)
      line.check_order(stations.last()?.along, station.along)
      stations.push(station)
    }
  }

  if stations.size < 2 {
    fail Mistake { line: none, message: "the blank needs a row for its tail and one for its nose" }
  }

  required = ByFace {
    tail: foam_for(foam, :tail),
    nose: foam_for(foam, :nose),
    rails: foam_for(foam, :rails),
    bottom: foam_for(foam, :bottom),
    deck: foam_for(foam, :deck),
  }

  Blank { stations, required, tape }
}

fn parse_tape(line: Line, setting: Str) -> Tape {
  Tape.of(line.length(setting))
    else fail line.mistake(`the tape's marks have to be more than 0" and at most 1" apart`)
}

fn parse_station(line: Line) -> Station {
  [along, width, rocker, thickness] = line.cells() else fail line.mistake(
    "expected `foam [FACE] LENGTH`, `tape LENGTH` or `DISTANCE, WIDTH, ROCKER, THICKNESS`"
  )

  Station {
    along: line.size(along),
    width: line.size(width),
    rocker: line.length(rocker),
    thickness: line.size(thickness),
  }
}

fn foam_for(foam: Map<Face?, Length>, face: Face) -> Length {
  foam.get(face) else foam.get(none) else {
    message = "say how much foam to leave at the {face.name}, as in `foam 1/8`"
    fail Mistake { line: none, message }
  }
}
