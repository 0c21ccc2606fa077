// Where a board lies in a blank, and how much foam that leaves.
import ./blanks { Blank, ByFace, Spot, leaves_foam }
import ./lengths { from_inches, to_inches }

// The two stringers are in one plane. The board's baseline starts `along` from the blank's tail and
// `up` from the blank's baseline, and is turned so that it climbs by `rise` over its `length`.
pub data Position { along: Int, up: Int, rise: Int, length: Int } where rise.abs() < length

pub fn Position.up_at_nose(self) -> Int { @up + @rise }

// A board is tilted by at most 30 degrees each way, and the sine of that is a half.
pub fn steepest_rise(length: Int) -> Int { length / 2 }

// Returns where a point of the board is in the blank. If the board is tilted, that's to the nearest
// tick, and otherwise it's exact.
pub fn Position.place(self, spot: Spot) -> Spot {
  if @rise == 0 {
    return Spot { along: @along + spot.along, out: spot.out, up: @up + spot.up }
  }

  sine = F64(@rise) / F64(@length)
  cosine = (1.0 - sine * sine).sqrt()
  x = to_inches(spot.along)
  y = to_inches(spot.up)
  Spot {
    along: @along + from_inches(x * cosine - y * sine),
    out: spot.out,
    up: @up + from_inches(x * sine + y * cosine),
  }
}

// The least foam that any of the board's points has to spare toward each face.
pub fn least_spare(blank: Blank, spots: [Spot], position: Position) -> ByFace {
  require spots.size > 0
  claim (result.least() >= 0) == every spot in spots { leaves_foam(blank, position.place(spot)) }

  var least = blank.spare(position.place(spots[0]))
  for spot in spots { least = least.lesser(blank.spare(position.place(spot))) }
  least
}
