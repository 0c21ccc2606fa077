// Joins a board's curves into a surface, and samples it.
import vectors { vec2 }
import ./blanks { Spot }
import ./boards { Board, Measurement, Section }
import ./curves { Point }
import ./lengths { Length, from_inches, ticks_per_inch, to_inches }
import ./splines { Spline }

const slice_spacing = ticks_per_inch / 4
const steps_across = 16

// In inches. No blank comes near it, and sums of such heights are still far from overflow.
const beyond_any_blank = 1e7

// The sampled points at one distance from the tail, and any rows that were measured just there.
pub data Slice {
  from_tail: Length,
  spots: List<Spot>,
  half_width: Int,  // This is the outline's.
  rocker: Int,      // This is the height of the bottom curve.
  thickness: Int?,  // This is the foil's, if the board has one.
  outline_row: Measurement?,
  bottom_row: Measurement?,
  foil_row: Measurement?,
  section: Section?,
} where spots.size > 0

// A line from the first section to the last, which keeps to one share of the way from the stringer
// to the rail. `reach` is how far it stands out from the bottom curve in the direction
// `outward`, which is 1 for the deck and -1 for the bottom.
data Batten { share: F64, outward: F64, reach: Spline }

// In ticks from the stringer, where the outline is `half_width` inches out.
fn Batten.out(self, half_width: F64) -> Int {
  claim if @share == 0.0 { result == 0 }

  from_inches(half_width * @share)
}

// In inches above the bottom curve.
fn Batten.height_at(self, inches_along: F64) -> F64 {
  @outward * @reach.y_without_sag(inches_along)
}

// The smooth curves through a board's rows. The battens run from `first_section` to `last_section`.
type Surface {
  outline: Spline,
  bottom: Spline,
  foil: Spline,
  battens: List<Batten>,
  deck_stringer: Size,  // This is the batten whose height the foil gives.
  first_section: Length,
  last_section: Length,
}
  claim @deck_stringer < @battens.size and @battens[@deck_stringer].share == 0.0

// Whether the thickness is just what a row at that distance says, and between two rows is no less
// than the thinner.
spec fn follows_foil(rows: [Measurement], along: Int, thickness: Int?) -> Bool {
  (every row in rows {
    if row.x == along { thickness == row.y }
  })
    and every at in 1..rows.size {
      if rows[at - 1].x < along < rows[at].x {
        thickness is some(ticks) and ticks >= min(rows[at - 1].y, rows[at].y)
      }
    }
}

// A fitted foil can swell past the longest length that a file may give. The claims about its deck
// say nothing beyond that.
spec fn is_within_100_feet(ticks: Int) -> Bool { Length.of(ticks) is not none }

// Whether the deck is sampled on the stringer, just the foil's thickness above the bottom curve.
spec fn Slice.has_foil_deck(self) -> Bool {
  if @thickness is some(ticks) and is_within_100_feet(ticks) {
    any spot in @spots {
      spot.along == @from_tail and spot.out == 0 and spot.up == @rocker + ticks
    }
  }
}

// Returns slices in order from the tail to the nose. Every measured point is in one of them.
pub fn sample(board: Board) -> List<Slice> {
  // Each row of the foil is sampled, and everywhere the deck stands as high as the foil says.
  claim every row in board.foil {
    any slice in result { slice.from_tail == row.x }
  }

  claim if boards.is_in_order(board.foil) {
    every slice in result { follows_foil(board.foil, slice.from_tail, slice.thickness) }
  }

  claim every slice in result { slice.has_foil_deck() }

  surface = Surface(board)
  distances(board).map(along => surface.slice_at(board, along))
}

fn Surface.new(board: Board) -> Surface {
  battens = battens_through(board.sections)
  Surface {
    outline: splines.through(curves.plot(board.outline)),
    bottom: splines.through(curves.plot(board.bottom)),
    foil: splines.through(curves.plot(board.foil)),
    deck_stringer: battens.find_where(batten => batten.share == 0.0 and batten.outward > 0.0)
      else panic("the deck's battens go all the way to the stringer"),
    battens,
    first_section: board.sections[0].from_tail,
    last_section: board.sections[board.sections.size - 1].from_tail,
  }
}

fn Surface.slice_at(self, board: Board, along: Length) -> Slice {
  claim result.from_tail == along and result.has_foil_deck()
  claim if boards.is_in_order(board.foil) { follows_foil(board.foil, along, result.thickness) }

  // A fitted curve can sag far over a long gap, and a fit mustn't rest on a waist that's a guess.
  half_width = @outline.y_without_sag(to_inches(along))
  rocker = from_inches(@bottom.y_at(to_inches(along)))
  thickness = thickness_at(board.foil, @foil, along)
  spots = @batten_spots(along, half_width, rocker, thickness)
  with_measured_rows(board, along, from_inches(half_width), thickness, rocker, spots)
}

// A point on each batten, which is stretched to the outline and scaled to any foil.
fn Surface.batten_spots(
  self,
  along: Length,
  half_width: F64,
  rocker: Int,
  thickness: Int?,
) -> List<Spot> {
  claim if thickness is some(ticks) and is_within_100_feet(ticks) {
    result[@deck_stringer] == Spot { along, out: 0, up: rocker + ticks }
  }

  // Past the end sections, the board keeps their shape. Only a foil can tell how it thins there.
  on_battens = to_inches(along.clamp(@first_section, @last_section))
  on_stringer = @battens[@deck_stringer].height_at(on_battens)
  @battens.map(batten => Spot {
    along,
    out: batten.out(half_width),
    up: rocker + scale_to(thickness, batten.height_at(on_battens), on_stringer),
  })
}

// `curve` goes through the foil's rows. It's kept from sagging as the outline is, but in exact
// ticks.
fn thickness_at(rows: [Measurement], curve: Spline, along: Length) -> Int? {
  claim if boards.is_in_order(rows) { follows_foil(rows, along, result) }

  if rows.is_empty() { return none }
  next = rows.partition_point(row => row.x < along)
  if rows[next].x == along { return rows[next].y }
  max(from_inches(curve.y_at(to_inches(along))), min(rows[next - 1].y, rows[next].y))
}

// Takes a height in a shape that's `on_stringer` inches thick, and returns it in ticks, once the
// shape has the foil's thickness. With no foil, it isn't scaled.
fn scale_to(thickness: Int?, height: F64, on_stringer: F64) -> Int {
  claim if thickness is some(ticks)
      and is_within_100_feet(ticks)
      and identical(height, on_stringer) {
    result == ticks
  }

  wanted = thickness else return from_inches(height)
  share_of(wanted, ratio(height, on_stringer))
}

// This stands alone for the sake of its claim. With the division inside `scale_to`, the prover
// doesn't find that the deck on the stringer is scaled by exactly 1.
fn ratio(a: F64, b: F64) -> F64 {
  claim if identical(a, b) { result == 1.0 or result.is_nan() }

  a / b
}

fn share_of(ticks: Int, share: F64) -> Int {
  claim not share.is_nan()
  claim if share == 1.0 and is_within_100_feet(ticks) { result == ticks }

  // A section that's a hair thick on the stringer can scale its rails to more than an Int holds.
  from_inches((to_inches(ticks) * share).clamp(-beyond_any_blank, beyond_any_blank))
}

fn distances(board: Board) -> List<Length> {
  claim every row in board.foil { result.has(row.x) }

  var all = (board.outline + board.bottom + board.foil).map(point => point.x)
  for section in board.sections { all.push(section.from_tail) }
  for along in 0..board.nose().x by slice_spacing { all.push(along) }
  all.sort()
  all.dedup()
  all
}

fn battens_through(sections: [Section]) -> List<Batten> {
  fitted = sections.map(section => splines.around(curves.of_section(section)))
  var battens = List<Batten>()
  for step in 0..=steps_across {
    // They lie closer together toward the rail, where the surface turns fastest.
    share = 1.0 - (F64(step) / F64(steps_across)).powi(2)
    extents = List.filled_by(sections.size, at => {
      fitted[at].extent_at(to_inches(sections[at].rail().x) * share)
    })

    battens.append(bottom_and_deck(share, sections, extents))
  }

  // A keel or a ridge can run between those, so two more follow each section's lowest and highest
  // rows. A blank is level from side to side, so they can lie along the stringer.
  extremes = sections.map(section => {
    heights = section.points.map(point => point.y).sorted()
    (to_inches(heights[0]), to_inches(heights[heights.size - 1]))
  })

  battens + bottom_and_deck(0.0, sections, extremes)
}

// `extents` has a low and a high point for each section.
fn bottom_and_deck(share: F64, sections: [Section], extents: [(F64, F64)]) -> List<Batten> {
  var bottom = List<Point>(), deck = List<Point>()
  for at, section in sections {
    (low, high) = extents[at]

    // A corner across the board isn't one along it.
    source = Measurement { ..section.rail(), mark: none }
    bottom.push(Point { at: vec2(to_inches(section.from_tail), -low), source })
    deck.push(Point { at: vec2(to_inches(section.from_tail), high), source })
  }

  [
    Batten { share, outward: -1.0, reach: splines.through(bottom) },
    Batten { share, outward: 1.0, reach: splines.through(deck) },
  ]
}

// Makes a slice of the fitted points, with whatever was measured at just that distance.
fn with_measured_rows(
  board: Board,
  along: Length,
  half_width: Int,
  thickness: Int?,
  rocker: Int,
  take spots: List<Spot>,
) -> Slice {
  claim result.from_tail == along and result.thickness == thickness and result.rocker == rocker
  claim every spot in old spots { result.spots.has(spot) }

  section = boards.measured_at(board.sections, along, each => each.from_tail)

  // Battens are stretched to the outline, so a section is also sampled just as it was measured.
  if section is some(measured) {
    for point in measured.points {
      spots.push(Spot { along, out: point.x, up: rocker + point.y })
    }
  }

  Slice {
    from_tail: along,
    spots,
    half_width,
    rocker,
    thickness,
    outline_row: boards.measured_at(board.outline, along, row => row.x),
    bottom_row: boards.measured_at(board.bottom, along, row => row.x),
    foil_row: boards.measured_at(board.foil, along, row => row.x),
    section,
  }
}
