// Joins a board's curves into a surface, and samples it.
import vectors { vec2 }
import ./blanks { Spot }
import ./boards { Board, Measurement, Section }
import ./curves { Point }
import ./lengths { Length, from_inches, ticks_per_inch, to_inches }
import ./splines { Spline }

const slice_spacing = ticks_per_inch / 4
const steps_across = 16

// In inches. No blank comes near it, and sums of such heights are still far from overflow.
const beyond_any_blank = 1e7

// The sampled points at one distance from the tail, and any rows that were measured just there.
pub data Slice {
  from_tail: Length,
  spots: List<Spot>,
  half_width: Int,  // This is the outline's.
  thickness: Int?,  // This is the foil's, if the board has one.
  outline_row: Measurement?,
  bottom_row: Measurement?,
  foil_row: Measurement?,
  section: Section?,
} where spots.size > 0

// A line from the first section to the last, which keeps to one share of the way from the stringer
// to the rail. `reach` is how far it stands out from the bottom curve in the direction
// `outward`, which is 1 for the deck and -1 for the bottom.
data Batten { share: F64, outward: F64, reach: Spline }

// In inches above the bottom curve.
fn Batten.height_at(self, inches_along: F64) -> F64 {
  @outward * @reach.y_without_sag(inches_along)
}

// Returns slices in order from the tail to the nose. Every measured point is in one of them.
pub fn sample(board: Board) -> List<Slice> {
  outline = splines.through(curves.plot(board.outline))
  bottom = splines.through(curves.plot(board.bottom))
  foil: Spline? = if board.foil.is_empty() {
    none
  } else {
    splines.through(curves.plot(board.foil))
  }

  battens = battens_through(board.sections)
  deck_stringer = battens.first_where(batten => batten.share == 0.0 and batten.outward > 0.0)
    else panic("the deck's battens go all the way to the stringer")
  first_section = board.sections[0].from_tail
  last_section = board.sections[board.sections.size - 1].from_tail

  var slices = List<Slice>()
  for along in distances(board) {
    // A fitted curve can sag far over a long gap, and a fit mustn't rest on a waist that's a guess.
    half_width = outline.y_without_sag(to_inches(along))
    rocker = from_inches(bottom.y_at(to_inches(along)))
    thickness = foil.map(curve => from_inches(curve.y_without_sag(to_inches(along))))

    // Past the end sections, the board keeps their shape. Only a foil can tell how it thins there.
    on_battens = to_inches(along.clamp(first_section, last_section))
    on_stringer = deck_stringer.height_at(on_battens)
    spots = battens.map(batten => Spot {
      along,
      out: from_inches(half_width * batten.share),
      up: rocker + scale_to(thickness, batten.height_at(on_battens), on_stringer),
    })

    slices.push(slice_at(board, along, from_inches(half_width), thickness, rocker, spots))
  }

  slices
}

// Takes a height in a shape that's `on_stringer` inches thick, and returns it in ticks, once the
// shape has the foil's thickness. With no foil, it isn't scaled.
fn scale_to(thickness: Int?, height: F64, on_stringer: F64) -> Int {
  wanted = thickness else return from_inches(height)

  // A section that's a hair thick on the stringer can scale its rails to more than an Int holds.
  inches = to_inches(wanted) * (height / on_stringer)
  from_inches(inches.clamp(-beyond_any_blank, beyond_any_blank))
}

fn distances(board: Board) -> List<Length> {
  var all = (board.outline + board.bottom + board.foil).map(point => point.x)
  for section in board.sections { all.push(section.from_tail) }
  for along in 0..board.nose().x by slice_spacing { all.push(along) }
  all.sort()
  all.dedup()
  all
}

fn battens_through(sections: [Section]) -> List<Batten> {
  fitted = sections.map(section => splines.around(curves.of_section(section)))
  var battens = List<Batten>()
  for step in 0..=steps_across {
    // They lie closer together toward the rail, where the surface turns fastest.
    share = 1.0 - (F64(step) / F64(steps_across)).powi(2)
    extents = List.filled_by(sections.size, at => {
      fitted[at].extent_at(to_inches(sections[at].rail().x) * share)
    })

    battens.append(bottom_and_deck(share, sections, extents))
  }

  // A keel or a ridge can run between those, so two more follow each section's lowest and highest
  // rows. A blank is level from side to side, so they can lie along the stringer.
  extremes = sections.map(section => {
    heights = section.points.map(point => point.y).sorted()
    (to_inches(heights[0]), to_inches(heights[heights.size - 1]))
  })

  battens + bottom_and_deck(0.0, sections, extremes)
}

// `extents` has a low and a high point for each section.
fn bottom_and_deck(share: F64, sections: [Section], extents: [(F64, F64)]) -> List<Batten> {
  var bottom = List<Point>(), deck = List<Point>()
  for at, section in sections {
    (low, high) = extents[at]

    // A corner across the board isn't one along it.
    source = Measurement { ..section.rail(), mark: none }
    bottom.push(Point { at: vec2(to_inches(section.from_tail), -low), source })
    deck.push(Point { at: vec2(to_inches(section.from_tail), high), source })
  }

  [
    Batten { share, outward: -1.0, reach: splines.through(bottom) },
    Batten { share, outward: 1.0, reach: splines.through(deck) },
  ]
}

fn slice_at(
  board: Board,
  along: Length,
  half_width: Int,
  thickness: Int?,
  rocker: Int,
  take spots: List<Spot>,
) -> Slice {
  section = boards.measured_at(board.sections, along, each => each.from_tail)

  // Battens are stretched to the outline, so a section is also sampled just as it was measured.
  if section is some(measured) {
    for point in measured.points {
      spots.push(Spot { along, out: point.x, up: rocker + point.y })
    }
  }

  Slice {
    from_tail: along,
    spots,
    half_width,
    thickness,
    outline_row: boards.measured_at(board.outline, along, row => row.x),
    bottom_row: boards.measured_at(board.bottom, along, row => row.x),
    foil_row: boards.measured_at(board.foil, along, row => row.x),
    section,
  }
}
