import ./shapes { Skin, board, inch, shortboard, small_box }

fn spots_at(slices: [Slice], along: Int) -> List<Spot> {
  slices.filter(slice => slice.from_tail == along).flat_map(slice => copy slice.spots)
}

test "every measurement is sampled exactly" {
  design = boards.parse(shortboard.replace("54, ", "54 1/3, "))
  slices = sample(design)
  expect slices.size == 74 * 4 + 2
  for point in design.outline {
    expect spots_at(slices, point.x).map(spot => spot.out).max() == point.y
  }

  for keel in design.bottom {
    spots = spots_at(slices, keel.x)
    expect spots.has(Spot { along: keel.x, out: 0, up: keel.y })
    for section in design.sections.filter(each => each.from_tail == keel.x) {
      expect section.points.all(p => spots.has(Spot { along: keel.x, out: p.x, up: keel.y + p.y }))
    }
  }
}

test "thickness follows a curve between sections, and holds beyond them" {
  slices = sample(board("""
    outline; 0,9; 72,9; bottom; 0,0; 72,0
    section 12; 0,0; 9,1/2; 0,1; section 36; 0,0; 9,1; 0,3; section 60; 0,0; 9,1/2; 0,1
    """))
  for (along, thickness) in [(0, 1.0), (24, 2.5), (36, 3.0), (48, 2.5), (72, 1.0)] {
    on_stringer = spots_at(slices, along * inch).filter(spot => spot.out == 0)
    expect on_stringer.map(spot => spot.up).max() is some(top)
      and to_inches(top).is_near(thickness, 0.01)
  }
}

test "a box is sampled out to its edges and no further" {
  slices = sample(board(small_box))
  for slice in slices {
    expect slice.spots.all(spot => spot.out <= 5 * inch and (spot.up == 0 or spot.up == 2 * inch))
    expect slice.spots.has(Spot { along: slice.from_tail, out: 5 * inch, up: 0 })
    expect slice.spots.has(Spot { along: slice.from_tail, out: 5 * inch, up: 2 * inch })
  }
}

test "a section that's wider than the outline counts" {
  slices = sample(board("outline; 0,5; 9,5; bottom; 0,0; 9,0; section 0; 0,0; 6,1; 0,2"))
  expect slices[0].spots.any(spot => spot.out == 6 * inch)
}

test "a row or a section is sampled even where no other curve has one" {
  slices =
    sample(board("outline; 0,5; 0.3,6; 1,5; bottom; 0,0; 0.6,-1; 1,0; section 0.9; 0,0; 4,1; 0,2"))
  expect slices.map(slice => slice.from_tail * 100 / inch) == [0, 25, 30, 50, 60, 75, 90, 100]
}

test "a tapered, sloping diamond is sampled at 36 points that are all on its skin" {
  slices = sample(
    board("outline; 0,4; 8,8; bottom; 0,0; 8,2; section 0; 0,0,corner; 4,1,corner; 0,2,corner")
  )
  for slice in slices[1..] {
    // Two meet at the rail, and the lowest and the highest are on the stringer.
    expect slice.spots.size == 36 and Set.of(slice.spots).size == 33
    for spot in slice.spots {
      along = to_inches(spot.along)
      from_middle = (to_inches(spot.up) - along / 4.0 - 1.0).abs()
      expect (to_inches(spot.out) / (4.0 + along / 2.0) + from_middle).is_near(1.0, 1e-6)
    }
  }
}

type Angles = List<i8> where 1 <= it.size <= 5

// A curve that's smooth and symmetrical is level where it crosses the stringer.
test "an oval section is thickest at the stringer, however few its rows" (angles: Angles) {
  rows = Set.of(angles).keys().sorted().map(step => {
    angle = F64(step) / 100.0
    "{(9.0 * angle.cos()).to_fixed(9)},{(1.0 + angle.sin()).to_fixed(9)}"
  })

  design = board("outline; 0,9; 1/4,9; bottom; 0,0; 1/4,0; section 0; 0,0; {rows.join(";")}; 0,2")
  for slice in sample(design) { expect slice.spots.all(spot => 0 <= spot.up <= 2 * inch) }
}

// A box with a keel and a ridge on its deck, both 1" high, and `out` thirty-seconds from the
// stringer.
fn ridged(out: Int) -> Text {
  keel = "{out - 1}/32,0,corner; {out}/32,-1,corner; {out + 1}/32,0,corner"
  ridge = "{out + 1}/32,2,corner; {out}/32,3,corner; {out - 1}/32,2,corner"
  "0,0; {keel}; 9,0,corner; 9,2,corner; {ridge}; 0,2"
}

test "a ridge is sampled in every slice, wherever it runs" (aft: u8, fore: u8) {
  sections = "section 1/2; {ridged(Int(aft) + 2)}; section 1.5; {ridged(Int(fore) + 2)}"
  for slice in sample(board("outline; 0,9; 2,9; bottom; 0,0; 2,0; {sections}")) {
    heights = slice.spots.map(spot => spot.up)
    expect heights.min() == -inch and heights.max() == 3 * inch
  }
}

type Stations = List<(u8, u8)> where 3 <= it.size <= 5

test "between two measurements, the board is at least as big as the smaller" (stations: Stations) {
  // Each is a distance in half inches, and a size in 64ths for the width, the keel and the deck.
  rows = List.filled_by(stations.size, at => {
    (stations[..at].sum(station => Int(station.0) % 8 + 1), Int(stations[at].1) + 1)
  })

  outline = rows.map(((x, size)) => "{x}/2,{size}/64").join(";")
  sections =
    rows.map(((x, size)) => "section {x}/2; 0,0; 1,-{size}/64,corner; 0,{size}/64").join(";")
  slices = sample(board("outline; {outline}; bottom; 0,0; {rows[rows.size - 1].0}/2,0; {sections}"))
  for at in 1..rows.size {
    least = min(rows[at - 1].1, rows[at].1) * inch / 64
    for quarter in 2 * rows[at - 1].0..2 * rows[at].0 {
      spots = spots_at(slices, quarter * inch / 4)
      expect spots.any(spot => spot.out >= least)
      expect spots.any(spot => spot.up >= least) and spots.any(spot => spot.up <= -least)
    }
  }
}

// Each row has a step from the one before, a height, and a number that picks its mark.
type Draws = List<(u8, u8, u8)> where 2 <= it.size <= 6

const marks: List<Str> = [",flat", "", ",flat", ",corner", ",flat", ",hollow"]

test "the samples between two neighboring `flat` rows are on a straight line" (draws: Draws) {
  skin = each(Skin.all)
  xs = List.filled_by(draws.size, at => draws[..at].sum(draw => Int(draw.0) % 4 + 1))
  ys = List.filled_by(draws.size, at => {
    if skin == :section_bottom and at == 0 { 0 } else { Int(draws[at].1) + 1 }
  })

  drawn_marks = draws.map(draw => marks[Int(draw.2) % marks.size])
  rows = List.filled_by(draws.size, at => "{xs[at]},{ys[at]}/64{drawn_marks[at]}")
  end = xs[xs.size - 1]
  plank = "outline; 0,{end}; 1,{end}; bottom; 0,0; 1,0; section 0"
  slices = sample(board(match skin {
    :outline => "outline; {rows.join(";")}; bottom; 0,0; {end},0; section 0; 0,0; 0,1"
    :bottom => "bottom; {rows.join(";")}; outline; 0,1; {end},1; section 0; 0,0; 0,1"
    :foil =>
      "foil; {rows.join(";")}; outline; 0,1; {end},1; bottom; 0,0; {end},0; section 0; 0,0; 0,1"
    :section_bottom => "{plank}; {rows.join(";")}; {end},99,corner; 0,99"
    :deck => "{plank}; 0,0,corner; 1/1024,-99,corner; {end},-99,corner; {rows.reversed().join(";")}"
  }))

  // The skin's samples, as the file would have them. A section's other side is far from its rows.
  samples: List<(Int, Int)> = match skin {
    :outline => slices.map(slice => (slice.from_tail, slice.spots[0].out))
    :bottom => slices.map(slice => (slice.from_tail, slice.spots[0].up))
    :foil => slices.map(slice => (slice.from_tail, slice.spots[1].up))
    :section_bottom | :deck => {
      slices[1].spots.filter(spot => spot.up.abs() < 50 * inch).map(spot => (spot.out, spot.up))
    }
  }

  for at in 1..draws.size {
    if drawn_marks[at - 1] != ",flat" or drawn_marks[at] != ",flat" { continue }
    slope = F64(ys[at] - ys[at - 1]) / F64(xs[at] - xs[at - 1])
    for (x, y) in samples.filter(((x, _)) => xs[at - 1] * inch < x < xs[at] * inch) {
      on_line = (F64(ys[at - 1]) + slope * (to_inches(x) - F64(xs[at - 1]))) / 64.0
      expect to_inches(y).is_near(on_line, 1e-8)
    }
  }
}

// Whether a row at either end of the edge is a corner. An edge goes by the row where it ends.
fn has_corner(rows: [Measurement], edge: Int) -> Bool {
  rows[edge - 1].mark == :corner or rows[edge].mark == :corner
}

// The heights of the edge's two rows, with the lower first.
fn heights_of(rows: [Measurement], edge: Int) -> (Int, Int) {
  (min(rows[edge - 1].y, rows[edge].y), max(rows[edge - 1].y, rows[edge].y))
}

fn spans(rows: [Measurement], edge: Int, out: Int) -> Bool {
  min(rows[edge - 1].x, rows[edge].x) <= out <= max(rows[edge - 1].x, rows[edge].x)
}

// Samples a board that has just this section, and is as wide. It leaves out the two spots that
// stand for the lowest and highest ridges, since they're put on the stringer wherever those run.
fn skin_of(rows: [Text], foil: Str = "") -> (Section, List<Spot>) {
  var design = board("outline; 0,0; 1/4,0; bottom; 0,0; 1/4,0; {foil}; section 0; {rows.join(";")}")
  for edit row in design.outline { row.y = design.sections[0].rail().x }
  (design.sections[0], copy sample(design)[1].spots[..2 * (steps_across + 1)])
}

const any_mark: List<Str> = ["", ",corner", "", ",flat", ",corner", ",hollow"]

test "between a corner and the next row, a section is sampled between their heights" (
  draws: Draws,
) {
  is_deck = each(false, true)
  scale = each(1, 3)
  xs = List.filled_by(draws.size, at => draws[..at].sum(draw => Int(draw.0) % 32 + 1))
  drawn = List.filled_by(draws.size, at => {
    height = if at == 0 { 0 } else { Int(draws[at].1) - 128 }
    mark = any_mark[Int(draws[at].2) % any_mark.size]
    "{xs[at]}/4,{if is_deck { height + 64 * 99 } else { height }}/64{mark}"
  })

  // The other skin is level, and far from the drawn one.
  rail = "{xs[xs.size - 1]}/4"
  (section, spots) = skin_of(
    if is_deck {
      ["0,0,corner", "{rail},0,corner"] + drawn.reversed()
    } else {
      drawn + ["{rail},99,corner", "0,99,corner"]
    },
    foil: if scale == 1 { "" } else { "foil; 0,{99 * scale}; 1/4,{99 * scale}" },
  )

  rows = if is_deck { section.points[2..] } else { section.points[..draws.size] }
  for at, spot in spots {
    // The spots go in pairs, a bottom and then a deck.
    if (at % 2 == 1) != is_deck { continue }
    for edge in 1..rows.size {
      if not has_corner(rows, edge) or not spans(rows, edge, spot.out) { continue }
      (low, high) = heights_of(rows, edge)
      expect low * scale <= spot.up <= high * scale
    }
  }
}

// Such a section may double back, have level or upright edges, and even cross itself.
test "with a corner at every other row, each sample is between the heights of an edge" (
  draws: Draws,
) {
  parity = each(0, 1)
  inner = Set.of(draws.map(draw => (Int(draw.0) % 9 + 1, Int(draw.1) % 9 - 2))).keys()
  places = [(0, 0)] + inner + [(0, 4)]
  (section, spots) = skin_of(List.filled_by(places.size, at => {
    "{places[at].0},{places[at].1}/2{if at % 2 == parity { ",corner" } else { "" }}"
  }))

  rows = section.points
  for spot in spots {
    expect List.filled_by(rows.size - 1, at => at + 1).any(edge => {
      (low, high) = heights_of(rows, edge)
      spans(rows, edge, spot.out) and low <= spot.up <= high
    })
  }
}

// The sections have their highest and lowest rows on the stringer, so no ridge is sampled there.
test "on the stringer, the board is as thick as the foil, which is fitted as an outline" (
  draws: Draws,
) {
  // In thirds of an inch, so that most rows are off the slices' own spacing. Many are 0" thick.
  xs = List.filled_by(draws.size, at => draws[..at].sum(draw => Int(draw.0) % 24 + 1))
  ys = draws.map(draw => max(Int(draw.1) - 32, 0) * inch / 48)
  rows = List
    .filled_by(draws.size, at => {
      "{xs[at]}/3,{lengths.show(ys[at])}{marks[Int(draws[at].2) % marks.size]}"
    })
    .join(";")

  nose = xs[xs.size - 1]
  rest = """
    bottom; 0,1; {nose}/6,0; {nose}/3,2; section {nose}/12; 0,0; 4,1/3; 0,0.7
    section {nose}/6; 0,0; 4,1; 0,2.3; section {nose}/4; 0,0; 0,1/3
    """
  slices = sample(board("foil; {rows}; outline; 0,4; {nose}/3,4; {rest}"))
  as_outline = sample(board("outline; {rows}; {rest}"))

  var thicknesses = Map<Int, Int>()
  for at, slice in slices {
    // A section's own rows come last, and are left as they were measured.
    fitted = slice.spots[..slice.spots.size - (slice.section?.points.size else 0)]
    heights = fitted.filter(spot => spot.out == 0).map(spot => spot.up).sorted()
    thicknesses[slice.from_tail] = heights[heights.size - 1] - heights[0]
    expect thicknesses.get(as_outline[at].from_tail) == as_outline[at].half_width
  }

  for at, x in xs { expect thicknesses.get(x * inch / 3) == ys[at] }
  for at in 1..xs.size {
    for along, thickness in thicknesses {
      if xs[at - 1] * inch < 3 * along < xs[at] * inch {
        expect thickness >= min(ys[at - 1], ys[at])
      }
    }
  }
}

test "a foil scales every height about the bottom curve, and no width or measured row" {
  rows = """
    outline; 0,5; 6,9; 12,4; bottom; 0,2; 6,0; 12,3; section 3; {ridged(99)}
    section 9; 0,0,hollow; 6,-1/4; 7,1/2; 5,1 3/4; 0,2
    """

  // Both sections are 2" thick, and the foil runs straight from nothing to 6".
  unscaled = sample(board(rows))
  scaled = sample(board("{rows}; foil; 0,0; 12,6"))
  expect scaled.map(slice => slice.spots.size) == unscaled.map(slice => slice.spots.size)
  for at, slice in unscaled {
    rocker = slice.spots[2 * steps_across].up
    expect scaled[at].spots[36..] == slice.spots[36..]
    for index, spot in slice.spots[..36] {
      moved = scaled[at].spots[index]
      expect moved.along == spot.along and moved.out == spot.out
      expect to_inches(moved.up - rocker)
        .is_near(to_inches(spot.up - rocker) * to_inches(spot.along) / 4.0, 1e-9)
    }
  }
}

test "sections of one shape, at any size, scale to just the same depth of concave" {
  slices = sample(board("""
    outline; 0,9; 7,9; bottom; 0,0; 7,0; foil; 0,2; 7,2
    section 0; 0,0; 9,-1/8,corner; 0,1; section 7; 0,0; 9,-1/4,corner; 0,2
    """))
  for slice in slices { expect slice.spots.map(spot => spot.up).min() == -inch / 4 }
}
