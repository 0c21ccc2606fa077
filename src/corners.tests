// Adding true rows to an outline or a bottom never hides a corner that rows 3" apart show.
import random { Rng }
import ./blame { Fault }
import ./shapes { exactly, inch, usual_tolerance }

// Distances from the tail are in eighths of an inch here.
const three_inches = 24

// A line or a parabola, which turns by `turn` at each of its corners.
data Shape { is_outline: Bool, slope: F64, curvature: F64, corners: List<Int>, turn: F64 }

fn Shape.row(self, eighths: Int, marks_per_inch: Int) -> Text {
  x = F64(eighths) / 8.0
  beyond = F64(@corners.sum(corner => max(eighths - corner, 0))) / 8.0
  height = @slope * x + @curvature * x * x / 2.0 + @turn * beyond
  y = if @is_outline { 99.0 - height } else { height }
  "{eighths}/8,{(y * F64(marks_per_inch)).round()}/{marks_per_inch}"
}

fn Shape.faults(self, places: [Int], marks_per_inch: Int, marked: [Int] = []) -> List<Fault> {
  rows = places.map(x => @row(x, marks_per_inch) + if marked.has(x) { ",corner" } else { "" })
  text = rows.join(";")
  blame.faults(
    if @is_outline { shapes.outline(text) } else { shapes.bottom(text) },
    usual_tolerance,
  )
}

// The places that the kinks name.
fn named(faults: [Fault]) -> List<Int> {
  faults.filter(fault => fault.bump.kind == :kink).map(fault => 8 * fault.culprit.x / inch)
}

test "a slight corner names its own row, though leaving out the next would hide it" {
  shape = Shape {
    is_outline: false,
    slope: -0.06124,
    curvature: 0.0,
    corners: [120, 216],
    turn: 0.14877,
  }

  expect named(shape.faults(List.filled_by(25, at => 12 * at), 32)) == [120, 216]
}

test "a straight run between marked corners is no flat spot, though rounding sinks the corners" {
  shape = Shape {
    is_outline: false,
    slope: -0.24540046,
    curvature: 0.0,
    corners: [144, 240],
    turn: 0.06050017,
  }

  expect shape.faults(List.filled_by(144, at => 2 * at) + [287], 32, marked: shape.corners) == []
}

// One corner, or two that are at least 6" apart, from 3 degrees up.
fn draw_shape(edit rng: Rng) -> Shape {
  first = three_inches * rng.between(2, 6)
  second = first + three_inches * rng.between(2, 4)
  Shape {
    is_outline: rng.chance(0.5),
    slope: -0.4 * rng.float(),
    curvature: if rng.chance(0.5) { 0.0 } else { rng.float() / 100.0 },
    corners: if rng.chance(0.7) { [first] } else { [first, second] },
    turn: 0.05 + 0.4 * rng.float().powi(2),
  }
}

// Rows 3" apart, and others that are evenly spaced or scattered, in some or all of the curve.
fn draw_places(edit rng: Rng, length: Int) -> List<Int> {
  step = [1, 2, 4, 8, 12][rng.below(5)]
  share = [1.0, 1.0, 0.5, 0.1][rng.below(4)]
  from = if rng.chance(0.7) { 0 } else { rng.below(length) }
  List.filled_by(length + 1, x => x).filter(x => {
    x % three_inches == 0 or x == length or (x >= from and x % step == 0 and rng.chance(share))
  })
}

test "a corner that shows with rows 3 inches apart is one kink among more rows" (seed: u64) {
  var rng = random.new(seed)
  for _ in 0..10 {
    shape = draw_shape(edit rng)
    length = shape.corners[shape.corners.size - 1] + rng.between(25, 96)
    places = draw_places(edit rng, length)
    sparse = places.filter(x => x % three_inches == 0 or x == length)

    if named(shape.faults(sparse, exactly)) == shape.corners {
      expect named(shape.faults(places, exactly)) == shape.corners
    }

    // Rounding can lift another row by a tolerance against the corner. Each side falls away from a
    // straightedge there by half the turn, or a third if it's laid by rounded rows.
    if named(shape.faults(sparse, 32)) == shape.corners {
      found = named(shape.faults(places, 32))
      expect found.size == shape.corners.size
      for at, corner in shape.corners {
        expect F64((found[at] - corner).abs()) / 8.0 * shape.turn / 3.0 <= 1.0 / 32.0
      }
    }

    expect shape.faults(places, exactly, marked: shape.corners) == []
    expect shape.faults(places, 32, marked: shape.corners) == []
  }
}

test "a straight run into a marked corner is no flat spot, however slight the corner" (seed: u64) {
  var rng = random.new(seed)
  for _ in 0..10 {
    corners: List<Int> = [rng.between(72, 144), rng.between(240, 360)]
    shape = Shape { ..draw_shape(edit rng), curvature: 0.0, corners, turn: 0.06 * rng.float() }
    places = Set.of(draw_places(edit rng, 432) + corners).keys().sorted()
    faults = shape.faults(places, 32, marked: [corners[rng.below(2)]])
    expect faults.all(fault => fault.bump.kind != :flat_spot)
  }
}
