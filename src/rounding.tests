// A fair curve isn't called bumpy just because its measurements were rounded to the tolerance.
import math { pi }
import random { Rng }
import vectors { Vec2, vec2 }
import ./bumps { Bump }
import ./curves { Point }
import ./shapes { bottom, exactly, inch, outline, section }

// What rounding does depends on the last digits, so each generated seed draws this many curves.
const curves_per_seed = 10

fn bumps_over(marks_per_inch: Int, points: [Point]) -> List<Bump> {
  bumps.find_all(points, inch / marks_per_inch)
}

// Writes the rows as a shaper would, to the nearest mark on the tape.
fn measured(places: [Vec2<F64>], marks_per_inch: Int, rounds_x: Bool = true) -> Text {
  x_marks = if rounds_x { marks_per_inch } else { exactly }
  places.map(place => "{to_mark(place.x, x_marks)},{to_mark(place.y, marks_per_inch)}").join(";")
}

fn to_mark(inches: F64, marks_per_inch: Int) -> Text {
  "{(inches * F64(marks_per_inch)).round()}/{marks_per_inch}"
}

// Rounding both numbers of the rows on a slope can leave a dent of up to √2 tolerances. Rules 4 and
// 5 disagree about that, and it's reported. See NOTES.md.
fn is_shallow_dent(bump: Bump, marks_per_inch: Int) -> Bool {
  bump.kind == :reversal and 1.0 < bump.size * F64(marks_per_inch) < 1.415
}

fn draw(edit rng: Rng, low: F64, high: F64) -> F64 { low + (high - low) * rng.float() }

test "a rocker that eases in the middle gets no flat spot from rounding" {
  heights = [2.201, 1.387, 0.851, 0.5, 0.27, 0.123, 0.036, 0.001, 0.03, 0.152, 0.376]
  places = List.filled_by(heights.size, at => vec2(6.0 * F64(at), heights[at]))
  expect bumps_over(16, bottom(measured(places, each(exactly, 16)))) == []
}

test "a rail that's measured closely gets no kink from rounding" {
  rail = "9 3/16,5/16; 9 13/16,7/16; 10 5/16,5/8; 10 5/8,3/4; 10 11/16,1 1/16; 10 5/8,1 9/16"
  expect bumps_over(16, section("0,0; {rail}; 9 3/16,2 3/8; 0,3")) == []
}

test "a rail that turned 3.4 times as sharply at one row before it was rounded has a kink" {
  rail = "134/32,8/32; 156/32,14/32; 165/32,19/32; 166/32,30/32; 164/32,46/32"
  expect bumps_over(32, section("0,0; {rail}; 4,2.5; 0,3")) is [bump] and bump.kind == :kink
}

// Heights are in sixteenths, one every 6".
fn kinds_in(heights: [F64]) -> List<bumps.Kind> {
  rows = List.filled_by(heights.size, at => "{at * 6},{to_mark(heights[at] / 16.0, exactly)}")
  bumps_over(16, bottom(rows.join(";"))).map(bump => bump.kind)
}

test "a flat spot or a kink is reported as soon as rounding can't explain it" {
  expect kinds_in([5.9, 0.0, 0.0, 0.0, 5.9]) == []
  expect kinds_in([6.3, 0.0, 0.0, 0.0, 6.3]) == [:flat_spot]
  expect kinds_in([0.0, 0.0, 0.0, 5.9, 11.8]) == []
  expect kinds_in([0.0, 0.0, 0.0, 6.4, 12.8]) == [:kink]
}

test "a flat spot that the curve eases into is reported as soon as rounding can't explain it" {
  // These are parabolas that start at the run's ends.
  expect kinds_in([35.2, 19.8, 8.8, 2.2, 0.0, 0.0, 0.0, 2.2, 8.8, 19.8, 35.2]) == []
  expect kinds_in([38.4, 21.6, 9.6, 2.4, 0.0, 0.0, 0.0, 2.4, 9.6, 21.6, 38.4]) == [:flat_spot]

  // With fewer rows beyond it, rounding explains more.
  expect kinds_in([11.6, 2.9, 0.0, 0.0, 0.0, 2.9, 11.6]) == []
  expect kinds_in([12.8, 3.2, 0.0, 0.0, 0.0, 3.2, 12.8]) == [:flat_spot]
}

test "rounding explains more on a slope, where both numbers count" {
  expect bumps_over(16, bottom("0,0; 102/16,97/16; 204/16,194/16; 301/16,296/16; 398/16,398/16"))
    == []
  expect bumps_over(16, bottom("0,0; 6.5,6; 13,12; 19,18.5; 25,25")).size == 1
}

test "far above the tolerance, a kink turns three times as sharply, and a flat spot a sixth" {
  expect kinds_in([37.0, 13.5, 0.0, 13.5, 37.0]) == []
  expect kinds_in([41.0, 15.5, 0.0, 15.5, 41.0]) == [:kink]
  expect kinds_in([30.0, 2.2, 0.0, 2.2, 30.0]) == []
  expect kinds_in([33.0, 2.2, 0.0, 2.2, 33.0]) == [:flat_spot]
}

test "a run that's straight to within 1/8 needn't be as slack as that" {
  expect kinds_in([27.0, 2.0, 0.0, 2.0, 27.0]) == [:flat_spot]
  expect kinds_in([30.0, 2.0, 0.0, 2.0, 30.0]) == [:flat_spot]
}

// How far a rocker rises, or an outline falls away, toward each end. It's a blend of a parabola and
// a higher power that tightens the tips.
fn sweep(edit rng: Rng, at_tail: F64, at_nose: F64) -> List<Vec2<F64>> {
  length = 12 * rng.between(5, 10)
  spacing = [3, 4, 6, 12][rng.below(4)]
  apex = F64(length) * draw(edit rng, 0.35, 0.65)
  share = draw(edit rng, 0.15, 1.0)
  power = rng.between(3, 6)
  List.filled_by(length / spacing + 1, at => {
    x = F64(at * spacing)
    (reach, rise) = if x < apex { (apex, at_tail) } else { (F64(length) - apex, at_nose) }
    u = (x - apex).abs() / reach
    vec2(x, rise * (share * u * u + (1.0 - share) * u.powi(power)))
  })
}

// Whether the bump was there before the rounding: the curve bent less than half as sharply as on
// each side, for a flat spot, or more than twice, for a kink.
fn was_there(places: [Vec2<F64>], bump: Bump) -> Bool {
  inside = radius(places, bump.span.first, bump.worst, bump.span.last)
  reach = bump.worst - bump.span.first
  [bump.span.first, bump.span.last].all(end => {
    beside = radius(places, end - reach, end, end + reach)
    match bump.kind {
      :flat_spot => inside > 2.0 * beside
      :kink => 2.0 * inside < beside
      :reversal => false
    }
  })
}

// The same for a flat spot that the curve eases into: beyond each end, and within twice the
// run's length, some row bent more than twice as sharply as the run.
fn was_eased_into(places: [Vec2<F64>], points: [Point], marks_per_inch: Int, bump: Bump) -> Bool {
  close = bumps.find_from_nearest_rows(points, inch / marks_per_inch)
  if bump.kind != :flat_spot or close.has(bump) { return false }

  inside = radius(places, bump.span.first, bump.worst, bump.span.last)
  length = (places[bump.span.last] - places[bump.span.first]).length()
  [(bump.span.first, -1), (bump.span.last, 1)].all(
    ((end, outward)) => any at in 1..places.size - 1 {
      (at - end) * outward >= 0
        and ((at - end).abs() <= 1 or (places[at] - places[end]).length() <= 2.0 * length)
        and inside > 2.0 * radius(places, at - 1, at, at + 1)
    }
  )
}

fn radius(places: [Vec2<F64>], before: Int, at: Int, after: Int) -> F64 {
  a = places[max(before, 0)] - places[at]
  b = places[min(after, places.size - 1)] - places[at]
  a.length() * b.length() * (a - b).length() / (2.0 * a.cross(b).abs())
}

test "rounding a rocker or an outline from a formula adds no bump" (seed: u64) {
  marks = each(8, 16, 32)
  var rng = random.stream(seed, marks)
  for _ in 0..curves_per_seed {
    at_tail = draw(edit rng, 1.0, 6.0)
    at_nose = draw(edit rng, 2.0, 9.0)
    rocker = sweep(edit rng, at_tail, at_nose)
    widest = draw(edit rng, 9.0, 12.0)
    rail = rocker.map(place => vec2(place.x, widest - place.y))
    for points in [bottom(measured(rocker, marks)), outline(measured(rail, marks))] {
      found = bumps_over(marks, points)
      expect found.all(
        bump => was_there(rocker, bump) or was_eased_into(rocker, points, marks, bump)
      )
    }
  }
}

test "rounding makes no bumps where the curvature jumps about, by less than double" (seed: u64) {
  marks = each(8, 16, 32)
  var rng = random.stream(seed, marks)
  for _ in 0..curves_per_seed {
    gentlest = 1.0 / draw(edit rng, 250.0, 900.0)
    var heading = draw(edit rng, -0.5, 0.0), places: List<Vec2<F64>> = [vec2(0.0, rng.float())]
    for at in 0..14 {
      chord = draw(edit rng, 0.5, 12.0)
      turn = chord * gentlest * if rng.chance(0.5) { 1.0 } else { 1.95 }
      direction = heading + turn / 2.0
      places.push(places[at] + vec2(direction.cos(), direction.sin()).scale(chord))
      heading += turn
    }

    expect bumps_over(marks, bottom(measured(places, marks, rounds_x: false))) == []
    found = bumps_over(marks, bottom(measured(places, marks)))
    expect found.all(bump => is_shallow_dent(bump, marks))
  }
}

test "rounding a fair curve makes no bumps, however close its rows are" (seed: u64) {
  marks = each(8, 16, 32)
  var rng = random.stream(seed, marks)
  longest_chord = draw(edit rng, 0.2, 3.0)
  is_even = rng.chance(0.5)
  gentlest = 1.0 / draw(edit rng, 120.0, 900.0)
  var heading = draw(edit rng, -0.4, 0.0), curvature = gentlest
  var places: List<Vec2<F64>> = [vec2(0.0, rng.float())]
  while places.last() is some(place) and place.x < 48.0 {
    chord = if is_even { longest_chord } else { draw(edit rng, 0.2, longest_chord) }

    // About every 6", the curvature may jump by just under double, or back.
    if rng.chance(chord / 6.0) {
      curvature = gentlest * if rng.chance(0.5) { 1.0 } else { 1.95 }
    }

    direction = heading + chord * curvature / 2.0
    places.push(place + vec2(direction.cos(), direction.sin()).scale(chord))
    heading += chord * curvature
  }

  rail = places.map(place => vec2(place.x, 99.0 - place.y))
  expect bumps_over(marks, outline(measured(rail, marks, rounds_x: false))) == []
  expect bumps_over(marks, bottom(measured(places, marks, rounds_x: false))) == []
  found = bumps_over(marks, bottom(measured(places, marks)))
  expect found.all(bump => is_shallow_dent(bump, marks))
}

// Half of a section, whose bottom and deck are each a quarter of an ellipse or of something boxier.
// It's measured at uneven steps.
fn oval(edit rng: Rng, steps_per_side: Int) -> List<Vec2<F64>> {
  width = draw(edit rng, 5.0, 12.0)
  thickness = draw(edit rng, 1.2, 3.5)
  apex = thickness * draw(edit rng, 0.25, 0.5)
  below = draw(edit rng, 0.5, 1.0)
  above = draw(edit rng, 0.65, 1.0)
  var places: List<Vec2<F64>> = [vec2(0.0, 0.0)]
  for step in 1 - steps_per_side..steps_per_side {
    angle = (F64(step) + draw(edit rng, -0.4, 0.4)) / F64(steps_per_side) * pi / 2.0
    (power, height) = if angle < 0.0 { (below, -apex) } else { (above, thickness - apex) }
    places.push(vec2(width * angle.cos().pow(power), apex + height * angle.sin().abs().pow(power)))
  }

  places + [vec2(0.0, thickness)]
}

test "rounding a section from a formula adds no flat spot or kink" (seed: u64) {
  marks = each(8, 16, 32)
  var rng = random.stream(seed, marks)
  for _ in 0..curves_per_seed {
    steps_per_side = rng.between(3, 16)

    // A section that has the same row twice is refused.
    var places = List<Vec2<F64>>(), rows = Set<Text>()
    for place in oval(edit rng, steps_per_side) {
      row = measured([place], marks)
      if not rows.has(row) { places.push(place) }
      rows.add(row)
    }

    points = section(measured(places, marks))
    unrounded = points.map(point => {
      place = places[point.source.line - 2]
      vec2(if point.is_mirrored() { -place.x } else { place.x }, place.y)
    })

    found = bumps_over(marks, points)
    expect found.all(bump => was_there(unrounded, bump) or is_shallow_dent(bump, marks))
  }
}

test "rounding both numbers on a straight slope can leave a dent deeper than the tolerance" {
  ramp = [vec2(0.0, 0.0), vec2(128.51, 0.49), vec2(136.49, 7.51), vec2(145.51, 15.49)]
  places = ramp.map(sixteenths => sixteenths.scale(1.0 / 16.0))
  expect bumps_over(exactly, bottom(measured(places, exactly))) == []
  expect bumps_over(16, bottom(measured(places, 16))) is [dent] and is_shallow_dent(dent, 16)
}
