// A straight run between two curves is a flat spot, however smoothly they ease into it.
import random { Rng }
import ./blame
import ./boards { Mark }
import ./bumps { Bump }
import ./curves { Point }
import ./lengths
import ./shapes { Skin, SkinRow, inch, usual_tolerance }

// It's straight from `from` to `to`. Beyond each end, the curvature builds up steadily over that
// end's ease, and then holds.
data Shape { from: F64, to: F64, eases: (F64, F64), curvature: F64, slope: F64 }

fn Shape.height(self, x: F64) -> F64 {
  (beyond, ease) = if x < @from { (@from - x, @eases.0) } else { (max(x - @to, 0.0), @eases.1) }
  @slope * x + @curvature * (beyond.powi(3) - max(beyond - ease, 0.0).powi(3)) / (6.0 * ease)
}

// The run is 18" to 24" long, and the curves are as tight as a shortboard's rocker, or twice that.
fn draw_shape(edit rng: Rng) -> Shape {
  Shape {
    from: 24.0 + 3.0 * rng.float(),
    to: 45.0 + 3.0 * rng.float(),
    eases: (0.1 + 18.0 * rng.float(), 0.1 + 18.0 * rng.float()),
    curvature: (1.0 + rng.float()) / 230.0,
    slope: if rng.chance(0.5) { 0.0 } else { 0.05 * rng.float() },
  }
}

// In half inches. The middle of the curve and its ends may be measured at different spacings.
fn draw_places(edit rng: Rng) -> List<Int> {
  steps = [1, 2, 6, 12]
  in_middle = steps[rng.below(4)]
  at_ends = steps[rng.below(4)]
  List
    .filled_by(145, x => x)
    .filter(x => x % (if 48 <= x <= 96 { in_middle } else { at_ends }) == 0)
}

// The heights are rounded to the tolerance.
fn points_of(skin: Skin, shape: Shape, places: [Int], mark: Mark?) -> List<Point> {
  curve_of(skin, places, 32, mark, x => shape.height(x))
}

// The row at 36" gets the mark.
fn curve_of(
  skin: Skin,
  places: [Int],
  marks_per_inch: Int,
  mark: Mark?,
  height: fn(F64) -> F64,
) -> List<Point> {
  scale = F64(marks_per_inch)
  skin.curve(places.map(x => {
    up = (scale * height(F64(x) / 2.0)).round() - (scale * height(0.0)).round()
    SkinRow {
      x: x * inch / 2,
      foam: 999 * inch / 32 - lengths.from_inches(up / scale),
      mark: if x == 72 { mark } else if x is 0 | 144 { :corner } else { none },
    }
  }))
}

fn covers(points: [Point], bump: Bump, x: F64) -> Bool {
  ends = [points[bump.span.first].at.x, points[bump.span.last].at.x]
  ends.any(end => end < x) and ends.any(end => end > x)
}

test "a run that the curve eases into is one flat spot, until it's marked" (seed: u64) {
  skin = each(Skin.all)
  var rng = random.new(seed)
  shape = draw_shape(edit rng)
  places = draw_places(edit rng)

  points = points_of(skin, shape, places, none)
  expect bumps.find_all(points, usual_tolerance) is [bump]
    and bump.kind == :flat_spot
    and covers(points, bump, 36.0)
  expect bumps.find_all(points_of(skin, shape, places, :flat), usual_tolerance) == []
}

// The run isn't quite straight, and is measured finely, so how much of it counts as straight
// depends on the tolerance.
fn draw_slack_run(edit rng: Rng, skin: Skin) -> List<Point> {
  shape = Shape { ..draw_shape(edit rng), from: 28.0 + 5.0 * rng.float(), to: 39.0 }
  slack = rng.float() / 3000.0
  spacing = [4, 6, 12][rng.below(3)]
  places = List.filled_by(144 / spacing + 1, at => at * spacing)
  curve_of(skin, places, 256, none, x => shape.height(x) + slack * (x - 36.0).powi(2))
}

test "from 1/8 down, half the tolerance keeps a flat spot, or has a bump in its place" (seed: u64) {
  var rng = random.new(seed)
  points = draw_slack_run(edit rng, each(Skin.all))
  var tolerance = lengths.parse(each("1/8", "0.1"))
  var coarser = blame.faults(points, tolerance)
  for _ in 0..5 {
    tolerance /= 2
    finer = blame.faults(points, tolerance)
    for flat in coarser.filter(fault => fault.bump.kind == :flat_spot) {
      overlapping = finer.filter(fault => fault.bump.span.overlaps(flat.bump.span))
      expect not overlapping.is_empty()

      // Unless the finer tolerance shows its own, it's the same fault, with the same line to check.
      expect overlapping == [flat] or overlapping.all(fault => fault.bump.tolerance == tolerance)
    }

    coarser = finer
  }
}
