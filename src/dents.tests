// Compares the dents that are reported on drawn curves, marks and all, with a plain model that lays
// a straightedge across every pair of rows.
import ./blame
import ./boards { Mark }
import ./curves { Point }
import ./shapes { Skin, SkinRow, inch, usual_tolerance }

// Rows are 6" apart. `foam` is how far the skin stands out there, in 256ths of an inch.
data Row { foam: Int, mark: Mark? }

const tolerance_in_256ths = 256 * usual_tolerance / inch

fn points_of(skin: Skin, rows: [Row]) -> List<Point> {
  // A deck has to be above the section's bottom.
  lift = if skin == :deck { 1 } else { 0 }
  in_ticks = List.filled_by(rows.size, at => {
    SkinRow { x: 6 * at * inch, foam: (rows[at].foam + lift) * inch / 256, mark: rows[at].mark }
  })

  skin.curve(in_ticks, other_edge: none)
}

// How far row `at` lies under a straightedge from row `a` to row `b`, square to it.
fn depth(rows: [Row], a: Int, at: Int, b: Int) -> F64 {
  rise = rows[b].foam - rows[a].foam
  area = 6 * 256 * (rise * (at - a) - (rows[at].foam - rows[a].foam) * (b - a))
  F64(area) / F64(6 * 256 * (b - a)).hypot(F64(rise))
}

// The greatest depth under any straightedge that passes over no row that `is_stop`.
fn deepest(rows: [Row], at: Int, is_stop: [Bool]) -> F64 {
  var most = 0.0
  for a in 0..at {
    for b in at + 1..rows.size {
      if not is_stop[a + 1..b].has(true) { most = max(most, depth(rows, a, at, b)) }
    }
  }

  most
}

// Whether each row is a marked corner, or part of a marked hollow, which is a run of sunken rows.
fn deliberate(rows: [Row], stringer: Int) -> List<Bool> {
  no_stops = List.filled(rows.size, false)
  is_sunk = List.filled_by(rows.size, at => deepest(rows, at, no_stops) > 0.0)
  List.filled_by(rows.size, at => {
    if rows[at].mark is some(:corner | :hollow) { return true }
    is_sunk[at] and [-1, 1].any(step => {
      var next = at
      while is_sunk[next] and rows[next].mark != :hollow { next += step }
      is_shared = is_sunk.get(next + step) == true or rows.get(next + step)?.mark == :hollow
      rows[next].mark == :hollow and (is_sunk[next] or next == stringer or not is_shared)
    })
  })
}

// Half of the rows get no mark, and a quarter get `hollow`.
const marks: List<Mark?> = [none, :hollow, none, :hollow, none, :corner, none, :flat]

type Draws = List<(u8, u8)> where 3 <= it.size <= 12

test "each unmarked dent is reported, and nothing deliberate is" (draws: Draws, arch: u8) {
  skin = each(Skin.all)

  // The arch parts the rows into several hollows, where a level curve mostly has one.
  steepness = each(0, Int(arch) / 4)
  half = List.filled_by(draws.size, at => Row {
    foam: Int(draws[at].0) + steepness * at * (draws.size - at),
    mark: marks[Int(draws[at].1) % marks.size],
  })

  rows = if skin is :section_bottom | :deck { half[1..].reversed() + half } else { copy half }
  origin = rows.size - half.size
  is_deliberate = deliberate(rows, origin)

  points = points_of(skin, half)
  row_of = points.map(point => origin + point.at.x.to_int_clamped(-99, 99) / 6)
  faults = blame.faults(points, usual_tolerance)

  // A mirrored row is reported by its measured twin.
  var is_reported = List.filled(half.size, false)
  for fault in faults {
    bump = fault.bump
    expect not is_deliberate[origin + fault.culprit.x / (6 * inch)]
    expect bump.kind == :reversal or fault.culprit.mark is none
    for row in row_of[bump.span.first + 1..bump.span.last] {
      expect not is_deliberate[row] and (bump.kind == :reversal or rows[row].mark is none)
      if bump.kind == :reversal { is_reported[(row - origin).abs()] = true }
    }

    if bump.kind == :reversal {
      expect bump.size * 256.0 > F64(tolerance_in_256ths)
      expect deepest(rows, row_of[bump.worst], is_deliberate) > bump.size * 256.0 - 1e-6
    }
  }

  for at in 0..half.size {
    if deepest(rows, origin + at, is_deliberate) > F64(tolerance_in_256ths) + 1e-6 {
      expect is_reported[at]
    }
  }
}

// Rows go round in order of their angle, so the rail may be scooped or undercut, but never crosses.
test "a section has a reversal just if a row is sunk, wherever round the rail" (draws: Draws) {
  roughness = each(0.0, 0.002, 0.02)
  rows = List.filled_by(draws.size, at => {
    angle = 3.0 * (F64(at) + F64(draws[at].0) / 300.0) / F64(draws.size) - 1.5
    radius = 6.0 - roughness * F64(draws[at].1)
    "{(radius * angle.cos()).to_fixed(6)},{(6.0 + radius * angle.sin()).to_fixed(6)}"
  })

  points = shapes.section("0,0; {rows.join(";")}; 0,12")
  places = points[1..].map(point => point.at)

  // A row's depth is its distance from the nearest straightedge that rests on the section.
  var depths = List.filled(places.size, F64.infinity())
  for a in places {
    for b in places.filter(place => place != a) {
      under = places.map(place => (b - a).cross(place - a) / (b - a).length())
      if under.any(depth => depth < -1e-9) { continue }
      for at in 0..places.size { depths[at] = min(depths[at], under[at]) }
    }
  }

  faults = blame.faults(points, usual_tolerance)
  expect faults.any(fault => fault.bump.kind == :reversal) == depths.any(each => each > 1.0 / 32.0)
}
