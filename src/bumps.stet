// Finds the places where a curve isn't fair, much as a shaper does with a straightedge.
import ./curves { Point, bulge }
import ./lengths { Length, from_inches }

// Some consecutive points of a curve, by index, with both ends included.
pub data Span { first: Size, last: Size }

pub type Kind = reversal

// The fault lies strictly between the ends of `span`. At the point `worst`, it's `size` inches.
pub data Bump { kind: Kind, span: Span, worst: Size, size: F64 }
  where span.first < worst < span.last

pub fn find(points: [Point], tolerance: Length) -> List<Bump> {
  var found = List<Bump>()
  for stretch in split_at(deliberate_points(points)) {
    found.append(reversals(points, stretch, tolerance))
  }

  // What's wholly in a section's mirrored half is also found in the measured half.
  found.retain(bump => points[bump.span.first + 1..bump.span.last].any(p => not p.is_mirrored()))
  found.sorted_by(bump => bump.worst)
}

// Says of each point whether it's marked, or lies in a hollow that has a `hollow` mark anywhere.
fn deliberate_points(points: [Point]) -> List<Bool> {
  var in_marked_hollow = List.filled(points.size, false)
  for stretch in split_at(points.map(point => point.source.mark == :corner)) {
    for gap in gaps(points, stretch) {
      if points[gap.first..=gap.last].any(point => point.source.mark == :hollow) {
        for at in gap.first + 1..gap.last { in_marked_hollow[at] = true }
      }
    }
  }

  List.filled_by(points.size, at => points[at].source.mark is not none or in_marked_hollow[at])
}

// Cuts a curve at each break. A break ends one stretch and begins the next.
fn split_at(is_break: [Bool]) -> List<Span> {
  var stretches = List<Span>(), first = 0
  for last in 1..is_break.size {
    if is_break[last] or last == is_break.size - 1 {
      stretches.push(Span { first, last })
      first = last
    }
  }

  stretches
}

// Rolls a straightedge along the stretch, and returns each place where it bridges some points.
fn gaps(points: [Point], stretch: Span) -> List<Span> {
  var edges = List<Span>()
  for last in stretch.first + 1..stretch.last + 1 {
    var first = last - 1
    while edges.last() is some(edge)
        and exceeds(-bulge(points[edge.first], points[first], points[last]), 0) {
      first = edge.first
      _ = edges.pop()
    }

    edges.push(Span { first, last })
  }

  edges.filter(edge => edge.last > edge.first + 1)
}

fn reversals(points: [Point], stretch: Span, tolerance: Length) -> List<Bump> {
  var found = List<Bump>()
  for gap in gaps(points, stretch) {
    depths = offsets(points, gap)
    deepest = depths.find_max_by(depth => depth) else panic("a gap has a point in it")
    if exceeds(depths[deepest], tolerance) {
      worst = gap.first + 1 + deepest
      found.push(Bump { kind: :reversal, span: gap, worst, size: depths[deepest] })
    }
  }

  found
}

// How far each point inside the span is from a straightedge laid across it.
fn offsets(points: [Point], span: Span) -> List<F64> {
  inside = points[span.first + 1..span.last]
  inside.map(point => bulge(points[span.first], point, points[span.last]).abs())
}

// Compares in ticks, so that a float's last digit can't tip a size that equals the limit.
fn exceeds(inches: F64, limit: Length) -> Bool { from_inches(inches) > limit }
