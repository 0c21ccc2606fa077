// A reversal is a dent: a place where a straightedge bridges the curve, and leaves a gap that's
// deeper than the tolerance.
part of bumps

pub fn find_dents(points: [Point], tolerance: Length) -> List<Bump> {
  claim every bump in result { bump.respects_marks(points) }
  claim every gap: Span {
    if is_dent(points, gap, tolerance) { has_reversal(result, gap) }
  }

  stretches = curves.split_at(points.map(point => Kind.reversal.is_excused_at(point)))
  var found = List<Bump>()
  for at, stretch in stretches {
    invariant every done in 0..at { has_each_dent(found, points, stretches[done], tolerance) }

    found.append(reversals(points, stretch, tolerance))
  }

  found
}

fn reversals(points: [Point], stretch: Span, tolerance: Length) -> List<Bump> {
  claim every bump in result { bump.kind == :reversal and stretch.holds(bump.span) }
  claim has_each_dent(result, points, stretch, tolerance)

  gaps = curves.gaps(points, stretch)
  var found = List<Bump>()
  for at, gap in gaps {
    invariant every done in 0..at {
      if is_deep(points, gaps[done], tolerance) { has_reversal(found, gaps[done]) }
    }

    depths = points[gap.first + 1..gap.last].map(point => offset(points, gap, point))
    deepest = depths.find_max_by(depth => depth) else panic("a gap has a point in it")
    if depths.any(depth => exceeds(depth, tolerance)) {
      worst = gap.first + 1 + deepest
      found.push(Bump { kind: :reversal, span: gap, worst, size: depths[deepest], tolerance })
    }
  }

  found
}

// Lifts the points in each dent to the straightedge, so that its rim isn't taken for a curve.
fn with_dents_filled(points: [Point], found: [Bump]) -> List<Point> {
  claim result.size == points.size
  claim every at in 0..points.size { result[at].source == points[at].source }

  var filled = copy points
  for dent in found.filter(bump => bump.kind == :reversal) {
    rim = points[dent.span.first].at
    direction = (points[dent.span.last].at - rim).normalize_or_zero()
    for at in dent.span.first + 1..dent.span.last {
      filled[at].at = rim + direction.scale((points[at].at - rim).dot(direction))
    }
  }

  filled
}
