// Fits a smooth curve through measured points.
//
// An ordinary cubic spline rings where a flat bottom meets a tight rail, and so would invent bumps.
// This one bends only the way that the points do, and turns a corner only where one is marked. It's
// straight between two points that are both marked `flat`, so two such runs meet at a corner too.
// Beside a section's corner it's also kept between the heights of the two rows, smooth or not.
import vectors { Vec2, vec2 }
import ./curves { Bend, Point, Span }

// A cubic Bézier curve from one measured point to the next.
data Piece {
  start: Vec2<F64>,
  start_handle: Vec2<F64>,
  end_handle: Vec2<F64>,
  end: Vec2<F64>,
  is_held: Bool = false,  // If so, it runs level wherever it would pass the heights of its ends.
}

pub type Spline { knots: List<Vec2<F64>>, pieces: List<Piece> }

// The angles between the curve and its chords, as it reaches a point and as it leaves. They add up
// to the turn between those chords, which is what makes the curve smooth there.
data Turn { arriving: F64, leaving: F64 }

pub fn through(points: [Point]) -> Spline {
  claim result.pieces.size == max(points.size - 1, 0)
  claim every at, piece in result.pieces {
    identical(piece.start, points[at].at) and identical(piece.end, points[at + 1].at)
  }

  turns = List.filled_by(points.size, at => turn_at(points, at))
  var pieces = List<Piece>()
  for at in 1..points.size {
    if is_flat_run(points[at - 1], points[at]) {
      pieces.push(piece_between(points[at - 1].at, points[at].at, 0.0, 0.0))
      continue
    }

    // An end or a corner takes the angle of the piece's other end, as an arc does.
    leaving = turns[at - 1]?.leaving else turns[at]?.arriving else 0.0
    arriving = turns[at]?.arriving else leaving
    pieces.push(piece_between(points[at - 1].at, points[at].at, leaving, arriving))
  }

  Spline { knots: points.map(point => point.at), pieces }
}

// Whether the piece goes no lower than the lower of the two points, and no higher than the higher.
spec fn Piece.stays_between(self, a: Point, b: Point) -> Bool {
  every t: F64 {
    if 0.0 <= t <= 1.0 {
      not (@at(t).y < min(a.at.y, b.at.y) or @at(t).y > max(a.at.y, b.at.y))
    }
  }
}

// For points that end where they began. It runs on past each end, so that the curve bends there as
// it does anywhere else. Otherwise a section's two halves would differ, and tilt at the stringer.
pub fn around(points: [Point]) -> Spline {
  // On either side of a corner, a section has no belly or crown that wasn't measured.
  claim result.pieces.size == points.size + 1
  claim every at in 1..points.size {
    if points[at - 1].source.mark == :corner or points[at].source.mark == :corner {
      result.pieces[at].stays_between(points[at - 1], points[at])
    }
  }

  extended = [points[points.size - 2]] + points + [points[1]]
  var spline = through(extended)

  // Beside a corner, the turn at the piece's other end shapes all of it. So a tight rail would
  // swell the whole width of a vee.
  for at, edit piece in spline.pieces {
    piece.is_held = extended[at].source.mark == :corner or extended[at + 1].source.mark == :corner
  }

  spline
}

fn is_flat_run(a: Point, b: Point) -> Bool { a.source.mark == :flat and b.source.mark == :flat }

fn is_smooth_at(points: [Point], at: Int) -> Bool {
  0 < at < points.size - 1 and points[at].source.mark != :corner
}

// The side that's longer, or that curves more at its far end, gets more of the turn. So a side
// that's straight gets none.
fn turn_at(points: [Point], at: Int) -> Turn? {
  if not is_smooth_at(points, at) { return none }
  before = points[at].at - points[at - 1].at
  after = points[at + 1].at - points[at].at
  angle = before.cross(after).atan2(before.dot(after))
  weight_before = before.length() * sharpness(points, at, at - 1)
  weight_after = after.length() * sharpness(points, at, at + 1)

  // On a circle, it's the sines of the two angles that are in proportion to the chords.
  arriving = (weight_before * angle.sin()).atan2(weight_after + weight_before * angle.cos())
  Turn { arriving, leaving: angle - arriving }
}

// When curvature changes steadily along a piece, a third of the angle at one end is due to the
// curvature at the other. Hence the cube root.
fn sharpness(points: [Point], at: Int, neighbor: Int) -> F64 {
  if is_flat_run(points[at], points[neighbor]) { return 0.0 }
  known = if is_smooth_at(points, neighbor) { neighbor } else { at }
  Bend(points[known - 1], points[known], points[known + 1]).curvature().abs().cbrt()
}

fn piece_between(start: Vec2<F64>, end: Vec2<F64>, leaving: F64, arriving: F64) -> Piece {
  chord = end - start
  start_handle = start + rotate(chord, -leaving).scale(handle_length(leaving, arriving))
  end_handle = end - rotate(chord, arriving).scale(handle_length(arriving, leaving))
  Piece { start, start_handle, end_handle, end }
}

// As a fraction of the chord. It's the length that draws an arc, but stops where the two tangents
// meet, since a handle that went further would put a reversal in the piece.
fn handle_length(angle: F64, far_angle: F64) -> F64 {
  for_arc = 1.0 / (3.0 * (angle / 2.0).cos().powi(2))
  spread = (angle.abs() + far_angle.abs()).sin()
  if spread <= 0.0 { return 1.0 / 3.0 }  // The tangents never meet.
  min(for_arc, far_angle.abs().sin() / spread)
}

fn rotate(v: Vec2<F64>, angle: F64) -> Vec2<F64> {
  v.scale(angle.cos()) + vec2(-v.y, v.x).scale(angle.sin())
}

fn Piece.at(self, t: F64) -> Vec2<F64> {
  middle = @start_handle.mix(@end_handle, t)
  place =
    @start.mix(@start_handle, t).mix(middle, t).mix(middle.mix(@end_handle.mix(@end, t), t), t)
  if not @is_held { return place }
  vec2(place.x, place.y.clamp(min(@start.y, @end.y), max(@start.y, @end.y)))
}

// Finds where the piece crosses the line through `place` that's square to `direction`. Its ends
// have to be on opposite sides of that line.
fn Piece.crossing(self, place: Vec2<F64>, direction: Vec2<F64>) -> Vec2<F64>? {
  side = (@start - place).dot(direction)
  if side * (@end - place).dot(direction) >= 0.0 { return none }
  var low = 0.0, high = 1.0
  for _ in 0..48 {
    t = (low + high) / 2.0
    if side * (@at(t) - place).dot(direction) > 0.0 { low = t } else { high = t }
  }

  @at(low)
}

// The same curve, from one of its points to another.
pub fn Spline.part(self, span: Span) -> Spline {
  Spline { knots: @knots[span.first..=span.last], pieces: @pieces[span.first..span.last] }
}

// Returns each place where the curve meets the line through `place` that's square to `direction`.
pub fn Spline.crossings(self, place: Vec2<F64>, direction: Vec2<F64>) -> List<Vec2<F64>> {
  on_line = @knots.filter(knot => (knot - place).dot(direction) == 0.0)
  on_line + @pieces.filter_map(piece => piece.crossing(place, direction))
}

// The curve's lowest and highest y at an x within its measurements.
pub fn Spline.extent_at(self, x: F64) -> (F64, F64) {
  heights = @crossings(vec2(x, 0.0), vec2(1.0, 0.0)).map(place => place.y).sorted_by(y => y)
  (heights[0], heights[heights.size - 1])
}

// For a curve that runs from tail to nose, and so has one y at each x.
pub fn Spline.y_at(self, x: F64) -> F64 {
  next = @knots.partition_point(knot => knot.x < x)
  if @knots[next].x == x { return @knots[next].y }
  place = @pieces[next - 1].crossing(vec2(x, 0.0), vec2(1.0, 0.0))
    else panic("x is between this piece's ends")
  place.y
}

// The same, but never below both of the measurements that x is between.
pub fn Spline.y_without_sag(self, x: F64) -> F64 {
  next = @knots.partition_point(knot => knot.x < x)
  max(@y_at(x), min(@knots[max(next - 1, 0)].y, @knots[next].y))
}
