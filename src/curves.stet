// Lays each of a board's curves out on a plane, all in the same way, so that one search for bumps
// serves them all: going along the points, the foam is on the left, so a fair curve turns left.
import vectors { Vec2, vec2 }
import ./boards { Board, Measurement, Part, Section }
import ./lengths { to_inches }

// A place in inches, and the measurement that put it there.
pub data Point { at: Vec2<F64>, source: Measurement }

pub data Curve { part: Part, points: List<Point> }

// Returns the measurements just as the file has them.
pub fn plot(measurements: [Measurement]) -> List<Point> {
  measurements.map(source => Point { at: vec2(to_inches(source.x), to_inches(source.y)), source })
}

pub fn of_board(board: Board) -> List<Curve> {
  // From tail to nose, it's the right-hand rail that has the foam on its left.
  rail = plot(board.outline).map(point => Point { ..point, at: vec2(point.at.x, -point.at.y) })
  var all: List<Curve> = [
    Curve { part: :outline, points: rail },
    Curve { part: :bottom, points: plot(board.bottom) },
  ]

  for section in board.sections {
    all.push(Curve { part: :section(section.from_tail), points: of_section(section) })
  }

  all
}

// Goes all the way round, from the far rail and back to it. A hollow or a ridge at the stringer
// only shows with both halves there.
pub fn of_section(section: Section) -> List<Point> {
  half = plot(section.points)
  rail = section.rail_index()
  mirror(half[..=rail]) + half + mirror(half[rail..])
}

fn mirror(points: [Point]) -> List<Point> {
  off_stringer = points.filter(point => point.source.x > 0)
  off_stringer.reversed().map(point => Point { ..point, at: vec2(-point.at.x, point.at.y) })
}

pub fn Point.is_mirrored(self) -> Bool { @at.x < 0.0 }

// How far `middle` stands out from a straightedge laid from `before` to `after`. It's negative in a
// hollow.
pub fn bulge(before: Point, middle: Point, after: Point) -> F64 {
  (middle.at - before.at).cross((after.at - before.at).normalize_or_zero())
}

// The circle through three points. Its curvature is `bulge / leverage`.
pub type Bend { pub readonly bulge: F64, leverage: F64 }

pub fn Bend.new(before: Point, middle: Point, after: Point) -> Bend {
  leverage = (middle.at - before.at).length() * (after.at - middle.at).length() / 2.0
  Bend { bulge: bulge(before, middle, after), leverage }
}

// One over the circle's radius, if the middle point stood `further` out than it does.
pub fn Bend.curvature(self, further: F64 = 0.0) -> F64 { (@bulge + further) / @leverage }

// How far the middle point would stand out on a circle of another curvature.
pub fn Bend.bulge_for(self, curvature: F64) -> F64 { curvature * @leverage }
