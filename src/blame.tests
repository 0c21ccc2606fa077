import ./shapes { Skin, SkinRow, bottom, inch, outline, section, shortboard, usual_tolerance }

// The x of each bump's culprit.
fn blamed(points: [Point]) -> List<F64> {
  faults(points, usual_tolerance).map(fault => lengths.to_inches(fault.culprit.x))
}

fn excess_alone(points: [Point], at: Size) -> F64? { excess(points, Choice.alone(at)) }

test "a point that stands out is blamed for the dents on both sides of it" {
  points = outline("0,5; 12,7.5; 24,9; 36,11; 48,9; 60,7.5; 72,5")
  expect blamed(points) == [36.0, 36.0]
  expect excess_alone(points, 3) is some(inches) and inches.is_near(1.5, 1.0 / 64.0)
}

test "a point that's sunk is blamed for its own dent or flat spot" {
  expect blamed(outline("0,5; 12,7.5; 24,9; 36,{each("8", "9")}; 48,9; 60,7.5; 72,5")) == [36.0]
}

test "a nose that droops is blamed, though the reversal shows behind it" {
  points = bottom("0,2.25; 12,1; 24,1/4; 36,0; 48,1/4; 60,1; 72,2.25; 84,3")
  expect blamed(points) == [84.0]
  expect excess_alone(points, 7) is none
}

test "a corner isn't blamed even if leaving it out would cure the bump, but a `flat` row is" {
  expect blamed(outline("0,5; 12,7.5; 24,9; 36,11,corner; 48,9; 60,7.5; 72,5")) == [24.0, 48.0]
  expect blamed(outline("0,5; 12,7.5; 24,9; 36,11,flat; 48,9; 60,7.5; 72,5")) == [36.0, 36.0]
}

test "a shallow dent in a long flat is blamed on its own row, though that has the run's mark" {
  points = outline("0,4; 12,7; 24,9; 30,9; 36,8 15/16,flat; 42,9; 48,9; 60,6; 72,0")
  expect blamed(points) == [36.0]
}

test "a row is measured from a straight run only if it's part of one" {
  rows = "0,6; 6,8; 12,9,flat; 36,8 3/4,flat; 60,9,flat; 66,8; 72,6"
  expect excess_alone(outline(rows), 3) is some(inches) and inches.is_near(-0.25, 1e-9)
  expect excess_alone(outline(rows.replace("3/4,flat", "3/4")), 3)
    == excess_alone(outline(rows.replace(",flat", "")), 3)
}

test "a dent in a deck is blamed on the deck, and not on the rail beside it" {
  points = section("0,0; 8,0; 9,1/4; 9.5,1; 9,1.6; 7,1.7; 4,2.4; 0,2.5")
  expect blamed(points) == [7.0]
}

test "a point in a hollow isn't blamed when the hollow's mark is on another point" {
  points = outline("0,5; 6,5,hollow; 12,5.5; 18,8; 30,9; 42,10; 54,9; 66,5")
  expect points.map(point => point.is_deliberate())[..4] == [false, true, true, false]
  expect blamed(points) is [x] and x > 12.0
}

test "a low point on a section's bottom is blamed, and not the point that it's measured from" {
  expect blamed(section("0,0; 4,-1/4; 8,0; 9,1/4; 9.5,1; 9,1.6; 7,2.1; 4,2.4; 0,2.5")) == [4.0]
}

test "half an inch of error in the example's outline or bottom is traced to its row" {
  fair = curves.of_board(boards.parse(shortboard))[each(0, 1)].points
  at = each(1..11)
  var points = copy fair
  points[at].at.y += each(-0.5, 0.5)
  found = faults(points, usual_tolerance)
  expect not found.is_empty() and found.all(fault => fault.culprit == fair[at].source)
}

// The section is 2" thick, and the row is anywhere from just under its own side to just short of
// the other. The corners on the stringer keep its mirror image from swaying the curve.
test "a sunken row is measured against its own side, however deep it lies" (place: u8, depth: u8) {
  is_deck = each(false, true)
  rail = each("12,0,corner; 12,2,corner", "12,0,corner; 13,1; 12,2,corner")
  step = each(1, 3, 6)
  sunk = step * (1 + Int(place) % (12 / step - 1))
  inches = F64(1 + Int(depth) % 31) / 16.0

  xs = List.filled_by(12 / step - 1, at => (at + 1) * step)
  under = xs.map(x => "{x},{if x == sunk and not is_deck { inches } else { 0.0 }}").join(";")
  over = xs.reversed().map(x => "{x},{if x == sunk and is_deck { 2.0 - inches } else { 2.0 }}")
  points = section("0,0,corner; {under}; {rail}; {over.join(";")}; 0,2,corner")

  at = points.find_where(point => point.at.x == F64(sunk) and 0.0 < point.at.y < 2.0)
    else panic("one row is sunk")
  expect excess_alone(points, at) is some(found) and found.is_near(-inches, 1e-9)
}

test "a row that's sunk into a rounded section never has too much foam" (depth: u8) {
  xs = [0.0, 4.0, 8.0, 9.0, 9.5, 9.0, 7.0, 4.0, 0.0]
  var heights = [0.0, 0.0, 0.1, 0.4, 1.0, 1.6, 2.1, 2.4, 2.5]
  (sunk, other_side) = each((1, 2.4), (2, 1.85), (3, 1.6), (5, 0.4), (6, 0.1), (7, 0.0), (8, 0.0))
  heights[sunk] += (other_side - heights[sunk]) * (0.25 + 0.74 * F64(depth) / 255.0)
  points = section(List.filled_by(9, at => "{xs[at]},{heights[at].to_fixed(6)}").join(";"))

  // The four mirrored rows of the bottom come first.
  expect excess_alone(points, 4 + sunk) is some(inches) and inches < 0.0
}

// A gentle parabola, with a row every `spacing` inches. Each stands out further by its `errors`.
fn mistyped(skin: Skin, spacing: Int, errors: [F64]) -> List<Point> {
  skin.curve(List.filled_by(errors.size, at => {
    foam = 20.0 - F64(at * spacing).powi(2) / 8000.0 + errors[at]
    SkinRow { x: at * spacing * inch, foam: lengths.from_inches(foam) }
  }))
}

test "of two or three wrong neighbors, one is named, with its own error" (
  place: u8,
  sizes: [u8; 3],
) {
  skin = each(Skin.all)
  spacing = each(1, 3, 6)
  count = each(2, 3)
  outward = each(-1.0, 1.0)
  first = 4 + Int(place) % 8
  var errors = List.filled(19, 0.0)
  for at in 0..count {
    errors[first + at] = outward * (0.75 + F64(sizes[at]) / 1024.0)
  }

  dents = faults(mistyped(skin, spacing, errors), usual_tolerance)
    .filter(fault => fault.bump.kind == :reversal)
  expect not dents.is_empty()
  for dent in dents {
    error = errors[dent.culprit.x / (spacing * inch)]
    expect error != 0.0

    // A dent in the middle of three rows that stand out goes without any one of them.
    if outward > 0.0 and dent.bump.span.last - dent.bump.span.first == 2 { continue }
    expect dent.excess is some(inches) and inches.is_near(error, 1.0 / 128.0)
  }
}

test "two rows that are sunk in the example's bottom are blamed, and not the row beyond" {
  typed = shortboard.replace("42, 1/8", "42, 1 1/8").replace("48, 3/8", "48, 1 3/8")
  expect blamed(curves.of_board(boards.parse(typed))[1].points) == [42.0]
}

test "with no other rows to go by, it's those inside the dent that are wrong" {
  expect faults(outline("0,9; 24,7.5; 48,8; 72,9"), usual_tolerance) is [fault]
    and fault.culprit.y == 15 * inch / 2
    and fault.excess == -1.5
}

test "rows that are sunk across the stringer are measured without their mirror images" {
  points = section("0,0; 9,0,corner; 9,2,corner; 6,2; 3,1.25; 0,1")
  expect faults(points, usual_tolerance) is [fault]
    and fault.culprit.x == 0
    and fault.excess == -1.0
}

test "a corner is never one of the wrong neighbors" {
  expect blamed(outline("0,9; 6,9; 12,9; 18,9; 24,9; 30,10,corner; 36,10,corner; 42,9; 48,9"))
    .all(x => x != 30.0 and x != 36.0)
}

test "four wrong neighbors are too many, so the row is measured against those beside it" {
  points = outline("0,9; 6,9; 12,9; 18,9; 24,8; 30,8; 36,8; 42,8; 48,9; 54,9; 60,9; 66,9")
  [fault] = faults(points, usual_tolerance) else panic("one dent")
  expect fault.excess == excess_alone(points, fault.culprit.x / (6 * inch))
}
