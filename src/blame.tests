import ./lengths { sixty_fourth }
import ./shapes { bottom, outline, section, shortboard }

const tolerance = 2 * sixty_fourth

// The x of each bump's culprit.
fn blamed(points: [Point]) -> List<F64> {
  faults(points, tolerance).map(fault => lengths.to_inches(fault.culprit.x))
}

test "a point that stands out is blamed for the dents on both sides of it" {
  points = outline("0,5; 12,7.5; 24,9; 36,11; 48,9; 60,7.5; 72,5")
  expect blamed(points) == [36.0, 36.0]
  expect excess(points, 3) is some(inches) and inches.is_near(1.5, 1.0 / 64.0)
}

test "a point that's sunk is blamed for its own dent or flat spot" {
  expect blamed(outline("0,5; 12,7.5; 24,9; 36,{each("8", "9")}; 48,9; 60,7.5; 72,5")) == [36.0]
}

test "a nose that droops is blamed, though the reversal shows behind it" {
  points = bottom("0,2.25; 12,1; 24,1/4; 36,0; 48,1/4; 60,1; 72,2.25; 84,3")
  expect blamed(points) == [84.0]
  expect excess(points, 7) is none
}

test "a corner isn't blamed even if leaving it out would cure the bump, but a `flat` row is" {
  expect blamed(outline("0,5; 12,7.5; 24,9; 36,11,corner; 48,9; 60,7.5; 72,5")) == [24.0, 48.0]
  expect blamed(outline("0,5; 12,7.5; 24,9; 36,11,flat; 48,9; 60,7.5; 72,5")) == [36.0, 36.0]
}

test "a shallow dent in a long flat is blamed on its own row, though that has the run's mark" {
  points = outline("0,4; 12,7; 24,9; 30,9; 36,8 15/16,flat; 42,9; 48,9; 60,6; 72,0")
  expect blamed(points) == [36.0]
}

test "a row is measured from a straight run only if it's part of one" {
  rows = "0,6; 6,8; 12,9,flat; 36,8 3/4,flat; 60,9,flat; 66,8; 72,6"
  expect excess(outline(rows), 3) is some(inches) and inches.is_near(-0.25, 1e-9)
  expect excess(outline(rows.replace("3/4,flat", "3/4")), 3)
    == excess(outline(rows.replace(",flat", "")), 3)
}

test "a dent in a deck is blamed on the deck, and not on the rail beside it" {
  points = section("0,0; 8,0; 9,1/4; 9.5,1; 9,1.6; 7,1.7; 4,2.4; 0,2.5")
  expect blamed(points) == [7.0]
}

test "a point in a hollow isn't blamed when the hollow's mark is on another point" {
  points = outline("0,5; 6,5,hollow; 12,5.5; 18,8; 30,9; 42,10; 54,9; 66,5")
  expect points.map(point => point.is_deliberate())[..4] == [false, true, true, false]
  expect blamed(points) is [x] and x > 12.0
}

test "a low point on a section's bottom is blamed, and not the point that it's measured from" {
  expect blamed(section("0,0; 4,-1/4; 8,0; 9,1/4; 9.5,1; 9,1.6; 7,2.1; 4,2.4; 0,2.5")) == [4.0]
}

test "half an inch of error in the example's outline or bottom is traced to its row" {
  fair = curves.of_board(boards.parse(shortboard))[each(0, 1)].points
  at = each(1..11)
  var points = copy fair
  points[at].at.y += each(-0.5, 0.5)
  found = faults(points, tolerance)
  expect not found.is_empty() and found.all(fault => fault.culprit == fair[at].source)
}
