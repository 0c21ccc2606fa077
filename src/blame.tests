import ./lengths { sixty_fourth }
import ./shapes { bottom, outline, section }

const tolerance = 2 * sixty_fourth

// The x of each bump's culprit.
fn blamed(points: [Point]) -> List<F64> {
  bumps.find(points, tolerance).map(bump => points[culprit(points, bump, tolerance)].at.x)
}

test "a point that stands out is blamed for the dents on both sides of it" {
  points = outline("0,5; 12,7.5; 24,9; 36,11; 48,9; 60,7.5; 72,5")
  expect blamed(points) == [36.0, 36.0]
  expect excess(points, 3) is some(inches) and inches.is_near(1.5, 1.0 / 64.0)
}

test "a point that's sunk is blamed for its own dent or flat spot" {
  expect blamed(outline("0,5; 12,7.5; 24,9; 36,{each("8", "9")}; 48,9; 60,7.5; 72,5")) == [36.0]
}

test "a nose that droops is blamed, though the reversal shows behind it" {
  points = bottom("0,2.25; 12,1; 24,1/4; 36,0; 48,1/4; 60,1; 72,2.25; 84,3")
  expect blamed(points) == [84.0]
  expect excess(points, 7) is none
}

test "a marked point isn't blamed even if leaving it out would cure the bump" {
  mark = each("corner", "flat")
  expect blamed(outline("0,5; 12,7.5; 24,9; 36,11,{mark}; 48,9; 60,7.5; 72,5")) == [24.0, 48.0]
}

test "a dent in a deck is blamed on the deck, and not on the rail beside it" {
  points = section("0,0; 8,0; 9,1/4; 9.5,1; 9,1.6; 7,1.7; 4,2.4; 0,2.5")
  expect blamed(points) == [7.0]
}
