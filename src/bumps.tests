import ./lengths { sixty_fourth }
import ./shapes { bottom, outline, section }

// Lists each bump's kind, and the x of its start, its worst point and its end.
fn found(points: [Point], tolerance: Length = 2 * sixty_fourth) -> Text {
  find(points, tolerance)
    .map(bump => {
      places = [bump.span.first, bump.worst, bump.span.last].map(at => "{points[at].at.x}")
      "{bump.kind.name} {places.join(" ")}"
    })
    .join(", ")
}

test "fair curves have no bumps" {
  expect found(outline("0,4; 12,7; 24,9; 36,9.5; 48,9; 60,6; 72,0")) == ""
  expect found(bottom("0,2; 12,1; 24,1/4; 36,0; 48,1/2; 60,2; 72,5")) == ""
  expect found(section("0,0; 4,0; 8,0; 9,1/4; 9.5,1; 9,1.6; 7,2.1; 4,2.4; 0,2.5")) == ""
  expect found(outline("0,4; 72,4")) == ""
}

test "a reversal is found in each kind of curve" {
  expect found(outline("0,4; 12,7; 24,8; 36,9.5; 48,9; 60,6; 72,0")) == "reversal 12 24 36"
  expect found(bottom("0,2; 12,1; 24,1/4; 36,1/2; 48,1/2; 60,2; 72,5")) == "reversal 24 36 48"
  expect found(section("0,0; 8,0; 9,1/4; 9.5,1; 9,1.6; 7,1.7; 4,2.4; 0,2.5")) == "reversal 9 7 4"
}

test "a long, shallow hollow is found though no three neighbors show it" {
  expect found(outline("0,5; 1,4.95; 2,4.92; 3,4.91; 4,4.92; 5,4.95; 6,5")) == "reversal 0 3 6"
}

test "a dent has to be deeper than the tolerance" {
  tenth = lengths.parse("0.1")
  expect found(outline("0,7.2; 6,7.1; 12,7.2"), tenth) == ""
  expect found(outline("0,7.2; 6,7.099999999; 12,7.2"), tenth) == "reversal 0 6 12"
}

test "a concave is one hollow across the stringer, and one mark anywhere in it covers it" {
  rail = "9,0; 9.5,3/4; 9,1.5; 6,2.2; 0,2.5"
  expect found(section("0,0; 3,-1/32; 6,-1/8; 8,-1/4; {rail}")) == "reversal -8 0 8"
  expect found(section("0,0,hollow; 3,-1/32; 6,-1/8; 8,-1/4; {rail}")) == ""
  expect found(section("0,0; 3,-1/32; 6,-1/8,hollow; 8,-1/4,corner; {rail}")) == ""
}

test "a wing is a reversal until its corners are marked" {
  expect found(outline("0,4; 10,6; 11,7; 24,9; 36,9.5")) == "reversal 0 10 11"
  expect found(outline("0,4; 10,6,corner; 11,7,corner; 24,9; 36,9.5")) == ""
}

test "a mark doesn't hide a dent elsewhere" {
  mark = each("corner", "hollow", "flat")
  expect found(outline("0,4; 6,4.5,{mark}; 12,7; 24,8; 36,9.5; 48,9")) == "reversal 12 24 36"
}

type Steps = List<u8> where 3 <= it.size <= 12

// Tries a straightedge across every pair of points.
test "a reversal is reported wherever a straightedge shows a dent" (steps: Steps) {
  rows = List.filled_by(steps.size, at => "{at * 6},{steps[at]}/256")
  reported = find(outline(rows.join(";")), 2 * sixty_fourth).filter(bump => bump.kind == :reversal)
  var dents = Set<Int>()
  for a in 0..steps.size {
    for c in a + 2..steps.size {
      run = F64(6 * (c - a))
      rise = (F64(steps[c]) - F64(steps[a])) / 256.0
      for b in a + 1..c {
        gap = rise * F64(b - a) / F64(c - a) - (F64(steps[b]) - F64(steps[a])) / 256.0
        if gap * run / run.hypot(rise) > 1.01 / 32.0 {
          expect reported.any(bump => bump.span.first < b < bump.span.last)
        }

        if gap > 1.0 / 32.0 { dents.add(b) }
      }
    }
  }

  expect reported.all(bump => dents.has(bump.worst))
}
