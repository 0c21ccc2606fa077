import ./shapes { bottom, outline, section, shortboard, usual_tolerance }
import ./boards

// Lists each bump's kind, and the x of its start, its worst point and its end.
fn found(points: [Point], tolerance: Length = usual_tolerance) -> Text {
  find_all(points, tolerance)
    .map(bump => {
      places = [bump.span.first, bump.worst, bump.span.last].map(at => "{points[at].at.x}")
      "{bump.kind.name} {places.join(" ")}"
    })
    .join(", ")
}

test "fair curves have no bumps" {
  expect found(outline("0,4; 12,7; 24,9; 36,9.5; 48,9; 60,6; 72,0")) == ""
  expect found(bottom("0,2; 12,1; 24,1/4; 36,0; 48,1/2; 60,2; 72,5")) == ""
  expect found(section("0,0; 4,0; 8,0; 9,1/4; 9.5,1; 9,1.6; 7,2.1; 4,2.4; 0,2.5")) == ""
  expect found(outline("0,4; 72,4")) == ""
}

test "a reversal is found in each kind of curve" {
  expect found(outline("0,4; 12,7; 24,8; 36,9.5; 48,9; 60,6; 72,0")) == "reversal 12 24 36"
  expect found(bottom("0,2; 12,1; 24,1/4; 36,1/2; 48,1/2; 60,2; 72,5")) == "reversal 24 36 48"
  expect found(section("0,0; 8,0; 9,1/4; 9.5,1; 9,1.6; 7,1.7; 4,2.4; 0,2.5")) == "reversal 9 7 4"
}

test "a long, shallow hollow is found though no three neighbors show it" {
  expect found(outline("0,5; 1,4.95; 2,4.92; 3,4.91; 4,4.92; 5,4.95; 6,5")) == "reversal 0 3 6"
}

test "a dent has to be deeper than the tolerance" {
  tenth = lengths.parse("0.1")
  expect found(outline("0,7.2; 6,7.1; 12,7.2"), tenth) == ""
  expect found(outline("0,7.2; 6,7.099999999; 12,7.2"), tenth) == "reversal 0 6 12"
}

test "a concave is one hollow across the stringer, and one mark anywhere in it covers it" {
  rail = "9,0; 9.5,3/4; 9,1.5; 6,2.2; 0,2.5"
  expect found(section("0,0; 3,-1/32; 6,-1/8; 8,-1/4; {rail}")) == "reversal -8 0 8"
  expect found(section("0,0,hollow; 3,-1/32; 6,-1/8; 8,-1/4; {rail}")) == ""
  expect found(section("0,0; 3,-1/32; 6,-1/8,hollow; 8,-1/4,corner; {rail}")) == ""
}

test "a hollow's mark reaches past a corner inside the hollow" {
  expect found(outline("0,9; 6,7,hollow; 12,6,corner; 18,7; 24,9")) == ""
}

test "a wing is a reversal until its corners are marked" {
  expect found(outline("0,4; 10,6; 11,7; 24,9; 36,9.5")) == "reversal 0 10 11"
  expect found(outline("0,4; 10,6,corner; 11,7,corner; 24,9; 36,9.5")) == ""
}

test "a mark doesn't hide a dent elsewhere" {
  mark = each("corner", "hollow", "flat")
  own = if mark == "flat" { "reversal 0 6 12, " } else { "" }
  expect found(outline("0,4; 6,4.5,{mark}; 12,7; 24,8; 36,9.5; 48,9")) == "{own}reversal 12 24 36"
}

test "a `flat` mark doesn't hide a dent at its own row" {
  expect found(outline("0,4; 12,7; 24,9; 36,8,flat; 48,9; 60,6; 72,0")) == "reversal 24 36 48"
}

test "a marked hollow may have a marked flat for its floor" {
  expect found(outline("0,9; 6,8,hollow; 12,7,flat; 18,7,flat; 24,9")) == ""
}

test "a mark on a hollow's rim doesn't hide the dent on its other side" {
  text = shortboard
    .replace("12, 7 11/32", "12, 6 3/4, hollow")
    .replace("18, 8 7/16", each("18, 8 7/16", "18, 8 7/16, hollow"))
    .replace("24, 9 5/32", "24, 8 21/32")
  expect found(curves.of_board(boards.parse(text))[0].points) == "reversal 18 24 30"
}

test "a mark on a rim covers the hollow beside it only if it can mean no other" {
  expect found(outline("0,8; 6,9,hollow; 12,8; 18,9; 24,8")) == ""
  expect found(outline("0,8; 6,9; 12,8; 18,9,hollow; 24,8")) == ""
  expect found(outline("0,8; 6,7; 12,9,hollow; 18,7; 24,8")) == "reversal 0 6 12, reversal 12 18 24"

  // The hollow that's marked here is too shallow to measure.
  expect found(outline("0,8; 6,8.5,hollow; 12,9,hollow; 18,7; 24,8")) == "reversal 12 18 24"
}

test "a mark on the spine of a double concave covers both sides" {
  rest = "3,1/8; 6,1/8; 9,0,corner; 9,1.5; 6,2.2; 0,2.5"
  expect found(section("0,0; {rest}")).starts_with("reversal 0 ")
  expect found(section("0,0,hollow; {rest}")) == ""
}

test "a deck's hollow that's marked out to the rail doesn't hide a dent across the bottom" {
  expect found(section("0,0; 9,-1/4,hollow; 7,1/4,hollow; 5,2; 0,2.5")) == "reversal -9 0 9"
}

type Steps = List<u8> where 3 <= it.size <= 12

// Tries a straightedge across every pair of points.
test "a reversal is reported wherever a straightedge shows a dent" (steps: Steps) {
  rows = List.filled_by(steps.size, at => "{at * 6},{steps[at]}/256")
  reported =
    find_all(outline(rows.join(";")), usual_tolerance).filter(bump => bump.kind == :reversal)
  var dents = Set<Int>()
  for a in 0..steps.size {
    for c in a + 2..steps.size {
      run = F64(6 * (c - a))
      rise = (F64(steps[c]) - F64(steps[a])) / 256.0
      for b in a + 1..c {
        gap = rise * F64(b - a) / F64(c - a) - (F64(steps[b]) - F64(steps[a])) / 256.0
        if gap * run / run.hypot(rise) > 1.01 / 32.0 {
          expect reported.any(bump => bump.span.first < b < bump.span.last)
        }

        if gap > 1.0 / 32.0 { dents.add(b) }
      }
    }
  }

  expect reported.all(bump => dents.has(bump.worst))
}

test "a straight run between two curves is a flat spot, unless it's marked" {
  expect found(outline("0,4; 12,7; 24,9; 36,9; 48,9; 60,6; 72,0")) == "flat_spot 24 36 48"
  expect found(outline("0,4; 12,7; 24,9; 36,9,flat; 48,9; 60,6; 72,0")) == ""
  expect found(bottom("0,2; 12,1; 24,1/2; 36,1/2; 48,1/2; 60,1/2; 72,1; 84,2"))
    == "flat_spot 24 36 60"
}

test "a point that has lost nearly all of its curve is a flat spot" {
  expect found(outline("0,3; 12,7; 24,9; 36,9 1/16; 48,9; 60,6; 72,0")) == "flat_spot 24 36 48"
}

test "a marked channel doesn't make a flat spot of the level bottom beside it" {
  rest = "4,0; 6,0; 8,0; 9,1/2; 9.5,1; 9,1.6; 7,2.1; 4,2.4; 0,2.5"
  expect found(section("0,0; 2,0; {each("3,0", "3,1/4,hollow", "3,1/4,corner")}; {rest}")) == ""
}

test "a flat spot beside a marked hollow is found if it's there without the hollow" {
  hollow = each("", "6,5,hollow; 12,5.5;")
  expect found(outline("0,5; {hollow} 18,8; 30,9; 42,10; 54,9; 66,5")) == "flat_spot 18 30 42"
}

test "a straight run into the tail isn't a flat spot" {
  expect found(bottom("0,3; 12,2; 24,1; 36,1/2; 48,3/4; 60,2; 72,5")) == ""
}

test "an eased run is a flat spot only if there's a curve beyond both of its ends" {
  eased = "18,0; 24,0; 30,1/8; 36,9/16; 42,1 1/4"
  expect found(bottom("0,0; 6,0; 12,0; {eased}")) == ""
  expect found(bottom("0,1/2; 6,0; 12,0; {eased}")) == "flat_spot 6 12 24"
}

test "neither a dent nor a kink is a curve for a run to ease into" {
  eased = "18,0; 24,0; 30,0; 36,1/8; 42,9/16; 48,1 1/4"
  expect found(bottom("0,0; 6,1/2; 12,0; {eased}")) == "reversal 0 6 12"
  expect found(bottom("0,1; 6,1/2; 12,0; {eased}")) == "kink 6 12 18"
}

test "a level bottom that eases into the rails isn't a flat spot, however it's measured" {
  level = each("8,0", "1,0; 4,0; 8,0", "1/4,0; 2,0; 4,0; 6,0; 8,0")
  expect found(section("0,0; {level}; 8.5,1/32; 9,1/4; 9.5,1; 9,1.6; 7,2.1; 4,2.4; 0,2.5")) == ""
}

test "a flat spot is found among close measurements, as one fault" {
  rows = List.filled_by(73, x => {
    from_middle = max((x - 36).abs(), 8)
    "{x},{(1500 - from_middle * from_middle) / 5}/32"
  })

  [bump] = find_all(outline(rows.join(";")), usual_tolerance) else panic("one bump")
  expect bump.kind == :flat_spot and bump.span == Span { first: 28, last: 44 }
}

test "a corner is a kink until it's marked" {
  expect found(outline("0,3; 6,5.1; 12,7; 18,7.7; 24,8.2; 30,8.5")) == "kink 6 12 18"
  expect found(outline("0,3; 6,5.1; 12,7,corner; 18,7.7; 24,8.2; 30,8.5")) == ""
}

test "a vee is a kink at the stringer until it's marked" {
  rest = "3,1/8; 6,1/4; 8.5,1/2; 9.5,1.1; 8.5,1.8; 5,2.3; 0,2.5"
  expect found(section("0,0; {rest}")) == "kink -3 0 3"
  expect found(section("0,0,corner; {rest}")) == ""
}

test "rounding an arc to the tolerance makes no bumps, however it's spaced" (
  steps: Steps,
  extra_radius: u8,
) {
  marks_per_inch = each(8, 16, 32)
  radius = 120.0 + 4.0 * F64(extra_radius)
  rows = List.filled_by(steps.size, at => {
    sixteenths = steps[..at].sum(step => Int(step) + 1)
    height = radius - (radius.powi(2) - (F64(sixteenths) / 16.0 - 80.0).powi(2)).sqrt()
    "{sixteenths}/16,{(height * F64(marks_per_inch)).round()}/{marks_per_inch}"
  })

  expect found(bottom(rows.join(";")), lengths.parse("1/{marks_per_inch}")) == ""
}

// The curve is straight for some rows at each end, and a parabola between.
test "cutting a marked hollow anywhere in a fair curve makes no bumps" (
  straight: (u8, u8),
  place: u8,
  width: u8,
  depth: u8,
) {
  from = Int(straight.0) % 12
  to = 30 - Int(straight.1) % 12
  first = 1 + Int(place) % 29
  last = min(first + Int(width) % 4, 29)
  marked = each(first..=last)
  cut = each(0, Int(depth) + 64)
  rows = List.filled_by(31, at => {
    bent = at.clamp(from, to)
    height = 4 * (bent - 15) * (2 * at - bent - 15) + if first <= at <= last { cut } else { 0 }
    "{at * 3},{height}/128{if at == marked and cut > 0 { ",hollow" } else { "" }}"
  })

  expect found(bottom(rows.join(";"))) == ""
}
