import ./shapes { bottom, section }

test "the curve goes exactly through its measurements" {
  points = bottom("0,2.1; 12,1; 24,1/3; 36,0; 72,5")
  expect points.all(point => through(points).y_at(point.at.x) == point.at.y)
}

test "uneven points on a circle give that circle" {
  spline = through(bottom("0,25; 1,18; 10,5; 25,0; 32,1; 45,10"))
  for x in 0..=45 {
    expect spline.y_at(F64(x)).is_near(25.0 - F64(625 - (x - 25) * (x - 25)).sqrt(), 0.001)
  }
}

test "a rocker measured every foot is followed to a sixty-fourth" {
  spline = through(bottom("0,2.25; 12,1; 24,1/4; 36,0; 48,1/4; 60,1; 72,2.25; 84,4"))
  for x in 0..=84 {
    expect spline.y_at(F64(x)).is_near((F64(x - 36) / 24.0).powi(2), 1.0 / 64.0)
  }
}

test "a flat bottom stays flat beside a tight rail" {
  spline = through(section("0,0; 4,0; 8,0; 9,1/4; 9.5,1; 9,1.6; 7,2.1; 4,2.4; 0,2.5"))
  for x in 0..=8 { expect spline.extent_at(F64(x)).0.is_near(0.0, 1e-9) }
  expect spline.extent_at(0.0) == (0.0, 2.5)
}

test "a marked corner stays sharp" {
  expect through(bottom("0,2; 10,0,corner; 20,2")).y_at(5.0).is_near(1.0, 1e-9)
  expect through(bottom("0,2; 10,0; 20,2")).y_at(5.0) < 0.6
}

test "a curve from tail to nose may still dip past the rows beside a corner" {
  expect through(bottom("0,0,corner; 60,1/8; 72,5")).y_at(30.0) < -1.0
}

test "a section keeps its curve, except where that passes the rows beside a corner" {
  points = section("0,0; 8 3/4,0,corner; 10,1/2; 9,1 3/4; 4,2.5; 0,2.5")
  free = through([points[points.size - 2]] + points + [points[1]])
  fitted = around(points)

  // The rail starts out level from the hard edge, and then curves up as it would have.
  expect free.extent_at(9.0).0 < 0.0 and fitted.extent_at(9.0).0 == 0.0
  expect 0.0 < fitted.extent_at(9.9).0 < 0.4 and fitted.extent_at(9.9) == free.extent_at(9.9)

  // A crown stays if neither of its own rows is a corner.
  expect around(section("0,0; 9,1,corner; 8,2; 2,2; 0,1 7/8")).extent_at(5.0).1 > 2.125
}

test "a belly beside a corner counts once it has a row of its own" {
  spline = around(section("0,0,corner; 3,-1/4; 6 3/4,1/8; 7 1/4,5/8; 6 1/2,1 1/4; 0,1 7/8"))
  expect spline.extent_at(3.0).0 == -0.25 and -0.25 < spline.extent_at(1.5).0 < -0.125
}

test "the curve leaves a flat run smoothly" {
  spline = through(bottom("0,2; 12,0,flat; 60,0,flat; 72,2"))
  expect spline.y_at(each(11.9, 60.1)).is_near(0.0, 0.001)
}

type Steps = List<(u8, u8)> where 2 <= it.size <= 8

test "points that only turn one way give a curve that does too" (steps: Steps) {
  // The rows can fall 600" or climb 1,695", so from here they stay within a length's 100 feet.
  var rows: List<Text> = ["0,-550"], x = 0, y = -550 * 1024, slope = -300
  for (step, steepening) in steps {
    slope += Int(steepening)
    x += Int(step) + 1
    y += slope * (Int(step) + 1)
    rows.push("{x}/4,{y}/1024")
  }

  for piece in through(bottom(rows.join(";"))).pieces {
    places = List.filled_by(17, at => piece.at(F64(at) / 16.0))
    for at in 1..16 {
      expect (places[at] - places[at - 1]).cross(places[at + 1] - places[at]) > -1e-6
    }
  }
}

test "looking up one piece gives the same height as trying them all" (steps: Steps) {
  var rows: List<Text> = ["0,0"], x = 0
  for (step, height) in steps {
    x += Int(step) % 8 + 1
    rows.push("{x},{height}/16")
  }

  spline = through(bottom(rows.join(";")))
  for half in 0..=2 * x {
    expect spline.y_at(F64(half) / 2.0) == spline.extent_at(F64(half) / 2.0).1
  }
}
