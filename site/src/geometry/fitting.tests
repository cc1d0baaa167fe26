import ./samples { Sherd, allows, points_at }

fn diameter_of(curve: Curve?) -> F64 {
  some(:circle(circle)) = curve else panic("this isn't a circle")
  circle.diameter()
}

// A chord c with a rise h belongs to a diameter of c² / 4h + h. The widest circle passes 0.5 under
// the top and 0.5 over the ends, and the narrowest does the opposite.
test "three points give the diameters that the chord formula does" {
  points = points_at([(-30.0, 0.0), (0.0, 10.0), (30.0, 0.0)])
  expect diameter_of(closest(points)).is_near(100.0, 1e-6)
  expect diameter_of(widest(points, 0.5)).is_near(900.0 / 9.0 + 10.0, 1e-6)
  expect (narrowest(points, 0.5)?.diameter() else 0.0).is_near(900.0 / 11.0 + 10.0, 1e-6)
}

test "a whole rim is pinned to twice the error either way" {
  points = points_at([(50.0, 0.0), (0.0, 50.0), (-50.0, 0.0), (0.0, -50.0)])
  expect diameter_of(widest(points, 0.5)).is_near(101.0, 1e-6)
  expect (narrowest(points, 0.5)?.diameter() else 0.0).is_near(99.0, 1e-6)
}

test "the widest curve is a line once the rise is down to twice the error" {
  expect widest(points_at([(-30.0, 0.0), (0.0, 1.0), (30.0, 0.0)]), 0.5) is some(:line(_))
  expect widest(points_at([(-30.0, 0.0), (0.0, 1.01), (30.0, 0.0)]), 0.5) is some(:circle(_))
}

test "nothing fits a zigzag, and the closest curve runs down its middle" {
  points = points_at([(0.0, 0.0), (10.0, 4.0), (20.0, 0.0), (30.0, 4.0), (40.0, 0.0)])
  expect widest(points, 0.5) is none and narrowest(points, 0.5) is none
  expect closest(points).worst_miss(points).is_near(2.0, 1e-6)
}

test "the closest curve misses by no more than the true rim does" (sherd: Sherd) {
  points = sherd.points(0.5)
  true_miss = F64(sherd.nudges.map(nudge => nudge.abs()).max() else 0) * 0.05
  expect closest(points).worst_miss(points) <= true_miss + 2.0 * slack
}

test "a little less error than the closest curve needs allows no curve at all" (sherd: Sherd) {
  points = sherd.points(0.5)
  needed = closest(points).worst_miss(points)
  expect widest(points, needed + 0.01) is not none
  if needed > 0.02 { expect widest(points, needed - 0.01) is none }
}

test "the true diameter is never outside the two ends, and nothing past them fits" (sherd: Sherd) {
  points = sherd.points(0.5)
  low = (narrowest(points, 0.5) else panic("the true rim fits")).diameter()
  expect low <= F64(sherd.diameter) and allows(points, 0.5 + 2.0 * slack, low)
  expect not allows(points, 0.5, low * 0.999)

  some(:circle(circle)) = widest(points, 0.5) else return
  high = circle.diameter()
  expect F64(sherd.diameter) <= high and allows(points, 0.5 + 2.0 * slack, high)
  expect not allows(points, 0.5, high * 1.001)
}
