import ../geometry/samples { Sherd, allows, points_at }

fn chord(half_width: F64, rise: F64) -> List<Point> {
  points_at([(-half_width, 0.0), (0.0, rise), (half_width, 0.0)])
}

// The ends are 900 / 11 + 10 and 900 / 9 + 10, and the length is 100 asin(0.6).
test "a chord of 60 mm that rises 10 mm is from a rim of 91.9 to 110 mm" {
  :measured(found) = measure(chord(30.0, 10.0), 0.5) else panic("this can be measured")
  expect found.band == Band { low: 91.9, high: 110.0 }
  expect found.length == 64.4
}

test "it takes three different points" {
  expect measure([], 0.5) is :undetermined(:too_few)
  expect measure(points_at([(0.0, 0.0), (0.0, 0.0), (0.0, 0.0)]), 0.5) is :undetermined(:too_few)
  expect measure(points_at([(0.0, 0.0), (9.0, 9.0), (0.0, 0.0)]), 0.5) is :undetermined(:too_few)
}

test "a crumb is too short, however bent it is" {
  expect measure(chord(1.9, 2.0), 0.5) is :undetermined(:too_short)
}

test "a fragment is too straight if a line fits it, or a circle wider than any pot" {
  expect measure(chord(30.0, each(0.0, 0.5, 1.0, 1.4)), 0.5) is :undetermined(:too_straight(_, _))
  expect measure(chord(30.0, 1.5), 0.5) is :measured(_)
}

test "a smaller error can bound a fragment that a larger one can't" {
  expect measure(chord(30.0, 1.0), 0.1) is :measured(_)
}

test "scattered points say what error they'd need" {
  points = points_at([(0.0, 0.0), (10.0, 4.0), (20.0, 0.0), (30.0, 4.0), (40.0, 0.0)])
  :undetermined(:scattered(needed)) = measure(points, 0.5) else panic("no circle fits")
  expect needed.is_near(2.0, 1e-6)
}

test "a clump that fits a narrow circle and a wide one, but none between, isn't given a band" {
  points = points_at([(3.9, 2.2), (13.4, 2.6), (9.8, 3.2), (4.7, 0.3)])
  expect allows(points, 1.0, 9.0) and allows(points, 1.0, 380.0) and not allows(points, 1.0, 27.2)
  expect measure(points, 1.0) is :undetermined(:ambiguous)
}

fn expect_just_the_band(points: [Point], error: F64, band: Band) {
  (low, high) = (to_float(band.low), to_float(band.high))
  for step in 0..=12 {
    expect allows(points, error + 2.0 * fitting.slack, low + (high - low) * F64(step) / 12.0)
  }

  for past in [0.11, 1.0, 20.0] {
    expect not allows(points, error, high + past)
    if past < low / 2.0 { expect not allows(points, error, low - past) }
  }
}

test "a real fragment is measured, and its band has the true diameter" (sherd: Sherd) {
  points = sherd.points(0.5)
  rise = F64(sherd.diameter) / 2.0 * (1.0 - (F64(sherd.degrees).to_radians() / 2.0).cos())
  :measured(found) = measure(points, 0.5) else {
    expect rise < 4.0
    return
  }

  expect found.band.has(Mm.units(sherd.diameter * 10))
  expect_just_the_band(points, 0.5, found.band)
}

type Cell = Int where 0 <= it <= 24

test "whatever the points, a band is exactly the diameters that they allow" (
  cells: [(Cell, Cell); 5],
  has_four: Bool,
) {
  points =
    cells[..if has_four { 4 } else { 5 }].map(((x, y)) => Point { x: F64(x), y: F64(y) / 3.0 })
  if measure(points, 1.0) is :measured(found) { expect_just_the_band(points, 1.0, found.band) }
}
