import ../geometry/samples { Sherd, allows, points_at }
import ../helpers { spots }
import ./entry { Entry }
import ./fragment { Fragment }

fn chord(half_width: F64, rise: F64) -> List<Point> {
  points_at([(-half_width, 0.0), (0.0, rise), (half_width, 0.0)])
}

// The ends are 900 / 11 + 10 and 900 / 9 + 10, and the length is 100 asin(0.6).
test "a chord of 60 mm that rises 10 mm is from a rim of 91.9 to 110 mm" {
  :measured(found) = measure(chord(30.0, 10.0), 0.5) else panic("this can be measured")
  expect found.band == Band { low: 91.9, high: 110.0 }
  expect found.length == 64.4
}

test "it takes three different points" {
  expect measure([], 0.5) is :undetermined(:too_few)
  expect measure(points_at([(0.0, 0.0), (0.0, 0.0), (0.0, 0.0)]), 0.5) is :undetermined(:too_few)
  expect measure(points_at([(0.0, 0.0), (9.0, 9.0), (0.0, 0.0)]), 0.5) is :undetermined(:too_few)
}

test "a crumb is too short, however bent it is" {
  expect measure(chord(1.9, 2.0), 0.5) is :undetermined(:too_short)
}

test "a fragment is too straight if a line fits it, or a circle wider than any pot" {
  expect measure(chord(30.0, each(0.0, 0.5, 1.0, 1.4)), 0.5) is :undetermined(:too_straight(_, _))
  expect measure(chord(30.0, 1.5), 0.5) is :measured(_)
}

test "a fragment is too short under eight errors across, and not at eight" {
  expect measure(chord(1.99, 2.0), 0.5) is :undetermined(:too_short)
  expect measure(chord(2.0, 2.0), 0.5) is :measured(_)
  expect measure(chord(3.99, 4.0), 1.0) is :undetermined(:too_short)
  expect measure(chord(4.0, 4.0), 1.0) is :measured(_)
}

// The widest circle is 900 / (rise - 1) + rise, which is 2001.45 and then 1997.02.
test "a band can reach up to 2 m, and no further" {
  expect measure(chord(30.0, 1.45), 0.5) is :undetermined(:too_straight(_, _))
  :measured(found) = measure(chord(30.0, 1.451), 0.5) else panic("this can be measured")
  expect found.band.high == 1997.0
}

// 359 degrees of a rim of 100 mm is 313.3, and a rim of 99 mm only holds 311.0.
test "a rim that's nearly whole keeps its length, though the band's narrow end can't hold it" {
  points = List.filled_by(360, degrees => Point.toward(F64(degrees).to_radians()) * 50.0)
  :measured(found) = measure(points, 0.5) else panic("this can be measured")
  expect found.band == Band { low: 99.0, high: 101.0 } and found.length == 313.3
}

test "a smaller error can bound a fragment that a larger one can't" {
  expect measure(chord(30.0, 1.0), 0.1) is :measured(_)
}

test "scattered points say what error they'd need" {
  points = points_at([(0.0, 0.0), (10.0, 4.0), (20.0, 0.0), (30.0, 4.0), (40.0, 0.0)])
  :undetermined(:scattered(needed)) = measure(points, 0.5) else panic("no circle fits")
  expect needed.is_near(2.0, 1e-6)
}

test "a clump that fits a narrow circle and a wide one, but none between, isn't given a band" {
  points = points_at([(3.9, 2.2), (13.4, 2.6), (9.8, 3.2), (4.7, 0.3)])
  expect allows(points, 1.0, 9.0) and allows(points, 1.0, 380.0) and not allows(points, 1.0, 27.2)
  expect measure(points, 1.0) is :undetermined(:ambiguous)
}

test "a clump whose gap is on the narrow side of its best fit isn't given a band" {
  points = points_at([(12.1, 1.3), (2.0, 1.7), (9.4, 0.7), (10.5, 2.9)])
  expect allows(points, 1.0, 10.0) and allows(points, 1.0, 107.0) and not allows(points, 1.0, 18.0)
  expect measure(points, 1.0) is :undetermined(:ambiguous)
}

fn expect_just_the_band(points: [Point], error: F64, band: Band) {
  (low, high) = (to_float(band.low), to_float(band.high))

  // A lone diameter may have been rounded by 0.05 mm, which moves the circle by half of that.
  allowed = error + 2.0 * fitting.slack + if low == high { 0.025 } else { 0.0 }
  for step in 0..=12 {
    expect allows(points, allowed, low + (high - low) * F64(step) / 12.0)
  }

  for past in [0.11, 1.0, 20.0] {
    expect not allows(points, error, high + past)
    if past < low / 2.0 { expect not allows(points, error, low - past) }
  }
}

test "a band that has no whole tenth in it is the nearest one" {
  points = points_at([(2.0, 0.0), (3.0, 3.0), (12.0, 3.0), (8.0, 0.0)])
  expect allows(points, 1.0, 9.01) and not allows(points, 1.0, 9.0) and not allows(points, 1.0, 9.1)
  expect measure(points, 1.0) is :measured(found) and found.band == Band { low: 9.0, high: 9.0 }
}

test "a real fragment is measured, and its band has the true diameter" (sherd: Sherd) {
  points = sherd.points(0.5)
  rise = F64(sherd.diameter) / 2.0 * (1.0 - (F64(sherd.degrees).to_radians() / 2.0).cos())
  :measured(found) = measure(points, 0.5) else {
    expect rise < 4.0
    return
  }

  expect found.band.has(Mm.units(sherd.diameter * 10))
  expect_just_the_band(points, 0.5, found.band)
}

type Hundredths = Int where 100_00 <= it <= 900_00
type Sweep = Int where 120 <= it <= 340
type Side = inside | on | outside
type Sides = List<Side> where 3 <= it.size <= 30

// The points are as far off as the error lets them be, so that they leave the band little room.
test "a long stretch of any rim is measured, at any error that its points are within" (
  diameter: Hundredths,
  degrees: Sweep,
  sides: Sides,
  error: Tolerance,
) {
  step = F64(degrees).to_radians() / F64(sides.size - 1)
  points = List.filled_by(sides.size, at => {
    Point.toward(step * F64(at)) * (F64(diameter) / 200.0 + F64(Int(sides[at]) - 1) * in_mm(error))
  })

  finding = measure(points, error)
  expect finding is :measured(found)
    and found.band.low.units * 10 - 10 < diameter < found.band.high.units * 10 + 10
}

type Cell = Int where 0 <= it <= 24

test "whatever the points, a band is exactly the diameters that they allow" (
  cells: [(Cell, Cell); 5],
  has_four: Bool,
) {
  points =
    cells[..if has_four { 4 } else { 5 }].map(((x, y)) => Point { x: F64(x), y: F64(y) / 3.0 })
  if measure(points, 1.0) is :measured(found) { expect_just_the_band(points, 1.0, found.band) }
}

test "a fragment's length is its true rim's, less the widest gap between its points" (
  sherd: Sherd,
) {
  points = Sherd { ..sherd, nudges: List.filled(14, 0) }.points(0.5)
  :measured(found) = measure(points, 0.5) else return
  widest_gap = max(360.0 - F64(sherd.degrees), F64(sherd.degrees) / 13.0)
  expected = F64(sherd.diameter) / 2.0 * (360.0 - widest_gap).to_radians()
  expect to_float(found.length).is_near(expected, 0.051)
}

test "a fragment of just eight errors is measured a tenth to the right of the origin too" {
  fragment = Fragment {
    id: 1,
    label: "A",
    ware: "Haji",
    spots: spots([(0.1, 0.0), (2.1, 2.0), (4.1, 0.0)]),
  }

  piece = Entry(fragment, 0.5).piece else panic("this can be measured")
  expect piece.band == Band { low: 3.0, high: 6.0 } and piece.reading == 4.0
  expect measure(points_at([(0.1, 0.0), (2.1, 2.0), (4.09, 0.0)]), 0.5) is :undetermined(:too_short)
}

type Offset = Int where -900_00 <= it <= 900_00
type Slope = Int where 0 <= it <= 4

// This works in hundredths of a millimeter, where lengths can be compared exactly. Each direction
// is 25 long, and moving an end by a hundredth gives spans on both sides of the limit.
test "a fragment is too short exactly if it's under eight errors across, wherever it lies" (
  x: Offset,
  y: Offset,
  error: Tolerance,
  slope: Slope,
) {
  (across, up) = [(25, 0), (0, 25), (15, 20), (-20, 15), (7, 24)][slope]
  limit = 8 * error.units
  for wider in -1..=1 {
    for higher in -1..=1 {
      (dx, dy) = (across * limit / 25 + wider, up * limit / 25 + higher)
      corners = [(x, y), (x + (dx - dy) / 2, y + (dx + dy) / 2), (x + dx, y + dy)]
      points = points_at(corners.map(((a, b)) => (F64(a) / 100.0, F64(b) / 100.0)))
      is_too_short = measure(points, error) is :undetermined(:too_short)
      expect is_too_short == (dx * dx + dy * dy < limit * limit)
    }
  }
}

// This is 39.999996 mm across, and no two points come closer to the limit from under it.
test "a fragment that's the least bit under eight errors is still too short" {
  points = points_at([(0.0, 0.0), (-15.0, 20.0), (2.19, 39.94)])
  expect measure(points, 5.0) is :undetermined(:too_short)
}
