import math { pi }
import ./samples { points_at }

const rim = Curve.circle(Circle { center: Point {}, radius: 50.0 })

fn is_at(point: Point, x: F64, y: F64) -> Bool { point.distance_to(Point { x, y }) < 1e-6 }

test "half a rim has half the circumference, in any order of its points" {
  arc = Arc.along(rim, points_at([(0.0, 50.0), (50.0, 0.0), (-50.0, 0.0), (30.0, 40.0)]))
  expect arc.length().is_near(50.0 * pi, 1e-6)
  expect is_at(arc.start, -50.0, 0.0) and is_at(arc.middle, 0.0, 50.0)
  expect is_at(arc.outward(0.5), 0.0, 1.0)
}

test "an arc can cross the place where angles wrap round, and be most of a circle" {
  arc = Arc.along(rim, points_at([(0.0, 50.0), (-40.0, 30.0), (-40.0, -30.0), (0.0, -50.0)]))
  expect is_at(arc.middle, -50.0, 0.0)

  points = points_at([(40.0, 30.0), (0.0, 50.0), (-40.0, 30.0), (-50.0, 0.0), (-30.0, -40.0)])
  most = Arc.along(rim, points + points_at([(0.0, -50.0), (40.0, -30.0)]))
  expect most.length().is_near(50.0 * (2.0 * pi - 2.0 * (0.75).atan()), 1e-6)
}

test "three handles in a row make a straight arc" {
  arc = Arc { start: Point {}, middle: Point { x: 10.0 }, end: Point { x: 40.0 } }
  expect arc.curve() is :line(_) and arc.length() == 40.0
  expect is_at(arc.at(0.25), 10.0, 0.0)
  expect arc.fraction_of(Point { x: 30.0, y: 3.0 }) == 0.75
}

test "an arc stays on its circle, and ends at its last handle" {
  (x, y) = (each(-70, 0, 25), each(-90, -1, 8))
  arc = Arc {
    start: Point { x: -30.0 },
    middle: Point { x: F64(x), y: F64(y) },
    end: Point { x: 40.0 },
  }

  expect is_at(arc.at(1.0), 40.0, 0.0)
  for fraction in [0.1, 0.5, 0.8] {
    outside = arc.at(fraction) + arc.outward(fraction) * 2.0
    expect arc.offset(outside).is_near(2.0, 1e-6)
    expect arc.fraction_of(outside).is_near(fraction, 1e-6)
  }
}

fn guide_through(pairs: [(F64, F64)]) -> Arc {
  handles = points_at(pairs)
  Arc { start: handles[0], middle: handles[1], end: handles[2] }
}

// The guide leaves as much uncovered on each side of the top point, until its end is nudged.
test "of two gaps that are as uncovered as each other, the wider is lost" {
  (x, start_x) = each((30.0, 0.0), (30.1, 50.0))
  points = points_at([(50.0, 0.0), (0.0, 50.0), (-30.0, -40.0)])
  guide = guide_through([(-30.0, 40.0), (0.0, -50.0), (x, 40.0)])
  expect Arc.along(rim, points, guide: guide).start.x.is_near(start_x, 1e-6)
}

// The points are on a circle of 90 m, and each of these guides is within 1 mm of them.
test "no guide sends a nearly straight fragment the long way round its best fit" {
  points = points_at([(-30.0, 0.0), (0.0, 0.01), (30.0, 0.0)])
  best = Arc { start: points[0], middle: points[1], end: points[2] }.curve()
  guide = guide_through(
    each(
      [(-30.0, 0.0), (0.0, 0.0), (30.0, 0.0)],
      [(-30.0, 0.0), (0.0, -0.6), (30.0, 0.0)],
      [(0.0, 0.6), (-30.0, 0.0), (30.0, 0.0)],
      [(0.0, -0.6), (30.0, 0.0), (-30.0, 0.0)],
    )
  )

  expect Arc.along(best, points, guide: guide).length().is_near(60.0, 0.01)
}
