import math { pi }
import ./samples { points_at }

const rim = Curve.circle(Circle { center: Point {}, radius: 50.0 })

fn is_at(point: Point, x: F64, y: F64) -> Bool { point.distance_to(Point { x, y }) < 1e-6 }

test "half a rim has half the circumference, in any order of its points" {
  arc = Arc.along(rim, points_at([(0.0, 50.0), (50.0, 0.0), (-50.0, 0.0), (30.0, 40.0)]))
  expect arc.length().is_near(50.0 * pi, 1e-6)
  expect is_at(arc.start, -50.0, 0.0) and is_at(arc.middle, 0.0, 50.0)
  expect is_at(arc.outward(0.5), 0.0, 1.0)
}

test "an arc can cross the place where angles wrap round, and be most of a circle" {
  arc = Arc.along(rim, points_at([(0.0, 50.0), (-40.0, 30.0), (-40.0, -30.0), (0.0, -50.0)]))
  expect is_at(arc.middle, -50.0, 0.0)

  points = points_at([(40.0, 30.0), (0.0, 50.0), (-40.0, 30.0), (-50.0, 0.0), (-30.0, -40.0)])
  most = Arc.along(rim, points + points_at([(0.0, -50.0), (40.0, -30.0)]))
  expect most.length().is_near(50.0 * (2.0 * pi - 2.0 * (0.75).atan()), 1e-6)
}

test "three handles in a row make a straight arc" {
  arc = Arc { start: Point {}, middle: Point { x: 10.0 }, end: Point { x: 40.0 } }
  expect arc.curve() is :line(_) and arc.length() == 40.0
  expect is_at(arc.at(0.25), 10.0, 0.0)
  expect arc.fraction_of(Point { x: 30.0, y: 3.0 }) == 0.75
}

test "an arc stays on its circle, and ends at its last handle" {
  (x, y) = (each(-70, 0, 25), each(-90, -1, 8))
  arc = Arc {
    start: Point { x: -30.0 },
    middle: Point { x: F64(x), y: F64(y) },
    end: Point { x: 40.0 },
  }

  expect is_at(arc.at(1.0), 40.0, 0.0)
  for fraction in [0.1, 0.5, 0.8] {
    outside = arc.at(fraction) + arc.outward(fraction) * 2.0
    expect arc.offset(outside).is_near(2.0, 1e-6)
    expect arc.fraction_of(outside).is_near(fraction, 1e-6)
  }
}
