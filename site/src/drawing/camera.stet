// Turns millimeters on the sheet into the units of a drawing, whose y points down.
import math { pi }
import ../geometry/arc { Arc }
import ../geometry/curve { Circle }
import ../geometry/point { Point }

pub data Frame { width: F64, height: F64 }

// `origin` is where the sheet's origin is drawn, and `scale` is how long a millimeter is.
pub data Camera { origin: Point, scale: F64 }

// Shows all the points, as large as the margin allows. It never closes in on under `least` mm.
pub fn Camera.framing(points: [Point], frame: Frame, margin: F64, least: F64 = 30.0) -> Camera {
  (xs, ys) = (points.map(point => point.x), points.map(point => point.y))
  low = Point { x: xs.min() else 0.0, y: ys.min() else 0.0 }
  high = Point { x: xs.max() else 0.0, y: ys.max() else 0.0 }
  scale = min(
    (frame.width - 2.0 * margin) / max(high.x - low.x, least),
    (frame.height - 2.0 * margin) / max(high.y - low.y, least),
  )
  middle = low.halfway_to(high) * scale
  Camera {
    origin: Point { x: frame.width / 2.0 - middle.x, y: frame.height / 2.0 + middle.y },
    scale,
  }
}

pub fn Camera.show(self, point: Point) -> Point {
  Point { x: @origin.x + point.x * @scale, y: @origin.y - point.y * @scale }
}

pub fn Camera.point_under(self, drawn: Point) -> Point {
  Point { x: drawn.x - @origin.x, y: @origin.y - drawn.y } / @scale
}

// An SVG path through the points.
pub fn Camera.path(self, points: [Point]) -> Text {
  "M " + points.map(point => pair(@show(point))).join(" L ")
}

// This is in quarters, since rounding the ends of a half circle would move its center.
pub fn Camera.circle_path(self, circle: Circle) -> Text {
  radius = (circle.radius * @scale).to_fixed(2)
  corners = [0.0, 0.5, 1.0, 1.5, 2.0].map(half_turns => pair(@show(circle.at(half_turns * pi))))
  "M {corners.join(" A {radius} {radius} 0 0 0 ")} Z"
}

pub fn pair(point: Point) -> Text { "{point.x.to_fixed(2)} {point.y.to_fixed(2)}" }

// An arc with a radius of this many millimeters is as good as straight. Its circle is many times
// the size of the sheet, and its diameter swings wildly with the least move of a handle.
const straight_radius = 5000.0

// The circle that an arc is part of, if it's curved enough for that to be drawn or given a figure.
pub fn circle_to_show(arc: Arc) -> Circle? {
  if arc.curve() is :circle(circle) and circle.radius < straight_radius { circle } else { none }
}

// Points along an arc, with no more than this many degrees of turn between them.
pub fn trace_arc(arc: Arc, degrees: F64 = 1.0) -> List<Point> {
  steps = (arc.turn().abs().to_degrees() / degrees).ceil().to_int_clamped(8, 360)
  List.filled_by(steps + 1, step => arc.at(F64(step) / F64(steps)))
}

test "a framed drawing is centered, with y pointing down" {
  points = [Point { x: 10.0, y: 0.0 }, Point { x: 110.0, y: 40.0 }]
  camera = Camera.framing(points, Frame { width: 240.0, height: 200.0 }, 20.0)
  expect camera.path(points) == "M 20.00 140.00 L 220.00 60.00"
  expect camera.point_under(Point { x: 220.0, y: 60.0 }) == points[1]
}
