import ./point { Point }

pub data Circle { center: Point, radius: F64 }

// The direction has length 1.
pub data Line { origin: Point, direction: Point }

// A line is what circles come to as they widen without end, so a fit may turn out to be either.
pub type Curve = circle(Circle) | line(Line)

pub fn Circle.diameter(self) -> F64 { 2.0 * @radius }
pub fn Circle.at(self, angle: F64) -> Point { @center + Point.toward(angle) * @radius }
pub fn Circle.angle_of(self, point: Point) -> F64 { (point - @center).angle() }

// How far a point is from the curve. It's positive outside a circle, and to the left of a line.
pub fn Curve.offset(self, point: Point) -> F64 {
  match self {
    :circle(circle) => circle.center.distance_to(point) - circle.radius
    :line(line) => line.direction.cross(point - line.origin)
  }
}

pub fn Curve.miss(self, point: Point) -> F64 { @offset(point).abs() }

pub fn Curve.worst_miss(self, points: [Point]) -> F64 {
  var worst = 0.0
  for point in points { worst = max(worst, @miss(point)) }
  worst
}

// Moves the curve in or out until it misses the points by as much on one side as on the other.
pub fn Curve.balanced(self, points: [Point]) -> Curve {
  var (least, most) = (F64.infinity(), -F64.infinity())
  for point in points {
    offset = @offset(point)
    (least, most) = (min(least, offset), max(most, offset))
  }

  shift = (least + most) / 2.0
  match self {
    :circle(circle) => :circle(Circle { ..circle, radius: circle.radius + shift })
    :line(line) =>
      :line(Line { ..line, origin: line.origin + line.direction.turned_left() * shift })
  }
}

// Past this radius, in millimeters, rounding would matter more than the bend does.
pub const largest_radius = 1e10

// The point that's as far from a as from b, and as far from c as from d, if there's just one.
pub fn equidistant(a: Point, b: Point, c: Point, d: Point) -> Point? {
  (first, second) = (b - a, d - c)
  start = a.halfway_to(b)
  center =
    start + first.turned_left() * ((c.halfway_to(d) - start).dot(second) / first.cross(second))
  if center.distance_to(a) < largest_radius { center } else { none }
}
