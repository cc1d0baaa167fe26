// Each measured point stands for a small disc, whose radius is the measuring error. A circle can
// grow or shrink until it's wedged against some of those discs, so the widest and the narrowest
// circles that fit are among the ones that this file lists.
import ./curve { Circle, largest_radius }
import ./point { Point }

// Every circle that touches three of the discs, or touches two at the ends of a diameter.
pub fn wedged_circles(points: [Point], error: F64) -> List<Circle> {
  var circles = List<Circle>()
  for i, a in points {
    for j in 0..i {
      circles.extend(across_two(a, points[j], error))
      for k in 0..j {
        circles.extend(touching_three(a, points[j], points[k], error))
      }
    }
  }

  circles.filter(circle => 0.0 < circle.radius < largest_radius)
}

fn across_two(a: Point, b: Point, error: F64) -> List<Circle> {
  step = (b - a).unit() * error
  ends = [(a + step, b - step), (a + step, b + step), (a - step, b - step), (a - step, b + step)]
  ends.map(((from, to)) => Circle {
    center: from.halfway_to(to),
    radius: from.distance_to(to) / 2.0,
  })
}

// This is the problem of Apollonius. Put a at the origin, and think of a circle as a point in
// space, whose x and y are its center and whose z is that center's distance from a. The circles
// then lie on a cone. Touching b on a chosen side is a plane, and so is touching c. Those meet in
// a line, which crosses the cone twice at most.
fn touching_three(a: Point, b: Point, c: Point, error: F64) -> List<Circle> {
  var circles = List<Circle>()
  for (b_gap, c_gap) in [(0.0, 0.0), (0.0, 2.0), (2.0, 0.0), (2.0, 2.0)] {
    for found in on_cone(Vector.of(b - a, b_gap * error), Vector.of(c - a, c_gap * error)) {
      center = a + Point { x: found.x, y: found.y }
      circles.push(Circle { center, radius: (found.z + error).abs() })
    }
  }

  circles
}

// Each plane is the points p for which p.dot(normal) is half of normal.cone_dot(normal).
fn on_cone(first: Vector, second: Vector) -> List<Vector> {
  along = first.cross(second)
  start = (
    second.cross(along) * first.cone_dot(first) + along.cross(first) * second.cone_dot(second)
  ) / (2.0 * along.dot(along))
  roots(along.cone_dot(along), start.cone_dot(along), start.cone_dot(start))
    .map(root => start + along * root)
}

// Solves a t² + 2 b t + c = 0, in the form that doesn't subtract nearly equal numbers.
fn roots(a: F64, b: F64, c: F64) -> List<F64> {
  q = -(b + (b * b - a * c).sqrt().copysign(b))
  [q / a, c / q].filter(root => root.is_finite())
}

data Vector { x: F64, y: F64, z: F64 }
Vector is vector

fn Vector.of(point: Point, z: F64) -> Vector { Vector { x: point.x, y: point.y, z } }
fn Vector.dot(self, other: Vector) -> F64 { @x * other.x + @y * other.y + @z * other.z }
fn Vector.cone_dot(self, other: Vector) -> F64 { @x * other.x + @y * other.y - @z * other.z }

fn Vector.cross(self, other: Vector) -> Vector {
  Vector {
    x: @y * other.z - @z * other.y,
    y: @z * other.x - @x * other.z,
    z: @x * other.y - @y * other.x,
  }
}
