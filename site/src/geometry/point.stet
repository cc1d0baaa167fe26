// A position or a direction on the sheet, in millimeters. As on graph paper, y points up.
pub data Point { x: F64 = 0.0, y: F64 = 0.0 }
pub Point is vector

// The direction at an angle, in radians counterclockwise from the x axis.
pub fn Point.toward(angle: F64) -> Point { Point { x: angle.cos(), y: angle.sin() } }

pub fn Point.length(self) -> F64 { @dot(self).sqrt() }
pub fn Point.angle(self) -> F64 { @y.atan2(@x) }
pub fn Point.unit(self) -> Point { self / @length() }
pub fn Point.turned_left(self) -> Point { Point { x: -@y, y: @x } }
pub fn Point.dot(self, other: Point) -> F64 { @x * other.x + @y * other.y }
pub fn Point.cross(self, other: Point) -> F64 { @x * other.y - @y * other.x }
pub fn Point.distance_to(self, other: Point) -> F64 { (other - self).length() }
pub fn Point.halfway_to(self, other: Point) -> Point { (self + other) / 2.0 }

pub fn Point.farthest_of(self, points: [Point]) -> Point {
  points.max_by(point => @distance_to(point)) else self
}
