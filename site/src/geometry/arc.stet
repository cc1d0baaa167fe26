import math { tau }
import ./curve { Circle, Curve, Line, equidistant }
import ./point { Point }

// The arc that runs from one handle to another by way of a third. It may be straight.
pub data Arc { start: Point, middle: Point, end: Point }

pub type Handle = start | middle | end

// The stretch of a curve that the points cover, in whatever order they were taken. On a circle,
// that's all but one of the gaps between them, and `guide` shows which.
pub fn Arc.along(curve: Curve, points: [Point], guide: Arc? = none) -> Arc {
  match curve {
    :circle(circle) => round_circle(circle, points, guide)
    :line(line) => down_line(line, points)
  }
}

// Part of a circle, which runs counterclockwise from an angle. Both are in radians.
data Span { from: F64, width: F64 }

// Handles are kept to a hundredth of a millimeter, so they can't tell closer lengths apart.
const tie_mm = 0.01

// The part of the rim that's lost is the gap that the guide leaves most uncovered. Of gaps that
// tie, as they all do if there's no guide, it's the widest.
fn round_circle(circle: Circle, points: [Point], guide: Arc?) -> Arc {
  var gaps = gaps_between(points.map(point => circle.angle_of(point)).sorted())
  if guide?.left_uncovered(circle) is some(bare) {
    most = gaps.map(gap => gap.overlap(bare)).max() else panic("there's a gap after each point")
    gaps.retain(gap => (most - gap.overlap(bare)) * circle.radius <= tie_mm)
  }

  lost = gaps.max_by(gap => gap.width) else panic("the most uncovered gap is kept")
  (from, to) = (lost.from, lost.from - (tau - lost.width))
  Arc { start: circle.at(from), middle: circle.at((from + to) / 2.0), end: circle.at(to) }
}

fn gaps_between(angles: [F64]) -> List<Span> {
  (first, last) = (angles[0], angles[angles.size - 1])
  var gaps: List<Span> = [Span { from: last, width: tau - (last - first) }]
  for at in 1..angles.size {
    gaps.push(Span { from: angles[at - 1], width: angles[at] - angles[at - 1] })
  }

  gaps
}

// The other span may start inside this one, come round into it from behind, or do both.
fn Span.overlap(self, other: Span) -> F64 {
  ahead = (other.from - @from).floor_mod(tau)
  [ahead, ahead - tau].sum(start => max(0.0, min(@width, start + other.width) - max(0.0, start)))
}

// The part of a circle that this arc doesn't cover, as seen from that circle's center. It's none if
// the arc's own circle doesn't go round that center. The arc then covers under half a turn, and all
// the points that it fits are on that side too, so the widest gap is the one that's lost.
fn Arc.left_uncovered(self, circle: Circle) -> Span? {
  if @curve() is :line(_) or @offset(circle.center) >= 0.0 { return none }
  (from, to) = if @turn() > 0.0 { (@end, @start) } else { (@start, @end) }
  width = (circle.angle_of(to) - circle.angle_of(from)).floor_mod(tau)
  Span { from: circle.angle_of(from), width }
}

fn down_line(line: Line, points: [Point]) -> Arc {
  distances = points.map(point => line.direction.dot(point - line.origin)).sorted()
  start = line.origin + line.direction * distances[0]
  end = line.origin + line.direction * distances[distances.size - 1]
  Arc { start, middle: start.halfway_to(end), end }
}

pub fn Arc.handle(self, handle: Handle) -> Point {
  match handle {
    :start => @start
    :middle => @middle
    :end => @end
  }
}

pub fn Arc.with_handle(self, handle: Handle, to: Point) -> Arc {
  match handle {
    :start => Arc { ..self, start: to }
    :middle => Arc { ..self, middle: to }
    :end => Arc { ..self, end: to }
  }
}

pub fn Arc.curve(self) -> Curve {
  center = equidistant(@start, @middle, @middle, @end)
    else return :line(Line { origin: @start, direction: (@end - @start).unit() })
  :circle(Circle { center, radius: center.distance_to(@start) })
}

// How far the arc turns from end to end, in radians. It's positive if that's to the left.
pub fn Arc.turn(self) -> F64 {
  (first, second) = (@middle - @start, @end - @middle)
  2.0 * first.cross(second).atan2(first.dot(second))
}

pub fn Arc.length(self) -> F64 { @start.distance_to(@end) / chord_per_length(@turn()) }

// The point that's this fraction of the way along.
pub fn Arc.at(self, fraction: F64) -> Point {
  chord = @length() * fraction * chord_per_length(@turn() * fraction)
  @start + @heading(fraction / 2.0) * chord
}

// The direction away from the pot's center, this fraction of the way along.
pub fn Arc.outward(self, fraction: F64) -> Point {
  @heading(fraction).turned_left() * if @turn() > 0.0 { -1.0 } else { 1.0 }
}

// How far along the arc a point lies. It's under 0 or over 1 for a point that's past an end.
pub fn Arc.fraction_of(self, point: Point) -> F64 {
  (offset, bend) = (point - @at(0.5), @turn().abs() / @length())
  ahead = offset.dot(@heading(0.5))
  if bend < 1e-9 { return 0.5 + ahead / @length() }
  0.5 + (ahead * bend).atan2(1.0 + offset.dot(@outward(0.5)) * bend) / @turn().abs()
}

// How far a point is outside the arc's circle. It's negative for one that's inside.
pub fn Arc.offset(self, point: Point) -> F64 { @curve().offset(point) }

fn Arc.heading(self, fraction: F64) -> Point {
  Point.toward((@end - @start).angle() + (fraction - 0.5) * @turn())
}

fn chord_per_length(turn: F64) -> F64 {
  if turn == 0.0 { 1.0 } else { (turn / 2.0).sin() / (turn / 2.0) }
}
