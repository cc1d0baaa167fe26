// Finds the closest, the narrowest and the widest curve for some points. None of these searches
// starts from a guess or stops at a local best: each tries every curve that could be the answer.
// They all need at least two points that differ.
import ./curve { Circle, Curve, Line, equidistant }
import ./point { Point }
import ./tangents

// Room for rounding, in millimeters. It's a tenth of a micron.
pub const slack = 1e-4

// The curve whose worst miss is smallest. If any curve is within the error, this one is.
pub fn closest(points: [Point]) -> Curve {
  settle(points, few => closest_of(lines(few) + circles(few), few))
    else panic("a line passes through any two points")
}

// The narrowest circle that passes within `error` of every point, if any does.
pub fn narrowest(points: [Point], error: F64) -> Circle? {
  :circle(circle) = try settle(points, few => {
    Curve.circle(try allowed_circles(few, error).min_by(circle => circle.radius))
  }) else return none

  circle
}

// The widest circle that passes within `error` of every point, or a line if one of those does.
pub fn widest(points: [Point], error: F64) -> Curve? {
  settle(points, few => {
    if lines(few).first_where(line => fits(line, few, error)) is some(line) { return line }
    Curve.circle(try allowed_circles(few, error).max_by(circle => circle.radius))
  })
}

pub fn fits(curve: Curve, points: [Point], error: F64) -> Bool {
  points.all(point => curve.miss(point) <= error + slack)
}

// Trying every curve is slow for many points, but only a few of them decide the answer. So this
// solves for a few, adds the point that's missed by most, and goes round again. More points can
// only make the best answer worse, so one that's best for the few and suits the rest is the best.
fn settle(points: [Point], solve: fn([Point]) -> Curve?) -> Curve? {
  end = (try points.first()).farthest_of(points)
  var few: List<Point> = [end, end.farthest_of(points)]
  loop {
    curve = try solve(few)
    stray = try points.max_by(point => curve.miss(point))
    if curve.miss(stray) <= curve.worst_miss(few) + slack { return curve }
    few.push(stray)
  }
}

fn closest_of(curves: [Curve], points: [Point]) -> Curve? {
  curves.min_by(curve => curve.worst_miss(points))
}

fn allowed_circles(points: [Point], error: F64) -> List<Circle> {
  tangents.wedged_circles(points, error).filter(circle => fits(:circle(circle), points, error))
}

// The narrowest strip that holds the points has two of them on one of its edges.
fn lines(points: [Point]) -> List<Curve> {
  pairs(points).map(((a, b)) => {
    Curve.line(Line { origin: a, direction: (b - a).unit() }).balanced(points)
  })
}

// The thinnest ring that holds the points has two of them on each of its edges.
fn circles(points: [Point]) -> List<Curve> {
  pairs(pairs(points)).filter_map((((a, b), (c, d))) => {
    center = try equidistant(a, b, c, d)
    Curve.circle(Circle { center, radius: center.distance_to(a) }).balanced(points)
  })
}

fn pairs<T: Copy>(items: [T]) -> List<(T, T)> {
  var found = List<(T, T)>()
  for at, item in items {
    for earlier in items[..at] { found.push((earlier, item)) }
  }

  found
}
