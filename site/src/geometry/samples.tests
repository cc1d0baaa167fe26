// Points for tests to measure, and a slow way to check what's found.
import ./curve { Circle }
import ./point { Point }

pub fn points_at(pairs: [(F64, F64)]) -> List<Point> { pairs.map(((x, y)) => Point { x, y }) }

pub type Diameter = Int where 40 <= it <= 900
pub type Degrees = Int where 10 <= it <= 340
pub type Nudge = Int where -9 <= it <= 9
pub type Nudges = List<Nudge> where 3 <= it.size <= 14

// A fragment of a known rim. Each of its points is off the rim by so many tenths of the error.
pub data Sherd { diameter: Diameter, degrees: Degrees, heading: u8, nudges: Nudges }

pub fn Sherd.points(self, error: F64) -> List<Point> {
  step = F64(@degrees).to_radians() / F64(@nudges.size - 1)
  List.filled_by(@nudges.size, at => {
    radius = F64(@diameter) / 2.0 + F64(@nudges[at]) / 10.0 * error
    Circle { center: Point { x: 31.0, y: -17.0 }, radius }.at(F64(@heading) + step * F64(at))
  })
}

// Whether any circle of this diameter passes within `error` of every point. Its center has to lie
// in a ring round each point, so this tries each place where the edges of two rings cross. It
// shares no reasoning with fitting.stet.
pub fn allows(points: [Point], error: F64, diameter: F64) -> Bool {
  (inner, outer) = (diameter / 2.0 - error, diameter / 2.0 + error)
  for a in points {
    for b in points {
      for (from_a, from_b) in [(inner, inner), (inner, outer), (outer, inner), (outer, outer)] {
        gap = a.distance_to(b)
        turn = ((from_a * from_a + gap * gap - from_b * from_b) / (2.0 * from_a * gap)).acos()
        center = a + Point.toward((b - a).angle() + turn) * from_a
        if points.all(p => inner - 1e-8 <= center.distance_to(p) <= outer + 1e-8) { return true }
      }
    }
  }

  false
}
