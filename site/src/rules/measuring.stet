// What one fragment's points say about its rim.
import ../geometry/arc { Arc }
import ../geometry/curve { Circle, Curve }
import ../geometry/fitting
import ../geometry/point { Point }
import ./lengths { Band, Length, Mm, circumference, to_float, widest_rim }

// How far from the true edge a point may have been put, in millimeters.
pub type Tolerance = Decimal(2) where 0.05 <= it <= 5.0, "must be from 0.05 to 5 mm"

pub fn in_mm(error: Tolerance) -> F64 { F64(error.units) / 100.0 }

// A measuring error that covers this miss with a little to spare, if one that large can be set.
pub fn error_for(miss: F64) -> Tolerance? {
  Tolerance.units(try ((miss + 0.01) * 100.0).ceil().to_int(5, 500))
}

// A fragment that's under this many measuring errors across is just a smudge of points.
const least_span = 8.0

// A span that's on that limit may be rounded to just under it. Points are kept to 0.01 mm, so one
// that really is under it is short by over 1e-6 mm, which `fitting.slack` would let through.
const span_slack = 1e-9

pub data Measurement {
  band: Band,
  length: Length,
  closest: Circle,
  narrowest: Circle,
  widest: Circle,
} where length <= circumference(band.high)

pub type Reason =
  | too_few
  | too_short
  | too_straight(narrowest: Circle?, widest: Curve)
  | scattered(needed_error: F64)
  | ambiguous

pub type Finding = measured(Measurement) | undetermined(Reason)

// `guide` is an arc that was set by hand, and fits. It only shows which part of the rim is lost.
pub fn measure(points: [Point], tolerance: Tolerance, guide: Arc? = none) -> Finding {
  :measured(bound(points, in_mm(tolerance), guide) catch reason { return :undetermined(reason) })
}

// Whether the arc passes further from a point than the measuring error allows.
pub fn is_missed(point: Point, arc: Arc, tolerance: Tolerance) -> Bool {
  not fitting.fits(arc.curve(), [point], in_mm(tolerance))
}

// The arc that misses the points by least. It takes three points to have one.
pub fn best_arc(points: [Point], guide: Arc? = none) -> Arc? {
  if has_three(points) { Arc.along(fitting.closest(points), points, guide: guide) } else { none }
}

fn bound(points: [Point], error: F64, guide: Arc?) -> Measurement {
  if not has_three(points) { fail Reason.too_few }
  if points.all(a => points.all(b => a.distance_to(b) < least_span * error - span_slack)) {
    fail Reason.too_short
  }

  best = fitting.closest(points)
  miss = best.worst_miss(points)
  loosest = fitting.widest(points, error) else fail Reason.scattered(miss)
  tightest = fitting.narrowest(points, error)
  (:circle(closest), :circle(widest), some(narrowest)) =
    (best, loosest, tightest) else fail Reason.too_straight(tightest, loosest)
  if widest.diameter() > to_float(widest_rim) { fail Reason.too_straight(tightest, loosest) }

  // A best fit that only just fits has no room to spare but what's allowed for rounding.
  allowed = error + 2.0 * fitting.slack
  if not [narrowest, widest].all(end => is_joined(closest, miss, end, allowed)) {
    fail Reason.ambiguous
  }

  band = band_between(narrowest, widest)
  length = min(rounded(Arc.along(best, points, guide: guide).length()), circumference(band.high))
  Measurement { band, length, closest, narrowest, widest }
}

fn has_three(points: [Point]) -> Bool {
  first = points.first() else return false
  second = first.farthest_of(points)
  points.any(point => min(point.distance_to(first), point.distance_to(second)) > 0.005)
}

// Both ends are rounded inward, so that the band has no diameter that the points rule out. If that
// would leave nothing, the band is the nearest tenth alone.
fn band_between(narrowest: Circle, widest: Circle) -> Band {
  (least, most) = (narrowest.diameter().round_to(6), widest.diameter().round_to(6))
  (some(low), some(high)) = (Mm.from_float(least, :ceiling), Mm.from_float(most, :floor))
    else panic("neither circle is wider than a pot")
  nearest = rounded((least + most) / 2.0)
  if low <= high { Band { low, high } } else { Band { low: nearest, high: nearest } }
}

// Whether every diameter between two circles that fit is sure to fit as well. It may not, since
// points in a clump can be read as two quite different arcs with nothing between them.
//
// Scale a circle's equation so that its slope is 1 on the circle. Fitting is then linear in the
// coefficients, so any blend of the two equations fits too, but for the scaling that it needs.
// That grows with the angle at which the circles cross, and the closer one's spare room pays for
// it as long as its miss is within the error times that angle's cosine.
fn is_joined(closest: Circle, miss: F64, end: Circle, error: F64) -> Bool {
  (a, b, apart) = (closest.radius, end.radius, closest.center.distance_to(end.center))
  cosine = min(1.0, (a * a + b * b - apart * apart) / (2.0 * a * b))
  miss + (error * error - miss * miss) / (2.0 * a) <= error * cosine
}

pub fn rounded(length: F64) -> Mm {
  Mm.units((length * 10.0).round().to_int_clamped(0, 1_000_000))
}
