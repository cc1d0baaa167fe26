import math { tau }
import ../geometry/point { Point }
import ../geometry/samples { Sherd }
import ./fragment { Handles, Spot }
import ./lengths { to_float }

fn on_sheet(point: Point) -> Spot { Spot.near(point) else panic("this is on the sheet") }

// A wrong gap would cost a fragment up to half of its length. Its points' errors cost it under
// 5%, or for a crumb, the 0.5 mm that each of its ends may be off.
test "a fragment whose arc runs from break to break has its true length, however few its points" (
  sherd: Sherd,
  is_reversed: Bool,
) {
  few = Sherd { ..sherd, nudges: sherd.nudges.first_items(each(3, 4, 14)) }
  true_rim = Sherd { ..sherd, nudges: [0, 0, 0] }.points(0.5).map(on_sheet)
  (start, end) = if is_reversed { (true_rim[2], true_rim[0]) } else { (true_rim[0], true_rim[2]) }
  spots = few.points(0.5).map(on_sheet)
  plain = Fragment { id: 1, label: "A", ware: "Haji", spots }
  piece =
    Entry(Fragment { ..plain, handles: Handles { start, middle: true_rim[1], end } }, 0.5).piece
  expect piece?.band == Entry(plain, 0.5).piece?.band

  length = F64(sherd.diameter) / 2.0 * F64(sherd.degrees).to_radians()
  if piece is some(found) {
    expect to_float(found.length).is_near(length, max(length * 0.05, 1.0))
  }
}

type Place = Int where 0 <= it < 36

// The 36 places on a rim of 130 mm that are whole millimeters, counterclockwise. They're exactly on
// it, and symmetrical, so gaps often tie.
const places = whole_places()

fn whole_places() -> List<Point> {
  var found = List<Point>()
  for x in -65..=65 {
    for y in -65..=65 {
      if x * x + y * y == 65 * 65 { found.push(Point { x: F64(x), y: F64(y) }) }
    }
  }

  found.sorted_by(point => point.angle())
}

fn microns(mm: F64) -> Int { (mm * 1000.0).round().to_int_clamped() }

// Walks round the rim a place at a time. Gives how much of the gap after a point is bare of the arc
// that runs counterclockwise from `start` to `end`, and how wide it is, both in microns.
fn walk_gap(point: Place, points: [Place], start: Place, end: Place) -> (Int, Int) {
  var bare = 0.0, width = 0.0, at: Int = point
  loop {
    next = (at + 1) % 36
    step = 130.0 * (places[at].distance_to(places[next]) / 130.0).asin()
    width += step
    if (at - start).floor_mod(36) >= (end - start).floor_mod(36) { bare += step }
    if points.any(other => other == next) { return (microns(bare), microns(width)) }
    at = next
  }
}

test "what's lost is the gap that the arc leaves most uncovered, or the wider of two that tie" (
  drawn: [Place; 6],
  grips: [Place; 3],
) {
  points = drawn[..each(3, 4, 6)]
  [first, middle, last] = grips.sorted() else return
  if first == middle or middle == last { return }
  (start, by, end) = each((first, middle, last), (middle, last, first), (last, first, middle))
  (bare, width) = points.map(point => walk_gap(point, points, start, end)).max() else return

  (from, to) = each((start, end), (end, start))
  handles = Handles {
    start: on_sheet(places[from]),
    middle: on_sheet(places[by]),
    end: on_sheet(places[to]),
  }

  spots = points.map(place => on_sheet(places[place]))
  piece = Entry(Fragment { id: 1, label: "A", ware: "Haji", spots, handles }, 0.05).piece else {
    expect Set.of(points).size < 3
    return
  }

  expect bare > 0 and to_float(piece.length).is_near(65.0 * tau - F64(width) / 1000.0, 0.1)
}

type Cell = Int where -4 <= it <= 4

// At a large error, arcs that are nothing like the best fit are within it.
test "whatever the points and the arc, the clay can be drawn, and is as long as the Register says" (
  cells: [(Cell, Cell); 7],
) {
  spots = cells.map(((x, y)) => on_sheet(Point { x: F64(x) * 10.0, y: F64(y) * 5.0 }))
  handles = Handles { start: spots[0], middle: spots[1], end: spots[2] }
  (from, to) = each((0, 3), (1, 5), (4, 7))
  fragment = Fragment { id: 1, label: "A", ware: "Haji", spots: spots[from..to], handles }
  entry = Entry(fragment, each(0.5, 5.0))
  rim = entry.rim() else return

  // An arc of 7 m can send it the long way round a best fit that's up to twice as wide as its own.
  expect 0.0 < rim.length() < 28_000.0 and rim.at(0.3).length().is_finite()
  if entry.piece is some(piece) { expect to_float(piece.length).is_near(rim.length(), 0.051) }
}
