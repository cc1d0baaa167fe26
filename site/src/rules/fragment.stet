// A fragment as it's entered and saved.
import json { Json }
import ../geometry/arc { Arc, Handle }
import ../geometry/fitting
import ../geometry/point { Point }
import ./measuring { Tolerance, in_mm }
import ./names { Name }
import ./refusal { Refusal, most_points }

pub type Coordinate = Decimal(2) where -1000.0 <= it <= 1000.0, "must be from -1000 to 1000 mm"

// A place on the sheet, to a hundredth of a millimeter.
pub data Spot is Json { x: Coordinate, y: Coordinate }

// This is none for a point that's off the sheet.
pub fn Spot.near(point: Point) -> Spot? {
  Spot { x: try coordinate(point.x), y: try coordinate(point.y) }
}

pub fn Spot.point(self) -> Point { Point { x: F64(@x.units) / 100.0, y: F64(@y.units) / 100.0 } }

fn coordinate(value: F64) -> Coordinate? {
  Coordinate.units(try (value * 100.0).round().to_int(-100_000, 100_000))
}

pub data Handles is Json { start: Spot, middle: Spot, end: Spot }

// Handles that are on top of each other, or that fling the arc far off the sheet, don't make one.
fn Handles.arc(self) -> Arc? {
  arc = Arc { start: @start.point(), middle: @middle.point(), end: @end.point() }
  gaps = [arc.start - arc.middle, arc.middle - arc.end, arc.end - arc.start]
  if gaps.all(gap => gap.length() >= 0.5) and 0.0 < arc.length() < 7000.0 { arc } else { none }
}

// Until `handles` are set by hand, the arc follows the best fit.
pub data Fragment is Json {
  key id: Int,
  label: Name,
  ware: Name,
  spots: List<Spot> = [],
  handles: Handles? = none,
} where spots.size <= most_points

pub fn Fragment.points(self) -> List<Point> {
  claim result.size == @spots.size
  claim every at, spot in @spots { identical(result[at], spot.point()) }

  @spots.map(spot => spot.point())
}

pub fn Fragment.own_arc(self) -> Arc? { (try @handles).arc() }

// The arc that was set by hand, if it's within error of all the points. Only then does it have a
// say in the diameter that's recorded, and in which part of the rim is lost.
pub fn Fragment.guide(self, error: Tolerance) -> Arc? {
  own = try @own_arc()
  if fitting.fits(own.curve(), @points(), in_mm(error)) { own } else { none }
}

// The arc that's shown. A fragment that has too few points for a best fit has none at all.
pub fn Fragment.arc(self) -> Arc? {
  best = try measuring.best_arc(@points())
  @own_arc() else best
}

// What can be taken hold of on the sheet.
pub type Grip = point(at: Size) | handle(Handle)

pub fn Fragment.position_of(self, grip: Grip) -> Point? {
  match grip {
    :point(at) => @spots.get(at)?.point()
    :handle(handle) => @arc()?.handle(handle)
  }
}

// A move that goes off the sheet, or that wouldn't leave an arc, is ignored.
pub fn Fragment.move(edit self, grip: Grip, to: Point) {
  match grip {
    :point(at) => if at < @spots.size { @spots[at] = Spot.near(to) else return }
    :handle(handle) => @move_handle(handle, to)
  }
}

pub fn Fragment.add_points(edit self, added: [Spot]) {
  if @spots.size + added.size > most_points { fail Refusal.too_many_points }
  @spots.extend(added)
}

// A place that has a point isn't given another, so a double click plots one.
pub fn Fragment.plot(edit self, spot: Spot) {
  if not @spots.has(spot) { @add_points([spot]) }
}

pub fn Fragment.remove_point(edit self, at: Size) {
  if at < @spots.size { _ = @spots.remove(at) }

  // An arc that was fitted to the old points shouldn't come back once there are new ones.
  if @spots.size < 3 { @handles = none }
}

fn Fragment.move_handle(edit self, handle: Handle, to: Point) {
  moved = (@arc() else return).with_handle(handle, to)
  handles = Handles {
    start: Spot.near(moved.start) else return,
    middle: Spot.near(moved.middle) else return,
    end: Spot.near(moved.end) else return,
  }

  if handles.arc() is not none { @handles = handles }
}

expect Spot.near(Point { x: 1.234, y: -1000.0 }) == Spot { x: 1.23, y: -1000.0 }
expect Spot.near(Point { x: 1000.01 }) is none
