// A made-up tray, which a first visit opens with.
import random
import ../geometry/curve { Circle }
import ../geometry/point { Point }
import ./fragment { Fragment, Spot }
import ./names { Name }
import ./tray { Tray }

// Each fragment's ware, the diameter of the pot that it came from, and how many degrees it covers.
const finds: List<(Name, F64, F64)> = [
  ("Haji", 212.0, 52.0),
  ("Sue", 128.0, 96.0),
  ("Haji", 136.0, 118.0),
  ("Yayoi", 286.0, 44.0),
  ("Haji", 212.0, 84.0),
  ("Haji", 212.0, 9.0),
  ("Sue", 128.0, 205.0),
  ("Haji", 136.0, 64.0),
  ("Sue", 128.0, 112.0),
  ("Yayoi", 286.0, 27.0),
  ("Haji", 212.0, 31.0),
  ("Sue", 340.0, 38.0),
  ("Haji", 136.0, 47.0),
  ("Yayoi", 286.0, 61.0),
  ("Sue", 340.0, 7.0),
  ("Sue", 340.0, 55.0),
  ("Haji", 212.0, 66.0),
  ("Sue", 128.0, 58.0),
]

pub fn example_tray() -> Tray {
  var tray = Tray()
  for at, (ware, diameter, degrees) in finds {
    spots = traced(diameter / 2.0, degrees, u64(at))
    _ = tray.add("SK12-{(at + 1).zero_pad(2)}", ware, spots: spots) catch _ {
      panic("the example's labels differ")
    }
  }

  tray
}

// A fragment may have been renamed or played with, so this asks whether it still has most of the
// points of one of the example's.
pub fn is_made_up(fragment: Fragment, example: Tray) -> Bool {
  example.fragments.any(original => {
    original.spots.count(spot => fragment.spots.has(spot)) * 2 > original.spots.size
  })
}

// Points along the top of a rim, as a slightly unsteady hand would take them.
fn traced(radius: F64, degrees: F64, seed: u64) -> List<Spot> {
  var hand = random.new(seed)
  count = (radius * degrees.to_radians() / 12.0).to_int_clamped(5, 14)
  center = Point { y: -(radius * (min(degrees, 180.0).to_radians() / 2.0).cos()) }
  List.filled_by(count, at => {
    angle = 90.0 + degrees * (0.5 - F64(at) / F64(count - 1))
    point = Circle { center, radius: radius + (hand.float() - 0.5) * 0.5 }.at(angle.to_radians())
    Spot.near(Point { x: point.x.round_to(1), y: point.y.round_to(1) })
      else panic("the example is on the sheet")
  })
}
