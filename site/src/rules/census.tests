import random
import ../geometry/point { Point }
import ../helpers { bowl, rim }
import ./fragment { Coordinate, Fragment, Handles, Spot }
import ./lengths { Band }
import ./measuring { Tolerance }
import ./names { Name }

fn census_of(sherds: [(Name, F64, F64)]) -> Census {
  var tray = Tray()
  for (ware, diameter, degrees) in sherds {
    _ = tray.add(tray.next_label(), ware, spots: rim(diameter, degrees))
  }

  Census.of(tray)
}

fn ids(census: Census) -> List<List<Int>> {
  census.groups.map(group => group.pieces.map(piece => piece.id).sorted())
}

test "an empty tray has no vessels" {
  expect ids(census_of([])) == [] and census_of([]).floor() == 0
}

test "wares and sizes are told apart, and a sliver isn't counted" {
  census = census_of([
    ("Haji", 200.0, 90.0),
    ("Sue", 200.0, 90.0),
    ("Haji", 200.0, 6.0),
    ("HAJI ", 200.0, 60.0),
    ("Haji", 120.0, 90.0),
  ])

  expect ids(census) == [[5], [1, 4], [2]] and census.floor() == 3
  expect census.undetermined().map(entry => entry.fragment.id) == [3]
  expect census.group_of(4) == 1 and census.group_of(3) is none
}

test "three pieces of over half a rim each are three pots, though they add up to under two" {
  expect census_of([("Sue", 200.0, 200.0); 3]).groups.size == 3
}

test "an arc that fits gives the reading, one that doesn't is passed over, and neither moves the band" {
  var fragment = Fragment { id: 1, label: "A", ware: "Haji", spots: bowl }
  (middle, expected) = each((10.0, 100.0), (9.6, 103.4), (9.0, 100.0))
  fragment.move(:handle(:middle), Point { y: middle })
  piece = Entry(fragment, 0.5).piece else panic("this can be measured")
  expect piece.band == Band { low: 91.9, high: 110.0 }
  expect lengths.to_float(piece.reading).is_near(expected, 0.11)
}

// The arc is 900 / 9.2 + 9.2 across, and misses the middle point by 0.8.
test "it's the tray's own error that an arc has to be within, to give the reading" {
  var fragment = Fragment { id: 1, label: "A", ware: "Haji", spots: bowl }
  fragment.move(:handle(:middle), Point { y: 9.2 })
  expect Entry(fragment, 0.8).piece?.reading == 107.0
  expect Entry(fragment, 0.79).piece?.reading == 100.0
}

// This arc is within error, and 91.85 mm across. The band is rounded inward, and starts at 91.9.
test "an arc at the very end of what fits is recorded inside the band" {
  handles = Handles {
    start: Spot { x: -29.68, y: -0.38 },
    middle: Spot { x: 0.0, y: 10.5 },
    end: Spot { x: 29.68, y: -0.38 },
  }

  entry = Entry(Fragment { id: 1, label: "A", ware: "Haji", spots: bowl, handles }, 0.5)
  expect entry.piece?.reading == 91.9 and entry.share() == 22.3
}

// Fragments of 25 to 200 degrees, from pots of like sizes. Each pot gives as many as come to 355.
fn dig(seed: u64, fragments: Int) -> (Census, Int) {
  var chance = random.new(seed), sherds = List<(Name, F64, F64)>()
  var pots = 0, diameter = 0.0, degrees_left = 0.0
  while sherds.size < fragments {
    if degrees_left < 25.0 {
      (pots, diameter, degrees_left) = (pots + 1, 190.0 + chance.float() * 6.0, 355.0)
    }

    degrees = min(degrees_left, 25.0 + chance.float() * 175.0)
    sherds.push((if pots % 4 == 0 { "Sue" } else { "Haji" }, diameter, degrees))
    degrees_left -= degrees
  }

  chance.shuffle(edit sherds)
  (census_of(sherds), pots)
}

test "from points to count, the lower end isn't above the pots that there really were" {
  digs = List.filled_by(12, seed => dig(u64(seed), if seed % 2 == 0 { 39 } else { 70 }))
  for (census, pots) in digs {
    expect census.undetermined().is_empty()
    expect pots - 1 <= census.floor() <= min(pots, census.groups.size)
  }

  // Both kinds of answer are among these.
  expect 0 < digs.count(((census, _)) => census.floor() < census.groups.size) < digs.size
}

// These are from the last version that had no marks.
test "a tray with no marks has the count and the groups that it always had" {
  (census, _) = dig(1, 70)
  expect census.floor() == 21
  expect ids(census).map(group => group.map(id => "{id}").join(" ")).join(", ")
    == "9 58, 5 28 49, 22 54 56, 12 64 69, 15 29 59, 27 33 47, 11 31 53, 38 45 46, 20 61 63, "
      + "13 32 44, 1 7 36, 21 34 67, 26 41 50, 14 23 37 39, 3 18 60 70, 6 16 17 24 25 57 68, "
      + "52 55, 2 10 48, 42 65, 4 35 51, 19 30 62, 8 40 43 66"
}

type Place = Int where -4 <= it <= 4

// A coarse grid gives repeated points, points in a row and exact ties. Spread out, it reaches the
// corners of the sheet.
test "any points give a finding, and an arc that can be drawn" (
  places: List<(Place, Place)>,
  error: Tolerance,
) {
  spacing = each(1, 100, 1000, 25_000)
  spots = places.first_items(12)
    .map(((x, y)) => Spot { x: Coordinate.units(x * spacing), y: Coordinate.units(y * spacing) })
  var tray = Tray().with_error(error)
  _ = tray.add("A", "Haji", spots: spots)
  census = Census.of(tray)
  expect census.groups.size + census.undetermined().size == 1
  arc = tray.fragments[0].arc() else return
  expect arc.length() > 0.0 and arc.at(0.3).length().is_finite()
  expect spots.all(spot => arc.fraction_of(spot.point()).is_finite())
}
