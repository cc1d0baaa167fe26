import ../helpers { bowl }

fn with_own_arc() -> Fragment {
  var fragment = Fragment { id: 1, label: "A", ware: "Haji", spots: bowl }
  fragment.move(:handle(:middle), Point { y: 9.6 })
  fragment
}

test "each handle moves by itself, and leaves the points alone" {
  var fragment = with_own_arc()
  fragment.move(:handle(:start), Point { x: -31.0, y: 1.0 })
  fragment.move(:handle(:end), Point { x: 32.0, y: 2.0 })
  expect fragment.spots == bowl
  expect fragment.handles == Handles {
    start: Spot { x: -31.0, y: 1.0 },
    middle: Spot { x: 0.0, y: 9.6 },
    end: Spot { x: 32.0, y: 2.0 },
  }
}

test "a move that goes off the sheet, or puts one handle on another, is ignored" {
  var fragment = with_own_arc()
  fragment.move(each(Grip.point(0), Grip.handle(:start)), Point { x: 1000.01 })
  fragment.move(:handle(:middle), Point { x: 29.9 })
  expect fragment == with_own_arc()
}

test "an arc is forgotten once there are under three points" {
  var fragment = with_own_arc()
  fragment.add_points([Spot { x: 14.0, y: 8.0 }])
  fragment.remove_point(0)
  expect fragment.handles == with_own_arc().handles
  fragment.remove_point(0)
  expect fragment.handles is none
}

test "a place is plotted once" {
  var fragment = Fragment { id: 1, label: "A", ware: "Haji" }
  for spot in [bowl[0], bowl[1], bowl[1], bowl[0], bowl[2]] { fragment.plot(spot) }
  expect fragment.spots == bowl
}
