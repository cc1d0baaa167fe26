import test_tabs { BrowserTab, css, open_tab }
import ../helpers {
  bowl, drawn_at, lettered, open_bowl, open_on, open_tray, saved_tray, scale, spots,
}

with test_tabs

const sheet = "#sheet"

fn point_at(tab: BrowserTab, place: Point) { tab.point_at(css(sheet), place.x, place.y) }

fn click_at(tab: BrowserTab, place: Point) {
  point_at(tab, place)
  tab.pointer_down()
  tab.pointer_up()
}

fn middle_knob(tab: BrowserTab) -> Point { drawn_at(tab, ".knob.middle") - Point { y: 30.0 } }

// Takes the middle handle this many millimeters up, and keeps hold of it.
fn raise_middle(tab: BrowserTab, mm: F64) {
  (from, step) = (middle_knob(tab), scale(tab) * mm)
  point_at(tab, from)
  tab.pointer_down()
  point_at(tab, from - Point { y: step })
}

fn verdict(tab: BrowserTab) -> Text { tab.texts(css(".misses p")).join("") }

const best_fit = "The best fit is 100.0 mm across, and within error of all 3 points."

// An empty sheet shows 100 mm in 370 units, with its origin in the middle.
test "three clicks plot three points, on a sheet that holds still" {
  tab = open_tray([("A1", "Haji", [])])
  for spot in bowl {
    click_at(tab, Point { x: 360.0 + spot.point().x * 3.7, y: 225.0 - spot.point().y * 3.7 })
  }

  plotted = saved_tray(tab).fragments[0].points()
  expect plotted.size == 3
  for at, spot in bowl { expect plotted[at].distance_to(spot.point()) < 0.3 }
  expect tab.count(css(".knob")) == 3
}

test "a double click plots one point, and a click on a point or a handle changes nothing" {
  tab = open_bowl()
  click_at(tab, middle_knob(tab))
  click_at(tab, drawn_at(tab, "#point-1"))
  expect tab.is_disabled("Undo")
  point_at(tab, Point { x: 200.0, y: 350.0 })
  tab.double_click(css(sheet))
  expect tab.count(css(".point")) == 4
}

test "dragging a handle bends the arc, leaves the band alone, and is one step to undo" {
  tab = open_bowl()
  raise_middle(tab, 5.0)
  expect verdict(tab).ends_with("misses 1 of 3 points.") and tab.count(css("#point-2.missed")) == 1
  tab.pointer_up()
  expect tab.texts(css(".figure"))[0] == "91.9–110.0 mm"
  middle = saved_tray(tab).fragments[0].handles?.middle.point() else panic("the arc wasn't saved")
  expect middle.distance_to(Point { y: 15.0 }) < 0.2

  tab.press("ctrl+z")
  expect verdict(tab) == best_fit and tab.is_disabled("Undo")
  tab.click("Redo")
  tab.reload()
  expect verdict(tab).starts_with("Your arc")
  tab.click("Use the best fit")
  expect verdict(tab) == best_fit
}

test "a drag that's interrupted changes nothing" {
  tab = open_bowl()
  raise_middle(tab, 5.0)
  tab.press("escape")
  point_at(tab, Point { x: 300.0, y: 60.0 })
  tab.pointer_up()
  expect verdict(tab) == best_fit and tab.is_disabled("Undo")

  from = middle_knob(tab)
  tab.finger_down(css(sheet), from.x, from.y)
  tab.finger_move(css(sheet), from.x, from.y - 40.0)
  expect verdict(tab).starts_with("Your arc")
  tab.cancel_touch()
  expect verdict(tab) == best_fit and tab.is_disabled("Undo")
}

test "a shaky click doesn't move a point" {
  tab = open_bowl()
  from = drawn_at(tab, "#point-2")
  point_at(tab, from)
  tab.pointer_down()
  point_at(tab, from + Point { x: 2.0 })
  tab.pointer_up()
  expect tab.is_disabled("Undo") and tab.is_focused("Point 2")
}

test "two fingers on the paper zoom it" {
  tab = open_bowl()
  before = scale(tab)
  tab.finger_down(css(sheet), 300.0, 350.0)
  tab.finger_down(css(sheet), 400.0, 350.0, finger: 2)
  tab.finger_move(css(sheet), 500.0, 350.0, finger: 2)
  tab.finger_up(finger: 2)
  tab.finger_up()
  expect (scale(tab) / before).is_near(2.0, 0.05) and saved_tray(tab).fragments[0].spots == bowl
}

test "dragging a point moves the band" {
  tab = open_bowl()
  (from, mm) = (drawn_at(tab, "#point-2"), scale(tab))
  point_at(tab, from)
  tab.pointer_down()
  point_at(tab, from + Point { y: 9.5 * mm })
  expect tab.texts(css(".figure")) == ["Undetermined"]
  tab.pointer_up()
  expect tab.texts(css(".tray .undetermined")) == ["Undetermined"]
}

test "dragging the paper pans it, and plots nothing" {
  tab = open_bowl()
  before = drawn_at(tab, "#point-1")
  point_at(tab, Point { x: 200.0, y: 350.0 })
  tab.pointer_down()
  point_at(tab, Point { x: 260.0, y: 330.0 })
  tab.pointer_up()
  expect (drawn_at(tab, "#point-1") - before).distance_to(Point { x: 60.0, y: -20.0 }) < 1.5
  expect tab.is_disabled("Undo")
  tab.click("Fragment")
  expect drawn_at(tab, "#point-1") == before
}

// 900 / 9.7 + 9.7 is 102.5.
test "the keys nudge a handle, whose arc is then the one recorded, and delete a point" {
  tab = open_bowl()
  for _ in 0..3 { tab.press_in("Middle handle", "down") }
  expect verdict(tab) == "Your arc is 102.5 mm across, and within error of all 3 points."
  expect tab.texts(css(".recorded")) == ["102.5 mm"]
  tab.press_in("Middle handle", "shift+down")
  expect verdict(tab).ends_with("misses 1 of 3 points.")
  expect tab.texts(css(".recorded")) == ["100.0 mm"]
  tab.press_in("Point 2", "delete")
  expect saved_tray(tab).fragments[0].spots == spots([(-30.0, 0.0), (30.0, 0.0)])
  expect tab.count(css(".knob")) == 0
}

test "another tab's change ends a drag here, and can't be undone from here" {
  tab = open_bowl()
  tab.press_in("Point 1", "left")
  raise_middle(tab, 5.0)
  other = open_tab("/")
  other.press_in("Point 3", "right")
  tab.pointer_up()
  expect tab.is_disabled("Undo")
  expect saved_tray(tab).fragments[0].spots == spots([(-30.1, 0.0), (0.0, 10.0), (30.1, 0.0)])
  expect saved_tray(tab).fragments[0].handles is none
}

test "a handle can be dragged straight after a ware is typed" {
  tab = open_bowl()
  tab.type("Ware", "Bizen")
  raise_middle(tab, 5.0)
  tab.pointer_up()
  fragment = saved_tray(tab).fragments[0]
  expect fragment.ware == "Bizen" and fragment.handles is not none
}

test "whichever field is half typed, its entry and the drag that follows are both kept" {
  (field, typed) = each(
    ("Label", "B1"),
    ("Ware", "Sue"),
    ("Measuring error in mm", "0.60"),
    ("x of point 1", "-30.20"),
  )

  tab = open_bowl()
  from = each(middle_knob(tab), drawn_at(tab, "#point-2"))
  tab.type(field, typed)
  point_at(tab, from)
  tab.pointer_down()
  point_at(tab, from - Point { y: 30.0 })
  tab.pointer_up()
  tab.reload()
  expect tab.value(field) == typed
  expect (saved_tray(tab).fragments[0].arc()?.middle.y else 0.0) > 13.0
}

test "a finger that's on the sheet as the screen changes leaves nothing behind" {
  tab = open_bowl()
  from = each(Point { x: 200.0, y: 350.0 }, drawn_at(tab, "#point-2"), middle_knob(tab))
  tab.finger_down(css(sheet), from.x, from.y)
  tab.finger_move(css(sheet), from.x, from.y - 20.0)
  tab.click("Register")
  tab.finger_up()
  tab.click("Measure")
  expect verdict(tab) == best_fit and tab.is_disabled("Undo")
  click_at(tab, Point { x: 500.0, y: 350.0 })
  expect saved_tray(tab).fragments[0].spots.size == 4
}

type Interruption = nothing | escape | delete_key | undo | other_fragment | emptied_tray

test "whatever interrupts a drag that ends off the sheet, what's shown is saved, and she can plot" {
  set_time_limit(120s)
  tab = open_tray([("A1", "Haji", bowl), ("A2", "Haji", [])])
  click_at(tab, Point { x: 200.0, y: 350.0 })
  from = drawn_at(tab, "#point-4")
  tab.finger_down(css(sheet), from.x, from.y)
  tab.finger_move(css(sheet), -15.0, from.y)
  match each(Interruption.all) {
    :nothing => {}
    :escape => tab.press("escape")
    :delete_key => tab.press_in("Point 4", "delete")
    :undo => tab.click("Undo")
    :other_fragment => tab.click("Open A2")
    :emptied_tray => tab.store(:local, "tray", `{"fragments":[]}`)
  }

  tab.finger_up()
  if saved_tray(tab).fragments.is_empty() { tab.click("New fragment") }
  open = copy (saved_tray(tab).labeled(tab.value("Label")) else panic("what's open is saved"))
  expect tab.count(css(".point")) == open.spots.size
  for at, spot in open.spots { expect tab.value("x of point {at + 1}") == "{spot.x}" }
  click_at(tab, Point { x: 500.0, y: 350.0 })
  expect tab.count(css(".point")) == open.spots.size + 1
}

test "the button zooms, 0 puts it back, the wheel alone doesn't zoom, and none of that is a step" {
  tab = open_on(lettered("P"))
  before = scale(tab)
  tab.click("Zoom in")
  expect (scale(tab) / before).is_near(1.5, 0.001)
  tab.press_in(css(sheet), "0")
  expect scale(tab) == before
  tab.scroll_by(css(sheet), 0.0, -100.0)
  expect scale(tab) == before
  expect saved_tray(tab) == lettered("P") and tab.is_disabled("Undo")
}

// A test's tab can't hold a key while it turns the wheel, so this stops short of the page.
test "with Ctrl or Command, turning the wheel up zooms in, and turning it down zooms out" {
  held = each(PointerEvent { ctrl: true }, PointerEvent { meta: true })
  expect zoom_of_wheel(PointerEvent { ..held, dy: -100.0 }) is some(up) and up.scale > 1.0
  expect zoom_of_wheel(PointerEvent { ..held, dy: 100.0 }) is some(down) and down.scale < 1.0
}

test "a right click on the paper plots nothing" {
  tab = open_on(lettered("P"))
  point_at(tab, Point { x: 200.0, y: 350.0 })
  tab.right_click(css(sheet))
  expect saved_tray(tab) == lettered("P") and tab.is_disabled("Undo")
}

test "a click past the sheet's end says so, and plots nothing" {
  tab = open_tray([("A1", "Haji", spots([(940.0, 0.0), (970.0, 10.0), (1000.0, 0.0)]))])
  expect tab.texts(css(".figure")) == ["91.9–110.0 mm", "20.5%"]
  units_per_pixel = 720.0 / tab.bounding_box(css(sheet)).width
  click_at(tab, drawn_at(tab, "#point-3") + Point { x: 60.0, y: 60.0 } * units_per_pixel)
  expect tab.is_visible("The sheet ends 1000 mm from its center.")
  expect saved_tray(tab).fragments[0].spots.size == 3 and tab.is_disabled("Undo")
}
