import test_tabs { BrowserTab, css }
import ../helpers { drawn_at, lettered, open_on, points_of, saved_tray, spots }
import ../rules/measuring { Tolerance, in_mm }

with test_tabs

const field = "Measuring error in mm"
const slider = "Measuring error"

fn open_at(error: Tolerance) -> BrowserTab {
  var tray = lettered("P").with_error(error)
  _ = tray.add("C", "Haji", spots: spots([(-75.0, 0.0), (0.0, 75.0), (75.0, 0.0)]))
  tab = open_on(tray)
  tab.resize(1440, 800)
  tab
}

// Where the thumb's middle is at this error, in the slider's pixels. The thumb is 16 across.
fn thumb(tab: BrowserTab, error: F64) -> (F64, F64) {
  box = tab.bounding_box(slider)
  (8.0 + (box.width - 16.0) * (error - 0.05) / 1.95, box.height / 2.0)
}

fn drag_through(tab: BrowserTab, errors: [F64]) {
  for at, error in errors {
    (x, y) = thumb(tab, error)
    tab.point_at(slider, x, y)
    if at == 0 { tab.pointer_down() }
  }

  tab.pointer_up()
}

// The error, P's band and the count.
fn shown(tab: BrowserTab) -> Text {
  "{tab.value(field)}, {tab.texts(css(".figure"))[0]}, {tab.texts(css(".masthead .badge"))[0]}"
}

test "a thumb that's dragged away and back saves the error that it shows, as one step" {
  tab = open_at(0.5)
  tab.type(field, "3")
  tab.press("enter")
  expect shown(tab) == "3, 75.6–159.5 mm, 1"
  drag_through(tab, [2.0, 1.5, 1.0, 2.0])
  expect shown(tab) == "2.00, 82.1–132.4 mm, 2" and saved_tray(tab).error == 2.0
  tab.click("Undo")
  expect shown(tab) == "3.00, 75.6–159.5 mm, 1"
  tab.click("Redo")
  tab.type("Label", "Z")
  tab.press("enter")
  expect shown(tab) == "2.00, 82.1–132.4 mm, 2"
  tab.reload()
  expect shown(tab) == "2.00, 82.1–132.4 mm, 2"
}

test "from an error between two of the slider's steps, a step and back saves the slider's" {
  tab = open_at(0.33)
  drag_through(tab, [0.35, 0.4, 0.35])
  expect tab.value(field) == "0.35" and saved_tray(tab).error == 0.35
}

test "a touch on the slider that's canceled puts back the saved error" {
  tab = open_at(0.5)
  ((from, y), (to, _)) = (thumb(tab, 0.5), thumb(tab, 1.5))
  tab.finger_down(slider, from, y)
  tab.finger_move(slider, to, y)
  expect tab.value(field) == "1.50"
  tab.cancel_touch()
  expect shown(tab) == "0.50, 95.0–106.6 mm, 2" and tab.value(slider) == "0.5"
  expect tab.is_disabled("Undo")
}

type Ending = let_go | let_go_elsewhere | escape | lift | canceled

// Some of these errors are past the slider's end, or between its steps.
test "however a drag of the thumb ends, what's shown is what's saved, in one step at most" {
  set_time_limit(120s)
  starts: List<(Tolerance, Bool)> = [(0.5, false), (0.5, true), (0.33, true), (3.0, true)]
  ((error, comes_back), ending) = (each(starts), each(Ending.all))
  tab = open_at(error)
  ((from, y), (away, _)) = (thumb(tab, min(in_mm(error), 2.0)), thumb(tab, 1.2))
  to = if comes_back { from } else { away }
  if ending is :let_go | :let_go_elsewhere | :escape {
    tab.point_at(slider, from, y)
    tab.pointer_down()
    for x in [away, to] { tab.point_at(slider, x, y) }
  } else {
    tab.finger_down(slider, from, y)
    for x in [away, to] { tab.finger_move(slider, x, y) }
  }

  held = tab.value(field)
  if ending == :let_go_elsewhere { tab.point_at(slider, to, 300.0) }
  if ending == :escape { tab.press("escape") }
  match ending {
    :let_go | :let_go_elsewhere | :escape => tab.pointer_up()
    :lift => tab.finger_up()
    :canceled => tab.cancel_touch()
  }

  saved = saved_tray(tab).error
  expect "{saved}" == if ending is :escape | :canceled { "{error}" } else { held }
  expect tab.is_disabled("Undo") == (saved == error)
  before = (shown(tab), tab.value(slider))
  if saved != error {
    tab.click("Undo")
    expect saved_tray(tab).error == error and tab.is_disabled("Undo")
    tab.click("Redo")
  }

  tab.reload()
  expect (shown(tab), tab.value(slider)) == before
}

test "if a point and the thumb are dragged at once, the first to be let go is kept" {
  tab = open_at(0.5)
  ((from, y), (to, _)) = (thumb(tab, 0.5), thumb(tab, 1.5))
  point = drawn_at(tab, "#point-2")
  tab.finger_down(css("#sheet"), point.x, point.y)
  tab.finger_move(css("#sheet"), point.x, point.y - 30.0)
  tab.point_at(slider, from, y)
  tab.pointer_down()
  tab.point_at(slider, to, y)
  expect tab.value(field) == "1.50" and tab.value("y of point 2") != "50.20"

  is_point_first = each(true, false)
  if is_point_first { tab.finger_up() } else { tab.pointer_up() }
  saved = saved_tray(tab)
  expect saved.error == if is_point_first { 0.5 } else { 1.5 }
  expect (saved.fragments[0].spots != points_of('P')) == is_point_first
  expect tab.value("y of point 2") == "{saved.fragments[0].spots[1].y}"
}
