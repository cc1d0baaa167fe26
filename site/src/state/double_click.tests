// A double click whose first half puts the sheet under its second.
import json
import test_tabs { BrowserTab, css, wait }
import ../geometry/point { Point }
import ../helpers {
  Target, choose_scan, drawn_at, lettered, one_pixel_png, open_file, open_on, pick_from_menu,
  saved_tray, scale,
}
import ../rules/tray { Tray }

with test_tabs

fn open_wide(tray: Tray) -> BrowserTab {
  tab = open_on(tray)
  tab.resize(1440, 800)

  // Only a browser with a layout can find what's under the second click.
  _ = tab.bounding_box(css("main"))
  tab
}

test "a double click on Cancel leaves the tray and its steps, and a click a second later plots" {
  tab = open_wide(lettered("P"))
  tab.click("New fragment")
  tab.click("Undo")
  pick_from_menu(tab, "Start an empty tray")
  tab.double_click("Cancel")
  expect saved_tray(tab) == lettered("P") and tab.is_visible("Vessels 1") and tab.is_enabled("Redo")
  wait(1s)
  tab.pointer_down()
  tab.pointer_up()
  expect saved_tray(tab).fragments[0].spots.size == 4
}

test "a double click on Go ahead opens the saved tray as it is" {
  tab = open_wide(lettered("P"))
  open_file(tab, "tray.json", json.encode(lettered("R")))
  tab.double_click("Go ahead")
  expect saved_tray(tab) == lettered("R") and tab.texts(css(".figure"))[0] == "97.8–109.4 mm"
}

test "a double click lays a scan, and plots nothing" {
  tab = open_wide(lettered("P"))
  choose_scan(tab, one_pixel_png())
  tab.type("Width of the picture", "200")
  tab.double_click("Lay it on the sheet")
  expect saved_tray(tab) == lettered("P") and tab.is_visible("Put the scan away")
}

test "a double click adds the first fragment, with no points" {
  tab = open_wide(Tray())
  tab.double_click("Add the first fragment")
  expect saved_tray(tab).fragments.map(fragment => fragment.spots.size) == [0]
}

type Device = mouse | finger

// `at` is in the window's pixels. The pointer slips down by `slip` before it lifts.
fn press_at(tab: BrowserTab, device: Device, at: Point, slip: F64 = 0.0) {
  page = css("html")
  if device == :finger {
    tab.finger_down(page, at.x, at.y)
    if slip > 0.0 { tab.finger_move(page, at.x, at.y + slip) }
    tab.finger_up()
  } else {
    tab.point_at(page, at.x, at.y)
    tab.pointer_down()
    tab.point_at(page, at.x, at.y + slip)
    tab.pointer_up()
  }
}

table selector(target: Target) -> Str {
  :paper  => "#sheet"
  :point  => "#point-2 .dot"
  :handle => ".knob.middle .head"
}

// Presses where the target will be while another screen shows, brings back the sheet by a key, and
// returns the place. That stands for any control that goes from over the sheet.
fn begin_off_sheet(tab: BrowserTab, device: Device, target: Target) -> Point {
  box = tab.bounding_box(css(selector(target)))
  at = Point { x: box.x + box.width / 2.0, y: box.y + box.height / 2.0 }
  tab.click("Register")
  press_at(tab, device, at)
  tab.press_in("Measure", "enter")
  at
}

test "the rest of a press that began off the sheet changes nothing, and a later one does" {
  set_time_limit(120s)
  (device, target) = (each(Device.all), each(Target.all))
  (slip, miss) = (if target == :paper { 0.0 } else { 20.0 }, Point { x: 3.0 })
  tab = open_wide(lettered("P"))
  at = begin_off_sheet(tab, device, target)
  drawn = drawn_at(tab, "#point-1")
  wait(300ms)
  press_at(tab, device, at + miss)
  wait(300ms)
  press_at(tab, device, at, slip: slip)
  expect saved_tray(tab) == lettered("P") and tab.is_disabled("Undo")
  expect drawn_at(tab, "#point-1") == drawn

  wait(1s)
  press_at(tab, device, at, slip: slip)
  expect saved_tray(tab) != lettered("P")
}

test "a press somewhere else plots, however soon it comes" {
  device = each(Device.all)
  tab = open_wide(lettered("P"))
  press_at(tab, device, begin_off_sheet(tab, device, :paper) + Point { x: 60.0 })
  expect saved_tray(tab).fragments[0].spots.size == 4
}

test "a pinch still zooms if its first finger lands where she has just tapped" {
  tab = open_wide(lettered("P"))
  before = scale(tab)
  at = begin_off_sheet(tab, :finger, :point)
  tab.finger_down(css("html"), at.x, at.y)
  tab.finger_down(css("html"), at.x, at.y + 100.0, finger: 2)
  tab.finger_move(css("html"), at.x, at.y + 200.0, finger: 2)
  expect (scale(tab) / before).is_near(2.0, 0.02)
}
