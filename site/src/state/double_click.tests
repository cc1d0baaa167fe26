// A double click whose first half puts the sheet under its second.
import codec
import json
import test_tabs { BrowserTab, css, wait }
import ../helpers { one_pixel, open_on, quarters, saved_tray }
import ../rules/tray { Tray }

with test_tabs

fn open_wide(tray: Tray) -> BrowserTab {
  tab = open_on(tray)
  tab.resize(1440, 800)

  // Only a browser with a layout can find what's under the second click.
  _ = tab.bounding_box(css("main"))
  tab
}

test "a double click on Cancel leaves the tray and its steps, and a click a second later plots" {
  tab = open_wide(quarters("P"))
  tab.click("New fragment")
  tab.click("Undo")
  tab.click("Tray")
  tab.click("Start an empty tray")
  tab.double_click("Cancel")
  expect saved_tray(tab) == quarters("P") and tab.is_visible("Vessels 1") and tab.is_enabled("Redo")
  wait(1s)
  tab.pointer_down()
  tab.pointer_up()
  expect saved_tray(tab).fragments[0].spots.size == 4
}

test "a double click on Go ahead opens the saved tray as it is" {
  tab = open_wide(quarters("P"))
  tab.add_file("tray.json", "application/json", json.encode(quarters("R")))
  tab.type(css("input[type=file][accept*=csv]"), "tray.json")
  tab.double_click("Go ahead")
  expect saved_tray(tab) == quarters("R") and tab.texts(css(".figure"))[0] == "97.8–109.4 mm"
}

test "a double click lays a scan, and plots nothing" {
  tab = open_wide(quarters("P"))
  tab.add_file("scan.png", "image/png", codec.from_base64(one_pixel) else [])
  tab.type(css("input[accept^=image]"), "scan.png")
  tab.type("Width of the picture", "200")
  tab.double_click("Lay it on the sheet")
  expect saved_tray(tab) == quarters("P") and tab.is_visible("Put the scan away")
}

test "a double click adds the first fragment, with no points" {
  tab = open_wide(Tray())
  tab.double_click("Add the first fragment")
  expect saved_tray(tab).fragments.map(fragment => fragment.spots.size) == [0]
}
