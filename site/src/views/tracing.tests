import test_tabs { BrowserTab, becomes_true, css, wait }
import ../helpers { choose_scan, lettered, one_pixel_png, open_on, open_tray, saved_tray }

with test_tabs

fn open_blank_fragment() -> BrowserTab { open_tray([("A1", "Haji", [])]) }

test "a click on a scan plots the point that's there, by the width that was given" {
  tab = open_blank_fragment()
  choose_scan(tab, one_pixel_png())
  expect tab.is_disabled("Lay it on the sheet")
  tab.type("Width of the picture", "200")
  tab.click("Lay it on the sheet")
  wait(200ms)

  // This is three quarters of the way across the picture, and 40% of the way down.
  (picture, sheet) = (tab.bounding_box(css("img")), tab.bounding_box(css("#sheet")))
  x = (picture.x + picture.width * 0.75 - sheet.x) * 720.0 / sheet.width
  y = (picture.y + picture.height * 0.4 - sheet.y) * 720.0 / sheet.width
  tab.point_at(css("#sheet"), x, y)
  tab.pointer_down()
  tab.pointer_up()
  plotted = saved_tray(tab).fragments[0].points()[0]
  expect plotted.x.is_near(50.0, 0.5) and plotted.y.is_near(20.0, 0.5)

  tab.click("Put the scan away")
  expect tab.count(css("img")) == 0
}

test "canceling lays nothing down" {
  tab = open_blank_fragment()
  choose_scan(tab, [1, 2, 3])
  tab.type("Width of the picture", "200")
  tab.click("Cancel")
  expect tab.count(css("img")) == 0 and tab.is_visible("Trace a scan")
}

test "a scan that isn't a picture is put away, and another can be chosen" {
  tab = open_on(lettered("P"))
  choose_scan(tab, "This isn't a picture.")
  tab.type("Width of the picture", "200")
  tab.click("Lay it on the sheet")
  expect becomes_true(5s, () => tab.count(css(".toast")) > 0)
  expect tab.is_visible("That picture couldn't be shown. Try a PNG or a JPEG.")
  expect tab.count(css("img")) == 0 and tab.is_visible("Trace a scan")
}
