import codec
import test_tabs { BrowserTab, css, wait }
import ../helpers { one_pixel, open_tray, saved_tray }

with test_tabs

fn choose_picture(bytes: [u8]) -> BrowserTab {
  tab = open_tray([("A1", "Haji", [])])
  tab.add_file("scan.png", "image/png", bytes)
  tab.type(css("input[accept^=image]"), "scan.png")
  tab
}

test "a click on a scan plots the point that's there, by the width that was given" {
  tab = choose_picture(codec.from_base64(one_pixel) else [])
  expect tab.is_disabled("Lay it on the sheet")
  tab.type("Width of the picture", "200")
  tab.click("Lay it on the sheet")
  wait(200ms)

  // This is three quarters of the way across the picture, and 40% of the way down.
  (picture, sheet) = (tab.bounding_box(css("img")), tab.bounding_box(css("#sheet")))
  x = (picture.x + picture.width * 0.75 - sheet.x) * 720.0 / sheet.width
  y = (picture.y + picture.height * 0.4 - sheet.y) * 720.0 / sheet.width
  tab.point_at(css("#sheet"), x, y)
  tab.pointer_down()
  tab.pointer_up()
  plotted = saved_tray(tab).fragments[0].points()[0]
  expect plotted.x.is_near(50.0, 0.5) and plotted.y.is_near(20.0, 0.5)

  tab.click("Put the scan away")
  expect tab.count(css("img")) == 0
}

test "canceling lays nothing down" {
  tab = choose_picture([1, 2, 3])
  tab.type("Width of the picture", "200")
  tab.click("Cancel")
  expect tab.count(css("img")) == 0 and tab.is_visible("Trace a scan")
}
