// Two fingers on the sheet, on a phone.
import test_tabs { BrowserTab, css }
import ../geometry/point { Point }
import ../helpers { drawn_at, open_on_phone, quarters, saved_tray, scale }

with test_tabs

fn put_down(tab: BrowserTab, finger: Int, at: Point) {
  tab.finger_down(css("#sheet"), at.x, at.y, finger: finger)
}

fn slide(tab: BrowserTab, finger: Int, to: Point) {
  tab.finger_move(css("#sheet"), to.x, to.y, finger: finger)
}

fn expect_untouched(tab: BrowserTab) {
  expect saved_tray(tab) == quarters("PR") and tab.is_disabled("Undo")
  expect tab.texts(css(".figure")) == ["95.0–106.6 mm", "25.0%"] and tab.is_visible("Vessels 1")
  expect tab.texts(css(".misses p"))[0].starts_with("The best fit")
}

test "a pinch zooms and moves nothing, though it starts on a point or a handle, or as a drag" {
  tab = open_on_phone(quarters("PR"))
  pixel_down = Point { y: 380.0 / tab.bounding_box(css("#sheet")).width }
  (grip, before) = (drawn_at(tab, "#point-2") - Point { y: each(0.0, 30.0) }, scale(tab))
  upper = grip - pixel_down * each(0.0, 20.0)
  lower = upper + pixel_down * 100.0
  put_down(tab, 1, grip)
  if upper != grip { slide(tab, 1, upper) }
  put_down(tab, 2, lower)
  expect_untouched(tab)

  slide(tab, 1, upper - pixel_down * 30.0)
  slide(tab, 2, lower + pixel_down * 30.0)
  tab.finger_up(finger: 1)
  tab.finger_up(finger: 2)
  expect_untouched(tab)
  expect (scale(tab) / before).is_near(1.6, 0.02)
}

test "one finger alone drags a point" {
  tab = open_on_phone(quarters("PR"))
  from = drawn_at(tab, "#point-2")
  put_down(tab, 1, from)
  slide(tab, 1, from - Point { y: 5.0 * scale(tab) })
  tab.finger_up()
  expect saved_tray(tab).fragments[0].points()[1].distance_to(Point { y: 55.2 }) < 0.3
}
