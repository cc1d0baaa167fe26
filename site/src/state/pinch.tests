// Two fingers on the sheet, on a phone.
import random
import test_tabs { BrowserTab, css }
import ../geometry/point { Point }
import ../helpers { Target, drawn_at, lettered, open_on_phone, saved_tray, scale }

with test_tabs

fn put_down(tab: BrowserTab, finger: Int, at: Point) {
  tab.finger_down(css("#sheet"), at.x, at.y, finger: finger)
}

fn slide(tab: BrowserTab, finger: Int, to: Point) {
  tab.finger_move(css("#sheet"), to.x, to.y, finger: finger)
}

fn expect_untouched(tab: BrowserTab) {
  expect saved_tray(tab) == lettered("PR") and tab.is_disabled("Undo")
  expect tab.texts(css(".figure")) == ["95.0–106.6 mm", "25.0%"] and tab.is_visible("Vessels 1")
  expect tab.texts(css(".misses p"))[0].starts_with("The best fit")
}

test "a pinch zooms and moves nothing, though it starts on a point or a handle, or as a drag" {
  tab = open_on_phone(lettered("PR"))
  pixel_down = Point { y: 380.0 / tab.bounding_box(css("#sheet")).width }
  (grip, before) = (drawn_at(tab, "#point-2") - Point { y: each(0.0, 30.0) }, scale(tab))
  upper = grip - pixel_down * each(0.0, 20.0)
  lower = upper + pixel_down * 100.0
  put_down(tab, 1, grip)
  if upper != grip { slide(tab, 1, upper) }
  put_down(tab, 2, lower)
  expect_untouched(tab)

  slide(tab, 1, upper - pixel_down * 30.0)
  slide(tab, 2, lower + pixel_down * 30.0)
  tab.finger_up(finger: 1)
  tab.finger_up(finger: 2)
  expect_untouched(tab)
  expect (scale(tab) / before).is_near(1.6, 0.02)
}

test "one finger alone drags a point" {
  tab = open_on_phone(lettered("PR"))
  from = drawn_at(tab, "#point-2")
  put_down(tab, 1, from)
  slide(tab, 1, from - Point { y: 5.0 * scale(tab) })
  tab.finger_up()
  expect saved_tray(tab).fragments[0].points()[1].distance_to(Point { y: 55.2 }) < 0.3
}

// A pinch may have carried a target out of sight, and no finger can leave the screen.
fn on_sheet(at: Point) -> Point {
  Point { x: at.x.clamp(10.0, 370.0), y: at.y.clamp(10.0, 370.0) }
}

fn land(tab: BrowserTab, finger: Int, target: Target, edit down: Map<Int, Point>) {
  down[finger] = on_sheet(match target {
    :paper => Point { x: 90.0 * F64(finger), y: 320.0 }
    :point => drawn_at(tab, "#point-{finger}")
    :handle => drawn_at(tab, ".knob.middle") - Point { y: 30.0 }
  })

  put_down(tab, finger, down[finger])
}

fn wander(tab: BrowserTab, finger: Int, edit down: Map<Int, Point>, edit chance: random.Rng) {
  down[finger] = on_sheet(down[finger] + Point.toward(chance.float() * 6.3) * 30.0)
  slide(tab, finger, down[finger])
}

test "once two fingers are down, nothing that any finger does changes the tray until all lift" {
  set_time_limit(120s)
  (first, second, has_dragged) = (each(Target.all), each(Target.all), each(0, 1))
  var chance = random.new(Int(first) * 6 + Int(second) * 2 + has_dragged), down = Map<Int, Point>()
  tab = open_on_phone(lettered("PR"))
  land(tab, 1, first, edit down)
  if has_dragged == 1 { wander(tab, 1, edit down, edit chance) }
  land(tab, 2, second, edit down)
  for _ in 0..10 {
    expect_untouched(tab)
    finger = chance.between(1, 3)
    if not down.has(finger) {
      land(tab, finger, Target.all[chance.below(3)], edit down)
    } else if down.size == 1 or chance.chance(0.5) {
      wander(tab, finger, edit down, edit chance)
    } else {
      _ = down.swap_remove(finger)
      tab.finger_up(finger: finger)
    }
  }

  for finger, _ in down { tab.finger_up(finger: finger) }
  expect_untouched(tab)
}
