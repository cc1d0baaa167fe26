// Keeps the second half of a double click or tap from doing something that she didn't mean.
//
// A new button needs one thing, and only if a second press would hit whatever has taken the place
// of the first one's target, as a Remove button's would: act only `if is_first_click(event)`.
//
// The rest is seen to already:
// - If the button is replaced by another, Stet drops the second click if it's within half a second.
//   That's so for `MarkList`'s buttons, whose rows are all drawn afresh when one is removed.
// - If the button goes and leaves the sheet under the second press, this file hears that, and
//   hand.stet asks `began_off_sheet` before it plots or moves anything.
// - If both presses are on the sheet, `Fragment.plot` doesn't plot one place twice.
import browser
import ../geometry/point { Point }

// A button that's pressed by a key has a count of 0.
pub fn is_first_click(event: PointerEvent) -> Bool { event.click_count <= 1 }

// `at` is in the window's pixels. `time` is when it was pressed, and then when it was let go.
data Press { at: Point, time: F64 }

const gap_ms = 500.0

// The last press off the sheet, until a separate one comes on the sheet.
var outside: Press? = none

// Whether the clicks that the browser is counting began off the sheet.
var is_count_from_outside = false

task listen {
  document.on_pointerdown(event => hear_press(event), capture: true)
  document.on_pointerup(_ => hear_lift(), capture: true)
  document.on_mousedown(event => hear_count(event.detail), capture: true)
}

fn hear_press(event: MouseEvent) {
  if event.target_element?.closest("#sheet") is not none { return }
  at = Point { x: event.client_x, y: event.client_y }
  @outside = Press { at, time: window.performance.now() }
}

fn hear_lift() {
  if edit @outside is some(press) { press.time = window.performance.now() }
}

fn hear_count(count: Int) {
  if count <= 1 { @is_count_from_outside = @outside is not none }
}

pub fn hear_press_on_sheet(event: PointerEvent) {
  if not began_off_sheet(event) { @outside = none }
}

// Whether a press on the sheet is the rest of a double click from elsewhere. A browser doesn't
// count taps until the finger has lifted, so this goes by time and distance.
pub fn began_off_sheet(event: PointerEvent) -> Bool {
  last = @outside else return false
  reach = if event.touch or event.pen { 40.0 } else { 8.0 }
  event.time_stamp - last.time <= gap_ms
    and last.at.distance_to(Point { x: event.client_x, y: event.client_y }) <= reach
}

// Her mouse may be set to a slower double click. Its count comes with `on.mousedown`, which is just
// after the press.
pub fn is_counted_from_off_sheet(event: PointerEvent) -> Bool {
  not is_first_click(event) and @is_count_from_outside
}
