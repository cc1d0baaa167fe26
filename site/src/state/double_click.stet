// The first half of a double click can take a button away, and leave the sheet under the second.
// This listens to the whole page, to tell which presses on the sheet began somewhere else.
import browser
import ../geometry/point { Point }

// `at` is in the window's pixels. `time` is when it was pressed, and then when it was let go.
data Press { at: Point, time: F64 }

const gap_ms = 500.0

// The last press off the sheet, until a separate one comes on the sheet.
var outside: Press? = none

// Whether the clicks that the browser is counting began off the sheet.
var is_count_from_outside = false

task listen {
  document.on_pointerdown(event => hear_press(event), capture: true)
  document.on_pointerup(_ => hear_lift(), capture: true)
  document.on_mousedown(event => hear_count(event.detail), capture: true)
}

fn hear_press(event: MouseEvent) {
  if event.target_element?.closest("#sheet") is not none { return }
  at = Point { x: event.client_x, y: event.client_y }
  @outside = Press { at, time: window.performance.now() }
}

fn hear_lift() {
  if edit @outside is some(press) { press.time = window.performance.now() }
}

fn hear_count(count: Int) {
  if count <= 1 { @is_count_from_outside = @outside is not none }
}

// Call this for each press on the sheet. A browser doesn't count taps until the finger has lifted,
// so this goes by time and distance.
pub fn began_off_sheet(event: PointerEvent) -> Bool {
  last = @outside else return false
  reach = if event.touch or event.pen { 40.0 } else { 8.0 }
  is_same = event.time_stamp - last.time <= gap_ms
    and last.at.distance_to(Point { x: event.client_x, y: event.client_y }) <= reach
  if not is_same { @outside = none }
  is_same
}

// Her mouse may be set to a slower double click. Its count comes with `on.mousedown`, which is just
// after the press.
pub fn is_counted_from_off_sheet(event: PointerEvent) -> Bool {
  event.click_count > 1 and @is_count_from_outside
}
