// What the pointer and the keys do on the sheet.
import browser
import extra/gestures { Motion, Pointers }
import widgets/toasts
import ../geometry/point { Point }
import ../rules/fragment { Grip, Spot }
import ./desk
import ./double_click
import ./drags
import ./lens
import ./steps

// `offset` goes from the pointer to what it holds, so that nothing jumps as it's picked up. A point
// is a measurement, so it stays put until the pointer has clearly left `resting_at`.
data Hold { pointer: Int, grip: Grip, offset: Point, resting_at: Point? }

// What the pointers that are down are doing. On the paper they plot, pan or pinch. Only a pointer
// that's alone can hold something, and one that's idle does nothing until it lifts or has company.
type Gesture = on_paper | holding(Hold) | idle

const tremor_pixels = 4.0

var gesture = Gesture.idle

// A press reaches a point or a handle just before it reaches the sheet, which knows where it was.
var touched: Grip? = none

// Every pointer that's down on the sheet, wherever it landed.
var pointers = Pointers.new()

pub fn touch(grip: Grip) { @touched = grip }

pub fn press(event: PointerEvent) {
  grip = @touched.take()
  if event.button != 0 { return }
  if @gesture is :holding(_) { let_go() }
  lens.pin()
  @pointers.press(event)
  double_click.hear_press_on_sheet(event)
  @gesture = if @pointers.count() > 1 {
    :on_paper
  } else if double_click.began_off_sheet(event) {
    :idle
  } else if grip is some(found) {
    pick_up(found, event)
  } else {
    :on_paper
  }
}

// A slow double click is only known to be one just after its second press has begun.
pub fn count_click(event: PointerEvent) {
  if double_click.is_counted_from_off_sheet(event) and @pointers.count() == 1 {
    let_go()
    @gesture = :idle
  }
}

fn pick_up(grip: Grip, event: PointerEvent) -> Gesture {
  position = desk.current?.fragment.position_of(grip) else return :idle
  drags.show(:fragment(desk.saved_entry?.fragment else return :idle))
  resting_at = if grip is :point(_) { pixel_of(event) } else { none }
  :holding(Hold { pointer: event.id, grip, offset: position - point_under(event), resting_at })
}

pub fn move(event: PointerEvent) {
  motion = @pointers.move(event)
  if edit @gesture is :holding(held) and held.pointer == event.id {
    if held.resting_at is some(start) and start.distance_to(pixel_of(event)) < tremor_pixels {
      return
    }

    held.resting_at = none
    var moved = copy (drags.fragment else return)
    moved.move(held.grip, point_under(event) + held.offset)
    drags.show(:fragment(moved))
  } else if @gesture is :on_paper and motion is some(moved) {
    lens.follow(in_drawing(moved, event))
  }
}

pub fn lift(event: PointerEvent) {
  is_tap = @pointers.lift(event)
  if is_holding(event.id) {
    @gesture = :idle
    desk.keep_draft(:sheet)
  } else if @gesture is :on_paper and is_tap {
    plot(point_under(event))
  }
}

// The sheet may have gone from under a pointer, so this listens to the whole page, which hears a
// lift after the sheet has.
task forget_ended_presses {
  document.on_pointerup(event => forget(event.pointer_id))
  document.on_pointercancel(event => forget(event.pointer_id))
}

fn forget(pointer: Int) {
  if is_holding(pointer) { let_go() }
  @pointers.cancel(PointerEvent { id: pointer })
}

fn is_holding(pointer: Int) -> Bool { @gesture is :holding(held) and held.pointer == pointer }

// Abandons a drag, and puts back what it had moved.
pub fn let_go() {
  if @gesture is :holding(_) { @gesture = :idle }
  drags.drop_all()
}

fn plot(point: Point) {
  spot = Spot.near(Point { x: point.x.round_to(1), y: point.y.round_to(1) })
    else return toasts.show("The sheet ends 1000 mm from its center.", kind: :error)

  desk.change_current(fragment => fragment.plot(spot))
}

pub fn turn_wheel(event: PointerEvent) {
  motion = zoom_of_wheel(event) else return
  event.prevent_default()
  lens.follow(in_drawing(motion, event))
}

// The wheel by itself is left to scroll the page.
fn zoom_of_wheel(event: PointerEvent) -> Motion? {
  if event.ctrl or event.meta { gestures.wheel(event) } else { none }
}

pub fn press_key(event: KeyEvent) {
  motion = gestures.key(event, lens.frame.width, lens.frame.height) else return
  event.prevent_default()
  if event.key == "0" { lens.unpin() } else { lens.follow(motion) }
}

table direction(key: Str) -> Point? {
  "ArrowLeft"  => Point { x: -1.0 }
  "ArrowRight" => Point { x: 1.0 }
  "ArrowUp"    => Point { y: 1.0 }
  "ArrowDown"  => Point { y: -1.0 }
  else         => none
}

pub fn press_key_on(grip: Grip, event: KeyEvent) {
  if event.ctrl or event.meta or event.alt { return }
  if direction(event.key) is some(way) {
    steps.hear_key(event)
    nudge(grip, way * if event.shift { 1.0 } else { 0.1 })
  } else if event.key is "Delete" | "Backspace" and grip is :point(at) and not event.repeat {
    desk.change_current(fragment => fragment.remove_point(at))
  } else {
    return
  }

  event.prevent_default()
  event.stop_propagation()
}

fn nudge(grip: Grip, step: Point) {
  lens.pin()
  desk.change_current(
    fragment => fragment.move(grip, (fragment.position_of(grip) else return) + step),
    may_repeat: true,
  )
}

fn pixel_of(event: PointerEvent) -> Point { Point { x: event.x, y: event.y } }

// Events are in the screen's pixels, and the sheet may be drawn at any size.
fn units_per_pixel(event: PointerEvent) -> F64 { lens.frame.width / event.width }

fn point_under(event: PointerEvent) -> Point {
  lens.camera.point_under(pixel_of(event) * units_per_pixel(event))
}

fn in_drawing(motion: Motion, event: PointerEvent) -> Motion {
  units = units_per_pixel(event)
  Motion {
    ..motion,
    x: motion.x * units,
    y: motion.y * units,
    dx: motion.dx * units,
    dy: motion.dy * units,
  }
}
