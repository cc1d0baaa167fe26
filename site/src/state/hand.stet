// What the pointer and the keys do on the sheet.
import extra/gestures { Motion, Pointers }
import widgets/toasts
import ../geometry/point { Point }
import ../rules/fragment { Grip, Spot }
import ./desk
import ./lens

// `offset` goes from the pointer to what it holds, so that nothing jumps as it's picked up. A point
// is a measurement, so it stays put until the pointer has clearly left `resting_at`.
data Hold { pointer: Int, grip: Grip, offset: Point, resting_at: Point? }

const tremor_pixels = 4.0

var hold: Hold? = none

// A press reaches a point or a handle just before it reaches the sheet, which knows where it was.
var touched: Grip? = none

// The pointers that are down on the paper itself, to plot, pan or pinch.
var pointers = Pointers.new()

pub fn touch(grip: Grip) { @touched = grip }

pub fn press(event: PointerEvent) {
  grip = @touched.take()
  if event.button != 0 { return }
  if @hold is some(held) and held.pointer != event.id and desk.draft is not none { return }
  @hold = none
  lens.pin()
  match grip {
    some(found) if @pointers.count() == 0 => pick_up(found, event)
    else => @pointers.press(event)
  }
}

fn pick_up(grip: Grip, event: PointerEvent) {
  desk.begin_draft()
  position = desk.draft?.position_of(grip) else return desk.drop_drafts()
  resting_at = if grip is :point(_) { pixel_of(event) } else { none }
  @hold = Hold { pointer: event.id, grip, offset: position - point_under(event), resting_at }
}

pub fn move(event: PointerEvent) {
  if edit @hold is some(held) and held.pointer == event.id {
    if held.resting_at is some(start) and start.distance_to(pixel_of(event)) < tremor_pixels {
      return
    }

    held.resting_at = none
    (grip, to) = (held.grip, point_under(event) + held.offset)
    desk.change_draft(fragment => fragment.move(grip, to))
  } else if @pointers.move(event) is some(motion) {
    lens.follow(in_drawing(motion, event))
  }
}

pub fn lift(event: PointerEvent) {
  if @hold?.pointer == event.id {
    @hold = none
    desk.keep_draft()
  } else if @pointers.lift(event) {
    plot(point_under(event))
  }
}

pub fn cancel(event: PointerEvent) {
  if @hold?.pointer == event.id { let_go() }
  @pointers.cancel(event)
}

// Abandons a drag, and puts back what it had moved.
pub fn let_go() {
  @hold = none
  desk.drop_drafts()
}

fn plot(point: Point) {
  spot = Spot.near(Point { x: point.x.round_to(1), y: point.y.round_to(1) })
    else return toasts.show("The sheet ends 1000 mm from its center.", kind: :error)

  // A double click plots one point.
  desk.change_current(fragment => if not fragment.spots.has(spot) { fragment.add_points([spot]) })
}

// The wheel by itself is left to scroll the page.
pub fn turn_wheel(event: PointerEvent) {
  if not (event.ctrl or event.meta) { return }
  event.prevent_default()
  lens.follow(in_drawing(gestures.wheel(event), event))
}

pub fn press_key(event: KeyEvent) {
  motion = gestures.key(event, lens.frame.width, lens.frame.height) else return
  event.prevent_default()
  if event.key == "0" { lens.unpin() } else { lens.follow(motion) }
}

table direction(key: Str) -> Point? {
  "ArrowLeft"  => Point { x: -1.0 }
  "ArrowRight" => Point { x: 1.0 }
  "ArrowUp"    => Point { y: 1.0 }
  "ArrowDown"  => Point { y: -1.0 }
  else         => none
}

pub fn press_key_on(grip: Grip, event: KeyEvent) {
  if event.ctrl or event.meta or event.alt { return }
  if direction(event.key) is some(way) {
    nudge(grip, way * if event.shift { 1.0 } else { 0.1 })
  } else if event.key is "Delete" | "Backspace" and grip is :point(at) and not event.repeat {
    desk.change_current(fragment => fragment.remove_point(at))
  } else {
    return
  }

  event.prevent_default()
  event.stop_propagation()
}

fn nudge(grip: Grip, step: Point) {
  lens.pin()
  desk.change_current(
    fragment => fragment.move(grip, (fragment.position_of(grip) else return) + step)
  )
}

fn pixel_of(event: PointerEvent) -> Point { Point { x: event.x, y: event.y } }

// Events are in the screen's pixels, and the sheet may be drawn at any size.
fn units_per_pixel(event: PointerEvent) -> F64 { lens.frame.width / event.width }

fn point_under(event: PointerEvent) -> Point {
  lens.camera.point_under(pixel_of(event) * units_per_pixel(event))
}

fn in_drawing(motion: Motion, event: PointerEvent) -> Motion {
  units = units_per_pixel(event)
  Motion {
    ..motion,
    x: motion.x * units,
    y: motion.y * units,
    dx: motion.dx * units,
    dy: motion.dy * units,
  }
}
