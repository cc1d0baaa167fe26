// Which part of the sheet the bench shows.
import extra/gestures { Motion, Placement }
import ../drawing/camera { Camera, Frame }
import ../drawing/clay
import ../geometry/point { Point }
import ../rules/entry { Entry }
import ./desk
import ./scan

pub table Framing | label: Str {
  fragment        | "Fragment"
  rim             | "Whole rim"
}

pub var framing = Framing.fragment
pub var frame = frame_for_window()

// The camera follows the open fragment until she touches the sheet. From then on it stays where she
// puts it, since a sheet that moved by itself couldn't be plotted on.
var pinned: (Int?, Camera)? = none

live open_id = desk.current?.fragment.id

pub live camera = match @pinned {
  some((id, kept)) if id == @open_id => kept
  else => framed(desk.current, @framing, @frame)
}

pub fn pin() { @pinned = (@open_id, @camera) }
pub fn unpin() { @pinned = none }

// Moves the camera only if it has to.
pub fn bring_into_view(point: Point) {
  drawn = @camera.show(point)
  if 0.0 < drawn.x < @frame.width and 0.0 < drawn.y < @frame.height { return }
  unpin()
}

pub fn reframe(wanted: Framing) {
  @framing = wanted
  unpin()
}

// `motion` is in the drawing's units.
pub fn follow(motion: Motion) {
  var place = Placement { x: @camera.origin.x, y: @camera.origin.y, scale: @camera.scale }
  place.follow(motion, min_scale: 0.1, max_scale: 100.0)
  @pinned = (@open_id, Camera { origin: Point { x: place.x, y: place.y }, scale: place.scale })
}

pub fn zoom(factor: F64) {
  follow(Motion { x: @frame.width / 2.0, y: @frame.height / 2.0, scale: factor })
}

// A phone gets a smaller drawing, so that its handles and its lettering aren't shrunk.
fn frame_for_window() -> Frame {
  if Window.size().0 <= 560 {
    Frame { width: 380.0, height: 380.0 }
  } else {
    Frame { width: 720.0, height: 450.0 }
  }
}

task follow_window {
  loop {
    await Window.wait_for(["resize"])
    if frame_for_window() != @frame { unpin() }
    @frame = frame_for_window()
  }
}

fn framed(entry: Entry?, wanted: Framing, within: Frame) -> Camera {
  var points = entry?.fragment.points() else []
  rim = entry?.rim() else return Camera.framing(points, within, 40.0, least: blank_span())

  if wanted == :rim and entry?.finding is some(:measured(found)) {
    for circle in [found.narrowest, found.widest] {
      corner = Point { x: circle.radius, y: circle.radius }
      points.extend([circle.center - corner, circle.center + corner])
    }

    return Camera.framing(points, within, 46.0)
  }

  points.extend(clay.outline(rim, 0))
  Camera.framing(points, within, within.width * 0.15)
}

// How many millimeters a sheet with no arc shows.
fn blank_span() -> F64 { scan.laid?.width_mm() else 100.0 }
