// Which part of the sheet the bench shows.
import ../drawing/camera { Camera, Frame, trace_arc }
import ../drawing/clay
import ../geometry/point { Point }
import ../rules/entry { Entry }
import ../rules/measuring { best_arc }
import ./desk

pub table Framing | label: Str {
  fragment        | "Fragment"
  rim             | "Whole rim"
}

pub var framing = Framing.fragment
pub var frame = frame_for_window()

pub live camera = framed(desk.current, @framing, @frame)

pub fn reframe(wanted: Framing) { @framing = wanted }

// A phone gets a smaller drawing, so that its handles and its lettering aren't shrunk.
fn frame_for_window() -> Frame {
  if Window.size().0 <= 560 {
    Frame { width: 380.0, height: 380.0 }
  } else {
    Frame { width: 720.0, height: 450.0 }
  }
}

task follow_window {
  loop {
    await Window.wait_for(["resize"])
    @frame = frame_for_window()
  }
}

fn framed(entry: Entry?, wanted: Framing, within: Frame) -> Camera {
  var points = entry?.fragment.points() else []
  rim = best_arc(points) else return Camera.framing(points, within, 40.0, least: 100.0)

  if wanted == :rim and entry?.finding is some(:measured(found)) {
    for circle in [found.narrowest, found.widest] {
      corner = Point { x: circle.radius, y: circle.radius }
      points.extend([circle.center - corner, circle.center + corner])
    }

    return Camera.framing(points, within, 40.0)
  }

  points.extend(clay.outline(rim, 0))
  Camera.framing(points, within, within.width * 0.15)
}
