// The graph paper under a fragment.
import ../drawing/camera { Camera, Frame }
import ../drawing/ticks { multiples }
import ../geometry/point { Point }

pub view Paper(camera: Camera, frame: Frame) {
  live step = [1, 10, 100].first_where(mm => F64(mm) * camera.scale >= 5.0) else 100
  live label_step =
    [1, 5, 10, 20, 50, 100].first_where(mm => F64(mm) * camera.scale >= 44.0) else 500

  <g class="paper" aria-hidden="true">
    <path class="fine" d={rulings(camera, frame, @step)}/>
    <path class="bold" d={rulings(camera, frame, @step * 10)}/>
    for mm in across(camera, frame, @label_step) {
      x = camera.show(Point { x: F64(mm) }).x
      if 36.0 < x < frame.width - 16.0 {
        <text x={x} y={frame.height - 7.0} text-anchor="middle">"{mm}"</text>
      }
    }
    for mm in upward(camera, frame, @label_step) {
      y = camera.show(Point { y: F64(mm) }).y
      if 12.0 < y < frame.height - 26.0 { <text x="6" y={y + 4.0}>"{mm}"</text> }
    }
    <text x="6" y={frame.height - 7.0}>"mm"</text>
  </g>
}

fn rulings(camera: Camera, frame: Frame, step: Int) -> Text {
  columns = across(camera, frame, step).map(mm => {
    "M {camera.show(Point { x: F64(mm) }).x.to_fixed(1)} 0 V {frame.height}"
  })

  rows = upward(camera, frame, step).map(mm => {
    "M 0 {camera.show(Point { y: F64(mm) }).y.to_fixed(1)} H {frame.width}"
  })

  (columns + rows).join(" ")
}

fn across(camera: Camera, frame: Frame, step: Int) -> List<Int> {
  multiples(step, camera.point_under(Point {}).x, camera.point_under(Point { x: frame.width }).x)
}

fn upward(camera: Camera, frame: Frame, step: Int) -> List<Int> {
  multiples(step, camera.point_under(Point { y: frame.height }).y, camera.point_under(Point {}).y)
}
