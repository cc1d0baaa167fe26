// The sheet on which a fragment is plotted and its arc is fitted.
import ../drawing/camera { circle_to_show, trace_arc }
import ../drawing/clay { Clay }
import ../geometry/arc { Arc, Handle }
import ../geometry/curve { Circle, Curve, Line }
import ../geometry/point { Point }
import ../rules/entry { Entry }
import ../rules/fragment { Grip }
import ../rules/measuring { in_mm }
import ../state/hand
import ../state/lens
import ../state/scan
import ./paper { Paper }
import ./sherd { Sherd }
import ./tracing { Underlay }

pub view Sheet(entry: Entry, arc: Arc?) {
  live points = entry.fragment.points()

  <div class="sheet">
    if scan.laid is some(picture) { <Underlay picture={picture}/> }
    <svg
      id="sheet"
      class="clay-{Clay.of(entry.fragment.ware).name}"
      viewBox="0 0 {lens.frame.width} {lens.frame.height}"
      role="group"
      aria-label="Plot of {entry.fragment.label}"
      tabindex="0"
      on.pointerdown={hand.press(event)}
      on.mousedown={hand.count_click(event)}
      on.pointermove={hand.move(event)}
      on.pointerup={hand.lift(event)}
      on.wheel={hand.turn_wheel(event)}
      on.keydown={hand.press_key(event)}
    >
      <Paper camera={lens.camera} frame={lens.frame}/>
      if scan.laid is none and entry.rim() is some(rim) {
        <g class="body"><Sherd rim={rim} id={entry.fragment.id} camera={lens.camera}/></g>
      }
      <AllowedCircles entry={entry}/>
      if arc is some(fitted) { <FittedArc arc={fitted}/> }
      for at, point in @points key at {
        is_missed = arc is some(fitted) and measuring.is_missed(point, fitted, entry.error)
        <PlottedPoint at={at} point={point} error={in_mm(entry.error)} is_missed={is_missed}/>
      }
      if arc is some(fitted) {
        for handle in Handle.all { <Knob arc={fitted} handle={handle}/> }
      }
    </svg>
  </div>
}

view AllowedCircles(entry: Entry) {
  match entry.finding {
    :measured(found) => <Between narrowest={found.narrowest} widest={:circle(found.widest)}/>
    :undetermined(:too_straight(some(narrowest), widest)) => <Between
      narrowest={narrowest}
      widest={widest}
    />
    :undetermined(_) => {}
  }
}

// The narrowest and the widest curve that fit, and the space between them.
view Between(narrowest: Circle, widest: Curve) {
  live inner = lens.camera.circle_path(narrowest)
  live outer = match widest {
    :circle(circle) => lens.camera.circle_path(circle)
    :line(line) => "{lens.camera.path(side_of(line, narrowest.center))} Z"
  }

  <path class="between" d="{@inner} {@outer}"/>
  <path class="limit narrowest" d={@inner}/>
  <path class="limit widest" d={@outer}/>
}

// The corners of a square that covers the sheet on the side of a line where `inside` is.
fn side_of(line: Line, inside: Point) -> List<Point> {
  along = line.direction * 20_000.0
  across = along.turned_left() * Curve.line(line).offset(inside).sign()
  [-along, along, along + across, across - along].map(corner => line.origin + corner)
}

view FittedArc(arc: Arc) {
  if circle_to_show(arc) is some(circle) {
    <path class="rest" d={lens.camera.circle_path(circle)}/>
  }
  <path class="arc" d={lens.camera.path(trace_arc(arc))}/>
}

view PlottedPoint(at: Size, point: Point, error: F64, is_missed: Bool) {
  <Grabbable
    grip={:point(at)}
    point={point}
    name="Point {at + 1}"
    id="point-{at + 1}"
    class="point"
    class.missed={is_missed}
  >
    <circle class="reach" r="10"/>
    <circle class="error" r={error * lens.camera.scale}/>
    <circle class="dot" r={(error * lens.camera.scale - 1.5).clamp(2.0, 3.0)}/>
  </Grabbable>
}

table handle_name(handle: Handle) -> Str {
  :start  => "First handle"
  :middle => "Middle handle"
  :end    => "Last handle"
}

// A handle stands off from the arc on a stalk, so that it doesn't hide the point under it.
view Knob(arc: Arc, handle: Handle) {
  live foot = arc.handle(handle)
  live outward = arc.outward(arc.fraction_of(@foot))
  live tip = Point { x: @outward.x, y: -@outward.y } * 30.0

  <Grabbable
    grip={:handle(handle)}
    point={@foot}
    name={handle_name(handle)}
    class="knob {handle.name}"
  >
    <path class="stalk" d="M 0 0 L {camera.pair(@tip)}"/>
    <circle class="reach" cx={@tip.x} cy={@tip.y} r="18"/>
    <circle class="head" cx={@tip.x} cy={@tip.y} r="8"/>
  </Grabbable>
}

// The `on.pointermove` is empty, but it's needed. An element that has both it and `on.pointerdown`
// keeps hold of the pointer, even off the sheet, and its moves then bubble to the sheet's handler.
view Grabbable(grip: Grip, point: Point, name: Str, children: view(), ...g) {
  <g
    transform="translate({camera.pair(lens.camera.show(point))})"
    role="button"
    tabindex="0"
    aria-label={name}
    aria-description="At {point.x.to_fixed(1)}, {point.y.to_fixed(1)}. The arrow keys move it."
    on.pointerdown={hand.touch(grip)}
    on.pointermove={}
    on.keydown={hand.press_key_on(grip, event)}
    ...
  >
    children()
  </g>
}
