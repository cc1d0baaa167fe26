// How well the arc fits. Half a millimeter is hard to see on the sheet, so this straightens the arc
// out and magnifies each point's distance from it.
import ../drawing/camera { circle_to_show }
import ../geometry/arc { Arc }
import ../geometry/point { Point }
import ../rules/entry { Entry }
import ../rules/measuring { Tolerance, in_mm, is_missed }
import ../state/desk
import ../state/lens

// The strip's middle, and how far from that the measuring error is drawn.
const middle = 46.0
const corridor = 18.0

pub view Misses(entry: Entry, arc: Arc) {
  live points = entry.fragment.points()
  live missed = @points.count(point => is_missed(point, arc, entry.error))
  live whose = if entry.fragment.own_arc() is none { "The best fit" } else { "Your arc" }

  <div class="misses">
    <header>
      <p role="status" class.off={@missed > 0}>
        // An undetermined fragment gets no figure, which might be taken for its diameter.
        if entry.piece is not none and circle_to_show(arc) is some(circle) {
          "{@whose} is {circle.diameter().to_fixed(1)} mm across, and "
        } else {
          "{@whose} " if @missed == 0 { "is " }
        }
        if @missed == 0 {
          <strong>"within error of all {@points.size} points."</strong>
        } else {
          <strong>"misses {@missed} of {@points.size} points."</strong>
        }
      </p>
      <button
        class="small"
        disabled={entry.fragment.handles is none}
        on.click={desk.change_current(fragment => fragment.handles = none)}
      >
        "Use the best fit"
      </button>
    </header>
    <Strip points={@points} arc={arc} tolerance={entry.error}/>
  </div>
}

view Strip(points: List<Point>, arc: Arc, tolerance: Tolerance) {
  live error = in_mm(tolerance)
  live width = lens.frame.width
  live fractions = points.map(point => arc.fraction_of(point))
  live first = @fractions.min() else 0.0
  live span = max((@fractions.max() else 1.0) - @first, 1e-6)

  <svg
    viewBox="0 0 {@width} {middle * 2.0}"
    role="img"
    aria-label="Each point's distance from the arc, magnified"
  >
    <rect class="corridor" y={middle - corridor} width={@width} height={corridor * 2.0}/>
    <path class="axis" d="M 0 {middle} H {@width}"/>
    <text x="6" y={middle - corridor - 4.0}>"{@error} mm outside"</text>
    <text x="6" y={middle + corridor + 13.0}>"{@error} mm inside"</text>
    for at, point in points key at {
      x = 100.0 + (@fractions[at] - @first) / @span * (@width - 130.0)
      y = middle - (arc.offset(point) / @error * corridor).clamp(-40.0, 40.0)
      <g class="miss" class.off={is_missed(point, arc, tolerance)}>
        <path d="M {x} {middle} V {y}"/>
        <circle cx={x} cy={y} r="3.5"/>
      </g>
    }
  </svg>
}
