// The sheet, with its tools above it and the arc's misses below.
import icons { Icon }
import ../rules/entry { Entry }
import ../state/lens { Framing }
import ./misses { Misses }
import ./sheet { Sheet }
import ./tracing { ScanButton }

pub view Bench(entry: Entry) {
  live arc = entry.fragment.arc()

  <section class="bench" aria-label="Bench">
    <Tools/>
    <p class="hint">
      if @arc is none {
        "Click along the rim to plot three or more points, or type them below."
      } else {
        "Drag the three blue handles to fit the arc. Click to add a point."
      }
    </p>
    <Sheet entry={entry} arc={@arc}/>
    if @arc is some(arc) { <Misses entry={entry} arc={arc}/> }
  </section>
}

view Tools() {
  <div class="tools">
    <div class="segmented" role="group" aria-label="Show">
      for framing in Framing.all {
        <button
          class="small"
          aria-pressed={lens.framing == framing}
          on.click={lens.reframe(framing)}
        >
          {framing.label}
        </button>
      }
    </div>
    <button
      class="ghost icon small"
      aria-label="Zoom out"
      data-tip="Zoom out"
      on.click={lens.zoom(1.0 / 1.5)}
    >
      <Icon name={icons.zoom_out}/>
    </button>
    <button
      class="ghost icon small"
      aria-label="Zoom in"
      data-tip="Zoom in"
      on.click={lens.zoom(1.5)}
    >
      <Icon name={icons.zoom_in}/>
    </button>
    <div class="end"><ScanButton/></div>
  </div>
}
