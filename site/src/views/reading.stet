// What the open fragment's points say: its band of diameters, and how much of the rim it is.
import ../drawing/camera { Camera }
import ../drawing/clay { Clay }
import ../drawing/rim
import ../drawing/ticks { multiples }
import ../geometry/point { Point }
import ../rules/entry { Entry }
import ../rules/grouping { Piece }
import ../rules/lengths { Band, share, to_float }
import ./sherd { Sherd }
import ./words { band_text, reason_text, twelfths }

pub view Reading(entry: Entry) {
  <section class="diameter">
    <h3>"Rim diameter"</h3>
    if entry.piece is some(piece) {
      <p class="figure">{band_text(piece.band)}</p>
      <Gauge band={piece.band} reading={to_float(piece.reading)}/>
      <p class="note">
        "Each of these has a circle within ±{entry.error} mm of every point. It's recorded as "
        <strong class="recorded">"{piece.reading} mm"</strong>"."
      </p>
    } else if entry.finding is :undetermined(reason) {
      <p class="figure undetermined">"Undetermined"</p>
      <p class="note">{reason_text(reason, entry.error)}</p>
    }
  </section>
  if entry.piece is some(piece) { <Survival piece={piece}/> }
}

// The band on a scale that reaches a fifth to either side of it, so that a tight one looks tight.
view Gauge(band: Band, reading: F64) {
  live from = to_float(band.low) * 0.8
  live units_per_mm = 260.0 / (to_float(band.high) * 1.2 - @from)
  live left = (to_float(band.low) - @from) * @units_per_mm
  live right = (to_float(band.high) - @from) * @units_per_mm
  live step = [5, 10, 20, 50, 100, 200].first_where(mm => F64(mm) * @units_per_mm >= 34.0) else 500

  <svg class="gauge" viewBox="0 0 260 40" aria-hidden="true">
    <rect class="track" y="8" width="260" height="10" rx="5"/>
    <rect class="allowed" x={@left} y="8" width={max(@right - @left, 1.0)} height="10"/>
    for mm in multiples(@step, @from + 10.0 / @units_per_mm, @from + 250.0 / @units_per_mm) {
      x = (F64(mm) - @from) * @units_per_mm
      <path class="tick" d="M {x} 19 v 4"/>
      <text x={x} y="35" text-anchor="middle">"{mm}"</text>
    }
    <path class="needle" d="M {(reading - @from) * @units_per_mm} 3 v 18"/>
  </svg>
}

view Survival(piece: Piece) {
  live kept = share(piece.length, piece.reading)
  live lens = Camera { origin: Point { x: 50.0, y: 50.0 }, scale: 94.0 / to_float(piece.reading) }

  <section class="survival">
    <div>
      <h3>"Share of the rim"</h3>
      <p class="figure">"{@kept}%"</p>
      <p class="note">
        "{piece.length} mm of rim, or {twelfths(@kept)}. Across the band it's "
        "{share(piece.length, piece.band.high)}–{share(piece.length, piece.band.low)}%."
      </p>
    </div>
    <svg class="clay-{Clay.of(piece.ware).name}" viewBox="0 0 100 100" aria-hidden="true">
      <circle class="lost" cx="50" cy="50" r="47"/>
      for at, arc in rim.lay_out([piece], piece.reading) key at {
        <Sherd rim={arc} id={piece.id} camera={@lens}/>
      }
    </svg>
  </section>
}
