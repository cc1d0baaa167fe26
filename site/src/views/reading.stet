// What the open fragment's points say: its band of diameters, and how much of the rim it is.
import ../drawing/ticks { multiples }
import ../rules/entry { Entry }
import ../rules/grouping { Piece }
import ../rules/lengths { Band, share, to_float }
import ../rules/tally { Vessel, vessel_of }
import ../state/desk
import ./mark_list { MarkList }
import ./ring { Ring }
import ./words { band_text, reason_text, twelfths, vessel_diameter_text }

pub view Reading(entry: Entry) {
  <section class="diameter">
    <h3>"Rim diameter"</h3>
    if entry.piece is some(piece) {
      <p class="figure">{band_text(piece.band)}</p>
      <Gauge band={piece.band} reading={to_float(piece.reading)}/>
      <p class="note">
        if piece.band.low < piece.band.high {
          "Each of these has a circle within ±{entry.error} mm of every point."
        } else {
          "At ±{entry.error} mm, the points fix it to within 0.1 mm of this."
        }
        " It's recorded as "
        <strong class="recorded">"{piece.reading} mm"</strong>"."
      </p>
    } else if entry.finding is :undetermined(reason) {
      <p class="figure undetermined">"Undetermined"</p>
      <p class="note">{reason_text(reason, entry.error)}</p>
    }
  </section>
  if entry.piece is some(piece) {
    <Survival piece={piece}/>
    if vessel_of(desk.census, piece.id) is some(vessel) {
      <Belonging vessel={vessel} id={piece.id}/>
    }
  }
  <OwnMarks id={entry.fragment.id}/>
}

view OwnMarks(id: Int) {
  live verdicts = desk.census.verdicts.filter(verdict => verdict.mark.ids.has(id))

  if not @verdicts.is_empty() {
    <section>
      <h3>"Marks"</h3>
      <MarkList verdicts={@verdicts}/>
    </section>
  }
}

// The band on a scale that reaches a fifth to either side of it, so that a tight one looks tight.
view Gauge(band: Band, reading: F64) {
  live from = to_float(band.low) * 0.8
  live units_per_mm = 260.0 / (to_float(band.high) * 1.2 - @from)
  live left = (to_float(band.low) - @from) * @units_per_mm
  live right = (to_float(band.high) - @from) * @units_per_mm
  live step = [5, 10, 20, 50, 100, 200].first_where(mm => F64(mm) * @units_per_mm >= 34.0) else 500

  <svg class="gauge" viewBox="0 0 260 40" aria-hidden="true">
    <rect class="track" y="8" width="260" height="10" rx="5"/>
    <rect class="allowed" x={@left} y="8" width={max(@right - @left, 1.0)} height="10"/>
    for mm in multiples(@step, @from + 10.0 / @units_per_mm, @from + 250.0 / @units_per_mm) {
      x = (F64(mm) - @from) * @units_per_mm
      <path class="tick" d="M {x} 19 v 4"/>
      <text x={x} y="35" text-anchor="middle">"{mm}"</text>
    }
    <path class="needle" d="M {(reading - @from) * @units_per_mm} 3 v 18"/>
  </svg>
}

view Survival(piece: Piece) {
  live kept = share(piece.length, piece.reading)

  <section class="survival">
    <div>
      <h3>"Share of the rim"</h3>
      <p class="figure">"{@kept}%"</p>
      <p class="note">
        "{piece.length} mm of rim, or {twelfths(@kept)}. Across the band it's "
        "{share(piece.length, piece.band.high)}–{share(piece.length, piece.band.low)}%."
      </p>
    </div>
    <Ring pieces={[piece]} diameter={piece.reading}/>
  </section>
}

view Belonging(vessel: Vessel, id: Int) {
  live others = vessel.group.pieces.filter(piece => piece.id != id)

  <section class="belonging">
    <div>
      <h3>"Vessel {vessel.number}"</h3>
      <p class="note">
        if @others.is_empty() { "It's the only fragment" } else { "It's grouped with " }
        for at, other in @others key other.id {
          if at > 0 {
            if at + 1 == @others.size { " and " } else { ", " }
          }
          <button class="link" on.click={desk.choose(other.id)}>
            {desk.tray.find(other.id)?.label else ""}
          </button>
        }
        ", making {vessel.group.share()}% of a rim of {vessel_diameter_text(vessel.group.diameter())}."
      </p>
    </div>
    <Ring pieces={vessel.group.pieces} diameter={vessel.group.diameter()} lit_id={id}/>
  </section>
}
