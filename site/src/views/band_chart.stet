// Why the fragments fall into the vessels that they do: each one's band, over the diameters that
// its vessel could have had.
import ../drawing/clay { Clay }
import ../rules/grouping { Group, Piece }
import ../rules/lengths { Band, Mm, share, to_float }
import ../rules/tally { Tally, Vessel }
import ../state/desk
import ../state/screen
import ./words { band_text }

// The scale is logarithmic, so that one vague fragment doesn't squash all the others.
pub data Axis { from: F64, to: F64 }

pub fn Axis.over(groups: [Group]) -> Axis {
  bands = groups.flat_map(group => group.pieces.map(piece => piece.band))
  Axis {
    from: to_float(bands.map(band => band.low).min() else 100.0) * 0.85,
    to: to_float(bands.map(band => band.high).max() else 100.0) / 0.85,
  }
}

fn Axis.percent(self, diameter: Mm) -> F64 {
  100.0 * (to_float(diameter) / @from).ln() / (@to / @from).ln()
}

const round_diameters = [
  5, 10, 15, 20, 30, 40, 50, 60, 80, 100, 120, 150, 200, 250, 300, 400, 500, 600, 800, 1000, 1500,
  2000,
]

// Round diameters with their places, leaving out any that would crowd the one before.
fn Axis.ticks(self) -> List<(Int, F64)> {
  var ticks = List<(Int, F64)>()
  for mm in round_diameters {
    place = @percent(Mm.units(mm * 10))
    if 3.0 < place < 97.0 and place - (ticks.last()?.1 else -100.0) > 11.0 {
      ticks.push((mm, place))
    }
  }

  ticks
}

pub view BandChart(ware: Tally, axis: Axis) {
  <section class="ware clay-{Clay.of(ware.name).name}">
    <Legend/>
    <header>
      <h3>{ware.name}" " <small>{ware.vessels.size.with_noun("vessel", "vessels")}</small></h3>
      <div class="axis" aria-hidden="true">
        for (mm, place) in axis.ticks() key mm { <span style.left="{place}%">"{mm}"</span> }
      </div>
      <small aria-hidden="true">"mm"</small>
    </header>
    for vessel in ware.vessels { <VesselRows vessel={vessel} axis={axis}/> }
  </section>
}

view VesselRows(vessel: Vessel, axis: Axis) {
  live group = vessel.group
  live chains = desk.census.chains_in(@group)
  live joined = @chains.filter(chain => chain.size > 1)
  live guessed = @chains.filter(chain => chain.size == 1).flatten()

  <div class="vessel">
    <p>
      <strong>"Vessel {vessel.number}"</strong>" "
      <small>{band_text(@group.possible())}</small>" "
      <small>"{@group.share()}% of its rim"</small>
    </p>
    <div>
      for at, chain in @joined key at {
        <Rows class="joined" pieces={chain} group={@group} axis={axis}>
          <figcaption>
            "You put these together"
            if at > 0 { ", and the page only guessed that they go with those above" }
          </figcaption>
        </Rows>
      }
      if not @guessed.is_empty() {
        <Rows class="guessed" pieces={@guessed} group={@group} axis={axis}>
          if @chains.size > 1 { <figcaption>"Only guessed by the page"</figcaption> }
        </Rows>
      }
    </div>
  </div>
}

view Rows(pieces: List<Piece>, group: Group, axis: Axis, children: view(), ...figure) {
  <figure ...>
    children()
    <ul>
      for piece in pieces key piece.id { <PieceRow piece={piece} group={group} axis={axis}/> }
    </ul>
  </figure>
}

view PieceRow(piece: Piece, group: Group, axis: Axis) {
  <li>
    <button class="link" on.click={screen.open_fragment(piece.id)}>
      {desk.tray.find(piece.id)?.label else ""}
    </button>
    <div
      class="lane"
      role="img"
      aria-label={band_text(piece.band)}
      data-tip={band_text(piece.band)}
    >
      for (mm, place) in axis.ticks() key mm { <span class="rule" style.left="{place}%"></span> }
      <Bar band={group.possible()} axis={axis} class="shared"/>
      <Bar band={piece.band} axis={axis} class="allowed"/>
      <span class="recorded" style.left="{axis.percent(piece.reading)}%"></span>
    </div>
    <small>"{share(piece.length, group.diameter())}%"</small>
  </li>
}

view Bar(band: Band, axis: Axis, ...span) {
  <span
    style.left="{axis.percent(band.low)}%"
    style.width="{axis.percent(band.high) - axis.percent(band.low)}%"
    ...
  ></span>
}

// Each ware has its own, so that the key is in the color of its bars.
view Legend() {
  <p class="legend">
    <span><span class="key allowed"></span>"What a fragment allows"</span>
    <span><span class="key recorded"></span>"Its recorded diameter"</span>
    <span><span class="key shared"></span>"What its vessel could be"</span>
  </p>
}
