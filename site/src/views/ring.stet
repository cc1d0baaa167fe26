// A vessel's rim from above, with its fragments laid round it.
import ../drawing/camera { Camera }
import ../drawing/clay { Clay }
import ../drawing/rim
import ../geometry/point { Point }
import ../rules/grouping { Piece }
import ../rules/lengths { Diameter, to_float }
import ../state/desk
import ./sherd { Sherd }

// With a `lit_id`, the other pieces are faded.
pub view Ring(pieces: List<Piece>, diameter: Diameter, lit_id: Int? = none, ...svg) {
  live camera = Camera { origin: Point { x: 50.0, y: 50.0 }, scale: 96.0 / to_float(diameter) }
  live arcs = rim.lay_out(pieces, diameter)

  <svg class="ring" viewBox="0 0 100 100" aria-hidden="true" ...>
    <circle class="lost" cx="50" cy="50" r="48"/>
    for at, piece in pieces key piece.id {
      <g
        class="clay-{Clay.of(piece.ware).name}"
        class.faded={lit_id is some(id) and id != piece.id}
        data-tip={desk.tray.find(piece.id)?.label}
      >
        <Sherd rim={@arcs[at]} id={piece.id} camera={@camera}/>
      </g>
    }
  </svg>
}
