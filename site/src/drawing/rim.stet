// Lays pieces out round a whole rim.
import math { pi, tau }
import ../geometry/arc { Arc }
import ../geometry/curve { Circle }
import ../geometry/point { Point }
import ../rules/grouping { Piece }
import ../rules/lengths { Diameter, to_float }

pub fn circle_of(diameter: Diameter) -> Circle {
  Circle { center: Point {}, radius: to_float(diameter) / 2.0 }
}

// An arc for each piece, clockwise from the top. Nobody knows where they really went, so what's
// lost is shared evenly between them.
pub fn lay_out(pieces: [Piece], diameter: Diameter) -> List<Arc> {
  rim = circle_of(diameter)

  // An arc whose ends meet has no shape, so even a whole rim is left a hair short.
  sweeps = pieces.map(piece => (to_float(piece.length) / rim.radius).clamp(0.001, tau - 0.001))
  gap = (tau - sweeps.sum()) / F64(sweeps.size)
  var arcs = List<Arc>(), angle = pi / 2.0 + (sweeps.first() else 0.0) / 2.0
  for sweep in sweeps {
    arcs.push(Arc {
      start: rim.at(angle),
      middle: rim.at(angle - sweep / 2.0),
      end: rim.at(angle - sweep),
    })

    angle -= sweep + gap
  }

  arcs
}

test "each piece keeps its length, and they're spaced evenly" {
  band = lengths.Band { low: 90.0, high: 110.0 }
  first = Piece { id: 1, ware: "", band, length: 100.0, reading: 100.0 }
  arcs = lay_out([first, Piece { ..first, length: 30.0 }], 100.0)
  expect arcs[0].length().is_near(100.0, 1e-6) and arcs[1].length().is_near(30.0, 1e-6)
  expect arcs[0].middle.y.is_near(50.0, 1e-6) and arcs[1].middle.y.is_near(-50.0, 1e-6)
}
