import ./grouping { gather }
import ./lengths { Band }

fn piece(id: Int, low: Mm, high: Mm, length: Mm) -> Piece {
  Piece { id, ware: "haji", band: Band { low, high }, length, reading: (low + high).div(2, :down) }
}

fn grouped(pieces: [Piece], steps: Int = most_steps) -> List<List<Int>> {
  ranks = propose(pieces, steps: steps).ranks
  gather(pieces.sorted_by(it => ranks[it.id])).map(group => group.pieces.map(it => it.id).sorted())
}

// A rim holds 314.1. Taken longest first, these need three, but 140 + 90 + 84 leaves one more.
fn tight_pieces() -> List<Piece> {
  lengths: List<Mm> = [140.0, 120.0, 100.0, 94.0, 90.0, 84.0]
  List.filled_by(6, id => piece(id, 95.0, 100.0, lengths[id]))
}

test "it finds a packing that taking the first rim with room would miss" {
  expect grouped(tight_pieces(), steps: 0).size == 3
  expect grouped(tight_pieces()).size == 2
  expect propose(tight_pieces()).floors["haji"] == 2
}

test "a vague piece joins the vessel that's nearest to its own reading" {
  pieces = [
    piece(1, 118.0, 122.0, 90.0), piece(2, 238.0, 242.0, 90.0), piece(3, 110.0, 400.0, 30.0),
  ]
  expect grouped(pieces) == [[1], [2, 3]]
}

type Step = Int where 0 <= it <= 6
type Part = Int where 1 <= it <= 14
data Drawn { low: Step, width: Step, twentieths: Part }
type Few = List<Drawn> where 1 <= it.size <= 8

fn pieces_of(few: [Drawn]) -> List<Piece> {
  List.filled_by(few.size, id => {
    low = 1000 + 50 * few[id].low
    high = low + 50 * few[id].width
    piece(id, Mm.units(low), Mm.units(high), Mm.units(157 * few[id].twentieths))
  })
}

// The plain model tries every way of dividing the pieces up.
fn fewest(groups: [List<Piece>], rest: [Piece]) -> Int {
  next = rest.first() else return groups.size
  var best = fewest(groups.list() + [[next]], rest[1..])
  for at in 0..groups.size {
    var joined = groups.list()
    joined[at].push(next)
    if is_one_vessel(joined[at]) { best = min(best, fewest(joined, rest[1..])) }
  }

  best
}

fn is_one_vessel(pieces: [Piece]) -> Bool {
  total = F64(pieces.sum(it => it.length.units))
  pieces.any(one => {
    pieces.all(it => it.band.has(one.band.high)) and total <= 3.14159 * F64(one.band.high.units)
  })
}

test "the count is the fewest that any division gives" (few: Few) {
  pieces = pieces_of(few)
  expected = fewest([], pieces)
  expect grouped(pieces).size == expected
  expect propose(pieces).floors["haji"] == expected
}

test "a search that's cut short still has the true count between its floor and its answer" (
  few: Few,
) {
  pieces = pieces_of(few)
  expect propose(pieces, steps: 0).floors["haji"]
    <= fewest([], pieces)
    <= grouped(pieces, steps: 0).size
}
