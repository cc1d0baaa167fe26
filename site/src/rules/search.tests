import random
import ../helpers { gathered, no_rivals }
import ./lengths { Band }

fn piece(id: Int, low: Mm, high: Mm, length: Mm, ware: Str = "haji") -> Piece {
  Piece { id, ware, band: Band { low, high }, length, reading: (low + high).div(2, :down) }
}

fn grouped(pieces: [Piece], steps: Int = most_steps) -> List<List<Int>> {
  ranks = propose(pieces, no_rivals(), steps: steps).ranks
  gathered(pieces.sorted_by(it => ranks[it.id]))
    .map(group => group.pieces.map(it => it.id).sorted())
}

// A rim holds 314.1. Taken longest first, these need three, but 140 + 90 + 84 leaves one more.
fn tight_pieces() -> List<Piece> {
  lengths: List<Mm> = [140.0, 120.0, 100.0, 94.0, 90.0, 84.0]
  List.filled_by(6, id => piece(id, 95.0, 100.0, lengths[id]))
}

test "it finds a packing that taking the first rim with room would miss" {
  expect grouped(tight_pieces(), steps: 0).size == 3
  expect grouped(tight_pieces()).size == 2
  expect propose(tight_pieces(), no_rivals()).floors["haji"] == 2
}

test "a vague piece joins the vessel that's nearest to its own reading" {
  pieces = [
    piece(1, 118.0, 122.0, 90.0), piece(2, 238.0, 242.0, 90.0), piece(3, 110.0, 400.0, 30.0),
  ]
  expect grouped(pieces) == [[1], [2, 3]]
}

type Step = Int where 0 <= it <= 6
type Part = Int where 1 <= it <= 14
data Drawn { low: Step, width: Step, twentieths: Part }
type Few = List<Drawn> where 1 <= it.size <= 8

fn pieces_of(few: [Drawn]) -> List<Piece> {
  List.filled_by(few.size, id => {
    low = 1000 + 50 * few[id].low
    high = low + 50 * few[id].width
    piece(id, Mm.units(low), Mm.units(high), Mm.units(157 * few[id].twentieths))
  })
}

// The plain model tries every way of dividing the pieces up.
fn fewest(groups: [List<Piece>], rest: [Piece]) -> Int {
  next = rest.first() else return groups.size
  var best = fewest(groups.list() + [[next]], rest[1..])
  for at in 0..groups.size {
    var joined = groups.list()
    joined[at].push(next)
    if is_one_vessel(joined[at]) { best = min(best, fewest(joined, rest[1..])) }
  }

  best
}

fn is_one_vessel(pieces: [Piece]) -> Bool {
  total = F64(pieces.sum(it => it.length.units))
  pieces.any(one => {
    pieces.all(it => it.ware == one.ware and it.band.has(one.band.high))
      and total <= 3.14159 * F64(one.band.high.units)
  })
}

test "the count is the fewest that any division gives" (few: Few) {
  pieces = pieces_of(few)
  expected = fewest([], pieces)
  expect grouped(pieces).size == expected
  expect propose(pieces, no_rivals()).floors["haji"] == expected
}

test "a search that's cut short still has the true count between its floor and its answer" (
  few: Few,
) {
  pieces = pieces_of(few)
  expect propose(pieces, no_rivals(), steps: 0).floors["haji"]
    <= fewest([], pieces)
    <= grouped(pieces, steps: 0).size
}

// The two ends of the count, as the page would give them.
fn ends(pieces: [Piece], steps: Int) -> (Int, Int) {
  (
    propose(pieces, no_rivals(), steps: steps).floors.values().sum(),
    grouped(pieces, steps: steps).size,
  )
}

type Budget = Int where 0 <= it <= 40

test "with mixed wares, the fewest is in the range wherever the search stops" (
  few: Few,
  is_sue: [Bool; 8],
  steps: Budget,
) {
  pieces =
    pieces_of(few).map(it => Piece { ..it, ware: if is_sue[it.id] { "sue" } else { "haji" } })
  expected = fewest([], pieces)
  (floor, found) = ends(pieces, steps)
  expect 1 <= floor <= expected <= found
  expect ends(pieces, most_steps) == (expected, expected)
}

// No rim holds three of these, so it takes 4, but their shares only show that it takes 3.
test "a search that's stopped at any step gives a range, until it has tried everything" {
  pieces = List.filled_by(7, id => piece(id, 95.0, 100.0, 110.0))
  ranges = List.filled_by(300, steps => ends(pieces, steps))
  finished = ranges.find((4, 4)) else panic("the search ends")
  expect finished > 1
  expect ranges == List.filled(finished, (3, 4)) + List.filled(300 - finished, (4, 4))
}

// Each pot is broken into two to six pieces, and none is lost. So they fit together tightly, and
// there's no need for more vessels than there were pots.
fn broken_pots(seed: u64, pots: Int) -> List<Piece> {
  var chance = random.new(seed), pieces = List<Piece>()
  for _ in 0..pots {
    (diameter, ware) = (1500 + chance.below(600), if chance.below(4) == 0 { "sue" } else { "haji" })
    whole = diameter * 314_159 / 100_000
    breaks = (List.filled_by(1 + chance.below(5), _ => chance.below(whole)) + [0, whole]).sorted()
    for at in 1..breaks.size {
      (low, high) = (diameter - chance.below(200), diameter + chance.below(200))
      length = Mm.units(breaks[at] - breaks[at - 1])
      pieces.push(piece(pieces.size, Mm.units(low), Mm.units(high), length, ware: ware))
    }
  }

  chance.shuffle(edit pieces)
  pieces
}

type Pots = Int where 1 <= it <= 25

test "on a large tray, no lower end is above a grouping that's known" (seed: u64, pots: Pots) {
  pieces = broken_pots(seed, pots)
  ranges = [0, 30, 500].map(steps => ends(pieces, steps))
  for (floor, _) in ranges {
    expect 1 <= floor <= pots and ranges.all(((_, found)) => floor <= found)
  }
}

test "the order that's proposed gathers into no more groups than the search found" (
  seed: u64,
  pots: Pots,
  steps: Budget,
) {
  pieces = broken_pots(seed, pots).filter(it => it.ware == "haji")
  rivals = no_rivals()
  var search = Search(pieces, rivals, steps)
  search.seat_from(0)
  expect grouped(pieces, steps: steps).size <= search.best_count
}
