// Looks for the order in which `gather` makes the fewest groups. The order is only a proposal, so a
// mistake in it could raise the count, but couldn't break a rule. The floors are proved.
import ./fewest { Pot, is_grouping, takes_at_least, ware_takes_at_least }
import ./grouping { Piece }
import ./lengths { Mm, circumference }
import ./rivals { Rivals }

part floor_proof
part seating_proof

// The fewest groups is as hard to find as the best packing of bins, so the search has to stop.
pub const most_steps = 20_000

// `ranks` has each piece's place in the order, by its id. `floors` has, for each ware, a number of
// groups that no grouping can get under.
pub data Proposal { ranks: Map<Int, Int> = Map(), floors: Map<Text, Int> = Map() }

// Each piece stands for a chain, and has that chain's number for its id.
pub fn propose(pieces: [Piece], rivals: Rivals, steps: Int = most_steps) -> Proposal {
  proved require pieces.all_distinct(piece => piece.id)
  claim takes_at_least(pieces, rivals, result.floors.values().sum())

  var proposal = Proposal {}
  for ware, alike in pieces.group_by(piece => piece.ware) {
    // No pot has two wares, so their floors can be found apart, and added up.
    invariant every done, floor in proposal.floors {
      ware_takes_at_least(pieces, rivals, done, floor)
    }

    var search = Search(alike, rivals, steps)
    search.seat_from(0)
    for id in search.order() { proposal.ranks[id] = proposal.ranks.size }
    proposal.floors[ware] = if search.steps_left > 0 { search.best_count } else { search.floor }
    prove if search.steps_left > 0 {
      takes_at_least(search.pieces, search.rivals, search.best_count)
    } by {
      the_best_seating_is_the_fewest(search)
    }

    proof fewest.a_ware_has_its_own_pots(pieces, rivals, ware, search.pieces, proposal.floors[ware])
  }

  proof fewest.wares_add_up(pieces, rivals, proposal.floors)
  proposal
}

// Pieces are seated from the narrowest band's top upward. So the piece that opens a rim sets its
// diameter for good, and each later one just has to reach down to that and find room.
data Rim { opener: Size, diameter: Mm, room: Mm, ids: List<Int> }

fn Rim.takes(self, piece: Piece, rivals: Rivals) -> Bool {
  piece.band.has(@diameter)
    and piece.length <= @room
    and not @ids.any(id => rivals.keep_chains_apart(piece.id, id))
}

// A seat is a position in `rims`, and `seats` has one for each piece.
type Search {
  pieces: List<Piece>,
  rivals: read Rivals,
  floor: Int,
  steps_left: Int,
  rims: List<Rim> = [],
  seats: List<Int>,
  best_rims: List<Rim> = [],
  best_seats: List<Int> = [],
  best_count: Int,
}
  claim is_lined_up(@pieces) and takes_at_least(@pieces, @rivals, @floor)

fn Search.new(alike: [Piece], rivals: Rivals, steps: Int) -> Search {
  proved require alike.all_distinct(piece => piece.id)
  claim is_permutation(result.pieces, alike) and result.rims.is_empty()
  claim identical(result.rivals, rivals)

  pieces = alike.sorted_by(piece => (piece.band.high, -piece.length))
  Search {
    floor: floor_of(pieces, rivals),
    steps_left: pieces.size + steps,  // That's always enough to seat everything once.
    seats: List.filled(pieces.size, 0),
    best_count: pieces.size + 1,
    pieces,
    rivals,
  }
}

// Tries every way to seat the pieces from `next` on that could beat the best so far.
fn Search.seat_from(edit self, next: Size) {
  proved require next <= @pieces.size
  claim @pieces == old @pieces and @floor == old @floor and @rims == old @rims
  claim identical(@rivals, old @rivals)
  claim @best_count <= old @best_count and (old @steps_left > 0 or @steps_left <= 0)

  // If it didn't run out of steps, it has missed no seating that's better than its best.
  claim every count: Int {
    if @steps_left > 0 and count >= @floor and can_seat(@pieces, @rivals, next, @rims, count) {
      @best_count <= count
    }
  }

  if @rims.size >= @best_count or @best_count == @floor { return }
  if next == @pieces.size {
    (@best_rims, @best_seats, @best_count) = (@rims, @seats, @rims.size)
    return
  }

  if @steps_left == 0 { return }
  @steps_left -= 1
  piece = @pieces[next]
  for seat in 0..@rims.size {
    invariant every count: Int {
      if @steps_left > 0 and count >= @floor {
        every tried in 0..seat {
          if @rims[tried].takes(piece, @rivals)
              and @rims[tried].ids.size < Size.max_items()
              and can_seat(@pieces, @rivals, next + 1, seated(@rims, tried, piece), count) {
            @best_count <= count
          }
        }
      }
    }

    if not @rims[seat].takes(piece, @rivals) { continue }
    @seats[next] = seat
    @rims[seat].room -= piece.length
    @rims[seat].ids.push(piece.id)
    @seat_from(next + 1)
    @rims[seat].ids.pop()
    @rims[seat].room += piece.length
  }

  @seats[next] = @rims.size
  room = circumference(piece.band.high) - piece.length
  @rims.push(Rim { opener: next, diameter: piece.band.high, room, ids: [piece.id] })
  @seat_from(next + 1)
  @rims.pop()
}

// The pieces' ids, a rim at a time. A piece that several rims would take goes to the one whose
// opener has the nearest reading, which leaves the count as it is.
fn Search.order(self) -> List<Int> {
  var rims = @best_rims
  for at, piece in @pieces {
    if rims[@best_seats[at]].opener == at { continue }
    rims[@best_seats[at]].room += piece.length
    rims[@best_seats[at]].ids.retain(id => id != piece.id)
    seat = rims.find_min_by(rim => {
      (not rim.takes(piece, @rivals), (@pieces[rim.opener].reading - piece.reading).abs())
    }) else panic("the piece has just left a rim")

    rims[seat].room -= piece.length
    rims[seat].ids.push(piece.id)
  }

  rims.flat_map(rim => rim.ids)
}

const whole_rim = 1_000_000

// The pieces whose bands lie inside a stretch of diameters need as many rims as their shares add
// up to, and as there are of them in one different-vessels mark. Stretches that don't overlap can't
// share a rim. This finds the best such stretches.
fn floor_of(pieces: [Piece], rivals: Rivals) -> Int {
  proved require is_lined_up(pieces)
  claim takes_at_least(pieces, rivals, result)

  // floors[n] is the floor for the first n pieces.
  var floors = List.filled(pieces.size + 1, 0)
  for start in 0..pieces.size {
    var shares = 0, marked = Map<Int, Int>()
    for at in start..pieces.size {
      invariant are_floors(floors, pieces, rivals)
      invariant shares == shares_above(pieces[start..at], top_of_first(pieces, start))
      invariant every mark: Int {
        (marked.get(mark) else 0)
          == marked_above(pieces[start..at], rivals, mark, top_of_first(pieces, start))
      }

      piece = pieces[at]
      var apart = 0
      if start == 0 or piece.band.low > pieces[start - 1].band.high {
        shares += piece.length.units * whole_rim / circumference(piece.band.high).units
        if rivals.largest_mark(piece.id) is some(mark) {
          apart = (marked.get(mark) else 0) + 1
          marked[mark] = apart
          proof a_mark_adds_to_a_floor(pieces, rivals, mark, start, at + 1, floors[start])
        }
      }

      proof a_stretch_adds_to_a_floor(pieces, rivals, start, at + 1, floors[start])
      floors[at + 1] = max(floors[at + 1], floors[start] + max(apart, shares.ceil_div(whole_rim)))
    }
  }

  floors[pieces.size]
}

// No piece is there twice, and their bands' tops go upward.
spec fn is_lined_up(pieces: [Piece]) -> Bool {
  pieces.all_distinct(piece => piece.id) and every later in 0..pieces.size {
    every earlier in 0..later { pieces[earlier].band.high <= pieces[later].band.high }
  }
}
