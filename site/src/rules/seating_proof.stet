// Why a search that has tried every seating has the fewest vessels: whatever the grouping, one of
// its seatings has no more rims than that has pots.
part of search

spec fn seated(rims: [Rim], seat: Int, piece: Piece) -> [Rim] {
  require 0 <= seat < rims.size and piece.length <= rims[seat].room
  require rims[seat].ids.size < Size.max_items()

  rims.with_item_at(seat, Rim {
    ..rims[seat],
    room: rims[seat].room - piece.length,
    ids: rims[seat].ids + [piece.id],
  })
}

spec fn opened(rims: [Rim], opener: Size, piece: Piece) -> [Rim] {
  rims + [
    Rim {
      opener,
      diameter: piece.band.high,
      room: circumference(piece.band.high) - piece.length,
      ids: [piece.id],
    },
  ]
}

// Whether the pieces from `next` on can be seated, with no more than `count` rims in all.
spec fn can_seat(pieces: [Piece], rivals: Rivals, next: Int, rims: [Rim], count: Int) -> Bool {
  decreases pieces.size - next

  claim if result { rims.size <= count }

  if not (0 <= next < pieces.size) { return rims.size <= count }
  piece = pieces[next]
  can_seat(pieces, rivals, next + 1, opened(rims, next, piece), count) or any seat in 0..rims.size {
    rims[seat].takes(piece, rivals)
      and rims[seat].ids.size < Size.max_items()
      and can_seat(pieces, rivals, next + 1, seated(rims, seat, piece), count)
  }
}

spec fn length_for(pot: Pot, rest: [Piece]) -> Int {
  claim result >= 0

  rest.sum(piece => if pot.pieces.has(piece) { piece.length.units } else { 0 })
}

// The rim would take all of the pot's pieces that are still to come.
spec fn stands_for(rim: Rim, pot: Pot, rest: [Piece], rivals: Rivals) -> Bool {
  length_for(pot, rest) <= rim.room.units and every piece in rest {
    if pot.pieces.has(piece) {
      piece.band.has(rim.diameter) and rim.ids.all(id => not rivals.keep_chains_apart(piece.id, id))
    }
  }
}

// Each rim stands for one of the pots that are `begun`. A piece of any other pot opens a rim.
proof fn follow_the_pots(
  pieces: [Piece],
  rivals: Rivals,
  next: Int,
  rims: [Rim],
  begun: [Pot],
  others: [Pot],
  count: Int,
) {
  require is_lined_up(pieces) and 0 <= next <= pieces.size
  require pieces.size <= Size.max_items() and every rim in rims { rim.ids.size <= next }
  require rims.size == begun.size and begun.size + others.size <= count
  require every seat, rim in rims { stands_for(rim, begun[seat], pieces[next..], rivals) }
  require every pot in begun { pot.keeps_the_rules(rivals) }
  require every pot in others { pot.keeps_the_rules(rivals) }
  require every piece in pieces[next..] { is_in_one(piece, begun) or is_in_one(piece, others) }
  decreases pieces.size - next

  claim can_seat(pieces, rivals, next, rims, count)

  if next == pieces.size { return }
  piece = pieces[next]
  if begun.find_where(pot => pot.pieces.has(piece)) is some(seat) {
    follow_the_pots(pieces, rivals, next + 1, seated(rims, seat, piece), begun, others, count)
  } else if others.find_where(pot => pot.pieces.has(piece)) is some(at) {
    a_new_rim_stands_for_its_pot(others[at], pieces, rivals, next)
    follow_the_pots(
      pieces,
      rivals,
      next + 1,
      opened(rims, next, piece),
      begun + [others[at]],
      others.without(at),
      count,
    )
  }
}

spec fn is_in_one(piece: Piece, pots: [Pot]) -> Bool {
  any pot in pots { pot.pieces.has(piece) }
}

// The pot is no wider than the top of its first piece's band, and the later bands reach up to that.
proof fn a_new_rim_stands_for_its_pot(pot: Pot, pieces: [Piece], rivals: Rivals, next: Int) {
  require is_lined_up(pieces) and 0 <= next < pieces.size
  require pot.keeps_the_rules(rivals) and pot.pieces.has(pieces[next])

  spec top = pieces[next].band.high
  spec rim = Rim { opener: next, diameter: top, room: circumference(top), ids: [pieces[next].id] }
  claim stands_for(
    Rim { ..rim, room: rim.room - pieces[next].length },
    pot,
    pieces[next + 1..],
    rivals,
  )

  grouping.no_more_than_the_pieces(
    pieces[next..],
    piece => piece.id,
    piece => if pot.pieces.has(piece) { piece.length.units } else { 0 },
    pot.pieces,
    piece => piece.length.units,
  )
}

proof fn the_best_seating_is_the_fewest(search: Search) {
  require every count: Int {
    if count >= search.floor and can_seat(search.pieces, search.rivals, 0, search.rims, count) {
      search.best_count <= count
    }
  }

  require search.rims.is_empty()

  claim takes_at_least(search.pieces, search.rivals, search.best_count)

  prove every pots: List<Pot> {
    if is_grouping(pots, search.pieces, search.rivals) { search.best_count <= pots.size }
  } by {
    follow_the_pots(search.pieces, search.rivals, 0, search.rims, [], pots, pots.size)
  }
}
