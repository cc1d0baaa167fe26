// Why no grouping gets under `floor_of`. Diameters here are in tenths of a millimeter.
part of search

// None of the first `count` pieces can be in a pot that's wider than this.
spec fn top_of_first(pieces: [Piece], count: Int) -> Int {
  if 0 < count <= pieces.size { pieces[count - 1].band.high.units } else { 0 }
}

spec fn pots_between(pots: [Pot], bottom: Int, top: Int) -> Int {
  pots.count(pot => bottom < pot.diameter.units <= top)
}

// Any grouping has this many pots that are no wider than `top`.
spec fn is_floor_up_to(pieces: [Piece], rivals: Rivals, top: Int, count: Int) -> Bool {
  opaque

  every pots: List<Pot> {
    if is_grouping(pots, pieces, rivals) { count <= pots_between(pots, 0, top) }
  }
}

spec fn are_floors(floors: [Int], pieces: [Piece], rivals: Rivals) -> Bool {
  floors.size == pieces.size + 1 and every count, floor in floors {
    floor == 0 or is_floor_up_to(pieces, rivals, top_of_first(pieces, count), floor)
  }
}

// The least of a rim that a piece can take up.
spec fn least_share(piece: Piece) -> Int {
  claim result >= 0

  piece.length.units * whole_rim / circumference(piece.band.high).units
}

spec fn shares_above(stretch: [Piece], bottom: Int) -> Int {
  stretch.sum(piece => if piece.band.low.units > bottom { least_share(piece) } else { 0 })
}

proof fn shares_are_within_lengths(pieces: [Piece], diameter: lengths.Diameter) {
  require every piece in pieces { diameter <= piece.band.high }

  claim pieces.sum(least_share) * circumference(diameter).units
    <= pieces.sum(piece => piece.length.units) * whole_rim

  last = pieces.last() else return
  shares_are_within_lengths(pieces[..pieces.size - 1], diameter)
  prove circumference(diameter) <= circumference(last.band.high)
  prove least_share(last) * circumference(last.band.high).units <= last.length.units * whole_rim
  prove least_share(last) * circumference(diameter).units <= last.length.units * whole_rim
}

proof fn a_pot_holds_one_rim(pot: Pot, rivals: Rivals) {
  require pot.keeps_the_rules(rivals)

  claim pot.pieces.sum(least_share) <= whole_rim

  shares_are_within_lengths(pot.pieces, pot.diameter)
  prove pot.pieces.sum(piece => piece.length.units) <= circumference(pot.diameter).units
}

// The pieces of a stretch can only be in the pots whose diameters are in it.
proof fn a_stretch_fills_its_pots(
  stretch: [Piece],
  rivals: Rivals,
  pots: [Pot],
  bottom: Int,
  top: Int,
) {
  require stretch.all_distinct(piece => piece.id) and is_grouping(pots, stretch, rivals)
  require every piece in stretch {
    bottom < piece.band.low.units and piece.band.high.units <= top
  }

  decreases pots.size

  claim stretch.sum(least_share) <= pots_between(pots, bottom, top) * whole_rim

  pot = pots.last() else return
  (inside, outside) = (
    stretch.filter(piece => pot.pieces.has(piece)),
    stretch.filter(piece => not pot.pieces.has(piece)),
  )
  prove stretch.sum(least_share) == inside.sum(least_share) + outside.sum(least_share)
  a_stretch_fills_its_pots(outside, rivals, pots[..pots.size - 1], bottom, top)
  if inside.size > 0 {
    // This pot has a piece of the stretch, so it's one of those that are counted.
    prove bottom < pot.diameter.units <= top
    a_pot_holds_one_rim(pot, rivals)
    grouping.no_more_than_the_pieces(
      inside,
      piece => piece.id,
      least_share,
      pot.pieces,
      least_share,
    )
  }
}

proof fn a_stretch_adds_to_a_floor(
  pieces: [Piece],
  rivals: Rivals,
  start: Int,
  end: Int,
  floor: Int,
) {
  require is_lined_up(pieces) and 0 <= start < end <= pieces.size
  require floor == 0 or is_floor_up_to(pieces, rivals, top_of_first(pieces, start), floor)

  spec bottom = top_of_first(pieces, start)
  spec top = top_of_first(pieces, end)
  spec added = shares_above(pieces[start..end], bottom).ceil_div(whole_rim)
  claim is_floor_up_to(pieces, rivals, top, floor + added)

  stretch = pieces[start..end].filter(piece => piece.band.low.units > bottom)
  prove stretch.all_distinct(piece => piece.id)
  prove every pots: List<Pot> {
    if is_grouping(pots, pieces, rivals) { floor + added <= pots_between(pots, 0, top) }
  } by {
    a_stretch_fills_its_pots(stretch, rivals, pots, bottom, top)
    prove pots_between(pots, 0, top)
      == pots_between(pots, 0, bottom) + pots_between(pots, bottom, top)
  }
}

spec fn marked_above(stretch: [Piece], rivals: Rivals, mark: Int, bottom: Int) -> Int {
  stretch.count(piece => piece.band.low.units > bottom and rivals.largest_mark(piece.id) == mark)
}

// No pot has two of the pieces in one mark.
proof fn rivals_have_a_pot_each(
  stretch: [Piece],
  rivals: Rivals,
  mark: Int,
  pots: [Pot],
  bottom: Int,
  top: Int,
) {
  require stretch.all_distinct(piece => piece.id) and is_grouping(pots, stretch, rivals)
  require every piece in stretch {
    bottom < piece.band.low.units
      and piece.band.high.units <= top
      and rivals.largest_mark(piece.id) == mark
  }

  decreases pots.size

  claim stretch.size <= pots_between(pots, bottom, top)

  pot = pots.last() else return
  rest = pots[..pots.size - 1]
  match stretch.find_where(piece => pot.pieces.has(piece)) {
    some(at) => rivals_have_a_pot_each(stretch.without(at), rivals, mark, rest, bottom, top)
    none => rivals_have_a_pot_each(stretch, rivals, mark, rest, bottom, top)
  }
}

proof fn a_mark_adds_to_a_floor(
  pieces: [Piece],
  rivals: Rivals,
  mark: Int,
  start: Int,
  end: Int,
  floor: Int,
) {
  require is_lined_up(pieces) and 0 <= start < end <= pieces.size
  require floor == 0 or is_floor_up_to(pieces, rivals, top_of_first(pieces, start), floor)

  spec bottom = top_of_first(pieces, start)
  spec top = top_of_first(pieces, end)
  spec added = marked_above(pieces[start..end], rivals, mark, bottom)
  claim is_floor_up_to(pieces, rivals, top, floor + added)

  stretch = pieces[start..end].filter(
    piece => piece.band.low.units > bottom and rivals.largest_mark(piece.id) == mark
  )
  prove stretch.all_distinct(piece => piece.id)
  prove every pots: List<Pot> {
    if is_grouping(pots, pieces, rivals) { floor + added <= pots_between(pots, 0, top) }
  } by {
    rivals_have_a_pot_each(stretch, rivals, mark, pots, bottom, top)
  }
}
