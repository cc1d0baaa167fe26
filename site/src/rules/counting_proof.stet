// Why grouping the lots, each as one piece, is the same as grouping the fragments under the marks.
part of counting

spec fn number_of(piece: Piece, rivals: Rivals) -> Int {
  rivals.chains.numbers.get(piece.id) else -1
}

// There's one lot for each chain that has any of the pieces, and it has just those.
spec fn are_lots(lots: [Group], pieces: [Piece], rivals: Rivals) -> Bool {
  lots.all_distinct(lot => number_of(lot.pieces[0], rivals))
    and every lot in lots { is_lot(lot, pieces, rivals) }
}

spec fn is_lot(lot: Group, pieces: [Piece], rivals: Rivals) -> Bool {
  number = number_of(lot.pieces[0], rivals)
  number >= 0
    and lot.pieces.all_distinct(piece => piece.id)
    and (every piece in lot.pieces { pieces.has(piece) and number_of(piece, rivals) == number })
    and every piece in pieces {
      if number_of(piece, rivals) == number { lot.pieces.has(piece) }
    }
}

proof fn a_chain_is_a_lot(lot: Group, pieces: [Piece], rivals: Rivals, number: Size?) {
  require pieces.all_distinct(piece => piece.id)
  require every piece in pieces { rivals.chains.numbers.has(piece.id) }
  require lot.pieces == pieces.filter(piece => rivals.chains.numbers.get(piece.id) == number)

  claim is_lot(lot, pieces, rivals) and number == rivals.chains.numbers.get(lot.pieces[0].id)
  claim not lot.is_rival_of(lot, rivals)

  prove every piece in lot.pieces {
    pieces.has(piece) and rivals.chains.numbers.get(piece.id) == number
  }
}

proof fn no_piece_is_there_twice(pieces: [Piece], id: Int) {
  require pieces.all_distinct(piece => piece.id)

  claim copies(pieces, id) <= 1

  if pieces.size > 0 { no_piece_is_there_twice(pieces[..pieces.size - 1], id) }
}

spec fn stands_in_for(whole: Piece, lot: Group, rivals: Rivals) -> Bool {
  whole.id == number_of(lot.pieces[0], rivals)
    and whole.ware == lot.ware
    and whole.band == lot.band
    and whole.length == lot.length
}

spec fn length_in_chain(pieces: [Piece], rivals: Rivals, number: Int) -> Int {
  pieces.sum(piece => if number_of(piece, rivals) == number { piece.length.units } else { 0 })
}

// The pot has all that this piece stands in for.
spec fn is_covered(whole: Piece, pot: Pot, rivals: Rivals) -> Bool {
  whole.ware == pot.ware
    and whole.band.has(pot.diameter)
    and whole.length.units <= length_in_chain(pot.pieces, rivals, whole.id)
}

proof fn a_pot_covers_its_lot(whole: Piece, lot: Group, pieces: [Piece], pot: Pot, rivals: Rivals) {
  require stands_in_for(whole, lot, rivals) and is_lot(lot, pieces, rivals) and pot.is_possible()
  require every piece in lot.pieces { pot.pieces.has(piece) }

  claim is_covered(whole, pot, rivals)

  grouping.no_more_than_the_pieces(
    lot.pieces,
    piece => piece.id,
    piece => piece.length.units,
    pot.pieces,
    piece => if number_of(piece, rivals) == whole.id { piece.length.units } else { 0 },
  )
}

proof fn chains_add_up(wholes: [Piece], pieces: [Piece], rivals: Rivals) {
  require wholes.all_distinct(whole => whole.id)
  require every whole in wholes {
    whole.length.units <= length_in_chain(pieces, rivals, whole.id)
  }

  decreases wholes.size

  claim wholes.sum(whole => whole.length.units)
    <= pieces.sum(piece => length_if_among(piece, wholes, rivals))

  last = wholes.last() else return
  rest = wholes[..wholes.size - 1]
  chains_add_up(rest, pieces, rivals)
  prove every piece in pieces {
    length_if_among(piece, wholes, rivals)
      == length_if_among(piece, rest, rivals)
        + if number_of(piece, rivals) == last.id { piece.length.units } else { 0 }
  }
}

spec fn length_if_among(piece: Piece, wholes: [Piece], rivals: Rivals) -> Int {
  claim 0 <= result <= piece.length.units

  if wholes.any(whole => whole.id == number_of(piece, rivals)) { piece.length.units } else { 0 }
}

spec fn is_sorted_to(whole: Piece, at: Int, sorting: Sorting, rivals: Rivals) -> Bool {
  any id, number in rivals.chains.numbers { number == whole.id and sorting.get(id) == at }
}

// The pot, with one piece in place of each of its chains.
spec fn condensed(pot: Pot, at: Int, wholes: List<Piece>, sorting: Sorting, rivals: Rivals) -> Pot {
  Pot {
    ..pot,
    pieces: wholes.filter(
      whole => is_sorted_to(whole, at, sorting, rivals) and is_covered(whole, pot, rivals)
    ),
  }
}

proof fn a_condensed_pot_keeps_the_rules(
  pot: Pot,
  at: Int,
  wholes: List<Piece>,
  sorting: Sorting,
  rivals: Rivals,
) {
  require pot.is_possible()
    and wholes.all_distinct(whole => whole.id)
    and rivals.are_apart_in(sorting)

  claim condensed(pot, at, wholes, sorting, rivals).keeps_the_rules(rivals)

  own = condensed(pot, at, wholes, sorting, rivals).pieces
  chains_add_up(own, pot.pieces, rivals)
  sum_le(pot.pieces, piece => length_if_among(piece, own, rivals), piece => piece.length.units)
}

proof fn the_floor_carries_over(
  pieces: [Piece],
  verdicts: [Verdict],
  rivals: Rivals,
  lots: [Group],
  wholes: List<Piece>,
  floor: Int,
) {
  require rivals.follow(verdicts) and takes_at_least(wholes, rivals, floor)
  require wholes.size == lots.size and wholes.all_distinct(whole => whole.id)
  require every at, lot in lots {
    is_lot(lot, pieces, rivals) and stands_in_for(wholes[at], lot, rivals)
  }

  claim none_has_under(pieces, verdicts, floor)

  prove every pots: List<Pot> {
    every sorting: Sorting {
      if are_sorted_into(pieces, pots, sorting) and are_kept(verdicts, sorting) {
        floor <= pots.size
      }
    }
  } by {
    prove every at, whole in wholes { has_a_pot(whole, pots, sorting, rivals) } by {
      a_lot_has_a_pot(whole, lots[at], pieces, pots, sorting, rivals)
    }

    condensed_pots_are_a_grouping(wholes, pots, sorting, rivals, floor)
  }
}

spec fn has_a_pot(whole: Piece, pots: [Pot], sorting: Sorting, rivals: Rivals) -> Bool {
  any at, pot in pots {
    is_sorted_to(whole, at, sorting, rivals) and is_covered(whole, pot, rivals)
  }
}

proof fn a_lot_has_a_pot(
  whole: Piece,
  lot: Group,
  pieces: [Piece],
  pots: [Pot],
  sorting: Sorting,
  rivals: Rivals,
) {
  require stands_in_for(whole, lot, rivals) and is_lot(lot, pieces, rivals)
  require are_sorted_into(pieces, pots, sorting) and rivals.chains.are_whole_in(sorting)

  claim has_a_pot(whole, pots, sorting, rivals)

  at = sorting.get(lot.pieces[0].id) else return
  a_pot_covers_its_lot(whole, lot, pieces, pots[at], rivals)
}

proof fn condensed_pots_are_a_grouping(
  wholes: List<Piece>,
  pots: List<Pot>,
  sorting: Sorting,
  rivals: Rivals,
  floor: Int,
) {
  require takes_at_least(wholes, rivals, floor) and wholes.all_distinct(whole => whole.id)
  require rivals.are_apart_in(sorting) and every pot in pots { pot.is_possible() }
  require every whole in wholes { has_a_pot(whole, pots, sorting, rivals) }

  claim floor <= pots.size

  own = range_list(0, pots.size).map(at => condensed(pots[at], at, wholes, sorting, rivals))
  prove every at, pot in own { pot.keeps_the_rules(rivals) } by {
    a_condensed_pot_keeps_the_rules(pots[at], at, wholes, sorting, rivals)
  }

  prove every whole in wholes {
    every at, pot in pots {
      if is_sorted_to(whole, at, sorting, rivals) and is_covered(whole, pot, rivals) {
        own[at].pieces.has(whole)
      }
    }
  }
}

fn has_chain(group: Group, number: Int, rivals: Rivals) -> Bool {
  group.pieces.any(piece => rivals.chains.numbers.get(piece.id) == number)
}

// A chain that has no measurable fragment is a vessel of its own, after the groups.
spec fn vessel_of(number: Int, groups: [Group], rivals: Rivals) -> Int {
  groups.find_where(group => has_chain(group, number, rivals)) else (groups.size + number)
}

spec fn has_whole_chains(groups: [Group], rivals: Rivals) -> Bool {
  every at, group in groups {
    every piece in group.pieces {
      number_of(piece, rivals) >= 0 and vessel_of(number_of(piece, rivals), groups, rivals) == at
    }
  }
}

proof fn a_group_has_all_of_a_chain(
  group: Group,
  lots: [Group],
  pieces: [Piece],
  rivals: Rivals,
  piece: Piece,
) {
  require every lot in lots { is_lot(lot, pieces, rivals) }
  require grouping.is_made_of(group, lots) and pieces.has(piece)
  require has_chain(group, number_of(piece, rivals), rivals)

  claim group.pieces.has(piece)

  other =
    group.pieces.first_where(own => number_of(own, rivals) == number_of(piece, rivals)) else return
  lot = lots.first_where(
    own => own.pieces.has(other) and own.pieces.all(member => group.pieces.has(member))
  ) else return
  prove is_lot(lot, pieces, rivals)
}

proof fn gathered_lots_stay_whole(groups: [Group], lots: [Group], pieces: [Piece], rivals: Rivals) {
  require every lot in lots { is_lot(lot, pieces, rivals) }
  require every group in groups { grouping.is_made_of(group, lots) }
  require every id: Int { places(groups, id) <= 1 }

  claim has_whole_chains(groups, rivals)

  prove every at, group in groups {
    every piece in group.pieces {
      number_of(piece, rivals) >= 0 and vessel_of(number_of(piece, rivals), groups, rivals) == at
    }
  } by {
    prove pieces.has(piece) and number_of(piece, rivals) >= 0
    first = vessel_of(number_of(piece, rivals), groups, rivals)
    a_group_has_all_of_a_chain(groups[first], lots, pieces, rivals, piece)
    prove copies(groups[first].pieces, piece.id) > 0 and copies(group.pieces, piece.id) > 0
    grouping.one_place_is_one_group(groups, piece.id)
  }
}

proof fn rivals_have_two_vessels(groups: [Group], rivals: Rivals, first: Size, second: Size) {
  require have_no_rivals_within(groups, rivals) and rivals.keep_chains_apart(first, second)

  claim vessel_of(first, groups, rivals) != vessel_of(second, groups, rivals)

  prove every group in groups {
    not (has_chain(group, first, rivals) and has_chain(group, second, rivals))
  }
}

// Only the proof calls this, but a spec function can't make a Map.
fn sorting_of(groups: List<Group>, rivals: Rivals) -> Sorting {
  claim never panics
  claim every id, number in rivals.chains.numbers {
    result.has(id) and result[id] == vessel_of(number, groups, rivals)
  }

  numbers = rivals.chains.numbers
  var sorting = copy numbers
  for _, edit number in sorting {
    number =
      groups.find_where(group => has_chain(group, number, rivals)) else (groups.size + number)
  }

  sorting
}

proof fn the_groups_keep_the_marks(groups: List<Group>, verdicts: [Verdict], rivals: Rivals) {
  require rivals.follow(verdicts) and has_whole_chains(groups, rivals)
  require have_no_rivals_within(groups, rivals) and groups.size <= Size.max_items()

  claim keep_the_marks(groups, verdicts)

  sorting = sorting_of(groups, rivals)
  prove every one, first in rivals.chains.numbers {
    every other, second in rivals.chains.numbers {
      if rivals.keep_chains_apart(first, second) { sorting.get(one) != sorting.get(other) }
    }
  } by {
    rivals_have_two_vessels(groups, rivals, first, second)
  }

  prove are_kept(verdicts, sorting) and are_numbered_by(groups, sorting)
}

proof fn a_mark_takes_a_pot_each(pieces: [Piece], verdicts: [Verdict], verdict: Verdict) {
  require pieces.all_distinct(piece => piece.id) and verdicts.has(verdict)
  require verdict.mark.kind == :different and verdict.objection is none

  claim none_has_under(pieces, verdicts, in_mark(pieces, verdict.mark))

  marked = pieces.filter(piece => verdict.mark.ids.has(piece.id))
  prove every pots: List<Pot> {
    every sorting: Sorting {
      if are_sorted_into(pieces, pots, sorting) and are_kept(verdicts, sorting) {
        marked.size <= pots.size
      }
    }
  } by {
    pigeonhole_in_range(marked, piece => sorting.get(piece.id) else -1, 0, pots.size)
  }
}
