// Groups the measurable fragments so as to keep the marks in force. Each chain is first made into a
// group of its own, which is a "lot", and from then on it stays whole.
import ./fewest { Pot, are_sorted_into, none_has_under, takes_at_least }
import ./grouping {
  Group, Piece, are_distinct, copies, could_be_one, gather, have_no_rivals_within, places,
}
import ./marks { Mark, Sorting }
import ./rivals { Rivals }
import ./ruling { Verdict, are_kept, in_chain }
import ./search { Proposal }

part counting_proof

// No grouping has fewer vessels than `floor`.
pub data Count { groups: List<Group>, floor: Int }

// There are vessels for the undetermined fragments too, such that every mark in force holds.
pub spec fn keep_the_marks(groups: [Group], verdicts: [Verdict]) -> Bool {
  any sorting: Sorting {
    are_kept(verdicts, sorting) and are_numbered_by(groups, sorting)
  }
}

pub spec fn are_numbered_by(groups: [Group], sorting: Sorting) -> Bool {
  every at, group in groups {
    every piece in group.pieces { sorting.get(piece.id) == at }
  }
}

pub spec fn in_mark(pieces: [Piece], mark: Mark) -> Int {
  pieces.count(piece => mark.ids.has(piece.id))
}

pub spec fn covers_each_mark(count: Int, pieces: [Piece], verdicts: [Verdict]) -> Bool {
  every verdict in verdicts {
    if verdict.mark.kind == :different and verdict.objection is none {
      in_mark(pieces, verdict.mark) <= count
    }
  }
}

pub fn Count.of(
  pieces: [Piece],
  verdicts: [Verdict],
  rivals: Rivals,
  steps: Int = search.most_steps,
) -> Count {
  proved require pieces.all_distinct(piece => piece.id) and rivals.follow(verdicts)
  proved require every piece in pieces { rivals.chains.numbers.has(piece.id) }
  proved require every number: Int { could_be_one(in_chain(pieces, rivals.chains, number)) }
  claim every id: Int { places(result.groups, id) == copies(pieces, id) }
  claim every group in result.groups {
    every piece in group.pieces { pieces.has(piece) }
  }

  claim are_distinct(result.groups, rivals)
  claim keep_the_marks(result.groups, verdicts)
  claim none_has_under(pieces, verdicts, result.floor)
  claim covers_each_mark(result.floor, pieces, verdicts)

  lots = lots_of(pieces, rivals)
  wholes = lots.map(lot => as_one_piece(lot, rivals))
  prove every at, lot in lots { stands_in_for(wholes[at], lot, rivals) }
  proposal = search.propose(wholes, rivals, steps: steps)
  floor = proposal.floors.values().sum()
  proof the_floor_carries_over(pieces, verdicts, rivals, lots, wholes, floor)

  ranks = ranks_of_chains(proposal, lots, rivals)
  in_order = lots.sorted_by(lot => ranks[chain_of(lot, rivals)])
  groups = gather(in_order, rivals)
  prove every id: Int { places(groups, id) == copies(pieces, id) <= 1 } by {
    no_piece_is_there_twice(pieces, id)
  }

  proof gathered_lots_stay_whole(groups, in_order, pieces, rivals)
  proof the_groups_keep_the_marks(groups, verdicts, rivals)
  Count { groups, floor: max(floor, most_told_apart(pieces, verdicts)) }
}

fn lots_of(pieces: [Piece], rivals: Rivals) -> List<Group> {
  proved require pieces.all_distinct(piece => piece.id)
  proved require every piece in pieces { rivals.chains.numbers.has(piece.id) }
  proved require every number: Int { could_be_one(in_chain(pieces, rivals.chains, number)) }
  claim are_lots(result, pieces, rivals)
  claim have_no_rivals_within(result, rivals)
  claim every id: Int { places(result, id) == copies(pieces, id) }

  chains = pieces.group_by(piece => rivals.chains.numbers.get(piece.id))
  prove every number, chain in chains { could_be_one(chain) } by {
    prove pieces.has(chain[0])
    if number is some(own) { prove chain == in_chain(pieces, rivals.chains, own) }
  }

  listed = chains.entry_list()
  var lots = List<Group>()
  for done, chain in listed {
    invariant lots.size == done and every at, lot in lots { lot.pieces == listed[at].value }

    lots.push(Group.of(chain.value))
  }

  prove every at, lot in lots {
    is_lot(lot, pieces, rivals)
      and listed[at].key == rivals.chains.numbers.get(lot.pieces[0].id)
      and not lot.is_rival_of(lot, rivals)
  } by {
    a_chain_is_a_lot(lot, pieces, rivals, listed[at].key)
  }

  prove lots.all_distinct(lot => number_of(lot.pieces[0], rivals))
  prove every id: Int { places(lots, id) == copies(pieces, id) } by {
    sum_by_groups(
      pieces,
      piece => rivals.chains.numbers.get(piece.id),
      chains,
      piece => Int(piece.id == id),
    )
    prove lots.map(lot => copies(lot.pieces, id))
      == listed.map(entry => entry.value.sum(piece => Int(piece.id == id)))
  }

  lots
}

// Each lot's place in the order to gather them, by its chain's number. That's mostly the
// proposal's. But a search that's cut short may have filled its rims before it came to the lots
// that need one each. So a ware's lots with the most rivals go first, if that makes fewer groups.
fn ranks_of_chains(proposal: Proposal, lots: [Group], rivals: Rivals) -> Map<Int, Int> {
  var ranks = Map<Int, Int>()
  in_order = lots.sorted_by(lot => proposal.ranks[chain_of(lot, rivals)])
  for ware, proposed in in_order.group_by(lot => lot.ware) {
    found = gather(proposed, rivals).size
    other = proposed.sorted_by(lot => -rivals.count(chain_of(lot, rivals)))
    is_better = found > proposal.floors[ware] and gather(other, rivals).size < found
    for lot in if is_better { other } else { proposed } {
      ranks[chain_of(lot, rivals)] = ranks.size
    }
  }

  ranks
}

// The most pieces that any one different-vessels mark has. The search counts each piece toward just
// one of its marks, so it can fall short of this where they overlap.
fn most_told_apart(pieces: [Piece], verdicts: [Verdict]) -> Int {
  proved require pieces.all_distinct(piece => piece.id)
  claim none_has_under(pieces, verdicts, result) and covers_each_mark(result, pieces, verdicts)

  var most = 0
  for verdict in verdicts {
    if verdict.mark.kind == :different and verdict.objection is none {
      ids = Set.of(verdict.mark.ids)
      marked = pieces.count(piece => ids.has(piece.id))
      proof a_mark_takes_a_pot_each(pieces, verdicts, verdict)
      most = max(most, marked)
    }
  }

  most
}

fn chain_of(lot: Group, rivals: Rivals) -> Int { rivals.chains.of(lot.pieces[0].id) }

fn as_one_piece(lot: Group, rivals: Rivals) -> Piece {
  Piece {
    id: chain_of(lot, rivals),
    ware: lot.ware,
    band: lot.band,
    length: lot.length,
    reading: lot.band.nearest(lot.pieces[0].reading),
  }
}
