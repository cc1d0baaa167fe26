// Which marks are in force, and which are set aside because the measurements disagree.
import ./grouping { Objection, Piece, could_be_one, could_lie_on, objection_to }
import ./marks { Chains, Mark, Sorting, all_hold_in, could_all_hold }

// Marks are numbered from 1, oldest first. One that has an objection is set aside.
pub data Verdict { key number: Int, mark: Mark, objection: Objection? }

// The sorting keeps every mark that's in force.
pub spec fn are_kept(verdicts: [Verdict], sorting: Sorting) -> Bool {
  every verdict in verdicts {
    if verdict.objection is none { verdict.mark.holds_in(sorting) }
  }
}

// `chains` are those that the marks in force make.
pub data Ruling { verdicts: List<Verdict>, chains: Chains }

pub spec fn in_chain(pieces: [Piece], chains: Chains, number: Int) -> [Piece] {
  pieces.filter(piece => chains.numbers.get(piece.id) == number)
}

// `ids` has all of the tray's fragments, and `pieces` the measurable ones.
pub fn Ruling.on(marks: [Mark], ids: [Int], pieces: [Piece]) -> Ruling {
  proved require could_all_hold(marks)
  proved require pieces.all_distinct(piece => piece.id)
  proved require every mark in marks {
    every id in mark.ids { ids.has(id) }
  }

  claim every id: Int { result.chains.numbers.has(id) == ids.has(id) }
  claim result.verdicts.size == marks.size
  claim every at, verdict in result.verdicts {
    verdict.number == at + 1
      and verdict.mark == marks[at]
      and (verdict.mark.kind == :same or verdict.objection is none)
  }

  // The chains keep the marks in force, and join nothing that those leave free to be apart.
  claim are_kept(result.verdicts, result.chains.numbers)
  claim every sorting: Sorting {
    if are_kept(result.verdicts, sorting) { result.chains.are_whole_in(sorting) }
  }

  claim every number: Int { could_be_one(in_chain(pieces, result.chains, number)) }

  var chains = Chains(ids), verdicts = List<Verdict>()
  prove every number: Int { could_be_one(in_chain(pieces, chains, number)) } by {
    a_lone_piece_could_be_one(in_chain(pieces, chains, number))
  }

  for at, mark in marks {
    invariant verdicts.size == at
    invariant every done, verdict in verdicts {
      verdict.number == done + 1
        and verdict.mark == marks[done]
        and (verdict.mark.kind == :same or verdict.objection is none)
    }

    invariant every id: Int { chains.numbers.has(id) == ids.has(id) }
    invariant every verdict in verdicts {
      if verdict.mark.kind == :same and verdict.objection is none {
        verdict.mark.holds_in(chains.numbers)
      }
    }

    invariant every sorting: Sorting {
      if are_kept(verdicts, sorting) { chains.are_whole_in(sorting) }
    }

    // Each chain could be one vessel, since a mark that would spoil that is set aside.
    invariant every number: Int { could_be_one(in_chain(pieces, chains, number)) }

    spec before = chains
    objection = if mark.kind == :same { link_if_possible(edit chains, mark, pieces) } else { none }
    prove every done, verdict in verdicts {
      if verdict.mark.kind == :same and verdict.objection is none {
        verdict.mark.holds_in(chains.numbers)
      }
    } by {
      prove verdict.mark.holds_in(before.numbers)
      prove every id in marks[done].ids { before.numbers.has(id) }
    }

    verdicts.push(Verdict { number: at + 1, mark, objection })
  }

  // The chains are whole in a sorting that keeps all the marks, so none has two of a different one.
  prove every sorting: Sorting {
    if all_hold_in(marks, sorting) { are_kept(verdicts, chains.numbers) }
  } by {
    prove are_kept(verdicts, sorting)
    prove chains.are_whole_in(sorting)
  }

  Ruling { verdicts, chains }
}

fn link_if_possible(edit chains: Chains, mark: Mark, pieces: [Piece]) -> Objection? {
  proved require mark.kind == :same
  proved require every number: Int { could_be_one(in_chain(pieces, chains, number)) }
  claim every number: Int { could_be_one(in_chain(pieces, chains, number)) }
  claim every id: Int { chains.numbers.has(id) == (old chains).numbers.has(id) }
  claim (old chains).are_whole_in(chains.numbers)
  claim if result is none { mark.holds_in(chains.numbers) } else { identical(chains, old chains) }
  claim every sorting: Sorting {
    if (old chains).are_whole_in(sorting) and mark.holds_in(sorting) {
      chains.are_whole_in(sorting)
    }
  }

  reached = chains.reached_by(mark.ids)
  joined = pieces.filter(piece => chains.numbers.get(piece.id) is some(number) and reached[number])
  if objection_to(joined) is some(objection) { return objection }
  chains.link(mark)
  prove every number: Int { could_be_one(in_chain(pieces, chains, number)) } by {
    a_chain_is_joined_or_as_it_was(pieces, old chains, chains, mark, reached, number)
  }

  none
}

proof fn a_chain_is_joined_or_as_it_was(
  pieces: [Piece],
  before: Chains,
  after: Chains,
  mark: Mark,
  reached: [Bool],
  number: Int,
) {
  require reached.size == before.numbers.size
  require every other: Int { could_be_one(in_chain(pieces, before, other)) }
  require could_be_one(
    pieces.filter(piece => before.numbers.get(piece.id) is some(own) and reached[own])
  )
  require after.is_linked(before, mark) and mark.ids.all(id => before.numbers.has(id))
  require every at, is_reached in reached {
    is_reached == any id in mark.ids { before.numbers.get(id) == at }
  }

  claim could_be_one(in_chain(pieces, after, number))

  chain = in_chain(pieces, after, number)
  if mark.ids.size > 0 and before.numbers.get(mark.ids[0]) == number {
    filter_same(
      pieces,
      piece => after.numbers.get(piece.id) == number,
      piece => before.numbers.get(piece.id) is some(own) and reached[own],
    )
  } else if any id in mark.ids { before.numbers.get(id) == number } {
    a_lone_piece_could_be_one(chain)
  } else {
    filter_same(
      pieces,
      piece => after.numbers.get(piece.id) == number,
      piece => before.numbers.get(piece.id) == number,
    )
    prove could_be_one(in_chain(pieces, before, number))
  }
}

proof fn a_lone_piece_could_be_one(pieces: [Piece]) {
  require pieces.size <= 1

  claim could_be_one(pieces)

  if pieces.first() is some(piece) {
    prove could_lie_on(pieces, piece.band.high)
  } else {
    prove could_lie_on(pieces, 100.0)
  }
}
