// Which marks are in force, and which are set aside because the measurements disagree.
import ./grouping { Objection, Piece, could_be_one, objection_to }
import ./marks { Chains, Mark, Sorting, could_all_hold }

// Marks are numbered from 1, oldest first. One that has an objection is set aside.
pub data Verdict { key number: Int, mark: Mark, objection: Objection? }

// The sorting keeps every mark that's in force.
pub spec fn are_kept(verdicts: [Verdict], sorting: Sorting) -> Bool {
  every verdict in verdicts {
    if verdict.objection is none { verdict.mark.holds_in(sorting) }
  }
}

// `chains` are those that the marks in force make.
pub data Ruling { verdicts: List<Verdict>, chains: Chains }

pub spec fn in_chain(pieces: [Piece], chains: Chains, number: Int) -> [Piece] {
  pieces.filter(piece => chains.numbers.get(piece.id) == number)
}

// `ids` has all of the tray's fragments, and `pieces` the measurable ones.
pub fn Ruling.on(marks: [Mark], ids: [Int], pieces: [Piece]) -> Ruling {
  proved require could_all_hold(marks)
  claim result.verdicts.size == marks.size
  claim every at, verdict in result.verdicts {
    verdict.number == at + 1
      and verdict.mark == marks[at]
      and (verdict.mark.kind == :same or verdict.objection is none)
  }

  // The chains keep the marks in force, and join nothing that those leave free to be apart.
  claim are_kept(result.verdicts, result.chains.numbers)
  claim every sorting: Sorting {
    if are_kept(result.verdicts, sorting) { result.chains.are_whole_in(sorting) }
  }

  claim every number: Int { could_be_one(in_chain(pieces, result.chains, number)) }

  var chains = Chains(ids), verdicts = List<Verdict>()
  for at, mark in marks {
    var objection: Objection? = none
    if mark.kind == :same {
      reached = chains.reached_by(mark.ids)
      objection = objection_to(pieces.filter(piece => reached[chains.of(piece.id)]))
      if objection is none { chains.link(mark) }
    }

    verdicts.push(Verdict { number: at + 1, mark, objection })
  }

  Ruling { verdicts, chains }
}
