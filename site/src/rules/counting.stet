// Groups the measurable fragments so as to keep the marks in force. Each chain is first made into a
// group of its own, which is a "lot", and from then on it stays whole.
import ./fewest { none_has_under }
import ./grouping { Group, Piece, gather }
import ./marks { Mark }
import ./rivals { Rivals }
import ./ruling { Verdict }
import ./search { Proposal }

// No grouping has fewer vessels than `floor`.
pub data Count { groups: List<Group>, floor: Int }

pub fn Count.of(
  pieces: [Piece],
  verdicts: [Verdict],
  rivals: Rivals,
  steps: Int = search.most_steps,
) -> Count {
  lots = pieces.group_by(piece => rivals.chains.of(piece.id)).map((_, chain) => Group.of(chain))
  proposal = search.propose(lots.map(lot => as_one_piece(lot, rivals)), rivals, steps: steps)
  ranks = improved(proposal, lots, rivals)
  groups = gather(lots.sorted_by(lot => ranks[chain_of(lot, rivals)]), rivals)
  Count { groups, floor: max(proposal.floors.values().sum(), most_told_apart(pieces, verdicts)) }
}

// A search that's cut short may have filled its rims before it came to the lots that need one each.
// So a ware's lots with the most rivals go first, if that makes fewer groups.
fn improved(proposal: Proposal, lots: [Group], rivals: Rivals) -> Map<Int, Int> {
  var ranks = Map<Int, Int>()
  in_order = lots.sorted_by(lot => proposal.ranks[chain_of(lot, rivals)])
  for ware, proposed in in_order.group_by(lot => lot.ware) {
    found = gather(proposed, rivals).size
    other = proposed.sorted_by(lot => -rivals.count(chain_of(lot, rivals)))
    is_better = found > proposal.floors[ware] and gather(other, rivals).size < found
    for lot in if is_better { other } else { proposed } {
      ranks[chain_of(lot, rivals)] = ranks.size
    }
  }

  ranks
}

// The most pieces that any one different-vessels mark has. The search counts each piece toward just
// one of its marks, so it can fall short of this where they overlap.
fn most_told_apart(pieces: [Piece], verdicts: [Verdict]) -> Int {
  measurable = Set.of(pieces.map(piece => piece.id))
  var most = 0
  for verdict in verdicts {
    if verdict.mark.kind == :different {
      most = max(most, verdict.mark.ids.count(id => measurable.has(id)))
    }
  }

  most
}

fn chain_of(lot: Group, rivals: Rivals) -> Int { rivals.chains.of(lot.pieces[0].id) }

fn as_one_piece(lot: Group, rivals: Rivals) -> Piece {
  Piece {
    id: chain_of(lot, rivals),
    ware: lot.ware,
    band: lot.band,
    length: lot.length,
    reading: lot.band.nearest(lot.pieces[0].reading),
  }
}
