// Groups the measurable fragments so as to keep the marks in force. Each chain is first made into a
// group of its own, which is a "lot", and from then on it stays whole.
import ./fewest { takes_at_least }
import ./grouping { Group, Piece, gather }
import ./rivals { Rivals }
import ./search

// No grouping has fewer vessels than `floor`.
pub data Count { groups: List<Group>, floor: Int }

pub fn Count.of(pieces: [Piece], rivals: Rivals) -> Count {
  claim takes_at_least(pieces, result.floor)

  lots = pieces.group_by(piece => rivals.chains.of(piece.id)).map((_, chain) => Group.of(chain))
  proposal = search.propose(pieces)
  groups = gather(lots.sorted_by(lot => proposal.ranks[lot.pieces[0].id]), rivals)
  Count { groups, floor: proposal.floors.values().sum() }
}
