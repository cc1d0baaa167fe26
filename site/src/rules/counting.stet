// Groups the measurable fragments so as to keep the marks in force. Each chain is first made into a
// group of its own, which is a "lot", and from then on it stays whole.
import ./fewest { none_has_under }
import ./grouping { Group, Piece, gather }
import ./rivals { Rivals }
import ./ruling { Verdict }
import ./search

// No grouping has fewer vessels than `floor`.
pub data Count { groups: List<Group>, floor: Int }

pub fn Count.of(pieces: [Piece], rivals: Rivals, steps: Int = search.most_steps) -> Count {
  lots = pieces.group_by(piece => rivals.chains.of(piece.id)).map((_, chain) => Group.of(chain))
  proposal = search.propose(lots.map(lot => as_one_piece(lot, rivals)), rivals, steps: steps)
  groups = gather(lots.sorted_by(lot => proposal.ranks[chain_of(lot, rivals)]), rivals)
  Count { groups, floor: proposal.floors.values().sum() }
}

fn chain_of(lot: Group, rivals: Rivals) -> Int { rivals.chains.of(lot.pieces[0].id) }

fn as_one_piece(lot: Group, rivals: Rivals) -> Piece {
  Piece {
    id: chain_of(lot, rivals),
    ware: lot.ware,
    band: lot.band,
    length: lot.length,
    reading: lot.band.nearest(lot.pieces[0].reading),
  }
}
