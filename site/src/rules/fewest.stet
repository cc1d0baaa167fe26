// What it means for a number of vessels to be one that no grouping gets under. It's only for
// claims, and shares nothing with the search.
import ./counting { are_numbered_by, keep_the_marks }
import ./grouping { Group, Piece, could_lie_on }
import ./lengths { Diameter }
import ./marks { Sorting }
import ./rivals { Rivals }
import ./ruling { Verdict, are_kept }

// A vessel in anybody's grouping.
pub data Pot { ware: Text, diameter: Diameter, pieces: List<Piece> }

pub spec fn Pot.is_possible(self) -> Bool {
  @pieces.all(piece => piece.ware == @ware) and could_lie_on(@pieces, @diameter)
}

// Every pot is possible, and every piece is in the one whose number the sorting gives it.
pub spec fn are_sorted_into(pieces: [Piece], pots: [Pot], sorting: Sorting) -> Bool {
  (every pot in pots { pot.is_possible() }) and every piece in pieces {
    sorting.get(piece.id) is some(at) and at < pots.size and pots[at].pieces.has(piece)
  }
}

// No grouping that keeps the marks in force has under `count` pots. This is what the page promises.
pub spec fn none_has_under(pieces: [Piece], verdicts: [Verdict], count: Int) -> Bool {
  every pots: List<Pot> {
    every sorting: Sorting {
      if are_sorted_into(pieces, pots, sorting) and are_kept(verdicts, sorting) {
        count <= pots.size
      }
    }
  }
}

// The page's own groups are one of the groupings, so there always is one.
pub proof fn groups_are_a_grouping(
  groups: List<Group>,
  pieces: [Piece],
  verdicts: [Verdict],
  count: Int,
) {
  require keep_the_marks(groups, verdicts) and none_has_under(pieces, verdicts, count)
  require every piece in pieces {
    any group in groups { group.pieces.has(piece) }
  }

  claim count <= groups.size

  own = groups.map(group => Pot {
    ware: group.ware,
    diameter: group.band.high,
    pieces: group.pieces,
  })

  prove every pot in own { pot.is_possible() }
  prove every sorting: Sorting {
    if are_kept(verdicts, sorting) and are_numbered_by(groups, sorting) { count <= own.size }
  } by {
    prove are_sorted_into(pieces, own, sorting)
  }
}

// The rest is the problem that the search is given, in which each chain is a single piece.

pub spec fn Pot.keeps_the_rules(self, rivals: Rivals) -> Bool {
  @is_possible() and every one in @pieces {
    every other in @pieces { not rivals.keep_chains_apart(one.id, other.id) }
  }
}

// Every pot keeps the rules, and every piece is in one.
pub spec fn is_grouping(pots: [Pot], pieces: [Piece], rivals: Rivals) -> Bool {
  (every pot in pots { pot.keeps_the_rules(rivals) }) and every piece in pieces {
    any pot in pots { pot.pieces.has(piece) }
  }
}

// No grouping of these pieces has under `count` pots.
pub spec fn takes_at_least(pieces: [Piece], rivals: Rivals, count: Int) -> Bool {
  every pots: List<Pot> {
    if is_grouping(pots, pieces, rivals) { count <= pots.size }
  }
}

// No grouping of these pieces has under `count` pots of this ware.
pub spec fn ware_takes_at_least(pieces: [Piece], rivals: Rivals, ware: Text, count: Int) -> Bool {
  opaque

  every pots: List<Pot> {
    if is_grouping(pots, pieces, rivals) { count <= pots.count(pot => pot.ware == ware) }
  }
}

pub proof fn a_ware_has_its_own_pots(
  pieces: [Piece],
  rivals: Rivals,
  ware: Text,
  alike: [Piece],
  count: Int,
) {
  require every piece in alike { piece.ware == ware and pieces.has(piece) }
  require takes_at_least(alike, rivals, count)

  claim ware_takes_at_least(pieces, rivals, ware, count)

  prove every pots: List<Pot> {
    if is_grouping(pots, pieces, rivals) { count <= pots.count(pot => pot.ware == ware) }
  } by {
    own = pots.filter(pot => pot.ware == ware)
    prove is_grouping(own, alike, rivals)
    prove count <= own.size
  }
}

pub proof fn wares_add_up(pieces: [Piece], rivals: Rivals, counts: Map<Text, Int>) {
  require every ware, count in counts { ware_takes_at_least(pieces, rivals, ware, count) }

  claim takes_at_least(pieces, rivals, counts.values().sum())

  listed = counts.entry_list()
  prove every pots: List<Pot> {
    if is_grouping(pots, pieces, rivals) { counts.values().sum() <= pots.size }
  } by {
    wares = listed.map(entry => entry.key)
    grouping.counted_by_ware(wares, pots, pot => pot.ware)
    sum_le(listed, entry => entry.value, entry => pots.count(pot => pot.ware == entry.key))
  }
}
