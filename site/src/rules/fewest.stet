// What it means for a number of vessels to be one that no grouping gets under. It's only for
// claims, and shares nothing with the search.
import ./grouping { Group, Piece, could_lie_on }
import ./lengths { Diameter }

// A vessel in anybody's grouping.
pub data Pot { ware: Text, diameter: Diameter, pieces: List<Piece> }

pub spec fn Pot.keeps_the_rules(self) -> Bool {
  @pieces.all(piece => piece.ware == @ware) and could_lie_on(@pieces, @diameter)
}

// Every pot keeps the rules, and every piece is in one.
pub spec fn is_grouping(pots: [Pot], pieces: [Piece]) -> Bool {
  (every pot in pots { pot.keeps_the_rules() }) and every piece in pieces {
    any pot in pots { pot.pieces.has(piece) }
  }
}

// No grouping of these pieces has under `count` pots.
pub spec fn takes_at_least(pieces: [Piece], count: Int) -> Bool {
  every pots: List<Pot> {
    if is_grouping(pots, pieces) { count <= pots.size }
  }
}

// No grouping of these pieces has under `count` pots of this ware.
pub spec fn ware_takes_at_least(pieces: [Piece], ware: Text, count: Int) -> Bool {
  opaque

  every pots: List<Pot> {
    if is_grouping(pots, pieces) { count <= pots.count(pot => pot.ware == ware) }
  }
}

pub proof fn a_ware_has_its_own_pots(pieces: [Piece], ware: Text, alike: [Piece], count: Int) {
  require every piece in alike { piece.ware == ware and pieces.has(piece) }
  require takes_at_least(alike, count)

  claim ware_takes_at_least(pieces, ware, count)

  prove every pots: List<Pot> {
    if is_grouping(pots, pieces) { count <= pots.count(pot => pot.ware == ware) }
  } by {
    own = pots.filter(pot => pot.ware == ware)
    prove is_grouping(own, alike)
    prove count <= own.size
  }
}

pub proof fn wares_add_up(pieces: [Piece], counts: Map<Text, Int>) {
  require every ware, count in counts { ware_takes_at_least(pieces, ware, count) }

  claim takes_at_least(pieces, counts.values().sum())

  listed = counts.entry_list()
  prove every pots: List<Pot> {
    if is_grouping(pots, pieces) { counts.values().sum() <= pots.size }
  } by {
    wares = listed.map(entry => entry.key)
    grouping.counted_by_ware(wares, pots, pot => pot.ware)
    sum_le(listed, entry => entry.value, entry => pots.count(pot => pot.ware == entry.key))
  }
}

// The page's own groups are one of the groupings, so there always is one.
pub proof fn groups_are_a_grouping(groups: [Group], pieces: [Piece]) {
  require every piece in pieces {
    any group in groups { group.pieces.has(piece) }
  }

  claim any pots: List<Pot> { pots.size == groups.size and is_grouping(pots, pieces) }

  own = groups.map(group => Pot {
    ware: group.ware,
    diameter: group.band.high,
    pieces: group.pieces,
  })

  prove is_grouping(own, pieces)
}
