// What it means for a number of vessels to be one that no grouping gets under. It's only for
// claims, and shares nothing with the search.
import ./grouping { Piece, could_lie_on }
import ./lengths { Diameter }

// A vessel in anybody's grouping.
pub data Pot { ware: Text, diameter: Diameter, pieces: List<Piece> }

pub spec fn Pot.keeps_the_rules(self) -> Bool {
  @pieces.all(piece => piece.ware == @ware) and could_lie_on(@pieces, @diameter)
}

// Every pot keeps the rules, and every piece is in one.
pub spec fn is_grouping(pots: [Pot], pieces: [Piece]) -> Bool {
  (every pot in pots { pot.keeps_the_rules() }) and every piece in pieces {
    any pot in pots { pot.pieces.has(piece) }
  }
}

pub spec fn takes_at_least(pieces: [Piece], count: Int) -> Bool {
  every pots: List<Pot> {
    if is_grouping(pots, pieces) { count <= pots.size }
  }
}
