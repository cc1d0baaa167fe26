// The rules of a group, which stands for one vessel.
import ./lengths { Band, Diameter, Length, Mm, Percent, circumference, least_diameter }
import ./rivals { Rivals }

// A measurable fragment, as grouping sees it. `reading` is the diameter that was recorded for it.
pub data Piece { id: Int, ware: Text, band: Band, length: Length, reading: Diameter }
  where length <= circumference(band.high)

// `band` has the diameters that all the pieces allow, and `length` is their total.
pub type Group {
  pub readonly ware: Text,
  pub readonly pieces: List<Piece>,
  pub readonly band: Band,
  pub readonly length: Length,
}
  claim @pieces.size > 0
  claim every piece in @pieces { piece.ware == @ware }

  // The pieces share a diameter, and the band leaves out none that they share.
  claim every piece in @pieces {
    piece.band.low <= @band.low and @band.high <= piece.band.high
  }
  claim any piece in @pieces { piece.band.low == @band.low }
  claim any piece in @pieces { piece.band.high == @band.high }

  // They fit round a circle of a diameter that they share.
  claim @length.units == @pieces.sum(piece => piece.length.units)
  claim @length <= circumference(@band.high)

pub fn Group.of(pieces: [Piece]) -> Group {
  proved require pieces.size > 0 and could_be_one(pieces)
  claim result.pieces == pieces

  Group {
    ware: pieces[0].ware,
    pieces,
    band: Band {
      low: pieces.max_by(piece => piece.band.low)?.band.low else panic("there's a piece"),
      high: pieces.min_by(piece => piece.band.high)?.band.high else panic("there's a piece"),
    },
    length: Mm.units(pieces.sum(piece => piece.length.units)),
  }
}

pub fn Group.admits(self, other: Group) -> Bool {
  // Pieces are only turned away for their ware, or because there's no rim that they'd all lie on.
  claim every diameter: Diameter {
    if @ware == other.ware and could_lie_on(@pieces + other.pieces, diameter) { result }
  }

  high = min(@band.high, other.band.high)
  @ware == other.ware
    and max(@band.low, other.band.low) <= high
    and @length + other.length <= circumference(high)
}

pub fn Group.is_rival_of(self, other: Group, rivals: Rivals) -> Bool {
  @pieces.any(own => other.pieces.any(piece => rivals.keep_fragments_apart(own.id, piece.id)))
}

fn Group.add(edit self, added: Group) {
  proved require @admits(added)
  claim @pieces == old @pieces + added.pieces
  claim every other: Group {
    if @admits(other) { (old self).admits(other) }
  }

  @band = Band { low: max(@band.low, added.band.low), high: min(@band.high, added.band.high) }
  @length += added.length
  @pieces.extend(added.pieces)
}

// The diameters that the vessel could have had: those that every piece allows, and that are wide
// enough to hold them all.
pub fn Group.possible(self) -> Band {
  claim every diameter: Diameter {
    (result.low <= diameter <= result.high) == could_lie_on(@pieces, diameter)
  }

  Band { low: max(@band.low, least_diameter(@length)), high: @band.high }
}

// The possible diameter that's nearest to the mean of the readings, in which a longer piece counts
// for more.
fn Group.estimate(self) -> Diameter {
  claim could_lie_on(@pieces, result)

  weighted = @pieces.sum(piece => piece.reading.units * piece.length.units)
  @possible().nearest(Mm.units(weighted / max(1, @length.units)))
}

// The diameter to draw and report, which is the estimate in whole millimeters. The pieces must
// still lie on that rim, so it keeps its tenths if no whole one is possible.
pub fn Group.diameter(self) -> Diameter {
  claim could_lie_on(@pieces, result)

  // If any whole millimeter is possible, it's the nearest such one, and a half goes up.
  spec moved = (result.units - @estimate().units).abs()
  claim every whole: Diameter {
    if whole.units % 10 == 0 and could_lie_on(@pieces, whole) {
      distance = (whole.units - @estimate().units).abs()
      result.units % 10 == 0 and (moved < distance or (moved == distance and result >= whole))
    }
  }

  // Otherwise it's left as it was, and it's never moved by as much as a millimeter.
  claim (result.units % 10 == 0 or moved == 0) and moved < 10

  estimate = @estimate()
  @possible().nearest_whole(estimate) else estimate
}

pub fn Group.share(self) -> Percent {
  claim result == lengths.share(@length, @diameter())

  // Its pieces' shares of that rim come to no more than its own, or than a full circle.
  claim @pieces.sum(piece => lengths.share(piece.length, @diameter()).units) <= result.units <= 1000

  diameter = @diameter()
  proof shares_are_within_the_whole(@pieces, @length, diameter)
  lengths.share(@length, diameter)
}

proof fn shares_are_within_the_whole(pieces: [Piece], length: Length, diameter: Diameter) {
  require length.units == pieces.sum(piece => piece.length.units)
  require length <= circumference(diameter)

  claim pieces.sum(piece => lengths.share(piece.length, diameter).units)
    <= lengths.share(length, diameter).units

  shares_round_down(pieces, diameter)
}

proof fn shares_round_down(pieces: [Piece], diameter: Diameter) {
  claim pieces.sum(piece => lengths.share(piece.length, diameter).units)
      * circumference(diameter).units
    <= pieces.sum(piece => piece.length.units) * 1000

  last = pieces.last() else return
  shares_round_down(pieces[..pieces.size - 1], diameter)
  prove lengths.share(last.length, diameter).units * circumference(diameter).units
    <= last.length.units * 1000
}

// The brief's rule, in its own terms: every piece allows this diameter, and together they come to
// no more than π times it.
pub spec fn could_lie_on(pieces: [Piece], diameter: Mm) -> Bool {
  pieces.all(piece => piece.band.low <= diameter <= piece.band.high)
    and pieces.sum(piece => piece.length.units) * 100_000 <= diameter.units * 314_159
}

pub spec fn are_one_ware(pieces: [Piece]) -> Bool {
  every one in pieces {
    every other in pieces { one.ware == other.ware }
  }
}

pub spec fn could_be_one(pieces: [Piece]) -> Bool {
  are_one_ware(pieces) and any diameter: Diameter { could_lie_on(pieces, diameter) }
}

pub type Objection = two_wares | no_shared_diameter | over_a_full_circle

// The first reason why these pieces couldn't be one vessel.
pub fn objection_to(pieces: [Piece]) -> Objection? {
  spec share_a_diameter = any diameter: Diameter { pieces.all(piece => piece.band.has(diameter)) }
  claim (result is none) == could_be_one(pieces)
  claim (result == :two_wares) == not are_one_ware(pieces)
  claim (result == :no_shared_diameter) == (are_one_ware(pieces) and not share_a_diameter)

  prove if pieces.is_empty() { could_lie_on(pieces, 100.0) }
  narrowest = try pieces.min_by(piece => piece.band.high)
  diameter = narrowest.band.high
  if pieces.any(piece => piece.ware != narrowest.ware) { return :two_wares }
  if pieces.any(piece => not piece.band.has(diameter)) { return :no_shared_diameter }
  if pieces.sum(piece => piece.length.units) > circumference(diameter).units {
    return :over_a_full_circle
  }

  prove could_lie_on(pieces, diameter)
  none
}

pub spec fn copies(pieces: [Piece], id: Int) -> Int { pieces.count(piece => piece.id == id) }

// How many times the piece with this id turns up among the groups.
pub spec fn places(groups: [Group], id: Int) -> Int {
  groups.sum(group => copies(group.pieces, id))
}

pub proof fn one_place_is_one_group(groups: [Group], id: Int) {
  require places(groups, id) <= 1

  claim every later in 0..groups.size {
    every earlier in 0..later {
      copies(groups[earlier].pieces, id) == 0 or copies(groups[later].pieces, id) == 0
    }
  }

  if groups.size > 0 { one_place_is_one_group(groups[..groups.size - 1], id) }
}

// No vessel is counted twice: two groups that could be merged are only apart for a mark.
pub spec fn are_distinct(groups: [Group], rivals: Rivals) -> Bool {
  every later in 0..groups.size {
    every earlier in 0..later {
      not groups[earlier].admits(groups[later])
        or groups[earlier].is_rival_of(groups[later], rivals)
    }
  }
}

// Adds each lot to the newest group that admits it and isn't its rival, or else starts a new one.
// The order decides how many groups there are, but no order can break a rule.
pub fn gather(lots: [Group], rivals: Rivals) -> List<Group> {
  claim if have_no_rivals_within(lots, rivals) { have_no_rivals_within(result, rivals) }
  claim every id: Int { places(result, id) == places(lots, id) }
  claim every group in result { is_made_of(group, lots) }
  claim are_distinct(result, rivals)

  var groups = List<Group>()
  for lot in lots {
    // No lot is ever split.
    invariant every group in groups { is_made_of(group, lots) }

    // Nor is one put with its rival.
    invariant if have_no_rivals_within(lots, rivals) { have_no_rivals_within(groups, rivals) }

    place(edit groups, lot, rivals)
  }

  groups
}

pub spec fn have_no_rivals_within(groups: [Group], rivals: Rivals) -> Bool {
  every group in groups { not group.is_rival_of(group, rivals) }
}

// Each of its pieces came in one of the lots, along with all the rest of that lot.
pub spec fn is_made_of(group: Group, lots: [Group]) -> Bool {
  every piece in group.pieces {
    any lot in lots {
      lot.pieces.has(piece) and lot.pieces.all(other => group.pieces.has(other))
    }
  }
}

fn place(edit groups: List<Group>, lot: Group, rivals: Rivals) {
  proved require are_distinct(groups, rivals)
  claim if have_no_rivals_within(old groups, rivals) and not lot.is_rival_of(lot, rivals) {
    have_no_rivals_within(groups, rivals)
  }

  claim are_distinct(groups, rivals)
  claim every id: Int {
    places(groups, id) == places(old groups, id) + copies(lot.pieces, id)
  }

  match groups.find_last_where(group => group.admits(lot) and not group.is_rival_of(lot, rivals)) {
    some(at) => groups[at].add(lot)
    none => groups.push(lot)
  }
}

// If each item that weighs anything stands for a piece of its own, they weigh no more than the
// pieces do.
pub proof fn no_more_than_the_pieces<T: Exact>(
  items: [T],
  id_of: fn(T) -> Int,
  weight: fn(T) -> Int,
  pieces: [Piece],
  piece_weight: fn(Piece) -> Int,
) {
  require items.all_distinct(id_of)
  require every piece in pieces { piece_weight(piece) >= 0 }
  require every item in items {
    weight(item) <= 0 or any piece in pieces {
      piece.id == id_of(item) and weight(item) <= piece_weight(piece)
    }
  }

  decreases items.size

  claim items.sum(weight) <= pieces.sum(piece_weight)

  last = items.last() else return
  rest = items[..items.size - 1]
  match pieces.find_where(
    piece => piece.id == id_of(last) and weight(last) <= piece_weight(piece)
  ) {
    some(at) => no_more_than_the_pieces(rest, id_of, weight, pieces.without(at), piece_weight)
    none => no_more_than_the_pieces(rest, id_of, weight, pieces, piece_weight)
  }
}

// Counting ware by ware counts nothing twice.
pub proof fn counted_by_ware<T: Exact>(wares: [Text], items: [T], ware_of: fn(T) -> Text) {
  require wares.all_distinct(ware => ware)

  claim wares.sum(ware => items.count(item => ware_of(item) == ware))
    == items.count(item => wares.has(ware_of(item)))

  last = wares.last() else return
  rest = wares[..wares.size - 1]
  counted_by_ware(rest, items, ware_of)
  prove every item in items {
    Int(wares.has(ware_of(item))) == Int(rest.has(ware_of(item))) + Int(ware_of(item) == last)
  }
}
