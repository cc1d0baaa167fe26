// Goes from a tray of points to a count of vessels.
import ./counting { Count, covers_each_mark, keep_the_marks }
import ./entry { Entry }
import ./fewest { none_has_under }
import ./grouping { Group, Piece, are_distinct, copies, places }
import ./rivals { Rivals, they_follow_the_verdicts }
import ./ruling { Ruling, Verdict }
import ./tray { Tray }

pub type Census {
  pub readonly entries: List<Entry>,
  pub readonly verdicts: List<Verdict>,
  pub readonly groups: List<Group>,
  pub readonly rivals: Rivals,
  floor: Int,
}
  claim @entries.all_distinct(entry => entry.fragment.id)

  // Each measurable fragment is in exactly one group, and an undetermined one is in none.
  claim every entry in @entries {
    places(@groups, entry.fragment.id) == if entry.finding is :measured(_) { 1 } else { 0 }
  }

  // The groups have nothing but those fragments, with the wares, bands and lengths that were found.
  claim every group in @groups {
    every piece in group.pieces {
      any entry in @entries { entry.piece == piece }
    }
  }

  // The groups keep every mark in force, and two that could be merged are only apart for one.
  claim keep_the_marks(@groups, @verdicts)
  claim are_distinct(@groups, @rivals) and @rivals.follow(@verdicts)

  claim covers_each_mark(@floor, measurable(@entries), @verdicts)
  claim none_has_under(measurable(@entries), @verdicts, @floor)

pub spec fn measurable(entries: [Entry]) -> [Piece] { entries.filter_map(entry => entry.piece) }

pub fn Census.of(tray: Tray) -> Census {
  claim result.entries.size == tray.fragments.size
  claim every at, entry in result.entries {
    entry.fragment == tray.fragments[at] and entry.error == tray.error
  }

  // What's found for a fragment doesn't depend on the others.
  claim every at, entry in result.entries {
    identical(entry, Entry(tray.fragments[at], tray.error))
  }

  // Each mark is there under its number, and only a same-vessel one is ever set aside.
  claim result.verdicts.size == tray.marks.size
  claim every at, verdict in result.verdicts {
    verdict.number == at + 1
      and verdict.mark == tray.marks[at]
      and (verdict.mark.kind == :same or verdict.objection is none)
  }

  entries = tray.fragments.map(fragment => Entry(fragment, tray.error))
  pieces = pieces_of(entries)
  Ruling { verdicts, chains } =
    Ruling.on(tray.marks, tray.fragments.map(fragment => fragment.id), pieces)
  rivals = Rivals(tray.marks, chains)
  proof they_follow_the_verdicts(rivals, tray.marks, verdicts)
  Count { groups, floor } = Count.of(pieces, verdicts, rivals)
  Census { entries, verdicts, groups, rivals, floor }
}

fn pieces_of(entries: [Entry]) -> List<Piece> {
  proved require every later in 0..entries.size {
    every earlier in 0..later { entries[earlier].fragment.id != entries[later].fragment.id }
  }

  claim result == measurable(entries)
  claim result.all_distinct(piece => piece.id)
  claim every entry in entries {
    copies(result, entry.fragment.id) == Int(entry.piece is not none)
  }

  claim every piece in result {
    any entry in entries { entry.piece == piece }
  }

  var pieces = List<Piece>()
  for done, entry in entries {
    invariant every at, other in entries {
      copies(pieces, other.fragment.id) == Int(at < done and other.piece is not none)
    }

    if entry.piece is some(piece) { pieces.push(piece) }
  }

  pieces
}

// The fewest vessels that there could be, which the page calls the count's lower end. It's under
// `groups.size` only if the search was cut short.
pub fn Census.floor(self) -> Int {
  // No grouping that keeps the rules and the marks in force has fewer vessels.
  claim none_has_under(measurable(@entries), @verdicts, result)

  claim covers_each_mark(result, measurable(@entries), @verdicts)

  // The count's two ends are in order, and where they meet, the groups are the fewest.
  claim result <= @groups.size

  prove every piece in measurable(@entries) {
    any group in @groups { group.pieces.has(piece) }
  } by {
    its_group_has_it(self, piece)
  }

  proof fewest.groups_are_a_grouping(@groups, measurable(@entries), @verdicts, @floor)
  @floor
}

pub proof fn a_member_is_its_entrys_piece(census: Census, entry_at: Int, group_at: Int) {
  require 0 <= entry_at < census.entries.size and 0 <= group_at < census.groups.size
  require copies(census.groups[group_at].pieces, census.entries[entry_at].fragment.id) > 0

  claim census.entries[entry_at].piece is some(piece) and census.groups[group_at].pieces.has(piece)
}

proof fn its_group_has_it(census: Census, piece: Piece) {
  require measurable(census.entries).has(piece)

  claim any group in census.groups { group.pieces.has(piece) }

  prove any entry in census.entries { entry.piece == piece }
  prove places(census.groups, piece.id) == 1

  if census.groups.first_where(group => copies(group.pieces, piece.id) > 0) is some(group) {
    prove every member in group.pieces {
      if member.id == piece.id { member == piece }
    }
  }
}

pub fn Census.entry(self, id: Int) -> read Entry? {
  @entries.first_where(entry => entry.fragment.id == id)
}

// The position in `groups` of the one that has this fragment.
pub fn Census.group_of(self, id: Int) -> Int? {
  claim if result is some(at) {
    0 <= at < @groups.size and copies(@groups[at].pieces, id) > 0
  }

  claim every at, group in @groups {
    if copies(group.pieces, id) > 0 { result == at }
  }

  claim every entry in @entries {
    if entry.fragment.id == id { (result is none) == (entry.finding is :undetermined(_)) }
  }

  prove places(@groups, id) <= 1 by {
    if @groups.first_where(group => copies(group.pieces, id) > 0) is some(group) {
      prove any piece in group.pieces { piece.id == id }
      prove any entry in @entries { entry.fragment.id == id }
    }
  }

  proof grouping.one_place_is_one_group(@groups, id)
  @groups.find_where(group => group.pieces.any(piece => piece.id == id))
}

// She's never shown two fragments apart that she has put together, or together that she has told
// apart, unless she's told that the mark is set aside.
pub proof fn no_mark_is_quietly_broken(census: Census, verdict: Verdict, one: Int, other: Int) {
  require census.verdicts.has(verdict) and verdict.objection is none
  require verdict.mark.ids.has(one) and verdict.mark.ids.has(other) and one != other

  claim if census.group_of(one) is some(first) and census.group_of(other) is some(second) {
    (first == second) == (verdict.mark.kind == :same)
  }
}

pub fn Census.undetermined(self) -> List<Entry> {
  claim identical(result, @entries.filter(entry => places(@groups, entry.fragment.id) == 0))

  @entries.filter(entry => entry.finding is :undetermined(_))
}

pub fn Census.set_aside(self) -> Int { @verdicts.count(verdict => verdict.objection is not none) }

// A group's pieces, divided into those that her marks chain together. Any more is the page's guess.
pub fn Census.chains_in(self, group: Group) -> List<List<Piece>> {
  group.pieces.group_by(piece => @rivals.chains.of(piece.id)).values()
}
