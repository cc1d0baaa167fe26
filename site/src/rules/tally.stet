// The census, sorted by ware.
import ./census { Census }
import ./entry { Entry, ware_leaves_the_share_alone }
import ./fragment { Fragment }
import ./grouping { Group, copies }
import ./names { name_key }
import ./register
import ./tray { Tray }

// Vessels are numbered from 1, in the order of the census's groups.
pub data Vessel { key number: Int, group: Group }

// A ware's name is spelled as its first fragment has it.
pub data Tally { key name: Text, vessels: List<Vessel> }

pub fn vessels(census: Census) -> List<Vessel> {
  claim result.size == census.groups.size
  claim every at, vessel in result {
    vessel.number == at + 1 and vessel.group == census.groups[at]
  }

  List.filled_by(census.groups.size, at => Vessel { number: at + 1, group: census.groups[at] })
}

pub fn vessel_of(census: Census, id: Int) -> Vessel? {
  claim if result is some(vessel) {
    vessels(census).has(vessel) and copies(vessel.group.pieces, id) > 0
  }

  claim every entry in census.entries {
    if entry.fragment.id == id { (result is none) == (entry.finding is :undetermined(_)) }
  }

  at = try census.group_of(id)
  Vessel { number: at + 1, group: census.groups[at] }
}

// The wares are in the order of their vessels, and those that have none come last.
pub fn tallies(census: Census) -> List<Tally> {
  // Each ware in the tray is listed once, and no other is.
  claim result.all_distinct(tally => name_key(tally.name))
  claim every entry in census.entries {
    any tally in result { name_key(tally.name) == name_key(entry.fragment.ware) }
  }

  claim every tally in result {
    any entry in census.entries { entry.fragment.ware == tally.name }
  }

  // Under it are all the vessels of that ware, in order, and no others.
  claim every tally in result {
    tally.vessels == vessels(census).filter(vessel => vessel.group.ware == name_key(tally.name))
  }

  // So the wares' counts add up to the whole count.
  claim result.sum(tally => tally.vessels.size) == census.groups.size

  all = vessels(census)
  wares = census.entries.map(entry => entry.fragment.ware).group_by(ware => name_key(ware))
  listed = wares.map((key, names) => Tally {
    name: names[0],
    vessels: all.filter(vessel => vessel.group.ware == key),
  })

  prove every key, names in wares {
    name_key(names[0]) == key and any entry in census.entries { entry.fragment.ware == names[0] }
  }

  prove every group in census.groups { wares.has(group.ware) } by {
    prove any entry in census.entries { entry.piece == group.pieces[0] }
  }

  proof none_is_lost(listed, wares.entry_list().map(ware => ware.key), all)
  listed.sorted_by(tally => tally.vessels.first()?.number else all.size + 1)
}

proof fn none_is_lost(listed: [Tally], wares: [Text], all: [Vessel]) {
  require listed.size == wares.size and wares.all_distinct(ware => ware)
  require every vessel in all { wares.has(vessel.group.ware) }
  require every at, tally in listed {
    tally.vessels.size == all.count(vessel => vessel.group.ware == wares[at])
  }

  claim listed.sum(tally => tally.vessels.size) == all.size

  grouping.counted_by_ware(wares, all, vessel => vessel.group.ware)
  prove listed.map(tally => tally.vessels.size)
    == wares.map(ware => all.count(vessel => vessel.group.ware == ware))
}

pub type Rims = Decimal(2)

// How many whole rims the fragments' shares add up to. Archaeologists call this the rim EVE, for
// "estimated vessel equivalents".
pub fn whole_rims(census: Census) -> Rims {
  // It's the total of the register's shares, to the nearest 1%, and a half rounds up.
  spec listed_tenths = register.rows(census).sum(row => row.share?.units else 0)
  claim result.units * 10 - 5 <= listed_tenths < result.units * 10 + 5

  Rims.units((census.entries.sum(share_in_tenths) + 5) / 10)
}

fn share_in_tenths(entry: Entry) -> Int { entry.share()?.units else 0 }

// This goes by the EVE as it's rounded, and by the lower end of a count that's a range.
pub fn is_eve_above_count(census: Census) -> Bool {
  whole_rims(census).units > census.floor() * 100
}

// Changing wares may regroup the fragments, but it never changes the EVE.
pub proof fn wares_leave_the_eve_alone(before: Tray, after: Tray) {
  require whole_rims(Census.of(before)) returns _ and whole_rims(Census.of(after)) returns _
  require before.error == after.error and before.fragments.size == after.fragments.size
  require every at, fragment in before.fragments {
    after.fragments[at] == Fragment { ..fragment, ware: after.fragments[at].ware }
  }

  claim whole_rims(Census.of(before)) == whole_rims(Census.of(after))

  (first, second) = (Census.of(before).entries, Census.of(after).entries)
  prove every at, fragment in before.fragments { first[at].share() == second[at].share() } by {
    ware_leaves_the_share_alone(fragment, after.fragments[at], before.error)
  }

  prove first.map(share_in_tenths) == second.map(share_in_tenths)
  prove first.sum(share_in_tenths) == second.sum(share_in_tenths)
}

// Marks never change a band, a share in the register, or the EVE.
pub proof fn marks_leave_the_figures_alone(before: Tray, after: Tray) {
  require whole_rims(Census.of(before)) returns _ and whole_rims(Census.of(after)) returns _
  require before.error == after.error and before.fragments == after.fragments

  claim whole_rims(Census.of(before)) == whole_rims(Census.of(after))
  claim every at, entry in Census.of(before).entries {
    identical(entry, Census.of(after).entries[at])
  }
}
