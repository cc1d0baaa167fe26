// The census, sorted by ware.
import ./census { Census }
import ./entry { Entry, ware_leaves_the_share_alone }
import ./fragment { Fragment, name_key }
import ./grouping { Group }
import ./register
import ./tray { Tray }

// Vessels are numbered from 1, in the order of the census's groups.
pub data Vessel { key number: Int, group: Group }

// A ware's name is spelled as its first fragment has it.
pub data Tally { key name: Text, vessels: List<Vessel> }

pub fn vessels(census: Census) -> List<Vessel> {
  List.filled_by(census.groups.size, at => Vessel { number: at + 1, group: census.groups[at] })
}

pub fn vessel_of(census: Census, id: Int) -> Vessel? {
  at = try census.group_of(id)
  Vessel { number: at + 1, group: census.groups[at] }
}

// The wares are in the order of their vessels, and those that have none come last.
pub fn tallies(census: Census) -> List<Tally> {
  all = vessels(census)
  wares = census.entries.map(entry => entry.fragment.ware).group_by(ware => name_key(ware))
  wares
    .map((key, names) => Tally {
      name: names[0],
      vessels: all.filter(vessel => vessel.group.ware == key),
    })
    .sorted_by(tally => tally.vessels.first()?.number else all.size + 1)
}

pub type Rims = Decimal(2)

// How many whole rims the fragments' shares add up to. Archaeologists call this the rim EVE, for
// "estimated vessel equivalents".
pub fn whole_rims(census: Census) -> Rims {
  // It's the total of the register's shares, to the nearest 1%, and a half rounds up.
  spec listed_tenths = register.rows(census).sum(row => row.share?.units else 0)
  claim result.units * 10 - 5 <= listed_tenths < result.units * 10 + 5

  Rims.units((census.entries.sum(share_in_tenths) + 5) / 10)
}

fn share_in_tenths(entry: Entry) -> Int { entry.share()?.units else 0 }

// This goes by the EVE as it's rounded, and by the lower end of a count that's a range.
pub fn is_eve_above_count(census: Census) -> Bool {
  whole_rims(census).units > census.floor() * 100
}

// Changing wares may regroup the fragments, but it never changes the EVE.
pub proof fn wares_leave_the_eve_alone(before: Tray, after: Tray) {
  require whole_rims(Census.of(before)) returns _ and whole_rims(Census.of(after)) returns _
  require before.error == after.error and before.fragments.size == after.fragments.size
  require every at, fragment in before.fragments {
    after.fragments[at] == Fragment { ..fragment, ware: after.fragments[at].ware }
  }

  claim whole_rims(Census.of(before)) == whole_rims(Census.of(after))

  (first, second) = (Census.of(before).entries, Census.of(after).entries)
  prove every at, fragment in before.fragments { first[at].share() == second[at].share() } by {
    ware_leaves_the_share_alone(fragment, after.fragments[at], before.error)
  }

  prove first.map(share_in_tenths) == second.map(share_in_tenths)
  prove first.sum(share_in_tenths) == second.sum(share_in_tenths)
}
