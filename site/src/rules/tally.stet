// The census, sorted by ware.
import math { pi }
import ./census { Census }
import ./fragment { name_key }
import ./grouping { Group }
import ./lengths { to_float }

// Vessels are numbered from 1, in the order of the census's groups.
pub data Vessel { key number: Int, group: Group }

// A ware's name is spelled as its first fragment has it.
pub data Tally { key name: Text, vessels: List<Vessel> }

pub fn vessels(census: Census) -> List<Vessel> {
  List.filled_by(census.groups.size, at => Vessel { number: at + 1, group: census.groups[at] })
}

pub fn vessel_of(census: Census, id: Int) -> Vessel? {
  at = try census.group_of(id)
  Vessel { number: at + 1, group: census.groups[at] }
}

// The wares are in the order of their vessels, and those that have none come last.
pub fn tallies(census: Census) -> List<Tally> {
  all = vessels(census)
  wares = census.entries.map(entry => entry.fragment.ware).group_by(ware => name_key(ware))
  wares
    .map((key, names) => Tally {
      name: names[0],
      vessels: all.filter(vessel => vessel.group.ware == key),
    })
    .sorted_by(tally => tally.vessels.first()?.number else all.size + 1)
}

// How many whole rims the shares add up to. Archaeologists call this the rim EVE, for "estimated
// vessel equivalents".
pub fn whole_rims(vessels: [Vessel]) -> F64 {
  vessels.sum(vessel => to_float(vessel.group.length) / (pi * to_float(vessel.group.diameter())))
}
