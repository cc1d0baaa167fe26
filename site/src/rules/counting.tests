import random
import ../helpers { add_alike, four_marked, lettered, marked, quarter, rim }
import ./census { Census }
import ./entry { Entry }
import ./marks { Kind, Mark }
import ./tray { Tray }

fn vessels(tray: Tray) -> List<Text> {
  Census.of(tray).groups
    .map(
      group => group.pieces.map(piece => Text(tray.find(piece.id)?.label else "")).sorted().join("")
    )
    .sorted()
}

test "fragments that are marked the same stay together, even if that takes another vessel" {
  expect vessels(lettered("ABGH")).size == 2
  expect vessels(marked(lettered("ABGH"), [(:same, "AB")])) == ["AB", "G", "H"]
  expect vessels(marked(lettered("ABGH"), [(:same, "AB"), (:same, "GH")])) == ["AB", "G", "H"]
}

test "what's marked about an undetermined fragment holds for those that are chained to it" {
  tray = lettered("ABCUVW")
  expect vessels(marked(tray, [(:same, "AU"), (:same, "UB"), (:different, "UC")]))
    == ["AB", "C", "W"]
  expect vessels(marked(tray, [(:same, "AU"), (:same, "VBC"), (:different, "UV")]))
    == ["A", "BC", "W"]

  // This first mark is set aside, so U is chained to nothing.
  expect vessels(marked(tray, [(:same, "AUW"), (:different, "UC")])) == ["ABC", "W"]
}

fn ends(tray: Tray) -> (Int, Int) {
  census = Census.of(tray)
  (census.floor(), census.groups.size)
}

// Putting each in the first vessel that takes it would give AB, C and D.
test "the count is the fewest that keeps the marks" {
  tray = marked(lettered("ABCD"), [(:different, "AC"), (:different, "CD"), (:different, "BD")])
  expect vessels(tray) == ["AD", "BC"] and ends(tray) == (2, 2)
  expect vessels(four_marked()) == ["AB", "C", "D"] and ends(four_marked()) == (3, 3)
}

test "like fragments that are all marked different are a vessel each, with no range" {
  (count, before) = each((30, (8, 8)), (500, (118, 125)))
  var tray = Tray()
  ids = add_alike(edit tray, count, quarter())
  expect ends(tray) == before
  tray.add_mark(Mark { kind: :different, ids })
  expect ends(tray) == (count, count)
}

test "bowls that are told apart add to the jars of their ware, though the search can't finish" {
  var tray = Tray()
  bowls = add_alike(edit tray, 29, quarter())
  add_alike(edit tray, 20, rim(100.0, 60.0))
  jars = add_alike(edit tray, 5, rim(300.0, 90.0))
  add_alike(edit tray, 1, rim(500.0, 90.0))
  for ids in [bowls, jars] { tray.add_mark(Mark { kind: :different, ids }) }
  expect ends(tray) == (35, 35)
}

test "the count doesn't depend on where in the tray the fragments that are told apart are" {
  var tray = Tray()
  from = each(0, 10, 20)
  ids = add_alike(edit tray, 30, quarter())
  tray.add_mark(Mark { kind: :different, ids: ids[from..from + 10] })
  expect ends(tray) == (10, 10)
}

// What follows is a slow model of README.md's rules for marks. Keep it apart from the code.

fn chained_to(id: Int, made: [Mark]) -> List<Int> {
  var found: List<Int> = [id]
  for _ in made {
    for mark in made {
      if mark.kind == :same and mark.ids.any(other => found.has(other)) {
        for other in mark.ids { found.push_unique(other) }
      }
    }
  }

  found
}

fn are_told_apart(ids: [Int], made: [Mark]) -> Bool {
  made.any(mark => mark.kind == :different and mark.ids.count(id => ids.has(id)) > 1)
}

fn fault_of(pieces: [Piece]) -> Text {
  if pieces.is_empty() { return "" }
  if pieces.any(piece => piece.ware != pieces[0].ware) { return "two_wares" }
  shared = pieces.map(piece => piece.band.high).filter(top => pieces.all(it => it.band.has(top)))
  if shared.is_empty() { return "no_shared_diameter" }
  total = pieces.sum(piece => piece.length.units)
  if shared.all(top => total * 100_000 > top.units * 314_159) { "over_a_full_circle" } else { "" }
}

fn keeps_all(groups: [List<Piece>], pieces: [Piece], in_force: [Mark]) -> Bool {
  groups.all(group => {
    ids = group.flat_map(piece => chained_to(piece.id, in_force))
    fault_of(group) == ""
      and pieces.all(piece => group.has(piece) == ids.has(piece.id))
      and not are_told_apart(ids, in_force)
  })
}

fn fewest(groups: [List<Piece>], pieces: [Piece], in_force: [Mark]) -> Int {
  next = pieces.get(groups.sum(group => group.size)) else {
    return if keeps_all(groups, pieces, in_force) { groups.size } else { Int.max_value() }
  }

  var best = fewest(groups.list() + [[next]], pieces, in_force)
  for at in 0..groups.size {
    var joined = groups.list()
    joined[at].push(next)
    if fault_of(joined[at]) == "" { best = min(best, fewest(joined, pieces, in_force)) }
  }

  best
}

// Seven fragments that often fit together, and those of a few marks that aren't refused.
fn small_tray(seed: u64) -> Tray {
  var chance = random.new(seed), tray = Tray()
  for _ in 0..7 {
    diameter = [100.0, 100.0, 100.0, 104.0, 112.0][chance.below(5)]
    degrees = [2.0, 50.0, 70.0, 90.0, 130.0, 200.0][chance.below(6)]
    ware = if chance.below(7) == 0 { "Sue" } else { "Haji" }
    _ = tray.add(tray.next_label(), ware, spots: rim(diameter, degrees))
  }

  for _ in 0..chance.below(10) {
    var ids = tray.fragments.map(fragment => fragment.id)
    chance.shuffle(edit ids)
    mark = Mark { kind: Kind.all[chance.below(2)], ids: ids[..[2, 2, 2, 3, 4][chance.below(5)]] }
    made = tray.marks + [mark]
    _ = tray.add_mark(mark) catch :same_and_different(one, other) {
      pair = [one, other].filter_map(label => tray.labeled(label)?.id)
      expect chained_to(pair[0], made).has(pair[1]) and are_told_apart(pair, made)
      continue
    }

    expect ids.all(id => not are_told_apart(chained_to(id, made), made))
  }

  tray
}

test "the refusals, the marks set aside, the groups and the count are the slow model's" (
  seed: u64,
) {
  tray = small_tray(seed)
  pieces = tray.fragments.filter_map(fragment => Entry(fragment, tray.error).piece)
  census = Census.of(tray)
  var in_force = List<Mark>()
  for at, mark in tray.marks {
    chain = if mark.kind == :same { chained_to(mark.ids[0], in_force + [mark]) } else { [] }
    fault = fault_of(pieces.filter(piece => chain.has(piece.id)))
    expect (census.verdicts[at].objection?.name else "") == fault
    if fault == "" { in_force.push(mark) }
  }

  expected = fewest([], pieces, in_force)
  expect (census.floor(), census.groups.size) == (expected, expected)
  for steps in [0, 5, search.most_steps] {
    count = Count.of(pieces, census.verdicts, census.rivals, steps: steps)
    expect count.floor <= expected
    for mark in tray.marks {
      expect mark.kind == :same or pieces.count(piece => mark.ids.has(piece.id)) <= count.floor
    }

    expect keeps_all(count.groups.map(group => group.pieces), pieces, in_force)
  }
}
