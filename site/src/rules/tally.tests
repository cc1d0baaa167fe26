import csv
import ../helpers { Find, rim, tray_of }

test "the EVE is the downloaded register's column of shares, added up" (finds: List<Find>) {
  census = Census.of(tray_of(finds))
  var rows = csv.named_reader(register.to_csv(census), ','), percent: Rims = 0.0
  while rows.next() {
    cell = rows.get("share_percent") else panic("the register has this column")
    if cell != "" { percent += Rims.read(cell) else panic("this is a number") }
  }

  expect whole_rims(census) == percent.div(100, :half_up)
}

test "giving any fragment another ware leaves the EVE as it was" (finds: List<Find>) {
  var tray = tray_of(finds)
  before = whole_rims(Census.of(tray))
  for fragment in copy tray.fragments {
    tray.update(Fragment { ..fragment, ware: "Ware of {fragment.id}" })
    expect whole_rims(Census.of(tray)) == before
  }
}

test "wares are listed in their vessels' order, as first spelled, and one with no vessel comes last" {
  var tray = Tray()
  for (ware, diameter, degrees) in [
    ("Yayoi", 200.0, 5.0),
    ("SUE", 200.0, 5.0),
    ("Haji", 200.0, 90.0),
    ("Sue", 200.0, 90.0),
    ("ｈａｊｉ", 100.0, 90.0),
  ] {
    _ = tray.add(tray.next_label(), ware, spots: rim(diameter, degrees))
  }

  listed = tallies(Census.of(tray))
  expect listed.map(tally => tally.name) == ["Haji", "SUE", "Yayoi"]
  expect listed.map(tally => tally.vessels.map(vessel => vessel.number)) == [[1, 2], [3], []]
}
