import csv
import ../helpers { Find, tray_of }

test "the EVE is the downloaded register's column of shares, added up" (finds: List<Find>) {
  census = Census.of(tray_of(finds))
  var rows = csv.named_reader(register.to_csv(census), ','), percent: Rims = 0.0
  while rows.next() {
    cell = rows.get("share_percent") else panic("the register has this column")
    if cell != "" { percent += Rims.read(cell) else panic("this is a number") }
  }

  expect whole_rims(census) == percent.div(100, :half_up)
}

test "giving any fragment another ware leaves the EVE as it was" (finds: List<Find>) {
  var tray = tray_of(finds)
  before = whole_rims(Census.of(tray))
  for fragment in copy tray.fragments {
    tray.update(Fragment { ..fragment, ware: "Ware of {fragment.id}" })
    expect whole_rims(Census.of(tray)) == before
  }
}
