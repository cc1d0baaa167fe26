import ../helpers { Find, tray_of }

fn cell<T: Shown>(value: T?) -> Text { value.map(it => "{it}") else "" }

// The claims stop at the rows, so this carries them on to the file.
test "the download has each row's figures under their own headings" (finds: List<Find>) {
  census = Census.of(tray_of(finds))
  var file = csv.named_reader(to_csv(census), ',')
  for row in rows(census) {
    expect file.next()
    expect file.get("label") == row.label and file.get("ware") == row.ware
    expect file.get("finding") == row.finding and file.get("error_mm") == "0.50"
    expect file.get("narrowest_mm") == cell(row.low) and file.get("widest_mm") == cell(row.high)
    expect file.get("recorded_mm") == cell(row.recorded)
    expect file.get("rim_length_mm") == cell(row.length)
    expect file.get("share_percent") == cell(row.share)
    expect file.get("vessel") == (row.vessel.map(number => "{number}") else "")
    expect file.get("marks") == row.marks
  }

  expect not file.next()
}
