// CSV that opens rightly in Excel.
import csv

// The first two columns have to be a label and a ware. They're written as words, so that Excel
// doesn't take one like "3-4" for a date.
pub fn write(headings: [Text], write_rows: fn(edit csv.Writer)) -> Text {
  var out = csv.Writer.for_people(',', columns: [:words, :words])
  out.write_row(headings)
  write_rows(edit out)

  // Without a byte order mark, Excel garbles Japanese.
  "\u{feff}{out.take_text()}"
}
