// A whole tray's points as CSV, with a row for each point.
import csv
import unicode
import ./fragment { Fragment, Spot }
import ./names { Name, name_key }
import ./spreadsheet
import ./tray { Tray }
import ./typed_points { read_spot }

const headings: List<Text> = ["label", "ware", "x_mm", "y_mm"]

// A fragment that has no points yet gets one row, with no numbers in it.
pub fn write(tray: Tray) -> Text {
  spreadsheet.write(headings, out => {
    for fragment in tray.fragments {
      if fragment.spots.is_empty() { out.write_row([fragment.label, fragment.ware, "", ""]) }
      for spot in fragment.spots {
        out.write_row([fragment.label, fragment.ware, "{spot.x}", "{spot.y}"])
      }
    }
  })
}

pub type Problem = no_headings | unnamed(line: Int) | two_wares(line: Int)

pub Problem is Shown {
  fn text(self) -> LogLine {
    match self {
      :no_headings => "Its first line has to be the headings label, ware, x_mm and y_mm."
      :unnamed(line) => "Line {line} needs a label and a ware."
      :two_wares(line) => "Line {line} gives its fragment a second ware."
    }
  }
}

pub data Listed { label: Name, ware: Name, spots: List<Spot> = [] }

pub fn read(text: Str) -> List<Listed> {
  var rows = csv.named_reader(text, csv.guess_separator(text)), listed = Map<Text, Listed>()
  rows.rename_columns(name => name_key(name))
  if not headings.all(heading => rows.names.has(heading)) { fail Problem.no_headings }
  while rows.next() {
    cells =
      headings.map(heading => Text(unicode.trim(csv.unescape_formula(rows.get(heading) else ""))))
    if cells.all(cell => cell.is_empty()) { continue }
    (some(label), some(ware)) =
      (Name.of(cells[0]), Name.of(cells[1])) else fail Problem.unnamed(rows.line)
    edit fragment = listed.get_or_insert(name_key(label), Listed { label, ware })
    if name_key(fragment.ware) != name_key(ware) { fail Problem.two_wares(rows.line) }
    if cells[2] != "" or cells[3] != "" {
      fragment.spots.push(read_spot(cells[2], cells[3], rows.line))
    }
  }

  listed.values()
}

// A label that's already in the tray is the same fragment, so opening a file twice counts nothing
// twice. Its points and its arc are kept unless the file has other points for it.
pub fn merge(edit tray: Tray, listed: [Listed]) {
  claim tray.marks == old tray.marks

  for item in listed {
    known = copy (tray.labeled(item.label) else {
      _ = tray.add(item.label, item.ware, spots: item.spots)
      continue
    })

    var fragment = Fragment { ..known, ware: item.ware }
    if not item.spots.is_empty() and item.spots != known.spots {
      fragment = Fragment { ..fragment, spots: [], handles: none }
      fragment.add_points(item.spots)
    }

    tray.update(fragment)
  }
}
