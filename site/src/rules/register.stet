// The results as a table, with a row for each fragment.
import csv
import fields
import ./census { Census, a_member_is_its_entrys_piece }
import ./entry { Entry }
import ./grouping { copies }
import ./lengths { Mm, Percent }
import ./measuring { Reason, Tolerance }
import ./names { name_key }
import ./ruling { Verdict }
import ./spreadsheet

// `ware` is as the fragment spells it, and `ware_key` is the same for every spelling of one ware.
// `marks` is one text, such as "same 1; different 2", to sort, search and download.
pub data Row {
  id: Int,
  label: Text,
  ware: Text,
  ware_key: Text,
  finding: Text,
  error: Tolerance,
  low: Mm? = none,
  high: Mm? = none,
  recorded: Mm? = none,
  length: Mm? = none,
  share: Percent? = none,
  vessel: Int? = none,
  marks: Text,
}

pub Row is fields.Fields

table reason_name(reason: Reason) -> Str {
  :too_few            => "too few points"
  :too_short          => "too short"
  :too_straight(_, _) => "too straight"
  :scattered(_)       => "no circle fits"
  :ambiguous          => "too bunched"
}

pub fn rows(census: Census) -> List<Row> {
  claim result.size == census.entries.size
  claim every at, entry in census.entries { reports(result[at], entry) }

  // A row has a vessel's number exactly if that vessel has its fragment.
  claim every row in result {
    every at, group in census.groups {
      (row.vessel == at + 1) == (copies(group.pieces, row.id) > 0)
    }
  }

  claim every row in result {
    if row.vessel is some(number) { 1 <= number <= census.groups.size }
  }

  cells = mark_cells(census)
  census.entries.map(entry => row_of(entry, census, cells))
}

// Going by the register alone, the rows that have one vessel's number could be one pot: they're of
// one ware, allow its diameter, and come to no more than a full circle.
pub proof fn a_vessels_rows_could_be_one_pot(census: Census, number: Int) {
  require rows(census) returns _ and 1 <= number <= census.groups.size

  spec group = census.groups[number - 1]
  claim any row in rows(census) { row.vessel == number }
  claim every row in rows(census) {
    if row.vessel == number {
      name_key(row.ware) == group.ware
        and row.low is some(low)
        and row.high is some(high)
        and low <= group.diameter() <= high
    }
  }

  claim rows(census).sum(row => length_in(row, number)) * 100_000
    <= group.diameter().units * 314_159

  listed = rows(census)
  prove every at, row in listed {
    if row.vessel == number {
      census.entries[at].piece is some(piece) and group.pieces.has(piece)
    }
  } by {
    a_member_is_its_entrys_piece(census, at, number - 1)
  }

  if census.entries.find_where(entry => entry.piece == group.pieces[0]) is some(at) {
    prove listed[at].vessel == number
  }

  grouping.no_more_than_the_pieces(
    listed,
    row => row.id,
    row => length_in(row, number),
    group.pieces,
    piece => piece.length.units,
  )
}

spec fn length_in(row: Row, number: Int) -> Int {
  if row.vessel == number { row.length?.units else 0 } else { 0 }
}

// The row has this fragment's names, and what was found for it. An undetermined one has no figures.
spec fn reports(row: Row, entry: Entry) -> Bool {
  is_named = (row.id, row.label, row.ware)
      == (entry.fragment.id, entry.fragment.label, entry.fragment.ware)
    and row.ware_key == name_key(row.ware)
  is_named and row.error == entry.error and match entry.finding {
    :measured(found) => row.finding == "Measured"
      and row.low == found.band.low
      and row.high == found.band.high
      and row.length == found.length
      and row.recorded == entry.piece?.reading
      and row.recorded is some(recorded)
      and found.band.low <= recorded <= found.band.high
      and row.share == lengths.share(found.length, recorded)
      and row.vessel is not none
    :undetermined(_) => row.finding.starts_with("Undetermined")
      and row == Row {
        id: row.id,
        label: row.label,
        ware: row.ware,
        ware_key: row.ware_key,
        finding: row.finding,
        error: row.error,
        marks: row.marks,
      }
  }
}

// Something like "different 2", or "same 1 (set aside)".
fn mark_text(verdict: Verdict) -> Text {
  aside = if verdict.objection is none { "" } else { " (set aside)" }
  "{verdict.mark.kind.name} {verdict.number}{aside}"
}

// One fragment's marks, oldest first, for a screen that lays them out one by one.
pub fn marks_of(census: Census, id: Int) -> List<Text> {
  census.verdicts.filter_map(verdict => {
    if verdict.mark.ids.has(id) { some(mark_text(verdict)) } else { none }
  })
}

// Each marked fragment's `Row.marks`, by its id. One pass is much quicker than `marks_of` for each.
fn mark_cells(census: Census) -> Map<Int, Text> {
  var cells = Map<Int, Text>()
  for verdict in census.verdicts {
    text = mark_text(verdict)
    for id in verdict.mark.ids {
      if edit cells.get(id) is some(cell) { cell.add("; {text}") } else { cells[id] = text }
    }
  }

  cells
}

fn row_of(entry: Entry, census: Census, cells: Map<Int, Text>) -> Row {
  fragment = entry.fragment
  finding = match entry.finding {
    :measured(_) => "Measured"
    :undetermined(reason) => "Undetermined: {reason_name(reason)}"
  }

  named = Row {
    id: fragment.id,
    label: fragment.label,
    ware: fragment.ware,
    ware_key: name_key(fragment.ware),
    finding,
    error: entry.error,
    marks: cells.get(fragment.id) else "",
  }

  piece = entry.piece else return named
  Row {
    ..named,
    low: piece.band.low,
    high: piece.band.high,
    recorded: piece.reading,
    length: piece.length,
    share: entry.share(),
    vessel: census.group_of(piece.id).map(at => at + 1),
  }
}

const headings: List<Text> = [
  "label", "ware", "finding", "error_mm", "narrowest_mm", "widest_mm", "recorded_mm",
  "rim_length_mm", "share_percent", "vessel", "marks",
]

pub fn to_csv(census: Census) -> Text {
  spreadsheet.write(headings, out => {
    for row in rows(census) { write_row(edit out, row) }
  })
}

fn write_row(edit out: csv.Writer, row: Row) {
  for text in [row.label, row.ware, row.finding, "{row.error}"] { out.write_cell(text) }
  for length in [row.low, row.high, row.recorded, row.length] {
    out.write_cell(length?.text() else "")
  }

  out.write_cell(row.share?.text() else "")
  out.write_cell(row.vessel.map(number => "{number}") else "")
  out.write_cell(row.marks)
  out.end_row()
}
