// The results as a table, with a row for each fragment.
import csv
import fields
import ./census { Census }
import ./entry { Entry }
import ./lengths { Mm, Percent }
import ./measuring { Reason }

pub data Row {
  id: Int,
  label: Text,
  ware: Text,
  finding: Text,
  low: Mm? = none,
  high: Mm? = none,
  recorded: Mm? = none,
  length: Mm? = none,
  share: Percent? = none,
  vessel: Int? = none,
}

pub Row is fields.Fields

table reason_name(reason: Reason) -> Str {
  :too_few            => "too few points"
  :too_short          => "too short"
  :too_straight(_, _) => "too straight"
  :scattered(_)       => "no circle fits"
  :ambiguous          => "too bunched"
}

pub fn rows(census: Census) -> List<Row> { census.entries.map(entry => row_of(entry, census)) }

fn row_of(entry: Entry, census: Census) -> Row {
  fragment = entry.fragment
  finding = match entry.finding {
    :measured(_) => "Measured"
    :undetermined(reason) => "Undetermined: {reason_name(reason)}"
  }

  named = Row { id: fragment.id, label: fragment.label, ware: fragment.ware, finding }
  piece = entry.piece else return named
  Row {
    ..named,
    low: piece.band.low,
    high: piece.band.high,
    recorded: piece.reading,
    length: piece.length,
    share: entry.share(),
    vessel: census.group_of(piece.id).map(at => at + 1),
  }
}

pub fn to_csv(census: Census) -> Text {
  var out = csv.Writer.for_people(',', columns: [:words, :words])
  out.write_row([
    "label", "ware", "finding", "error_mm", "narrowest_mm", "widest_mm", "recorded_mm",
    "rim_length_mm", "share_percent", "vessel",
  ])

  for entry in census.entries {
    row = row_of(entry, census)
    for text in [row.label, row.ware, row.finding, "{entry.error}"] { out.write_cell(text) }
    for length in [row.low, row.high, row.recorded, row.length] {
      out.write_cell(length?.text() else "")
    }

    out.write_cell(row.share?.text() else "")
    out.write_cell(row.vessel.map(number => "{number}") else "")
    out.end_row()
  }

  // Without this mark, Excel garbles Japanese.
  "\u{feff}{out.take_text()}"
}
