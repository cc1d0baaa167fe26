// The wording that several views share.
import ../rules/entry { Entry }
import ../rules/lengths { Band }

pub fn band_text(band: Band) -> Text {
  if band.low == band.high { "{band.low} mm" } else { "{band.low}–{band.high} mm" }
}

pub fn finding_text(entry: Entry) -> Text {
  band_text(entry.piece?.band else return "Undetermined")
}
