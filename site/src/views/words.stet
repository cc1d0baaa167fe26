// The wording that several views share.
import ../rules/census { Census }
import ../rules/entry { Entry }
import ../rules/lengths { Band, Diameter, Percent, to_float, widest_rim }
import ../rules/measuring { Reason, Tolerance, error_for }

pub fn band_text(band: Band) -> Text {
  if band.low == band.high { "{band.low} mm" } else { "{band.low}–{band.high} mm" }
}

// A vessel's diameter has no closing ".0", though a fragment's does.
pub fn vessel_diameter_text(diameter: Diameter) -> Text {
  if diameter.units % 10 == 0 { "{diameter.units / 10} mm" } else { "{diameter} mm" }
}

pub fn finding_text(entry: Entry) -> Text {
  band_text(entry.piece?.band else return "Undetermined")
}

// Why a fragment has no band, and what might give it one.
pub fn reason_text(reason: Reason, error: Tolerance) -> Text {
  match reason {
    :too_few => "It takes three different points to make an arc."
    :too_short => "It's too short to show a curve at ±{error} mm."
    :too_straight(narrowest, _) => {
      least = if narrowest is some(circle) and circle.diameter() < to_float(widest_rim) {
        " All that can be said is that it's over {circle.diameter().floor().to_fixed(0)} mm."
      } else {
        ""
      }

      "It's too short or too straight: at ±{error} mm, a rim wider than any pot's would fit.{least}"
    }
    :scattered(needed) => {
      advice = error_for(needed).map(enough => ", or allow ±{enough} mm") else ""
      "No circle stays within ±{error} mm of every point. Look for a stray point{advice}."
    }
    :ambiguous =>
      "Its points are too bunched to trace a single arc. Add some between them, or further along."
  }
}

// Japanese excavation reports often give what survives of a rim in twelfths.
pub fn twelfths(share: Percent) -> Text { "{(F64(share.units) * 0.012).to_fixed(1)}/12" }

// This is a range if the search for the fewest groups was cut short.
pub fn count_text(census: Census) -> Text {
  (floor, found) = (census.floor(), census.groups.size)
  if floor == found { "{found}" } else { "{floor}–{found}" }
}
