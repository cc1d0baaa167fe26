import ../geometry/point { Point }
import ../rules/measuring { measure }

type Hundredths = Decimal(2)
type Cell = Int where -30 <= it <= 30

test "an error that's advised can be set, and then a circle fits" (cells: [(Cell, Cell); 5]) {
  points = cells.map(((x, y)) => Point { x: F64(x), y: F64(y) })
  :undetermined(reason) = measure(points, 0.5) else return
  text = reason_text(reason, 0.5)
  advice = text.cut_text("allow ±").1 else return
  advised = Hundredths.read(advice.cut(' ').0) else panic("this isn't a number")
  expect 0.5 < advised <= 5.0
  expect measure(points, Tolerance.units(advised.units)) is not :undetermined(:scattered(_))
}

test "a vessel's diameter reads back as itself, and never ends in a point and a zero" {
  for tenths in 1..=20_000 {
    diameter = lengths.Mm.units(tenths)
    number = vessel_diameter_text(diameter).strip_suffix(" mm") else panic("it has its unit")
    expect lengths.Mm.read(number) == diameter and not number.ends_with(".0")
  }
}
