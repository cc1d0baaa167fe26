import ../geometry/point { Point }
import ../rules/measuring { measure }

type Hundredths = Decimal(2)
type Cell = Int where -30 <= it <= 30

test "an error that's advised can be set, and then a circle fits" (cells: [(Cell, Cell); 5]) {
  points = cells.map(((x, y)) => Point { x: F64(x), y: F64(y) })
  :undetermined(reason) = measure(points, 0.5) else return
  text = reason_text(reason, 0.5)
  advice = text.cut_text("allow ±").1 else return
  advised = Hundredths.read(advice.cut(' ').0) else panic("this isn't a number")
  expect 0.5 < advised <= 5.0
  expect measure(points, Tolerance.units(advised.units)) is not :undetermined(:scattered(_))
}
