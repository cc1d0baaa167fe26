// Reads points as they're typed, or pasted from a spreadsheet.
import ../geometry/point { Point }
import ./fragment { Spot }
import ./names { in_usual_width }

pub type Mistake = not_a_pair(line: Int) | off_the_sheet(line: Int)

pub Mistake is Shown {
  fn text(self) -> LogLine {
    match self {
      :not_a_pair(line) => "Line {line} needs two numbers, x and then y."
      :off_the_sheet(line) => "Line {line} is off the sheet, which runs from -1000 to 1000 mm."
    }
  }
}

// Each line is a point. Blank lines are skipped, and so is a heading above the first point.
pub fn read_points(text: Str) -> List<Spot> {
  var spots = List<Spot>()
  lines = plain(text).lines().map(line => Text(line))
  for at, line in lines {
    is_heading = at == 0 and lines.size > 1 and not line.bytes.any(byte => byte.is_digit())
    if line.is_blank() or is_heading { continue }
    [x, y] =
      line.replace(",", " ").replace(";", " ").words().list() else fail Mistake.not_a_pair(at + 1)
    spots.push(read_spot(x, y, at + 1))
  }

  spots
}

pub fn read_spot(x: Str, y: Str, line: Int) -> Spot {
  (some(across), some(up)) =
    (plain(x).trim().to_float(), plain(y).trim().to_float()) else fail Mistake.not_a_pair(line)
  Spot.near(Point { x: across, y: up }) else fail Mistake.off_the_sheet(line)
}

// A Japanese keyboard gives full-width digits, and its own comma and minus sign.
fn plain(text: Str) -> Text {
  in_usual_width(text).replace("、", ",").replace("−", "-").replace("ー", "-").replace("。", ".")
}

test "points can be typed in several ways" {
  typed =
    each("-3.5, 12", "-3.5 12\n", "x\ty\r\n-3.5\t12.004\r\n\r\n", "－３．５、１２", "−3.5;+12")
  expect read_points(typed) == [Spot { x: -3.5, y: 12.0 }]
}

test "a mistake names its line" {
  expect read_points("1 2\n\n3") fails :not_a_pair(3)
  expect read_points("1,5 2,5") fails :not_a_pair(1)
  expect read_points("ten twelve") fails :not_a_pair(1)
  expect read_points("1 2\n1001 0") fails :off_the_sheet(2)
  expect read_points("NaN inf") fails _
}

test "a list's circled number isn't read as part of x" {
  expect read_points("①12.5, 3.2") fails :not_a_pair(1)
}
