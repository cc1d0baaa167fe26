// Which stretch of its rim a fragment is, wherever the page shows that.
import test_tabs { BrowserTab, css }
import ../geometry/point { Point }
import ../helpers { horseshoe, horseshoe_tray, numbers, open_on, show_vessels, shown_eve, spots }
import ../rules/fragment { Fragment, Handles, Spot }
import ../rules/tray { Tray }

with test_tabs

// The Register's lengths and shares, and then the count and the EVE.
fn results(tab: BrowserTab) -> Text {
  tab.click("Register")
  rows = tab.texts(css("tbody td:is(:nth-child(7), :nth-child(8))")).join(" ")
  show_vessels(tab)
  totals = "{tab.texts(css(".summary h2"))[0]}, EVE {shown_eve(tab)}"
  tab.click("Measure")
  "{rows}. {totals}"
}

const by_the_arc = "261.8 83.3 104.7 33.3. At least 2 vessels, EVE 1.17"
const by_the_widest_gap = "183.3 58.3 104.7 33.3. At least 1 vessel, EVE 0.92"

fn open_with_handles(start: Spot, middle: Spot, end: Spot) -> BrowserTab {
  var tray = horseshoe_tray()
  tray.update(Fragment { ..tray.fragments[0], handles: Handles { start, middle, end } })
  open_on(tray)
}

test "a 300 degree fragment with three points is as long as its arc says, either way round" {
  (start, end) = each((0, 2), (2, 0))
  tab = open_with_handles(horseshoe[start], horseshoe[1], horseshoe[end])
  expect tab.texts(css(".figure")) == ["99.0–100.9 mm", "83.3%"] and results(tab) == by_the_arc
  tab.reload()
  expect tab.texts(css(".figure")) == ["99.0–100.9 mm", "83.3%"] and results(tab) == by_the_arc
}

test "the best fit loses the widest gap, and Undo brings back the arc's" {
  tab = open_on(horseshoe_tray())
  tab.click("Use the best fit")
  expect tab.texts(css(".figure")) == ["99.0–100.9 mm", "58.3%"]
  expect results(tab) == by_the_widest_gap
  tab.click("Undo")
  expect results(tab) == by_the_arc
}

test "an arc that misses a point has no say in what's lost" {
  tab = open_with_handles(horseshoe[0], Spot { x: 0.0, y: 55.0 }, horseshoe[2])
  expect tab.texts(css(".figure")) == ["99.0–100.9 mm", "58.3%"]
  expect results(tab) == by_the_widest_gap
  tab.type("Measuring error in mm", "5")
  tab.press("enter")
  expect tab.has_text(css(".survival .note"), "261.8 mm of rim")
}

test "an arc that covers only some of the points doesn't shorten the fragment" {
  var tray = Tray()
  points = List.filled_by(11, at => Point.toward(F64(at * 30 - 60).to_radians()) * 50.0)
  _ = tray.add("A", "Haji", spots: points.filter_map(point => Spot.near(point)))
  half = spots([(50.0, 0.0), (0.0, 50.0), (-50.0, 0.0)])
  handles = each(none, some(Handles { start: half[0], middle: half[1], end: half[2] }))
  tray.update(Fragment { ..tray.fragments[0], handles })
  expect results(open_on(tray)) == "261.8 83.3. At least 1 vessel, EVE 0.83"
}

fn outline(tab: BrowserTab, drawing: Str) -> List<Point> {
  numbers(tab, "{drawing} .sherd", "d").chunks(2).list().map(xy => Point { x: xy[0], y: xy[1] })
}

// The outline starts at a break, which is 25 mm left of the middle and 93.3 mm below the top.
test "every drawing has the clay over the top of the circle, and the gap at the bottom" {
  tab = open_on(horseshoe_tray())
  drawing = each("#sheet", "#slot-1", ".survival", ".belonging", ".shelf li:first-child")
  if drawing.starts_with(".shelf") { tab.click("Vessels 2") }
  drawn = outline(tab, drawing)
  (xs, ys) = (drawn.map(point => point.x).sorted(), drawn.map(point => point.y).sorted())
  mm = (xs[xs.size - 1] - xs[0]) / 100.0
  expect ((drawn[0].x - xs[0]) / mm).is_near(25.0, 0.1)
  expect ((drawn[0].y - ys[0]) / mm).is_near(93.3, 0.1)
  expect ((ys[ys.size - 1] - ys[0]) / mm).is_near(93.3, 0.1)
}

test "the sheet is framed round the clay that's drawn" {
  drawn = outline(open_on(horseshoe_tray()), "#sheet")
  (xs, ys) = (drawn.map(point => point.x).sorted(), drawn.map(point => point.y).sorted())
  expect (xs[0] + xs[xs.size - 1]).is_near(720.0, 0.5)
  expect (ys[0] + ys[ys.size - 1]).is_near(450.0, 0.5)
}

test "an undetermined fragment is drawn as its arc says too, even round a circle of nearly 3 m" {
  var tray = Tray().with_error(5.0)
  _ = tray.add("A", "Haji", spots: spots([(-40.0, 10.0), (0.0, 15.0), (10.0, 15.0), (40.0, 20.0)]))
  at = spots([(30.0, 20.0), (-40.0, 10.0), (0.0, 15.0)])
  tray.update(Fragment {
    ..tray.fragments[0],
    handles: Handles { start: at[0], middle: at[1], end: at[2] },
  })

  tab = open_on(tray)
  drawn = outline(tab, "#sheet")
  expect tab.texts(css(".figure")) == ["Undetermined"]
  expect drawn.size > 180 and drawn.all(point => 0.0 < point.x < 720.0 and 0.0 < point.y < 450.0)
}
