import test_tabs { css }
import ../helpers { numbers, open_bowl, open_tray, spots }

with test_tabs

// The length is 100 asin(0.6), and each share is that over π times a diameter.
test "the band and the share are the ones worked out by hand" {
  tab = open_bowl()
  expect tab.texts(css(".figure")) == ["91.9–110.0 mm", "20.5%"]
  expect tab.texts(css(".recorded")) == ["100.0 mm"]
  expect tab.texts(css(".survival .note"))
    == ["64.4 mm of rim, or 2.5/12. Across the band it's 18.6–22.3%."]
  expect tab.texts(css(".misses p"))
    == ["The best fit is 100.0 mm across, and within error of all 3 points."]
}

test "the gauge's bar and needle line up with its scale" {
  tab = open_bowl()
  ticks =
    ["100", "110"].map(mm => tab.attribute(css(".gauge text", text: mm), "x")?.to_float() else 0.0)
  (left, width) = (numbers(tab, ".allowed", "x")[0], numbers(tab, ".allowed", "width")[0])
  expect numbers(tab, ".needle", "d")[0].is_near(ticks[0], 0.01)
  expect (left + width).is_near(ticks[1], 0.01)
  expect (width / (ticks[1] - ticks[0])).is_near(1.81, 0.001)
}

test "a straight fragment is undetermined, and has no share" {
  tab = open_tray([("A1", "Haji", spots([(-30.0, 0.0), (0.0, 0.5), (30.0, 0.0)]))])
  expect tab.texts(css(".figure")) == ["Undetermined"]

  // The narrowest is 900 / 1.5 + 0.5.
  expect tab.has_text(css(".diameter"), "All that can be said is that it's over 600 mm.")
  expect not tab.has_text(css(".misses p"), "mm across")

  // The shading runs from the narrowest circle out to a straight line.
  expect tab.attribute(css(".narrowest"), "d")?.contains(" A ") == true
  expect tab.attribute(css(".widest"), "d")?.contains(" A ") == false
}

test "a stray point is reported, with the error that it would take" {
  tab = open_tray([("A1", "Haji", spots([(50.0, 0.0), (0.0, 52.0), (-50.0, 0.0), (0.0, -52.0)]))])
  expect tab.texts(css(".figure")) == ["Undetermined"]
  expect tab.has_text(css(".diameter"), "or allow ±1.01 mm.")
  expect tab.has_text(css(".misses p"), "misses 4 of 4 points.")
}

test "a point that's far astray isn't met with an error that the page won't take" {
  tab = open_tray([("A1", "Haji", spots([(50.0, 0.0), (0.0, 70.0), (-50.0, 0.0), (0.0, -70.0)]))])
  expect tab.texts(css(".diameter .note"))
    == ["No circle stays within ±0.50 mm of every point. Look for a stray point."]
}

// The circles that fit run from 101.06 - 1 to 99.08 + 1, and no tenth is between those.
test "a rim whose band is under 0.1 mm wide is measured and counted" {
  tab = open_tray([
    ("A1", "Haji", spots([(49.54, 0.0), (0.0, 50.53), (-49.54, 0.0), (0.0, -50.53)])),
  ])
  expect tab.has_text(css(".misses p"), "within error of all 4 points.")
  expect tab.texts(css(".figure")) == ["100.1 mm", "75.0%"] and tab.is_visible("Vessels 1")
  expect tab.texts(css(".diameter .note"))
    == ["At ±0.50 mm, the points fix it to within 0.1 mm of this. It's recorded as 100.1 mm."]
}

// The corridor's edge stands for 0.5 mm, and the middle point is left 0.3 mm outside the arc.
test "the strip draws each point's miss on its own side, to the corridor's scale" {
  tab = open_bowl()
  for _ in 0..3 { tab.press_in("Middle handle", "down") }
  (edge, axis) = (numbers(tab, ".corridor", "y")[0], numbers(tab, ".misses .axis", "d")[1])
  heights = [1, 2].map(at => numbers(tab, ".miss:nth-of-type({at}) circle", "cy")[0])
  expect heights[0].is_near(axis, 0.01)
  expect heights[1].is_near(axis + (edge - axis) * 0.6, 0.01)
}

// The ring is 96 across for 100 mm, so the chord's ends are 28.8 to either side of the middle.
test "the share's picture has the fragment on its rim, at its own length" {
  outline = numbers(open_bowl(), ".survival .sherd", "d")
  expect outline[0].is_near(50.0 - 28.8, 0.1) and outline[1].is_near(50.0 - 38.4, 0.1)
}
