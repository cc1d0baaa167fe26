import test_tabs { BrowserTab, css }
import ../helpers { bowl, lettered, marked, open_mixed_tray, open_on, open_tray, spots }

with test_tabs

fn percent(tab: BrowserTab, target: Str, property: Str) -> F64 {
  style = tab.attribute(target, "style") else ""
  (style.cut_text("{property}: ").1 else "").cut('%').0.to_float()
    else panic("there's no such style")
}

test "each ware lists its vessels, and each vessel its fragments' shares" {
  tab = open_mixed_tray()
  tab.click("Vessels 4")
  expect tab.texts(css(".ware h3")) == ["Haji 2 vessels", "Sue 2 vessels"]
  expect tab.texts(css(".ware li")) == ["H3 33.3%", "H1 25.2%", "H2 12.7%", "S1 55.5%", "S2 52.7%"]
  tab.click("H2")
  expect tab.value("Label") == "H2"
}

// Five bowls are 322.0 mm of rim, which takes 102.5 mm, though each of them allows 91.9. The
// shares are at 103 mm, which is 323.5 round.
test "a crowded vessel's range starts where its fragments first fit round it" {
  tab = open_tray(List.filled_by(5, at => ("{at}", "Haji", bowl)))
  tab.click("Vessels 1")
  expect tab.texts(css(".vessel p")) == ["Vessel 1 102.5–110.0 mm 99.5% of its rim"]
  expect tab.texts(css(".vessel li small")) == List.filled(5, "19.9%")
  expect percent(tab, css("li:first-child .shared"), "left")
    > percent(tab, css("li:first-child .recorded"), "left")
}

// The second's band is from 900 / 10 + 9 to 900 / 8 + 9, and the first's is from 91.9 to 110.
test "the bars are drawn at their diameters, and the vessel's is where they overlap" {
  tab = open_tray([
    ("A", "Haji", spots([(-30.0, 0.0), (0.0, 10.0), (30.0, 0.0)])),
    ("B", "Haji", spots([(-30.0, 0.0), (0.0, 9.0), (30.0, 0.0)])),
  ])

  tab.click("Vessels 1")
  expect tab.texts(css(".vessel small"))[0] == "99.0–110.0 mm"

  // The lengths are 64.4 and 63.5, and they weigh the readings 100 and 109 to 104.4, or 104 mm.
  expect tab.texts(css(".ware li")) == ["A 19.7%", "B 19.4%"]
  at_100 = percent(tab, css(".axis span", text: "100"), "left")
  per_log = (percent(tab, css(".axis span", text: "120"), "left") - at_100) / (1.2).ln()
  (bar, low, high) = each(
    ("li:first-child .allowed", 91.9, 110.0),
    ("li:last-child .allowed", 99.0, 121.5),
    ("li:last-child .shared", 99.0, 110.0),
  )

  expect percent(tab, css(bar), "left").is_near(at_100 + (low / 100.0).ln() * per_log, 0.01)
  expect percent(tab, css(bar), "width").is_near((high / low).ln() * per_log, 0.01)
  expect percent(tab, css("li:first-child .recorded"), "left").is_near(at_100, 0.01)
}

fn captioned(tab: BrowserTab) -> List<Text> { tab.texts(css(".vessel figcaption, .vessel button")) }

test "a vessel tells the fragments that she put together from those that were guessed" {
  tab = open_on(marked(lettered("ABCUW"), [(:same, "AU"), (:same, "UC"), (:same, "BW")]))
  tab.click("Vessels 2")
  expect captioned(tab)
    == ["You put these together", "A", "C", "Only guessed by the page", "B", "W"]
}

test "two of her sets in one vessel aren't shown as one" {
  tab = open_on(marked(lettered("ABCD"), [(:same, "AC"), (:same, "BD")]))
  tab.click("Vessels 1")
  second = "You put these together, and the page only guessed that they go with those above"
  expect captioned(tab) == ["You put these together", "A", "C", second, "B", "D"]
}

test "each ware's key takes its color from where its bars do" {
  tab = open_mixed_tray()
  tab.click("Vessels 4")
  expect tab.count(css(".legend")) == 2
  for clay in ["haji", "sue"] { expect tab.count(css(".clay-{clay} .key.allowed")) == 1 }
}
