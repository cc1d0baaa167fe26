import test_tabs { BrowserTab, css, open_tab }
import ../helpers { bowl, open_mixed_tray, open_tray, rim, spots }
import ../rules/fragment { Name, Spot }
import ../rules/lengths { Percent }

with test_tabs

// Each share is its fragments' degrees over 360, rounded down. The EVE is from the fragments' own:
// 25.2 + 55.5 + 12.7 + 33.3 + 52.7 = 179.4%.
test "the count, the shares and the diameters are the ones that the tray was made from" {
  tab = open_mixed_tray()
  tab.click("Vessels 4")
  expect tab.texts(css(".summary h2")) == ["At least 4 vessels"]
  expect tab.texts(css(".summary dd")) == ["5", "1", "1.79"]
  expect tab.texts(css(".shelf li")) == [
    "1. Haji 100.0 mm · 33.3%",
    "2. Haji 200.0 mm · 38.0%",
    "3. Sue 200.0 mm · 55.5%",
    "4. Sue 200.0 mm · 52.7%",
  ]

  expect tab.count(css(".shelf li:nth-child(2) .sherd")) == 2
  expect tab.attribute(css(".shelf li:first-child svg"), "style") == "width: 6rem;"
  tab.click(css(".left-out button", text: "Y1"))
  expect tab.value("Label") == "Y1"
}

test "a fragment names the others in its vessel, and changing its ware takes it out" {
  tab = open_mixed_tray()
  expect tab.texts(css(".belonging"))
    == ["Vessel 2 It's grouped with H2, making 38.0% of a rim of 200.0 mm."]
  expect tab.attribute(css(".belonging .faded"), "data-tip") == "H2"
  tab.type("Ware", "Gaki")
  tab.press("enter")
  expect tab.is_visible("Vessels 5")
  expect tab.texts(css(".belonging .note"))
    == ["It's the only fragment, making 25.2% of a rim of 200.0 mm."]
}

test "a larger error can bring two vessels together" {
  tab = open_tray([("A", "Haji", rim(200.0, 90.0)), ("B", "Haji", rim(216.0, 90.0))])
  tab.click("Vessels 2")
  tab.type("Measuring error", "1")
  expect tab.texts(css(".summary h2")) == ["At least 1 vessel"]
}

test "the example is six pots, since its Sue cups are too much for one rim" {
  tab = open_tab("/")
  tab.click("Vessels 6")
  expect tab.texts(css(".shelf strong"))
    == ["1. Haji", "2. Haji", "3. Sue", "4. Sue", "5. Sue", "6. Yayoi"]
}

// No rim holds three of these, so it takes 20, but their shares only show that it takes 15.
test "a search that's cut short says so" {
  tab = open_tray(List.filled_by(40, at => ("{at}", "Haji", rim(200.0, 130.0))))
  tab.click("Vessels 15–20")
  expect tab.has_text(
    css(".cut-short"),
    "The best one found has 20 vessels, and none can have under 15.",
  )
}

test "an empty tray has nothing to count" {
  tab = open_tray([])
  tab.click("Vessels 0")
  expect tab.is_visible("No vessels to count yet")
  expect tab.texts(css(".summary dd")) == ["0", "0", "0.00"]
}

fn shown_eve(tab: BrowserTab) -> Text { tab.texts(css(".summary dd"))[2] }

// A is 50.0% of a rim of 200 mm. Each B is 7.9% of one that's about half as wide, but its band lets
// it go with A.
fn open_half_and_chips(chips: Int) -> BrowserTab {
  half: (Name, Name, List<Spot>) = ("A", "Sue", spots([(-100.0, 0.0), (0.0, 100.0), (100.0, 0.0)]))
  chip = spots([(-12.0, 0.0), (0.0, 1.5), (12.0, 0.0)])
  open_tray([half] + List.filled_by(chips, at => ("B{at + 1}", "Sue", chip)))
}

test "the EVE takes each fragment at its recorded diameter, whichever vessel it's in" {
  tab = open_half_and_chips(5)
  tab.click("Vessels 1")
  expect tab.texts(css(".shelf li")) == ["1. Sue 199.0 mm · 69.6%"]
  expect shown_eve(tab) == "0.90"

  tab.click("Measure")
  tab.type("Ware", "Haji")
  tab.press("enter")
  tab.click("Vessels 2")
  expect shown_eve(tab) == "0.90"
}

test "the EVE can be above the count" {
  tab = open_half_and_chips(10)
  tab.click("Vessels 1")
  expect shown_eve(tab) == "1.29"
}

// C is 20.5%, and then 19.8%.
test "the EVE rounds a half up, leaves out what's undetermined, and follows an arc that's moved" {
  tab = open_tray([("C", "Sue", bowl), ("S", "Sue", spots([(0.0, 0.0), (10.0, 0.0), (20.0, 0.0)]))])
  tab.click("Vessels 1")
  expect tab.texts(css(".summary dd")) == ["1", "1", "0.21"]

  tab.click("Measure")
  for _ in 0..4 { tab.press_in("Middle handle", "down") }
  expect tab.texts(css(".recorded")) == ["103.4 mm"] and tab.is_visible("19.8%")
  tab.click("Vessels 1")
  expect shown_eve(tab) == "0.20"
}

test "the example's EVE is what its register's shares add up to" {
  tab = open_tab("/")
  tab.click("Register")
  shares = tab.texts(css("tbody td:nth-child(8)")).filter_map(cell => Percent.read(cell))
  expect shares.size == 16 and shares.sum(share => share.units) == 3203
  tab.click("Vessels 6")
  expect shown_eve(tab) == "3.20"
}
