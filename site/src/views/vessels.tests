import test_tabs { BrowserTab, css, open_tab }
import ../helpers {
  bowl, lettered, marked, open_mixed_tray, open_on, open_tray, rim, shown_eve, spots,
}
import ../rules/fragment { Spot }
import ../rules/lengths { Percent }

with test_tabs

// Each share is its fragments' degrees over 360, rounded down. The EVE is from the fragments' own:
// 25.2 + 55.5 + 12.7 + 33.3 + 52.7 = 179.4%.
test "the count, the shares and the diameters are the ones that the tray was made from" {
  tab = open_mixed_tray()
  tab.click("Vessels 4")
  expect tab.texts(css(".summary h2")) == ["At least 4 vessels"]
  expect tab.texts(css(".summary dd")) == ["5", "1", "1.79"]
  expect tab.texts(css(".shelf li")) == [
    "1. Haji 100 mm · 33.3%",
    "2. Haji 200 mm · 38.0%",
    "3. Sue 200 mm · 55.5%",
    "4. Sue 200 mm · 52.7%",
  ]

  expect tab.count(css(".shelf li:nth-child(2) .sherd")) == 2
  expect tab.attribute(css(".shelf li:first-child svg"), "style") == "width: 6rem;"
  tab.click(css(".left-out button", text: "Y1"))
  expect tab.value("Label") == "Y1"
}

test "a fragment names the others in its vessel, and changing its ware takes it out" {
  tab = open_mixed_tray()
  expect tab.texts(css(".belonging"))
    == ["Vessel 2 It's grouped with H2, making 38.0% of a rim of 200 mm."]
  expect tab.attribute(css(".belonging .faded"), "data-tip") == "H2"
  tab.type("Ware", "Gaki")
  tab.press("enter")
  expect tab.is_visible("Vessels 5")
  expect tab.texts(css(".belonging .note"))
    == ["It's the only fragment, making 25.2% of a rim of 200 mm."]
}

test "a larger error can bring two vessels together" {
  tab = open_tray([("A", "Haji", rim(200.0, 90.0)), ("B", "Haji", rim(216.0, 90.0))])
  tab.click("Vessels 2")
  tab.type("Measuring error", "1")
  expect tab.texts(css(".summary h2")) == ["At least 1 vessel"]
}

test "a fragment keeps its length on a wider rim, so two of just over half can be one vessel" {
  tab = open_tray([("A", "Haji", rim(100.0, 187.0)), ("B", "Haji", rim(100.0, 187.0))])
  tab.click("Vessels 2")
  tab.type("Measuring error", "2")
  expect tab.texts(css(".shelf li")) == ["1. Haji 104 mm · 99.9%"]
}

test "the example is six pots, since its Sue cups are too much for one rim" {
  tab = open_tab("/")
  tab.click("Vessels 6")
  expect tab.texts(css(".shelf strong"))
    == ["1. Haji", "2. Haji", "3. Sue", "4. Sue", "5. Sue", "6. Yayoi"]
}

// No rim holds three of these, so it takes 20, but their shares only show that it takes 15.
test "a search that's cut short says so" {
  tab = open_tray(List.filled_by(40, at => ("{at}", "Haji", rim(200.0, 130.0))))
  tab.click("Vessels 15–20")
  expect tab.has_text(
    css(".cut-short"),
    "The best one found has 20 vessels, and none can have under 15.",
  )
}

test "an empty tray has nothing to count" {
  tab = open_tray([])
  tab.click("Vessels 0")
  expect tab.is_visible("No vessels to count yet")
  expect tab.texts(css(".summary dd")) == ["0", "0", "0.00"] and eve_sentences(tab) == []
}

fn eve_sentences(tab: BrowserTab) -> List<Text> { tab.texts(css(".summary .above-count")) }

// This is 50.0% of a rim of 200 mm.
fn half() -> List<Spot> { spots([(-100.0, 0.0), (0.0, 100.0), (100.0, 0.0)]) }

// Each chip is 7.9% of a rim of under 100 mm, but its band lets it go with fragments of 200 mm.
fn open_with_chips(large: [List<Spot>], chips: Int) -> BrowserTab {
  chip = spots([(-12.0, 0.0), (0.0, 1.5), (12.0, 0.0)])
  open_tray(List.filled_by(large.size + chips, at => ("F{at}", "Sue", large.get(at) else chip)))
}

test "the EVE takes each fragment at its recorded diameter, whichever vessel it's in" {
  tab = open_with_chips([half()], 5)
  tab.click("Vessels 1")
  expect tab.texts(css(".shelf li")) == ["1. Sue 199 mm · 69.6%"]
  expect shown_eve(tab) == "0.90" and eve_sentences(tab) == []

  tab.click("Measure")
  tab.type("Ware", "Haji")
  tab.press("enter")
  tab.click("Vessels 2")
  expect shown_eve(tab) == "0.90" and eve_sentences(tab) == []
}

test "an EVE that's above the count is explained" {
  tab = open_with_chips([half()], 10)
  tab.click("Vessels 1")
  expect shown_eve(tab) == "1.29"
  expect eve_sentences(tab) == [
    "The EVE is above the count because the count lets a fragment take any diameter in its band,"
      + " and the EVE takes its recorded one.",
  ]
}

// The chips come to 79.0%, and the large fragment is 21.4% or 21.5%.
test "it's the rounded EVE that has to be above the count" {
  (degrees, eve, sentences) = each((77.2, "1.00", 0), (77.6, "1.01", 1))
  tab = open_with_chips([rim(200.0, degrees)], 10)
  tab.click("Vessels 1")
  expect shown_eve(tab) == eve and eve_sentences(tab).size == sentences
}

// The large fragments are 36.1% each, and 1444.0% in all.
test "where the count is a range, the EVE is compared with its lower end" {
  (chips, eve, sentences) = each((7, "14.99", 0), (8, "15.07", 1))
  tab = open_with_chips(List.filled(40, rim(200.0, 130.0)), chips)
  tab.click("Vessels 15–20")
  expect shown_eve(tab) == eve and eve_sentences(tab).size == sentences
  expect eve_sentences(tab)
    .all(text => text.starts_with("The EVE is above the count's lower end because"))
}

// C is 20.5%, and then 19.8%.
test "the EVE rounds a half up, leaves out what's undetermined, and follows an arc that's moved" {
  tab = open_tray([("C", "Sue", bowl), ("S", "Sue", spots([(0.0, 0.0), (10.0, 0.0), (20.0, 0.0)]))])
  tab.click("Vessels 1")
  expect tab.texts(css(".summary dd")) == ["1", "1", "0.21"]

  tab.click("Measure")
  for _ in 0..4 { tab.press_in("Middle handle", "down") }
  expect tab.texts(css(".recorded")) == ["103.4 mm"] and tab.is_visible("19.8%")
  tab.click("Vessels 1")
  expect shown_eve(tab) == "0.20"
}

test "the example's EVE is what its register's shares add up to" {
  tab = open_tab("/")
  tab.click("Register")
  shares = tab.texts(css("tbody td:nth-child(8)")).filter_map(cell => Percent.read(cell))
  expect shares.size == 16 and shares.sum(share => share.units) == 3203
  tab.click("Vessels 6")
  expect shown_eve(tab) == "3.20"
}

test "what the EVE is can be read without a mouse" {
  tab = open_mixed_tray()
  tab.press_in("Measure", "right")
  tab.press("enter")
  expect shown_eve(tab) == "1.79"
  expect tab.is_visible(
    "The EVE, or estimated vessel equivalents, is the Register's shares added up."
  )
}

test "the count says how many marks are set aside, if any" {
  tab = open_on(marked(lettered("ABW"), [(:same, "AW"), (:same, "AB"), (:same, "BW")]))
  tab.click("Vessels 2")
  expect tab.texts(css(".summary .set-aside"))
    == ["2 marks are set aside, as the measurements disagree."]
  tab.click("Remove mark 3")
  expect tab.texts(css(".summary .set-aside"))
    == ["1 mark is set aside, as the measurements disagree."]
  tab.type("Measuring error", "1")
  expect tab.is_visible("Vessels 1") and tab.count(css(".summary .set-aside")) == 0
}
