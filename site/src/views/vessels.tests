import test_tabs { css, open_tab }
import ../helpers { open_mixed_tray, open_tray, rim }

with test_tabs

// Each share is its fragments' degrees over 360, and they come to 647 degrees.
test "the count, the shares and the diameters are the ones that the tray was made from" {
  tab = open_mixed_tray()
  tab.click("Vessels 4")
  expect tab.texts(css(".summary h2")) == ["At least 4 vessels"]
  expect tab.texts(css(".summary dd")) == ["5", "1", "1.80"]
  expect tab.texts(css(".shelf li")) == [
    "1. Haji 100.0 mm · 33.3%",
    "2. Haji 200.0 mm · 38.0%",
    "3. Sue 200.0 mm · 55.5%",
    "4. Sue 200.0 mm · 52.7%",
  ]

  expect tab.count(css(".shelf li:nth-child(2) .sherd")) == 2
  expect tab.attribute(css(".shelf li:first-child svg"), "style") == "width: 6rem;"
  tab.click(css(".left-out button", text: "Y1"))
  expect tab.value("Label") == "Y1"
}

test "a fragment names the others in its vessel, and changing its ware takes it out" {
  tab = open_mixed_tray()
  expect tab.texts(css(".belonging"))
    == ["Vessel 2 It's grouped with H2, making 38.0% of a rim of 200.0 mm."]
  expect tab.attribute(css(".belonging .faded"), "data-tip") == "H2"
  tab.type("Ware", "Gaki")
  tab.press("enter")
  expect tab.is_visible("Vessels 5")
  expect tab.texts(css(".belonging .note"))
    == ["It's the only fragment, making 25.2% of a rim of 200.0 mm."]
}

test "a larger error can bring two vessels together" {
  tab = open_tray([("A", "Haji", rim(200.0, 90.0)), ("B", "Haji", rim(216.0, 90.0))])
  tab.click("Vessels 2")
  tab.type("Measuring error", "1")
  expect tab.texts(css(".summary h2")) == ["At least 1 vessel"]
}

test "the example is six pots, since its Sue cups are too much for one rim" {
  tab = open_tab("/")
  tab.click("Vessels 6")
  expect tab.texts(css(".shelf strong"))
    == ["1. Haji", "2. Haji", "3. Sue", "4. Sue", "5. Sue", "6. Yayoi"]
}

// No rim holds three of these, so it takes 20, but their shares only show that it takes 15.
test "a search that's cut short says so" {
  tab = open_tray(List.filled_by(40, at => ("{at}", "Haji", rim(200.0, 130.0))))
  tab.click("Vessels 15–20")
  expect tab.has_text(
    css(".cut-short"),
    "The best one found has 20 vessels, and none can have under 15.",
  )
}

test "an empty tray has nothing to count" {
  tab = open_tray([])
  tab.click("Vessels 0")
  expect tab.is_visible("No vessels to count yet")
  expect tab.texts(css(".summary dd")) == ["0", "0", "0.00"]
}
