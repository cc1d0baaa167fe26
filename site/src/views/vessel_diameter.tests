// A vessel's diameter and its share, wherever the page shows them.
import test_tabs { BrowserTab, css }
import ../helpers { lettered, numbers, open_on, open_tray, rim, show_vessels, shown_eve, spots }

with test_tabs

fn belonging(tab: BrowserTab) -> Text { tab.texts(css(".belonging .note"))[0] }

fn shelf(tab: BrowserTab) -> List<Text> { tab.texts(css(".shelf small")) }

fn chart(tab: BrowserTab) -> List<Text> { tab.texts(css(".vessel p, .vessel li")) }

test "a vessel is in whole millimeters, and its fragment keeps its own diameter and share" {
  tab = open_on(lettered("P"))
  expect belonging(tab) == "It's the only fragment, making 25.1% of a rim of 100 mm."
  expect tab.texts(css(".recorded")) == ["100.4 mm"]
  expect tab.texts(css(".figure")) == ["95.0–106.6 mm", "25.0%"]
  show_vessels(tab)
  expect shelf(tab) == ["100 mm · 25.1%"]
  expect chart(tab) == ["Vessel 1 95.0–106.6 mm 25.1% of its rim", "P 25.1%"]
  tab.click("Register")
  expect tab.texts(css("tbody tr")) == ["P Haji Measured 95.0 106.6 100.4 78.9 25.0 1"]
}

test "a half goes up" {
  tab = open_on(lettered("Q"))
  expect tab.texts(css(".recorded")) == ["100.5 mm"]
  show_vessels(tab)
  expect shelf(tab) == ["101 mm · 24.8%"]
}

test "the shares in the band chart are at the whole diameter, and its range stays in tenths" {
  tab = open_on(lettered("PR"))
  expect belonging(tab) == "It's grouped with R, making 49.9% of a rim of 102 mm."
  show_vessels(tab)
  expect shelf(tab) == ["102 mm · 49.9%"] and shown_eve(tab) == "0.50"
  expect chart(tab) == ["Vessel 1 97.8–106.6 mm 49.9% of its rim", "P 24.6%", "R 25.3%"]
}

test "vessels that a mark parts have their own diameters, until it's undone" {
  tab = open_on(lettered("PR"))
  show_vessels(tab)
  tab.click("All Haji")
  tab.click("Different vessels")
  expect shelf(tab) == ["100 mm · 25.1%", "103 mm · 25.0%"]
  tab.click("Undo")
  expect shelf(tab) == ["102 mm · 49.9%"]
}

// The file is from the last version that gave vessels in tenths.
test "the count, the EVE and the downloaded Register are as they were" {
  tab = open_on(lettered("PRWU"))
  tab.click("Vessels 2")
  expect shelf(tab) == ["102 mm · 49.9%", "121 mm · 24.9%"] and shown_eve(tab) == "0.75"
  tab.click("Register")
  tab.click("Download as CSV")
  expect tab.downloads()[0].body.utf8()
    == "\u{feff}label,ware,finding,error_mm,narrowest_mm,widest_mm,recorded_mm,rim_length_mm,"
      + "share_percent,vessel,marks\r\n"
      + "P,Haji,Measured,0.50,95.0,106.6,100.4,78.9,25.0,1,\r\n"
      + "R,Haji,Measured,0.50,97.8,109.4,103.2,81.1,25.0,1,\r\n"
      + "W,Haji,Measured,0.50,115.1,126.7,120.6,94.7,25.0,2,\r\n"
      + "U,Haji,Undetermined: too straight,0.50,,,,,,,\r\n"
}

// A ring's radius is 48, and P's outline starts at a break, half of its 78.9 mm from the top.
test "a vessel's pictures are at its whole diameter, and a fragment's is at its recorded one" {
  tab = open_on(lettered("PW"))
  (picture, diameter) =
    each((".survival", 100.4), (".belonging", 100.0), (".shelf li:first-child", 100.0))
  if picture.starts_with(".shelf") { show_vessels(tab) }
  across = numbers(tab, "{picture} .sherd", "d")[0]
  expect across.is_near(50.0 - 48.0 * (78.9 / diameter).sin(), 0.05)
}

test "the vessels are drawn to scale at their whole diameters" {
  tab = open_on(lettered("PW"))
  show_vessels(tab)
  style = tab.attribute(css(".shelf li:first-child svg"), "style") else ""
  rems =
    style.strip_prefix("width: ")?.strip_suffix("rem;")?.to_float() else panic("it has a width")
  expect rems.is_near(12.0 * 100.0 / 121.0, 0.001)
}

// They come to 324.6 mm, and a rim of 103 mm is only 323.5 round.
test "a vessel isn't rounded down to a rim that its fragments wouldn't fit round" {
  tab = open_tray([("A", "Haji", rim(100.0, 186.0)), ("B", "Haji", rim(100.0, 186.0))])
  tab.type("Measuring error", "2")
  expect belonging(tab) == "It's grouped with B, making 99.3% of a rim of 104 mm."
  show_vessels(tab)
  expect shelf(tab) == ["104 mm · 99.3%"]
  expect chart(tab) == ["Vessel 1 103.4–104.0 mm 99.3% of its rim", "A 49.6%", "B 49.6%"]
}

test "a vessel whose range has no whole millimeter keeps its tenths" {
  tab = open_tray([
    ("A", "Haji", spots([(49.54, 0.0), (0.0, 50.53), (-49.54, 0.0), (0.0, -50.53)])),
  ])

  expect belonging(tab) == "It's the only fragment, making 75.0% of a rim of 100.1 mm."
  show_vessels(tab)
  expect shelf(tab) == ["100.1 mm · 75.0%"]
  expect chart(tab) == ["Vessel 1 100.1 mm 75.0% of its rim", "A 75.0%"]
}
