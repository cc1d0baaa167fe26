import json
import random
import test_tabs { css, open_blank_tab, open_tab }
import ./geometry/point { Point }
import ./helpers { add_alike, open_tray, quarter, show_vessels, shown_eve }
import ./rules/fragment { Spot }
import ./rules/marks { Mark }
import ./rules/names { Name }
import ./rules/refusal { most_fragments, most_marks, most_points }
import ./rules/tray { Tray }

with test_tabs

test "a first visit opens on the example tray, with its first fragment chosen" {
  tab = open_tab("/")
  expect tab.is_visible("18 fragments")
  expect tab.texts(css(".tray [aria-current=true] strong")) == ["SK12-01"]
  expect tab.count(css(".tray .undetermined")) == 2
  tab.click("Open SK12-06")
  expect tab.texts(css(".tray [aria-current=true]")) == ["SK12-06 Haji Undetermined"]
}

test "README.md's example runs as it's shown" {
  tab = open_tab("/")
  tab.click("Start your own")
  for (button, points, band) in [
    ("Add the first fragment", "-35.5, 35.5\n0, 50.2\n35.5, 35.5", "95.0–106.6 mm"),
    ("New fragment", "-36.49, 36.49\n0, 51.6\n36.49, 36.49", "97.8–109.4 mm"),
    ("New fragment", "-42.64, 42.64\n0, 60.3\n42.64, 42.64", "115.1–126.7 mm"),
  ] {
    tab.click(button)
    tab.paste("Type or paste points", points)
    tab.click("Add points")
    expect tab.texts(css(".figure")) == [Text(band), "25.0%"]
  }

  show_vessels(tab)
  expect tab.is_visible("At least 2 vessels") and shown_eve(tab) == "0.75"
  expect tab.texts(css(".shelf small")) == ["102 mm · 49.9%", "121 mm · 24.9%"]
  tab.click("All Haji")
  tab.click("Different vessels")
  expect tab.is_visible("At least 3 vessels")
}

// Rims of many sizes, whose points are each a little off.
fn full_tray() -> List<(Name, Name, List<Spot>)> {
  var chance = random.new(1)
  List.filled_by(most_fragments, at => {
    (radius, sweep) = (50.0 + chance.float() * 150.0, 0.3 + chance.float() * 1.5)
    count = if at == 0 { most_points } else { 15 }
    points = List.filled_by(count, step => {
      Point.toward(sweep * F64(step) / F64(count)) * (radius + chance.float() * 0.6)
    })

    ("F{at}", "Ware {at % 3}", points.filter_map(point => Spot.near(point)))
  })
}

test "the page works with a full tray, and the most points that a fragment can have" {
  set_time_limit(120s)
  tab = open_tray(full_tray())
  expect tab.is_visible("500 fragments") and tab.count(css(".point")) == 200
  tab.click("Open F1")
  tab.type("Measuring error", "0.6")
  tab.click("Open F0")
  tab.press_in("Middle handle", "up")
  tab.press("up")
  expect tab.texts(css(".misses p"))[0].starts_with("Your arc")
}

test "the page works with a full tray, and the most marks that it can have" {
  set_time_limit(120s)
  var tray = Tray()
  ids = add_alike(edit tray, most_fragments, quarter())
  pairs = List.filled_by(most_marks - 1, at => Mark {
    kind: :different,
    ids: [ids[at % 490], ids[490 + at % 10]],
  })

  tab = open_blank_tab()
  tab.store(
    :local,
    "tray",
    json.encode(tray).replace(`"next_id"`, `"marks":` + json.encode(pairs) + `,"next_id"`),
  )
  tab.visit("/")
  show_vessels(tab)
  for _ in 0..2 {
    tab.click("All Haji")
    tab.click("Different vessels")
    expect tab.texts(css(".summary h2")) == ["At least 500 vessels"]
  }

  expect tab.is_visible("A tray holds 1000 marks at most.")
}

test "every screen fits a phone" {
  tab = open_tab("/")
  tab.resize(375, 700)
  expect not tab.overflows_horizontally(css(".listing div"))
  for name in ["Measure", "Vessels 6", "Register"] {
    tab.click(name)
    expect not tab.overflows_horizontally(css("html"))
  }
}

test "nothing that's done at random breaks the page" {
  set_time_limit(120s)
  open_tab("/").run_random_steps(60)
}

// The pictures' tooltips can't take the focus, but they repeat a label or a band from the tray's
// list.
test "nothing is said only in a tooltip that the keyboard can't reach" {
  tab = open_tab("/")
  listed = tab.texts(css(".tray strong, .tray .name + small"))
  unfocusable = `[data-tip]:not(button, a[href], input, [tabindex="0"])`
  unlisted = unfocusable + listed.map(text => ":not([data-tip=\"{text}\"])").join("")
  expect tab.count(css(unfocusable)) > 0
  for name in ["Measure", "Vessels 6", "Register"] {
    tab.click(name)
    expect tab.texts(css(unlisted)) == []
  }
}
