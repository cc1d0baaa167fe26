import json
import test_tabs { BrowserTab, css }
import ../helpers {
  add_alike, four_marked, lettered, marked, open_on, open_tray, quarter, saved_tray, show_vessels,
  shown_eve,
}
import ../rules/tray { Tray }

with test_tabs

fn open_vessels(tray: Tray) -> BrowserTab {
  tab = open_on(tray)
  show_vessels(tab)
  tab
}

fn choose(tab: BrowserTab, letters: Str) {
  for letter in letters.chars {
    tab.type("Fragments to mark", "{letter}")
    tab.click(css("[role=option]"))
  }

  tab.press("escape")
}

fn mark(tab: BrowserTab, kind: Kind, letters: Str) {
  choose(tab, letters)
  tab.click(kind.label)
}

fn listed(tab: BrowserTab) -> List<Text> { tab.texts(css(".mark-row")) }

fn count(tab: BrowserTab) -> Text { tab.texts(css("[role=tab] .badge"))[0] }

fn vessels(tab: BrowserTab) -> List<Text> {
  List
    .filled_by(tab.count(css(".vessel")), at => {
      tab.texts(css(".vessel:nth-of-type({at + 1}) button")).sorted().join("")
    })
    .sorted()
}

test "each mark regroups the fragments, is one step to undo, and leaves the EVE alone" {
  tab = open_vessels(lettered("ABCD"))
  expect count(tab) == "1" and shown_eve(tab) == "1.00"
  for pair in ["AC", "CD", "BD"] { mark(tab, :different, pair) }
  expect count(tab) == "2" and vessels(tab) == ["AD", "BC"] and shown_eve(tab) == "1.00"
  mark(tab, :same, "AB")
  expect count(tab) == "3" and vessels(tab) == ["AB", "C", "D"] and shown_eve(tab) == "1.00"
  expect listed(tab) == [
    "1. Different vessels: A, C",
    "2. Different vessels: C, D",
    "3. Different vessels: B, D",
    "4. Same vessel: A, B",
  ]

  tab.click("Undo")
  expect count(tab) == "2" and listed(tab).size == 3
}

const too_long = "Set aside, as it would join fragments that come to over a full circle."

test "a mark that's set aside is kept, and one that goes against it is refused" {
  tab = open_vessels(lettered("ABGH"))
  expect count(tab) == "2"
  mark(tab, :same, "AB")
  expect count(tab) == "3"
  mark(tab, :same, "GH")
  expect count(tab) == "3" and listed(tab)[1] == "2. Same vessel: G, H {too_long}"
  mark(tab, :different, "GH")
  expect tab.is_visible("That would mark G and H as both the same vessel and different vessels.")
  expect listed(tab).size == 2 and tab.is_visible("Clear the 2 chosen")
  tab.click("Undo")
  expect listed(tab) == ["1. Same vessel: A, B"]
}

test "removing a mark renumbers the rest, and can put one in force" {
  tab = open_vessels(marked(lettered("ABCDE"), [(:same, "ABC"), (:same, "CDE")]))
  expect count(tab) == "2" and vessels(tab)[0].starts_with("ABC")
  tab.click("Remove mark 1")
  expect listed(tab) == ["1. Same vessel: C, D, E"]
  expect count(tab) == "2" and vessels(tab).any(labels => labels.ends_with("CDE"))
  tab.click("Undo")
  expect listed(tab) == ["1. Same vessel: A, B, C", "2. Same vessel: C, D, E {too_long}"]
}

test "a double click removes just one mark" {
  tab = open_vessels(four_marked())
  tab.double_click("Remove mark 1")
  expect saved_tray(tab).marks == four_marked().marks[1..]
}

test "an undetermined fragment can be marked, and its marks go and come back with it" {
  tab = open_vessels(lettered("ABCU"))
  for pair in ["AU", "UB"] { mark(tab, :same, pair) }
  mark(tab, :different, "UC")
  expect vessels(tab) == ["AB", "C"]
  before = saved_tray(tab)
  tab.click(css(".left-out button", text: "U"))
  tab.click("Delete this fragment")
  expect count(tab) == "1" and saved_tray(tab).marks == []
  tab.click("Undo")
  expect saved_tray(tab) == before and before.marks.size == 3
}

test "a whole ware is marked at once, and a long mark can be read in full" {
  var tray = Tray()
  add_alike(edit tray, 30, quarter())
  tab = open_vessels(tray)
  expect count(tab) == "8" and shown_eve(tab) == "7.47"
  tab.click("All Haji")
  tab.click("Different vessels")
  expect count(tab) == "30" and shown_eve(tab) == "7.47"
  expect listed(tab) == ["1. Different vessels: F1, F2, F3, F4, F5, F6, F7, F8 and 22 more"]
  tab.click("and 22 more")
  expect listed(tab)[0].ends_with("F29, F30 Show fewer")
}

test "a ware adds all its fragments to the choice, however it's spelled, and none twice" {
  tab = open_tray([
    ("A", "Sue", quarter()),
    ("B", "Haji", quarter()),
    ("C", "ＨＡＪＩ", []),
    ("D", "Sue", []),
  ])
  show_vessels(tab)
  choose(tab, "ｃ")
  expect tab.is_disabled("Same vessel") and tab.is_disabled("Different vessels")
  choose(tab, "A")
  tab.click("All Haji")
  tab.click("Different vessels")
  expect listed(tab) == ["1. Different vessels: C, A, B"] and tab.is_disabled("Same vessel")
}

fn tab_to(tab: BrowserTab, target: Str) {
  for _ in 0..12 {
    if tab.is_focused(target) { return }
    tab.press("tab")
  }

  expect tab.is_focused(target)
}

test "a mark is made and removed by the keyboard alone" {
  tab = open_vessels(lettered("ABC"))
  tab_to(tab, "Fragments to mark")
  for key in ["c", "down", "enter", "a", "down", "enter"] { tab.press(key) }
  tab_to(tab, "Different vessels")
  tab.press("enter")
  expect listed(tab) == ["1. Different vessels: C, A"]
  tab.press("tab")
  expect tab.is_focused("Fragments to mark")
  tab_to(tab, "Remove mark 1")
  tab.press("enter")
  expect listed(tab) == []
  tab.press("ctrl+z")
  expect listed(tab).size == 1
}

test "a choice doesn't pass to the fragments of another tray" {
  tab = open_vessels(lettered("ABC"))
  choose(tab, "AB")
  tab.store(:local, "tray", json.encode(lettered("ADE")))
  expect tab.is_visible("Clear the 1 chosen") and tab.is_disabled("Same vessel")
}

test "a tab that hasn't heard of another's marks keeps them, and doesn't remove the wrong one" {
  tab = open_vessels(marked(lettered("ABCD"), [(:same, "AB")]))
  tab.store(:local, "tray", json.encode(four_marked()), is_heard: false)
  is_adding = each(true, false)
  if is_adding { mark(tab, :different, "AD") } else { tab.click("Remove mark 1") }
  expect saved_tray(tab).marks[..4] == four_marked().marks
  expect listed(tab).size == 4 + Int(is_adding)
}

test "marking works by touch and fits a phone, however long the names" {
  var tray = lettered("A")
  _ = tray.add("W".repeat(120), "W".repeat(120), spots: quarter())
  tab = test_tabs.open_blank_tab()
  tab.add_touch_screen()
  tab.resize(375, 700)
  tab.store(:local, "tray", json.encode(tray))
  tab.visit("/")
  tab.tap("Vessels 2")
  tab.tap("Fragments to mark")
  tab.tap(css("[role=option]", showing: "WWW"))
  tab.tap(css(".summary h2"))
  tab.tap("All Haji")
  expect not tab.overflows_horizontally(css("html"))

  // The page scrolls between these taps, so with no pause they'd be taken for a double one.
  test_tabs.wait(1s)
  tab.tap("Same vessel")
  expect listed(tab).size == 1 and not tab.overflows_horizontally(css("html"))
  expect not tab.overflows_horizontally(css(".mark-list"))
}

test "the Measure screen lists the open fragment's marks, and why one is set aside after each edit" {
  tab = open_on(marked(lettered("WAU"), [(:different, "AU"), (:same, "AW")]))
  aside = "2. Same vessel: A, W Set aside, as it would join fragments that"
  expect count(tab) == "2" and listed(tab) == ["{aside} share no diameter."]
  tab.type("Measuring error", "1")
  expect count(tab) == "1" and listed(tab) == ["2. Same vessel: A, W"]
  tab.type("Ware", "Sue")
  tab.press("enter")
  expect count(tab) == "2" and listed(tab) == ["{aside} are of two wares."]
  tab.type("Measuring error", "0.5")
  expect count(tab) == "2" and listed(tab) == ["{aside} are of two wares."]
  tab.click("Open U")
  expect listed(tab) == ["1. Different vessels: A, U"]
}
