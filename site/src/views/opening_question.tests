// The question that comes before her work is replaced.
import json
import test_tabs { css, open_tab }
import ../helpers {
  bowl, clashing_tray, csv_headings, four_marked, horseshoe, horseshoe_tray, lettered, marked,
  open_bowl, open_file, open_on, open_tray, pick_from_menu, question, saved_tray,
}
import ../rules/example { example_tray }
import ../rules/marks { Mark }
import ../rules/tray { Tray }

with test_tabs

const both_would_go = "This replaces the whole tray, so your 2 fragments would go."

test "opening the example asks first, and Escape leaves the tray, even after a reload" {
  tab = open_on(horseshoe_tray())
  pick_from_menu(tab, "Open the example")
  expect saved_tray(tab) == horseshoe_tray() and question(tab) == both_would_go
  tab.press("escape")
  expect question(tab) == "" and tab.is_disabled("Undo")
  tab.reload()
  expect tab.texts(css(".tray strong")) == ["A", "B"]
}

test "saving leaves the question open, and going ahead is one step to undo" {
  tab = open_on(horseshoe_tray())
  pick_from_menu(tab, "Open the example")
  expect question(tab) == both_would_go
  tab.click("Save this tray to a file")
  expect json.decode<Tray>(tab.downloads()[0].text()) == horseshoe_tray()
  expect question(tab) == both_would_go
  tab.click("Go ahead")
  expect question(tab) == "" and tab.is_visible("18 fragments")
  tab.click("Undo")
  expect saved_tray(tab) == horseshoe_tray() and tab.is_disabled("Undo")
}

const rows_of_c = "C,Haji,1,2\n"
const rows_of_b = "b,Haji,-30,0\nb,Haji,0,10\nb,Haji,30,0\n"

test "a CSV that would change a fragment asks first, and names it" {
  tab = open_on(horseshoe_tray())
  open_file(tab, "other.csv", csv_headings + rows_of_b + rows_of_c)
  expect saved_tray(tab) == horseshoe_tray()
  expect question(tab) == "This would change 1 fragment of yours: B."
  tab.click("Cancel")
  expect question(tab) == "" and saved_tray(tab) == horseshoe_tray()

  open_file(tab, "other.csv", csv_headings + rows_of_b + rows_of_c)
  tab.click("Go ahead")
  expect tab.texts(css(".tray strong")) == ["A", "B", "C"]
  expect saved_tray(tab).fragments[1].spots == bowl
    and tab.is_visible("Added 1 fragment, and updated 1.")
}

test "a CSV that only adds asks nothing, and nor does a file that's refused" {
  tab = open_on(horseshoe_tray())
  (text, labels) = each(
    (csv_headings + rows_of_c, "ABC"),
    (csv_headings + rows_of_b + "C,Haji,one,2\n", "AB"),
    (csv_headings + rows_of_b + rows_of_c.repeat(201), "AB"),
    (Text(`{"fragments":3}`), "AB"),
  )

  open_file(tab, "other.csv", text)
  expect question(tab) == "" and tab.texts(css(".tray strong")).join("") == labels
  expect saved_tray(tab).fragments[..2] == horseshoe_tray().fragments
}

// These replace the tray, change B's points, change its ware, and plot a fragment that's blank.
const files: List<Text> = [
  clashing_tray,
  csv_headings + rows_of_b + rows_of_c,
  csv_headings + "B,Sue,,",
  csv_headings + "B2,Haji,1,2",
]

// The menu's items are read from the page, so one that's added later is tried too.
test "no file and nothing in the menu changes her fragments unasked, and canceling keeps her steps" {
  set_time_limit(120s)
  var start = each(Tray(), example_tray())
  for fragment in horseshoe_tray().fragments {
    _ = start.add(fragment.label, fragment.ware, spots: fragment.spots)
  }

  tab = open_on(start)
  for _ in 0..2 { tab.click("New fragment") }
  ahead = saved_tray(tab)
  tab.click("Undo")
  present = saved_tray(tab)

  tab.click("Tray")
  ways = tab.texts(css("[role=menuitem]")) + files
  tab.press("escape")
  expect ways.size >= 8
  for at, way in ways {
    if files.has(way) { open_file(tab, "file {at}", way) } else { pick_from_menu(tab, way) }
    expect saved_tray(tab) == present
    if question(tab) == "" { continue }
    if at % 2 == 0 { tab.press("escape") } else { tab.click("Cancel") }
    expect question(tab) == "" and saved_tray(tab) == present
  }

  tab.click("Redo")
  expect saved_tray(tab) == ahead
  for _ in 0..2 { tab.click("Undo") }
  expect saved_tray(tab) == start and tab.is_disabled("Undo")
}

test "only her own fragments are counted in a question, and the example's go unasked" {
  tab = open_tab("/")
  open_file(tab, "mine.csv", csv_headings + "SK12-01,Haji,1,2\n")
  expect question(tab) == "" and saved_tray(tab).fragments[0].spots.size == 1
  pick_from_menu(tab, "Start an empty tray")
  expect question(tab) == "This replaces the whole tray, so your 1 fragment would go."
  tab.click("Go ahead")
  expect tab.is_visible("The tray is empty")
  pick_from_menu(tab, "Open the example")
  expect question(tab) == "" and tab.is_visible("18 fragments")
}

test "a question names five of the fragments that a CSV would change, and none that it wouldn't" {
  (count, names) = each((5, "F1, F2, F3, F4, F5"), (7, "F1, F2, F3, F4, F5 and 2 more"))
  tab = open_tray(List.filled_by(9, at => ("F{at}", "Haji", bowl)))
  rows = List.filled_by(count, at => "f{at + 1},Sue,,\n").join("")
  open_file(tab, "wares.csv", csv_headings + "F0,Haji,,\n" + rows + rows_of_c)
  expect question(tab) == "This would change {count} fragments of yours: {names}."
}

test "the keys go to Cancel first, can't undo behind the question, and come back to the menu" {
  tab = open_bowl()
  tab.click("New fragment")
  pick_from_menu(tab, "Start an empty tray")
  expect tab.is_focused("Cancel")
  tab.press("ctrl+z")
  expect saved_tray(tab).fragments.size == 2
  tab.press("enter")
  expect question(tab) == "" and saved_tray(tab).fragments.size == 2 and tab.is_focused("Tray")
}

test "what another tab adds is asked about, even if it comes while the question is open" {
  tab = open_bowl()
  pick_from_menu(tab, "Open the example")
  tab.store(:local, "tray", json.encode(horseshoe_tray()), is_heard: each(true, false))
  tab.click("Go ahead")
  expect saved_tray(tab) == horseshoe_tray() and question(tab) == both_would_go
  expect tab.is_visible("The tray has changed since you were asked.")
  tab.click("Go ahead")
  expect tab.is_visible("18 fragments")
}

test "a tab that hasn't yet heard of another's work still asks before replacing it" {
  tab = open_tab("/")
  tab.store(:local, "tray", json.encode(horseshoe_tray()), is_heard: false)
  tab.click("Start your own")
  expect saved_tray(tab) == horseshoe_tray() and question(tab) == both_would_go
}

test "going ahead with a CSV keeps what another tab has added meanwhile" {
  tab = open_on(horseshoe_tray())
  open_file(tab, "other.csv", csv_headings + rows_of_b)
  other = open_tab("/")
  other.click("New fragment")
  tab.click("Go ahead")
  expect saved_tray(tab).fragments.map(fragment => fragment.spots) == [horseshoe, bowl, []]
}

test "a question fits a phone, however long its names" {
  tab = open_tray([("W".repeat(120), "Haji", bowl)])
  tab.resize(375, 700)
  open_file(tab, "W".repeat(60), csv_headings + "W".repeat(120) + ",Sue,,")
  expect question(tab) != "" and not tab.overflows_horizontally(css("dialog"))
}

test "the question says how many marks would go, and one Undo brings them back" {
  tab = open_on(four_marked())
  pick_from_menu(tab, each("Start an empty tray", "Open the example"))
  expect question(tab) == "This replaces the whole tray, so your 4 fragments and 4 marks would go."
  tab.click("Go ahead")
  expect saved_tray(tab).marks == []
  tab.click("Undo")
  expect saved_tray(tab) == four_marked()
}

test "a mark that another tab makes while the question is open is asked about" {
  tab = open_on(lettered("AB"))
  pick_from_menu(tab, "Start an empty tray")
  with_mark = marked(lettered("AB"), [(:same, "AB")])
  tab.store(:local, "tray", json.encode(with_mark), is_heard: each(true, false))
  tab.click("Go ahead")
  expect question(tab) == "This replaces the whole tray, so your 2 fragments and 1 mark would go."
  expect saved_tray(tab) == with_mark
}

test "the example goes unasked even if it's been marked" {
  var tray = example_tray()
  tray.add_mark(Mark { kind: :different, ids: [1, 5] })
  tab = open_on(tray)
  tab.click("Start your own")
  expect question(tab) == "" and saved_tray(tab) == Tray()
}
