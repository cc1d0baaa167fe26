import test_tabs { BrowserTab, css, open_blank_tab, open_tab }
import ../rules/example { example_tray }
import ../rules/marks { Mark }
import ../rules/tray { Tray }
import ../helpers {
  bowl, four_marked, horseshoe, horseshoe_tray, lettered, marked, open_bowl, open_file, open_on,
  open_tray, pick_from_menu, saved_tray,
}

with test_tabs

const top = "label,ware,x_mm,y_mm\n"

test "a tray that's saved to a file comes back whole, with its arcs and its error" {
  tab = open_bowl()
  tab.press_in("Middle handle", "down")
  tab.type("Measuring error", "1")
  before = saved_tray(tab)
  pick_from_menu(tab, "Save to a file")
  pick_from_menu(tab, "Open the example")
  tab.click("Go ahead")
  expect tab.is_visible("18 fragments")
  open_file(tab, "tray.json", tab.downloads()[0].body)
  expect saved_tray(tab) == before
}

const clashing =
  `{"fragments":[{"id":1,"label":"A","ware":"Sue"},{"id":2,"label":"a","ware":"Sue"}],"next_id":3}`

fn expect_both_can_be_worked_on(tab: BrowserTab) {
  tab.click("Open a (2)")
  tab.type("Ware", "Haji")
  tab.press("enter")
  names = saved_tray(tab).fragments.map(fragment => "{fragment.label} {fragment.ware}")
  expect names == ["A Sue", "a (2) Haji"]
}

test "a file that has one label twice opens, and says which fragment was relabeled" {
  tab = open_bowl()
  open_file(tab, "tray.json", clashing)
  tab.click("Go ahead")
  expect tab.is_visible("A label that was used twice has been numbered: a (2).")
  expect_both_can_be_worked_on(tab)
}

test "a full tray whose labels are all the same opens" {
  fragments = List.filled_by(500, id => "\{\"id\":{id},\"label\":\"甕\",\"ware\":\"Sue\"}")
  tab = open_bowl()
  open_file(tab, "tray.json", `{"next_id":500,"fragments":[` + fragments.join(",") + "]}")
  tab.click("Go ahead")
  expect tab.has_text(css(".toast", showing: "used twice"), "甕 (5), 甕 (6) and 494 more.")
  expect saved_tray(tab).fragments.last()?.label == "甕 (500)"
}

test "a tray that's already in the browser with one label twice isn't lost" {
  tab = open_blank_tab()
  tab.store(:local, "tray", clashing)
  tab.visit("/")
  expect_both_can_be_worked_on(tab)
}

test "a CSV is added to the tray, and opening it twice doesn't count it twice" {
  tab = open_bowl()
  text = top + "B,Sue,-30,0\nB,Sue,0,10\nB,Sue,30,0\n"
  open_file(tab, "one.csv", text)
  expect tab.is_visible("Added 1 fragment, and updated 0.")
  open_file(tab, "two.csv", text)
  expect tab.is_visible("Added 0 fragments, and updated 1.")
  expect saved_tray(tab).fragments.map(fragment => fragment.spots) == [bowl, bowl]
}

test "a CSV in Shift_JIS is read" {
  tab = open_bowl()
  open_file(tab, "excel.csv", concat([top, "B,", [0x93, 0x79, 0x8e, 0x74, 0x8a, 0xed], ",1,2"]))
  expect saved_tray(tab).fragments[1].ware == "土師器"
}

test "a file with a mistake in it changes nothing" {
  tab = open_bowl()
  (text, message) = each(
    (top + "B,Sue,1,2\nB,Sue,one,2\n", "Line 3 needs two numbers"),
    (top + "B,Sue,1,2\n" + "A1,Sue,1,2\n".repeat(201), "200 points at most"),
    (Text("\{\"name\": \"something else\"}"), "It isn't a saved tray."),
    (Text(""), "wasn't opened"),
  )

  open_file(tab, "bad.csv", text)
  expect tab.has_text(css(".toast"), message) and tab.is_disabled("Undo")
}

test "the example says that it's one, and emptying it can be undone" {
  tab = open_tab("/")
  tab.click("Start your own")
  expect question(tab) == ""
  expect tab.is_visible("The tray is empty") and not tab.is_visible("Start your own")
  tab.click("Undo")
  expect tab.is_visible("18 fragments")
}

test "a CSV that's opened on a first visit isn't quietly counted with the example" {
  tab = open_tab("/")
  open_file(tab, "mine.csv", top + "B,Gaki,-30,0\nB,Gaki,0,10\nB,Gaki,30,0\n")
  tab.click("Vessels 7")
  expect tab.has_text(css("body"), "This tray still has 18 made-up fragments from the example.")
  tab.click("Remove the example")
  expect tab.texts(css(".summary h2")) == ["At least 1 vessel"]
  expect saved_tray(tab).fragments.map(fragment => fragment.spots) == [bowl]
}

type Edit = add | import_points | nudge | relabel | delete | reload

fn make(tab: BrowserTab, change: Edit, number: Int) {
  match change {
    :add => tab.click("New fragment")
    :import_points => open_file(tab, "{number}.csv", top + "Mine {number},Sue,1,2")
    :reload => tab.reload()
    :nudge | :relabel | :delete => {
      tab.click("Open SK12-0{number}")
      if change == :nudge { tab.press_in("Point 1", "left") }
      if change == :relabel { tab.type("Label", "Renamed {number}") }
      if change == :delete { tab.click("Delete this fragment") } else { tab.press("enter") }
    }
  }
}

test "however the example is edited, the page says that it's there, and removes only that" {
  set_time_limit(120s)
  edits = [each(Edit.all), each(Edit.add, Edit.import_points, Edit.reload)]
  tab = open_tab("/")
  for at, change in edits { make(tab, change, at + 1) }
  own = edits.count(change => change is :add | :import_points)
  expect tab.is_visible("Start your own") == (own == 0)
  if own == 0 { return }

  made_up = 18 - edits.count(change => change == :delete)
  tab.click("Register")
  expect tab.has_text(css("body"), "This tray still has {made_up} made-up fragments")
  tab.click("Remove the example")
  expect saved_tray(tab).fragments.size == own and not tab.has_text(css("body"), "made-up")
  expect saved_tray(tab).fragments.all(fragment => fragment.spots.size <= 1)
}

test "a fragment can be added to a file's tray that has used up its ids" {
  tab = open_bowl()
  open_file(tab, "tray.json", `{"fragments":[],"next_id":9223372036854775807}`)
  tab.click("Go ahead")
  tab.click("New fragment")
  tab.reload()
  expect tab.is_visible("1 fragment")
}

// This is empty if nothing is being asked.
fn question(tab: BrowserTab) -> Text { tab.texts(css("dialog .stake")).join("") }

const both_would_go = "This replaces the whole tray, so your 2 fragments would go."

test "opening the example asks first, and Escape leaves the tray, even after a reload" {
  tab = open_on(horseshoe_tray())
  pick_from_menu(tab, "Open the example")
  expect saved_tray(tab) == horseshoe_tray() and question(tab) == both_would_go
  tab.press("escape")
  expect question(tab) == "" and tab.is_disabled("Undo")
  tab.reload()
  expect tab.texts(css(".tray strong")) == ["A", "B"]
}

test "saving leaves the question open, and going ahead is one step to undo" {
  tab = open_on(horseshoe_tray())
  pick_from_menu(tab, "Open the example")
  expect question(tab) == both_would_go
  tab.click("Save this tray to a file")
  expect json.decode<Tray>(tab.downloads()[0].text()) == horseshoe_tray()
  expect question(tab) == both_would_go
  tab.click("Go ahead")
  expect question(tab) == "" and tab.is_visible("18 fragments")
  tab.click("Undo")
  expect saved_tray(tab) == horseshoe_tray() and tab.is_disabled("Undo")
}

const rows_of_c = "C,Haji,1,2\n"
const rows_of_b = "b,Haji,-30,0\nb,Haji,0,10\nb,Haji,30,0\n"

test "a CSV that would change a fragment asks first, and names it" {
  tab = open_on(horseshoe_tray())
  open_file(tab, "other.csv", top + rows_of_b + rows_of_c)
  expect saved_tray(tab) == horseshoe_tray()
  expect question(tab) == "This would change 1 fragment of yours: B."
  tab.click("Cancel")
  expect question(tab) == "" and saved_tray(tab) == horseshoe_tray()

  open_file(tab, "other.csv", top + rows_of_b + rows_of_c)
  tab.click("Go ahead")
  expect tab.texts(css(".tray strong")) == ["A", "B", "C"]
  expect saved_tray(tab).fragments[1].spots == bowl
    and tab.is_visible("Added 1 fragment, and updated 1.")
}

test "a CSV that only adds asks nothing, and nor does a file that's refused" {
  tab = open_on(horseshoe_tray())
  (text, labels) = each(
    (top + rows_of_c, "ABC"),
    (top + rows_of_b + "C,Haji,one,2\n", "AB"),
    (top + rows_of_b + rows_of_c.repeat(201), "AB"),
    (Text(`{"fragments":3}`), "AB"),
  )

  open_file(tab, "other.csv", text)
  expect question(tab) == "" and tab.texts(css(".tray strong")).join("") == labels
  expect saved_tray(tab).fragments[..2] == horseshoe_tray().fragments
}

// These replace the tray, change B's points, change its ware, and plot a fragment that's blank.
const files: List<Text> = [
  clashing,
  top + rows_of_b + rows_of_c,
  top + "B,Sue,,",
  top + "B2,Haji,1,2",
]

// The menu's items are read from the page, so one that's added later is tried too.
test "no file and nothing in the menu changes her fragments unasked, and canceling keeps her steps" {
  set_time_limit(120s)
  var start = each(Tray(), example_tray())
  for fragment in horseshoe_tray().fragments {
    _ = start.add(fragment.label, fragment.ware, spots: fragment.spots)
  }

  tab = open_on(start)
  for _ in 0..2 { tab.click("New fragment") }
  ahead = saved_tray(tab)
  tab.click("Undo")
  present = saved_tray(tab)

  tab.click("Tray")
  ways = tab.texts(css("[role=menuitem]")) + files
  tab.press("escape")
  expect ways.size >= 8
  for at, way in ways {
    if files.has(way) { open_file(tab, "file {at}", way) } else { pick_from_menu(tab, way) }
    expect saved_tray(tab) == present
    if question(tab) == "" { continue }
    if at % 2 == 0 { tab.press("escape") } else { tab.click("Cancel") }
    expect question(tab) == "" and saved_tray(tab) == present
  }

  tab.click("Redo")
  expect saved_tray(tab) == ahead
  for _ in 0..2 { tab.click("Undo") }
  expect saved_tray(tab) == start and tab.is_disabled("Undo")
}

test "only her own fragments are counted in a question, and the example's go unasked" {
  tab = open_tab("/")
  open_file(tab, "mine.csv", top + "SK12-01,Haji,1,2\n")
  expect question(tab) == "" and saved_tray(tab).fragments[0].spots.size == 1
  pick_from_menu(tab, "Start an empty tray")
  expect question(tab) == "This replaces the whole tray, so your 1 fragment would go."
  tab.click("Go ahead")
  expect tab.is_visible("The tray is empty")
  pick_from_menu(tab, "Open the example")
  expect question(tab) == "" and tab.is_visible("18 fragments")
}

test "a question names five of the fragments that a CSV would change, and none that it wouldn't" {
  (count, names) = each((5, "F1, F2, F3, F4, F5"), (7, "F1, F2, F3, F4, F5 and 2 more"))
  tab = open_tray(List.filled_by(9, at => ("F{at}", "Haji", bowl)))
  rows = List.filled_by(count, at => "f{at + 1},Sue,,\n").join("")
  open_file(tab, "wares.csv", top + "F0,Haji,,\n" + rows + rows_of_c)
  expect question(tab) == "This would change {count} fragments of yours: {names}."
}

test "the keys go to Cancel first, can't undo behind the question, and come back to the menu" {
  tab = open_bowl()
  tab.click("New fragment")
  pick_from_menu(tab, "Start an empty tray")
  expect tab.is_focused("Cancel")
  tab.press("ctrl+z")
  expect saved_tray(tab).fragments.size == 2
  tab.press("enter")
  expect question(tab) == "" and saved_tray(tab).fragments.size == 2 and tab.is_focused("Tray")
}

test "what another tab adds is asked about, even if it comes while the question is open" {
  tab = open_bowl()
  pick_from_menu(tab, "Open the example")
  tab.store(:local, "tray", json.encode(horseshoe_tray()), is_heard: each(true, false))
  tab.click("Go ahead")
  expect saved_tray(tab) == horseshoe_tray() and question(tab) == both_would_go
  expect tab.is_visible("The tray has changed since you were asked.")
  tab.click("Go ahead")
  expect tab.is_visible("18 fragments")
}

test "a tab that hasn't yet heard of another's work still asks before replacing it" {
  tab = open_tab("/")
  tab.store(:local, "tray", json.encode(horseshoe_tray()), is_heard: false)
  tab.click("Start your own")
  expect saved_tray(tab) == horseshoe_tray() and question(tab) == both_would_go
}

test "going ahead with a CSV keeps what another tab has added meanwhile" {
  tab = open_on(horseshoe_tray())
  open_file(tab, "other.csv", top + rows_of_b)
  other = open_tab("/")
  other.click("New fragment")
  tab.click("Go ahead")
  expect saved_tray(tab).fragments.map(fragment => fragment.spots) == [horseshoe, bowl, []]
}

test "a question fits a phone, however long its names" {
  tab = open_tray([("W".repeat(120), "Haji", bowl)])
  tab.resize(375, 700)
  open_file(tab, "W".repeat(60), top + "W".repeat(120) + ",Sue,,")
  expect question(tab) != "" and not tab.overflows_horizontally(css("dialog"))
}

test "a saved tray with a mark that she couldn't have made isn't opened, and hers stays" {
  (written, reason) = each(
    (`[1]`, "A mark has to name two or more fragments"),
    (`[1,9]`, "A mark has to name two or more fragments"),
    (`[1,2]`, "That would mark A and B as both the same vessel and different vessels."),
  )

  text = json.encode(marked(lettered("ABC"), [(:same, "AB"), (:different, "AC")]))
  tab = open_on(horseshoe_tray())
  open_file(tab, "tray.json", text.replace("[1,3]", written))
  expect tab.has_text(css(".toast"), "tray.json wasn't opened. {reason}")
  expect question(tab) == "" and saved_tray(tab) == horseshoe_tray() and tab.is_disabled("Undo")
}

test "the question says how many marks would go, and one Undo brings them back" {
  tab = open_on(four_marked())
  pick_from_menu(tab, each("Start an empty tray", "Open the example"))
  expect question(tab) == "This replaces the whole tray, so your 4 fragments and 4 marks would go."
  tab.click("Go ahead")
  expect saved_tray(tab).marks == []
  tab.click("Undo")
  expect saved_tray(tab) == four_marked()
}

test "a mark that another tab makes while the question is open is asked about" {
  tab = open_on(lettered("AB"))
  pick_from_menu(tab, "Start an empty tray")
  with_mark = marked(lettered("AB"), [(:same, "AB")])
  tab.store(:local, "tray", json.encode(with_mark), is_heard: each(true, false))
  tab.click("Go ahead")
  expect question(tab) == "This replaces the whole tray, so your 2 fragments and 1 mark would go."
  expect saved_tray(tab) == with_mark
}

test "the example goes unasked even if it's been marked" {
  var tray = example_tray()
  tray.add_mark(Mark { kind: :different, ids: [1, 5] })
  tab = open_on(tray)
  tab.click("Start your own")
  expect question(tab) == "" and saved_tray(tab) == Tray()
}

test "marks follow a new label, through a reload, a saved file and a CSV" {
  tab = open_on(four_marked())
  tab.type("Label", "Z")
  tab.press("enter")
  match each("at once", "reload", "file", "csv") {
    "reload" => tab.reload()
    "file" => {
      pick_from_menu(tab, "Start an empty tray")
      tab.click("Save this tray to a file")
      tab.click("Go ahead")
      open_file(tab, "tray.json", tab.downloads()[0].body)
    }
    "csv" => {
      open_file(tab, "b.csv", top + "B,Haji,-25.36,35.36\nB,Haji,10,50\nB,Haji,45.36,35.36\n")
      expect question(tab) == "This would change 1 fragment of yours: B."
      tab.click("Go ahead")
      expect saved_tray(tab).fragments[1].spots[1].x == 10.0
    }
    else => {}
  }

  tab.click("Vessels 3")
  expect tab.texts(css(".mark-row")) == [
    "1. Different vessels: Z, C",
    "2. Different vessels: C, D",
    "3. Different vessels: B, D",
    "4. Same vessel: Z, B",
  ]
}

test "a file of just \{} isn't a saved tray, and an empty tray that was saved still opens" {
  tab = open_on(lettered("P"))
  open_file(tab, "blank.json", `{}`)
  expect question(tab) == "" and saved_tray(tab) == lettered("P") and tab.is_disabled("Undo")
  expect tab.is_visible("blank.json wasn't opened. It isn't a saved tray.")

  pick_from_menu(tab, "Start an empty tray")
  tab.click("Go ahead")
  pick_from_menu(tab, "Save to a file")
  tab.click("Undo")
  open_file(tab, "tray.json", tab.downloads()[0].body)
  expect question(tab) == "This replaces the whole tray, so your 1 fragment would go."
  tab.click("Go ahead")
  expect saved_tray(tab) == Tray()
}

test "a file is taken for a saved tray only if it lists the fragments, whatever else it has" {
  set_time_limit(120s)
  tab = open_on(lettered("P"))
  members = [`"fragments":[]`, `"error":0.5`, `"marks":[]`, `"next_id":1`]
  for choice in 0..16 {
    chosen = [0, 1, 2, 3].filter(at => (choice >> at) % 2 == 1).map(at => members[at])
    open_file(tab, "{choice}.json", "\{ {chosen.join(",")} }")
    if chosen.has(members[0]) {
      tab.click("Cancel")
    } else {
      expect question(tab) == ""
      expect tab.is_visible("{choice}.json wasn't opened. It isn't a saved tray.")
    }
  }

  expect saved_tray(tab) == lettered("P") and tab.is_disabled("Undo")
}
