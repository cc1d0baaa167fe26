// The files that the page saves and opens.
import csv
import json
import test_tabs { BrowserTab, css, open_blank_tab }
import ../helpers {
  bowl, clashing_tray, csv_headings, four_marked, horseshoe_tray, lettered, marked, open_bowl,
  open_file, open_on, open_tray, pick_from_menu, points_of, question, saved_tray,
}
import ../rules/tray { Tray }

with test_tabs

test "a tray that's saved to a file comes back whole, with its arcs and its error" {
  tab = open_bowl()
  tab.press_in("Middle handle", "down")
  tab.type("Measuring error", "1")
  before = saved_tray(tab)
  pick_from_menu(tab, "Save to a file")
  pick_from_menu(tab, "Open the example")
  tab.click("Go ahead")
  expect tab.is_visible("18 fragments")
  open_file(tab, "tray.json", tab.downloads()[0].body)
  expect saved_tray(tab) == before
}

fn expect_both_can_be_worked_on(tab: BrowserTab) {
  tab.click("Open a (2)")
  tab.type("Ware", "Haji")
  tab.press("enter")
  names = saved_tray(tab).fragments.map(fragment => "{fragment.label} {fragment.ware}")
  expect names == ["A Sue", "a (2) Haji"]
}

test "a file that has one label twice opens, and says which fragment was relabeled" {
  tab = open_bowl()
  open_file(tab, "tray.json", clashing_tray)
  tab.click("Go ahead")
  expect tab.is_visible("A label that was used twice has been numbered: a (2).")
  expect_both_can_be_worked_on(tab)
}

test "a full tray whose labels are all the same opens" {
  fragments = List.filled_by(500, id => "\{\"id\":{id},\"label\":\"甕\",\"ware\":\"Sue\"}")
  tab = open_bowl()
  open_file(tab, "tray.json", `{"next_id":500,"fragments":[` + fragments.join(",") + "]}")
  tab.click("Go ahead")
  expect tab.has_text(css(".toast", showing: "used twice"), "甕 (5), 甕 (6) and 494 more.")
  expect saved_tray(tab).fragments.last()?.label == "甕 (500)"
}

test "a tray that's already in the browser with one label twice isn't lost" {
  tab = open_blank_tab()
  tab.store(:local, "tray", clashing_tray)
  tab.visit("/")
  expect_both_can_be_worked_on(tab)
}

test "a CSV is added to the tray, and opening it twice doesn't count it twice" {
  tab = open_bowl()
  text = csv_headings + "B,Sue,-30,0\nB,Sue,0,10\nB,Sue,30,0\n"
  open_file(tab, "one.csv", text)
  expect tab.is_visible("Added 1 fragment, and updated 0.")
  open_file(tab, "two.csv", text)
  expect tab.is_visible("Added 0 fragments, and updated 1.")
  expect saved_tray(tab).fragments.map(fragment => fragment.spots) == [bowl, bowl]
}

test "a CSV in Shift_JIS is read" {
  tab = open_bowl()
  open_file(tab, "excel.csv", concat([
    csv_headings,
    "B,",
    [0x93, 0x79, 0x8e, 0x74, 0x8a, 0xed],
    ",1,2",
  ]))
  expect saved_tray(tab).fragments[1].ware == "土師器"
}

test "a file with a mistake in it changes nothing" {
  tab = open_bowl()
  (text, message) = each(
    (csv_headings + "B,Sue,1,2\nB,Sue,one,2\n", "Line 3 needs two numbers"),
    (csv_headings + "B,Sue,1,2\n" + "A1,Sue,1,2\n".repeat(201), "200 points at most"),
    (Text("\{\"name\": \"something else\"}"), "It isn't a saved tray."),
    (Text(""), "wasn't opened"),
  )

  open_file(tab, "bad.csv", text)
  expect tab.has_text(css(".toast"), message) and tab.is_disabled("Undo")
}

test "a fragment can be added to a file's tray that has used up its ids" {
  tab = open_bowl()
  open_file(tab, "tray.json", `{"fragments":[],"next_id":9223372036854775807}`)
  tab.click("Go ahead")
  tab.click("New fragment")
  tab.reload()
  expect tab.is_visible("1 fragment")
}

test "a saved tray with a mark that she couldn't have made isn't opened, and hers stays" {
  (written, reason) = each(
    (`[1]`, "A mark has to name two or more fragments"),
    (`[1,9]`, "A mark has to name two or more fragments"),
    (`[1,2]`, "That would mark A and B as both the same vessel and different vessels."),
  )

  text = json.encode(marked(lettered("ABC"), [(:same, "AB"), (:different, "AC")]))
  tab = open_on(horseshoe_tray())
  open_file(tab, "tray.json", text.replace("[1,3]", written))
  expect tab.has_text(css(".toast"), "tray.json wasn't opened. {reason}")
  expect question(tab) == "" and saved_tray(tab) == horseshoe_tray() and tab.is_disabled("Undo")
}

test "marks follow a new label, through a reload, a saved file and a CSV" {
  tab = open_on(four_marked())
  tab.type("Label", "Z")
  tab.press("enter")
  match each("at once", "reload", "file", "csv") {
    "reload" => tab.reload()
    "file" => {
      pick_from_menu(tab, "Start an empty tray")
      tab.click("Save this tray to a file")
      tab.click("Go ahead")
      open_file(tab, "tray.json", tab.downloads()[0].body)
    }
    "csv" => {
      open_file(
        tab,
        "b.csv",
        csv_headings + "B,Haji,-25.36,35.36\nB,Haji,10,50\nB,Haji,45.36,35.36\n",
      )
      expect question(tab) == "This would change 1 fragment of yours: B."
      tab.click("Go ahead")
      expect saved_tray(tab).fragments[1].spots[1].x == 10.0
    }
    else => {}
  }

  tab.click("Vessels 3")
  expect tab.texts(css(".mark-row")) == [
    "1. Different vessels: Z, C",
    "2. Different vessels: C, D",
    "3. Different vessels: B, D",
    "4. Same vessel: Z, B",
  ]
}

test "a file of just \{} isn't a saved tray, and an empty tray that was saved still opens" {
  tab = open_on(lettered("P"))
  open_file(tab, "blank.json", `{}`)
  expect question(tab) == "" and saved_tray(tab) == lettered("P") and tab.is_disabled("Undo")
  expect tab.is_visible("blank.json wasn't opened. It isn't a saved tray.")

  pick_from_menu(tab, "Start an empty tray")
  tab.click("Go ahead")
  pick_from_menu(tab, "Save to a file")
  tab.click("Undo")
  open_file(tab, "tray.json", tab.downloads()[0].body)
  expect question(tab) == "This replaces the whole tray, so your 1 fragment would go."
  tab.click("Go ahead")
  expect saved_tray(tab) == Tray()
}

test "a file is taken for a saved tray only if it lists the fragments, whatever else it has" {
  set_time_limit(120s)
  tab = open_on(lettered("P"))
  members = [`"fragments":[]`, `"error":0.5`, `"marks":[]`, `"next_id":1`]
  for choice in 0..16 {
    chosen = [0, 1, 2, 3].filter(at => (choice >> at) % 2 == 1).map(at => members[at])
    open_file(tab, "{choice}.json", "\{ {chosen.join(",")} }")
    if chosen.has(members[0]) {
      tab.click("Cancel")
    } else {
      expect question(tab) == ""
      expect tab.is_visible("{choice}.json wasn't opened. It isn't a saved tray.")
    }
  }

  expect saved_tray(tab) == lettered("P") and tab.is_disabled("Undo")
}

test "a file of 8,000,000 bytes is read, and one that's a byte longer is refused" {
  set_time_limit(120s)
  tab = open_on(lettered("P"))
  largest = json.encode(lettered("R")).pad_end(8_000_000)
  open_file(tab, "tray.json", largest)
  expect question(tab) == "This replaces the whole tray, so your 1 fragment would go."
  tab.click("Cancel")
  open_file(tab, "big.json", largest + " ")
  expect tab.is_visible("big.json wasn't opened. It's too large to be a tray.")
  expect question(tab) == "" and saved_tray(tab) == lettered("P")
}

test "a file that isn't text is refused" {
  tab = open_on(lettered("P"))
  open_file(tab, "odd.csv", [0xff, 0xff, 0xff])
  expect tab.is_visible("odd.csv wasn't opened. It isn't a text file.")
  expect saved_tray(tab) == lettered("P")
}

test "the points download for Excel, with a blank row for a fragment that has none" {
  tab = open_tray([("P", "Haji", points_of('P')), ("B", "須恵器", [])])
  pick_from_menu(tab, "Download the points as CSV")
  file = tab.downloads()[0]
  expect file.name == "points.csv" and file.body.starts_with("\u{feff}")
  expect csv.rows(file.text(), ',').map(row => row.join(",")) == [
    "label,ware,x_mm,y_mm",
    "P,Haji,-35.50,35.50",
    "P,Haji,0.00,50.20",
    "P,Haji,35.50,35.50",
    "B,須恵器,,",
  ]
}
