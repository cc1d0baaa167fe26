// The made-up tray that a first visit opens on.
import test_tabs { BrowserTab, css, open_tab }
import ../helpers {
  bowl, csv_headings, lettered, open_file, open_on, pick_from_menu, question, saved_tray,
}

with test_tabs

test "the example says that it's one, and emptying it can be undone" {
  tab = open_tab("/")
  tab.click("Start your own")
  expect question(tab) == ""
  expect tab.is_visible("The tray is empty") and not tab.is_visible("Start your own")
  tab.click("Undo")
  expect tab.is_visible("18 fragments")
}

test "a CSV that's opened on a first visit isn't quietly counted with the example" {
  tab = open_tab("/")
  open_file(tab, "mine.csv", csv_headings + "B,Gaki,-30,0\nB,Gaki,0,10\nB,Gaki,30,0\n")
  tab.click("Vessels 7")
  expect tab.has_text(css("body"), "This tray still has 18 made-up fragments from the example.")
  tab.click("Remove the example")
  expect tab.texts(css(".summary h2")) == ["At least 1 vessel"]
  expect saved_tray(tab).fragments.map(fragment => fragment.spots) == [bowl]
}

type Edit = add | import_points | nudge | relabel | delete | reload

fn make(tab: BrowserTab, change: Edit, number: Int) {
  match change {
    :add => tab.click("New fragment")
    :import_points => open_file(tab, "{number}.csv", csv_headings + "Mine {number},Sue,1,2")
    :reload => tab.reload()
    :nudge | :relabel | :delete => {
      tab.click("Open SK12-0{number}")
      if change == :nudge { tab.press_in("Point 1", "left") }
      if change == :relabel { tab.type("Label", "Renamed {number}") }
      if change == :delete { tab.click("Delete this fragment") } else { tab.press("enter") }
    }
  }
}

test "however the example is edited, the page says that it's there, and removes only that" {
  set_time_limit(120s)
  edits = [each(Edit.all), each(Edit.add, Edit.import_points, Edit.reload)]
  tab = open_tab("/")
  for at, change in edits { make(tab, change, at + 1) }
  own = edits.count(change => change is :add | :import_points)
  expect tab.is_visible("Start your own") == (own == 0)
  if own == 0 { return }

  made_up = 18 - edits.count(change => change == :delete)
  tab.click("Register")
  expect tab.has_text(css("body"), "This tray still has {made_up} made-up fragments")
  tab.click("Remove the example")
  expect saved_tray(tab).fragments.size == own and not tab.has_text(css("body"), "made-up")
  expect saved_tray(tab).fragments.all(fragment => fragment.spots.size <= 1)
}

test "an empty tray keeps her measuring error, and the example brings its own" {
  tab = open_on(lettered("P").with_error(1.25))
  pick_from_menu(tab, "Start an empty tray")
  tab.click("Go ahead")
  expect tab.is_visible("The tray is empty") and tab.value("Measuring error in mm") == "1.25"
  pick_from_menu(tab, "Open the example")
  expect tab.is_visible("18 fragments") and tab.value("Measuring error in mm") == "0.50"
}
