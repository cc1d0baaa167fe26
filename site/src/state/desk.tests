import test_tabs { BrowserTab, css, open_blank_tab }
import ../helpers { bowl, open_bowl, open_tray, saved_tray }

with test_tabs

fn slots(tab: BrowserTab) -> List<Text> { tab.texts(css(".tray li")) }

test "a new fragment is opened, with the next label and the same ware" {
  tab = open_tray([("A1", "Sue", bowl)])
  tab.click("New fragment")
  expect slots(tab) == ["A1 Sue 91.9–110.0 mm", "A2 Sue Undetermined"]
  expect tab.value("Label") == "A2"
  expect tab.is_visible("It takes three different points to make an arc.")
}

test "deleting opens the next fragment, and Undo brings back the one that went" {
  tab = open_tray([("A1", "Sue", bowl), ("A2", "Sue", bowl), ("A3", "Sue", bowl)])
  tab.click("Open A2")
  tab.double_click("Delete this fragment")
  expect tab.value("Label") == "A3" and slots(tab).size == 2
  tab.click("Undo")
  expect tab.value("Label") == "A2" and slots(tab).size == 3
}

test "an emptied tray stays empty, and says what to do" {
  tab = open_bowl()
  tab.click("Delete this fragment")
  tab.reload()
  tab.click("Add the first fragment")
  expect slots(tab) == ["No. 1 Haji Undetermined"]
}

test "a label that's taken or blank is turned down" {
  tab = open_tray([("A1", "Sue", bowl), ("A2", "Sue", bowl)])
  tab.type("Label", "a2")
  tab.press("enter")
  expect tab.is_visible("Another fragment is already labeled A2.") and tab.value("Label") == "A1"
  tab.type("Label", "\u{3000}")
  tab.press("enter")
  expect tab.value("Label") == "A1" and tab.is_disabled("Undo")
}

test "a name that's half typed goes to its own fragment when another is opened" {
  tab = open_tray([("A1", "Sue", bowl), ("A2", "Sue", bowl)])
  tab.type("Ware", "Haji, red-slipped ")
  tab.click("Open A2")
  tab.type("Label", "B2")
  tab.click("Open A1")
  names = saved_tray(tab).fragments.map(fragment => "{fragment.label} {fragment.ware}")
  expect names == ["A1 Haji, red-slipped", "B2 Sue"]
}

test "a ware can be picked from the list, or entered" {
  tab = open_bowl()
  tab.type("Ware", "jo")
  tab.press("down")
  tab.press("enter")
  expect slots(tab) == ["A1 Jōmon 91.9–110.0 mm"]
  tab.type("Ware", "Bizen")
  tab.press("enter")
  expect slots(tab) == ["A1 Bizen 91.9–110.0 mm"]
  tab.click("Undo")
  tab.click("Undo")
  expect tab.value("Ware") == "Haji"
}

// At ±1 the ends are 900 / 12 + 10 and 900 / 8 + 10.
test "a larger error widens the band, and one that's out of range is turned down" {
  tab = open_bowl()
  tab.type(each("Measuring error", "Measuring error in mm"), "1")
  tab.press("enter")
  expect slots(tab) == ["A1 Haji 85.0–122.5 mm"] and saved_tray(tab).error == 1.0
  tab.type("Measuring error in mm", "0")
  tab.press("enter")
  expect slots(tab) == ["A1 Haji 85.0–122.5 mm"]
  tab.click("Undo")
  expect slots(tab) == ["A1 Haji 91.9–110.0 mm"] and tab.is_disabled("Undo")
}

test "a saved tray that can't be read is reported" {
  tab = open_blank_tab()
  tab.store(:local, "tray", "\{\"fragments\": 3}")
  tab.visit("/")
  expect tab.has_text(css(".alert"), "couldn't be read")
}

test "the warning offers the text that couldn't be read, unchanged, until there's an edit" {
  text = each(`{"error":0.5,"fragments":[{"id":1,`, "\u{feff} 甕\r\n\n")
  tab = open_blank_tab()
  tab.store(:local, "tray", text)
  tab.visit("/")
  tab.click("Download its text")
  expect tab.downloads().map(file => file.body) == [Text(text).into_bytes()]
  expect tab.has_text(css(".alert"), "couldn't be read") and tab.stored(:local, "tray") == text
  tab.click("New fragment")
  expect not tab.is_visible("Download its text") and tab.stored(:local, "tray.unread") == text
}

test "work goes on when the browser's storage is full" {
  tab = open_bowl()
  tab.set_storage_full(true)
  tab.click("New fragment")
  tab.click("New fragment")
  expect slots(tab).size == 3
}

test "New suggests the next label in full width after one that's in full width" {
  tab = open_tray([("ＳＫ１２－０７", "Sue", bowl)])
  tab.click("New fragment")
  expect tab.value("Label") == "ＳＫ１２－０８"
}
