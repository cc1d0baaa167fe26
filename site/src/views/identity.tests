import test_tabs { css }
import ../helpers { lettered, open_on, open_spelled_tray, saved_tray }

with test_tabs

test "the Ware field offers the tray's wares as first spelled, and then the well-known ones" {
  tab = open_spelled_tray()
  tab.press_in("Ware", "down")
  expect tab.texts(css("[role=option]"))
    == ["Sue", "Ｈａｊｉ", "Bizen", "Jōmon", "Yayoi", "Ash-glazed", "Gaki"]
}

test "a label can have 120 bytes, and no more" {
  tab = open_on(lettered("P").with_error(1.25))
  tab.type("Label", "甕".repeat(41))
  tab.press("enter")
  expect tab.is_visible("A label or a ware needs a short name.") and tab.value("Label") == "P"
  expect tab.is_disabled("Undo")
  tab.type("Label", "甕".repeat(40))
  tab.press("enter")
  expect saved_tray(tab).fragments[0].label == "甕".repeat(40)
}
