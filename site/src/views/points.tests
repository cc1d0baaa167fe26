import test_tabs { css }
import ../helpers { bowl, drawn_at, open_bowl, open_tray, saved_tray, spots }

with test_tabs

const field = "Type or paste points"

test "points can be typed one at a time, or pasted together" {
  tab = open_tray([("A1", "Haji", [])])
  tab.type(field, "-30, 0")
  tab.press("enter")
  tab.paste(field, "x\ty\n30\t0\n0\t10\n")
  tab.click("Add points")
  expect tab.texts(css(".figure"))[0] == "91.9–110.0 mm" and tab.value(field) == ""
}

test "one bad line adds nothing, and keeps what was typed" {
  tab = open_bowl()
  tab.paste(field, "1 2\n3 four")
  tab.click("Add points")
  expect tab.is_visible("Line 2 needs two numbers, x and then y.")
  expect tab.value(field) == "1 2\n3 four" and saved_tray(tab).fragments[0].spots == bowl
}

test "too many points are turned down together" {
  tab = open_bowl()
  tab.paste(field, "1 2\n".repeat(198))
  tab.click("Add points")
  expect tab.is_visible("A fragment can have 200 points at most.")
  expect saved_tray(tab).fragments[0].spots == bowl
}

test "the table has each point, and how far it is from the arc" {
  tab = open_bowl()
  tab.press_in("Middle handle", "shift+down")
  expect tab.texts(css(".listing tbody tr")) == ["1 0.00", "2 1.00", "3 0.00"]
  expect tab.value("x of point 1") == "-30.00" and tab.value("y of point 2") == "10.00"
}

test "a point can be corrected or removed in the table" {
  tab = open_bowl()
  tab.type("x of point 3", "31.5")
  tab.type("y of point 2", "9")
  tab.double_click("Remove point 1")
  expect saved_tray(tab).fragments[0].spots == spots([(0.0, 9.0), (31.5, 0.0)])
}

test "the sheet holds still for a small correction, and follows a large one" {
  tab = open_bowl()
  tab.click("Zoom out")
  before = drawn_at(tab, "#point-1")
  tab.type("x of point 3", "35")
  tab.press("enter")
  expect drawn_at(tab, "#point-1") == before
  tab.type("x of point 3", "350")
  tab.press("enter")
  expect drawn_at(tab, "#point-3").x < 720.0
}
