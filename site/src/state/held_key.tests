// An arrow key that's held, and repeats.
import test_tabs { BrowserTab }
import ../helpers { open_on, quarters, saved_tray }
import ../rules/fragment { Spot }

with test_tabs

fn hold(tab: BrowserTab, target: Str, key: Str, repeats: Int) {
  tab.focus(target)
  tab.key_down(key)
  for _ in 0..repeats { tab.key_repeat(key) }
  tab.key_up(key)
}

fn middle_of_p(tab: BrowserTab) -> Spot? { saved_tray(tab).labeled("P")?.spots[1] }

// The ticket's 110 repeats count the first.
test "a key that's held for 110 repeats is one step, and leaves a deleted fragment to undo" {
  set_time_limit(120s)
  tab = open_on(quarters("RP"))
  tab.click("Delete this fragment")
  hold(tab, "Point 2", "up", 109)
  expect middle_of_p(tab) == Spot { x: 0.0, y: 61.2 }
  tab.click("Undo")
  expect middle_of_p(tab) == Spot { x: 0.0, y: 50.2 } and saved_tray(tab).labeled("R") is none
  tab.click("Undo")
  expect saved_tray(tab) == quarters("RP")
}

test "separate presses are separate steps" {
  tab = open_on(quarters("P"))
  for _ in 0..3 { tab.press_in("Point 2", "up") }
  expect middle_of_p(tab) == Spot { x: 0.0, y: 50.5 }
  tab.click("Undo")
  expect middle_of_p(tab) == Spot { x: 0.0, y: 50.4 }
}

test "undo keeps the last 100 steps" {
  set_time_limit(120s)
  tab = open_on(quarters("P"))
  for _ in 0..101 { tab.press_in("Point 2", "up") }
  for _ in 0..100 { tab.press("ctrl+z") }
  expect middle_of_p(tab) == Spot { x: 0.0, y: 50.3 } and tab.is_disabled("Undo")
}
