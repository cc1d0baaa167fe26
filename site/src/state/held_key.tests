// A key that's held, and repeats.
import json
import random
import test_tabs { BrowserTab }
import ../helpers { lettered, open_on, saved_tray, spots }
import ../rules/fragment { Spot }
import ../rules/tray { Tray }

with test_tabs

fn hold(tab: BrowserTab, target: Str, key: Str, repeats: Int) {
  tab.focus(target)
  tab.key_down(key)
  for _ in 0..repeats { tab.key_repeat(key) }
  tab.key_up(key)
}

fn middle_of_p(tab: BrowserTab) -> Spot? { saved_tray(tab).labeled("P")?.spots[1] }

// The key moves the point 110 times, once as it goes down and once for each of 109 repeats. That's
// more than the 100 steps that Undo keeps.
test "a key that's held for 110 repeats is one step, and leaves a deleted fragment to undo" {
  set_time_limit(120s)
  tab = open_on(lettered("RP"))
  tab.click("Delete this fragment")
  hold(tab, "Point 2", "up", 109)
  expect middle_of_p(tab) == Spot { x: 0.0, y: 61.2 }
  tab.click("Undo")
  expect middle_of_p(tab) == Spot { x: 0.0, y: 50.2 } and saved_tray(tab).labeled("R") is none
  tab.click("Undo")
  expect saved_tray(tab) == lettered("RP")
}

test "separate presses are separate steps" {
  tab = open_on(lettered("P"))
  for _ in 0..3 { tab.press_in("Point 2", "up") }
  expect middle_of_p(tab) == Spot { x: 0.0, y: 50.5 }
  tab.click("Undo")
  expect middle_of_p(tab) == Spot { x: 0.0, y: 50.4 }
}

test "undo keeps the last 100 steps" {
  set_time_limit(120s)
  tab = open_on(lettered("P"))
  for _ in 0..101 { tab.press_in("Point 2", "up") }
  for _ in 0..100 { tab.press("ctrl+z") }
  expect middle_of_p(tab) == Spot { x: 0.0, y: 50.3 } and tab.is_disabled("Undo")
}

const targets = ["Point 1", "Point 2", "First handle", "Middle handle", "Measuring error"]

test "each Undo takes back just one press, whatever it moved and however long it was held" {
  set_time_limit(120s)
  var chance = random.new(each(0..3))
  tab = open_on(lettered("P"))
  var trays: List<Tray> = [saved_tray(tab)]
  for target in chance.sample(targets, targets.size) {
    for _ in 0..2 {
      hold(tab, target, ["up", "down", "left", "right"][chance.below(4)], chance.below(4))
      if saved_tray(tab) != trays.last() { trays.push(saved_tray(tab)) }
    }
  }

  for tray in reverse trays[..trays.size - 1] {
    tab.click("Undo")
    expect saved_tray(tab) == tray
  }

  expect tab.is_disabled("Undo")
}

type Meanwhile = undo | other_tab | other_edit | other_point

test "a key that's still held after something else has happened begins a new step" {
  tab = open_on(lettered("P"))
  tab.focus("Point 2")
  tab.key_down("up")
  match each(Meanwhile.all) {
    :undo => tab.press("ctrl+z")
    :other_tab => tab.store(:local, "tray", json.encode(lettered("R")))
    :other_edit => tab.press("delete")
    :other_point => tab.focus("Point 1")
  }

  before = saved_tray(tab)
  for _ in 0..3 { tab.key_repeat("up") }
  tab.key_up("up")
  expect saved_tray(tab) != before
  tab.click("Undo")
  expect saved_tray(tab) == before
}

test "Delete leaves a handle, and a held Backspace removes one point, as one step" {
  tab = open_on(lettered("P"))
  tab.press_in("Middle handle", "delete")
  expect saved_tray(tab) == lettered("P") and tab.is_disabled("Undo")
  hold(tab, "Point 2", "backspace", 5)
  ends = spots([(-35.5, 35.5), (35.5, 35.5)])
  expect saved_tray(tab).fragments[0].spots == ends
  tab.press("ctrl+z")
  expect saved_tray(tab) == lettered("P") and tab.is_disabled("Undo")
  tab.press("ctrl+shift+z")
  expect saved_tray(tab).fragments[0].spots == ends
}

test "Shift lengthens a held key's moves without beginning a new step" {
  tab = open_on(lettered("P"))
  tab.focus("Point 2")
  tab.key_down("up")
  tab.key_down("shift")
  tab.key_repeat("up")
  tab.key_up("shift")
  tab.key_repeat("up")
  tab.key_up("up")
  expect middle_of_p(tab) == Spot { x: 0.0, y: 51.4 }
  tab.click("Undo")
  expect saved_tray(tab) == lettered("P") and tab.is_disabled("Undo")
}
