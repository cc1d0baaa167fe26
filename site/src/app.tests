import test_tabs { css, open_tab }

with test_tabs

test "a first visit opens on the example tray, with its first fragment chosen" {
  tab = open_tab("/")
  expect tab.is_visible("18 fragments")
  expect tab.texts(css(".tray [aria-current=true] strong")) == ["SK12-01"]
  expect tab.count(css(".tray .undetermined")) == 2
  tab.click("Open SK12-06")
  expect tab.texts(css(".tray [aria-current=true]")) == ["SK12-06 Haji Undetermined"]
}
