import test_tabs { css, open_tab }

import ./player { press_square, row_of }

with test_tabs

test "the keys step through the beats, and stop at each end" {
  tab = open_tab("/")
  tab.press(",")
  expect tab.is_visible("Remove beat 1")
  for _ in 0..5 { tab.press(".") }
  expect tab.is_visible("Remove beat 3")
  tab.press(",")
  expect tab.is_visible("Remove beat 2")
}

test "the keys undo, redo and perform" {
  set_time_limit(120s)
  tab = open_tab("/")
  press_square(tab, "tip-1")
  tab.press("ctrl+z")
  expect row_of(tab, "tip") == "---"
  tab.press("ctrl+shift+z")
  expect row_of(tab, "tip") == "S--"
  tab.press("p")
  expect tab.is_visible("Stop")
  tab.press("p")
  expect tab.is_visible("Perform")
}

test "the help lists the keys, and they do nothing while it's open" {
  tab = open_tab("/")
  tab.click("How to play")
  expect tab.has_text(css(".help"), "Rehearse the next beat")
  tab.press(".")
  tab.click("On with the show")
  expect tab.count(css(".help")) == 0 and tab.is_visible("Remove beat 1")
}
