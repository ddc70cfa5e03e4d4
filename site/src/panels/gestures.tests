import test_tabs { css, open_tab, wait }

import ../hand { laptop, open_window }
import ../player { drawn, press_square, row_of }
import ../stage/point { at }

with test_tabs

test "a square goes through the sizes, and the queen follows" {
  tab = open_tab("/")
  expect row_of(tab, "shrug") == "S--" and row_of(tab, "kick") == ""
  expect drawn(tab, "queen_head").ends_with("rotate(22.0)")
  press_square(tab, "shrug-2", times: 3)
  expect row_of(tab, "shrug") == "SL-"
  expect drawn(tab, "queen_head").ends_with("rotate(66.0)")
  press_square(tab, "shrug-2")
  expect drawn(tab, "queen_head").ends_with("rotate(0.0)")
  tab.press("2")
  tab.press("7")
  expect row_of(tab, "shrug") == "SM-"
  tab.click("Rehearse beat 1")
  expect drawn(tab, "queen_head").ends_with("rotate(22.0)")
}

test "there are from one to eight beats, and it's the rehearsed one that's removed" {
  tab = open_tab("/")
  press_square(tab, "shrug-3", times: 2)
  tab.click("Rehearse beat 2")
  tab.click("Remove beat 2")
  expect row_of(tab, "shrug") == "SM"
  tab.click("Remove beat 2")
  expect row_of(tab, "shrug") == "S" and tab.is_disabled("Remove beat 1")
  for _ in 0..7 { tab.click("Add a beat") }
  expect row_of(tab, "shrug") == "S-------" and tab.is_disabled("Add a beat")
}

test "a beat can be moved along the sequence" {
  set_time_limit(120s)
  tab = open_tab("/")
  tab.focus(css(".beats > li:first-child > button"))
  for key in ["space", "right", "space"] { tab.press(key) }
  expect row_of(tab, "shrug") == "-S-"
  expect tab.is_visible("Remove beat 2")
}

test "a beat that's dragged by its handle becomes the present one, and one Undo puts it back" {
  set_time_limit(120s)
  hand = open_window("sleeping-dragons", laptop)
  tab = hand.tab
  handle = hand.middle(css(".beats > li:first-child > button"))
  hand.drag([handle, at(hand.middle("Rehearse beat 3").x + 4.0, handle.y)])
  wait(1s)
  expect row_of(tab, "shrug") == "MLS" and tab.is_visible("Remove beat 3")
  tab.click("Undo")
  expect row_of(tab, "shrug") == "SML" and tab.is_disabled("Undo")
}
