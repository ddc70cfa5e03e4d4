import test_tabs { css, open_tab }

import ../player { drawn, press_square, responses }

with test_tabs

test "slack shows in the list and on the string, and holds the limb until it's taken up" {
  tab = open_tab("/")
  thread = css("[data-cord=queen_head] .thread")
  expect responses(tab) == ["123"]
  tab.click("Slack 2 for string 1, Queen's head")
  expect responses(tab) == ["001"]
  expect drawn(tab, "queen_head").ends_with("rotate(0.0)")
  expect (tab.attribute(thread, "d") else "").has('Q')

  press_square(tab, "shrug-1", times: 2)
  expect drawn(tab, "queen_head").ends_with("rotate(22.0)")
  expect not (tab.attribute(thread, "d") else "").has('Q')
}

test "a string can be moved to another anchor and another eyelet" {
  tab = open_tab("/")
  tab.click("Anchor of string 1, Queen's head")
  tab.click("Tip: hat")
  expect drawn(tab, "queen_head").ends_with("rotate(0.0)")
  tab.click("Eyelet of string 1, Queen's head")
  tab.click("×1, eyelet 3")

  // It starts at the hat's brim, and goes through the right-hand eyelet to the queen's bun.
  line = tab.attribute(css("[data-cord=queen_head] .thread"), "d") else ""
  expect line.starts_with("M 560.0 130.0") and line.ends_with("L 600.0 270.0 L 245.0 468.0")
}

test "a limb falls when its string is cut" {
  tab = open_tab("/")
  expect tab.is_visible("1 tied, of 3 eyelets. Par is 2.")
  tab.click("Cut string 1, Queen's head")
  expect tab.is_visible("0 tied, of 3 eyelets. Par is 2.") and tab.count(css("[data-cord]")) == 0
  expect drawn(tab, "queen_head").ends_with("rotate(0.0)")
}
