import test_tabs { BrowserTab, css, open_tab }

import ../player { drawn, press_square, responses, strings, tie }

with test_tabs

test "slack shows in the list and on the string, and holds the limb until it's taken up" {
  tab = open_tab("/")
  thread = css("[data-cord=queen_head] .thread")
  expect responses(tab) == ["123"]
  tab.click("Slack 2 for string 1, Queen's head")
  expect responses(tab) == ["001"]
  expect drawn(tab, "queen_head").ends_with("rotate(0.0)")
  expect (tab.attribute(thread, "d") else "").has('Q')

  press_square(tab, "shrug-1", times: 2)
  expect drawn(tab, "queen_head").ends_with("rotate(22.0)")
  expect not (tab.attribute(thread, "d") else "").has('Q')
}

test "a string can be moved to another anchor and another eyelet" {
  tab = open_tab("/")
  tab.click("Anchor of string 1, Queen's head")
  tab.click("Tip: hat")
  expect drawn(tab, "queen_head").ends_with("rotate(0.0)")
  tab.click("Eyelet of string 1, Queen's head")
  tab.click("×1, eyelet 3")

  // It starts at the hat's brim, and goes through the right-hand eyelet to the queen's bun.
  line = tab.attribute(css("[data-cord=queen_head] .thread"), "d") else ""
  expect line.starts_with("M 560.0 130.0") and line.ends_with("L 600.0 270.0 L 245.0 468.0")
}

test "a limb falls when its string is cut" {
  tab = open_tab("/")
  expect tab.is_visible("1 tied, of 3 eyelets. Par is 2.")
  tab.click("Cut string 1, Queen's head")
  expect tab.is_visible("0 tied, of 3 eyelets. Par is 2.") and tab.count(css("[data-cord]")) == 0
  expect drawn(tab, "queen_head").ends_with("rotate(0.0)")
}

test "a double click on the scissors cuts one string, and one Undo brings it back" {
  set_time_limit(120s)
  tab = open_tab("/?scene=sleeping-dragons")
  tab.double_click("Cut string 1, Queen's head")
  expect strings(tab) == ["Dragon's head from the right elbow"]
  tab.click("Undo")
  expect strings(tab) == ["Queen's head from the left elbow", "Dragon's head from the right elbow"]
  expect tab.is_disabled("Undo")
}

test "after a double click, a separate click or key press cuts the next string" {
  set_time_limit(120s)
  tab = open_tab("/?scene=sleeping-dragons")
  tab.double_click("Cut string 1, Queen's head")
  match each(0..3) {
    0 => tab.click("Cut string 1, Dragon's head")
    1 => tab.press("enter")
    else => tab.press("space")
  }

  expect strings(tab).is_empty()
}

test "of two strings on a limb, the one that demands more lifts it, and the other hangs loose" {
  tab = open_tab("/?scene=royal-referee")
  tie(tab, "left elbow", "queen's hand")
  tie(tab, "right knee", "queen's hand")
  press_square(tab, "shrug-1")
  press_square(tab, "stomp-1", times: 2)
  expect drawn(tab, "queen_hand").ends_with("rotate(-92.0)")
  expect (tab.attribute(css(".by-shrug .thread"), "d") else "").has('Q')
  expect not (tab.attribute(css(".by-stomp .thread"), "d") else "").has('Q')
}

test "swapping eyelets swaps the two strings' leverage" {
  tab = open_tab("/?scene=reluctant-knight")
  tab.press_in("Thread eyelet 4 (×3)", "enter")
  tie(tab, "left knee", "dragon's tail")
  tie(tab, "left knee", "knight's leg")
  expect responses(tab) == ["333", "123"] and tab.texts(css("button.leverage")) == ["×3", "×1"]
  tab.click("Eyelet of string 2, Knight's leg")
  tab.click("×3, eyelet 4 (swap with Dragon's tail)")
  expect responses(tab) == ["123", "333"] and tab.texts(css("button.leverage")) == ["×1", "×3"]
}

test "pointing at a string in the list lights it on the stage" {
  set_time_limit(120s)
  tab = open_tab("/?scene=sleeping-dragons")
  tab.hover(css("li.cord-row:last-child"))
  expect tab.attribute(css(".spotlit"), "data-cord") == "dragon_head"
  tab.hover(css("h1"))
  expect tab.count(css(".spotlit")) == 0
}

test "the keyboard's focus lights a string too" {
  tab = open_tab("/?scene=sleeping-dragons")
  tab.focus("Slack 0 for string 2, Dragon's head")
  expect lit(tab) == "dragon_head"
}

test "at each stop of the Tab key, just the string whose row has the focus is lit" {
  tab = open_tab("/?scene=sleeping-dragons")
  tab.focus("Beat 3 shrug: large")
  expect lit(tab) is none
  for limb in ["queen_head", "dragon_head"] {
    // A row has an anchor, an eyelet, three slacks and the scissors.
    for _ in 0..6 {
      tab.press("tab")
      expect lit(tab) == limb
    }
  }

  tab.focus("Perform")
  expect lit(tab) is none
}

test "a string that goes while its row has the focus doesn't leave the next one lit" {
  tab = open_tab("/")
  tie(tab, "hat", "queen's hand")
  tab.press_in("Cut string 2, Queen's hand", each("enter", "ctrl+z"))
  tie(tab, "hat", "queen's head")
  expect lit(tab) is none
}

fn lit(tab: BrowserTab) -> Text? {
  if tab.count(css(".spotlit")) == 0 { return none }
  tab.attribute(css(".spotlit"), "data-cord")
}
