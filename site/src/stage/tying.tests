// What pressing pegs ties, in any order, and what lets go of the string. These tests only name the
// pegs. If the pointer's place, path or device matters, a test goes in pointing.tests.
import test_tabs { css, open_tab }

import ../hand { laptop, open_window }
import ../player { goes_through, prompt, strings, tie }

with test_tabs

const first_string = "Queen's head from the left elbow"

test "two presses tie a string through the nearest free eyelet, from either end" {
  set_time_limit(120s)
  tab = open_tab("/")
  tab.click("Tie to the hat")
  tab.click("Tie to the queen's hand")
  expect goes_through(tab, "queen_hand", "480.0 270.0")
  tie(tab, "queen's head", "right elbow")
  expect strings(tab)
    == [first_string, "Queen's hand from the hat", "Queen's head from the right elbow"]
}

test "a third press chooses the eyelet" {
  set_time_limit(120s)
  tab = open_tab("/")
  tab.click("Tie to the hat")
  tab.click("Thread eyelet 3 (×1)")
  expect tab.is_visible("From the hat, through eyelet 3, to a puppet's ring.")
  tab.click("Tie to the queen's hand")
  expect goes_through(tab, "queen_hand", "600.0 270.0")
}

test "an eyelet can be pressed first, changed for another, and forgotten" {
  set_time_limit(120s)
  tab = open_window("reluctant-knight", laptop).tab
  tab.click("Thread eyelet 4 (×3)")
  expect prompt(tab) == "Now choose a button on the performer, and a puppet's ring."
  tab.click("Thread eyelet 2 (×2)")
  tab.click("Tie to the left knee")
  expect prompt(tab) == "From the left knee, through eyelet 2, to a puppet's ring."
  tab.click("Thread eyelet 2 (×2)")
  tab.click("Tie to the dragon's tail")
  expect strings(tab) == ["Dragon's tail from the left knee"]
  expect goes_through(tab, "dragon_tail", "540.0 270.0")
  expect tab.texts(css("button.leverage")) == ["×1"] and tab.is_visible("Thread eyelet 1 (×1)")
  expect not tab.is_visible("Thread eyelet 3 (×1)")
}

test "a show lets go of the string, even if it's stopped at once" {
  set_time_limit(120s)
  tab = open_window("good-morning", laptop).tab
  for control in ["Tie to the hat", "Perform", "Stop"] { tab.click(control) }
  expect prompt(tab) == ""
  tab.click("Tie to the queen's hand")
  expect strings(tab) == [first_string]
  expect prompt(tab)
    == "From the queen's hand, through an eyelet if you like, to a button on the performer."
}

test "a second press, Escape or a change to the rig lets go of the string" {
  set_time_limit(120s)
  tab = open_tab("/")
  tab.click("Tie to the hat")
  match each(0..3) {
    0 => tab.click("Tie to the hat")
    1 => tab.press("escape")
    else => tab.click("Slack 1 for string 1, Queen's head")
  }

  tab.click("Tie to the queen's hand")
  expect strings(tab) == [first_string]
}

test "with every eyelet taken, the player is told to cut a string" {
  set_time_limit(120s)
  tab = open_tab("/")
  for _ in 0..2 { tie(tab, "hat", "queen's hand") }
  tab.click("Tie to the hat")
  expect tab.is_visible("Every eyelet is taken. Cut a string to free one.")
  expect strings(tab).size == 3 and tab.count(css(".loose-end")) == 0
}
