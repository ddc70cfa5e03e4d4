import test_tabs { BrowserTab, css, open_tab }

import ../player { press_square, solve_first_scene, tie }

with test_tabs

fn headline(tab: BrowserTab) -> Text { tab.texts(css(".notes h2")).join("") }
fn shortfalls(tab: BrowserTab) -> List<Text> { tab.texts(css(".shortfall")) }

test "the notes say why a limb falls short, and a ghost shows where it should be" {
  tab = open_tab("/")
  expect headline(tab) == "Beat 1 plays line 1 cleanly." and tab.count(css(".ghost-limb")) == 0
  tab.click("Rehearse beat 2")
  expect headline(tab) == "Beat 2 doesn't play line 2 yet."
  expect shortfalls(tab) == ["Queen's hand should be at 3, but has no string."]
  expect tab.attribute(css(".ghost-limb > g"), "transform")
    == "translate(284.0 496.0) rotate(-134.0)"
  tie(tab, "hat", "queen's hand")
  expect shortfalls(tab) == ["Queen's hand should be at 3, but nothing pulls it on this beat."]
  press_square(tab, "tip-2")
  expect shortfalls(tab) == ["Queen's hand should be at 3, but only reaches 1."]
  tab.click("Slack 1 for string 2, Queen's hand")
  expect shortfalls(tab) == ["Queen's hand should be at 3, but the pull only takes up slack."]
}

test "a twitch is traced along the string that caused it, and not along an innocent one" {
  tab = open_tab("/")
  tie(tab, "hat", "queen's hand")
  tie(tab, "right elbow", "queen's hand")
  expect headline(tab) == "Beat 1 plays line 1, with a twitch."
  expect tab.texts(css(".twitch strong")) == ["Queen's hand twitches to 1, and should be still."]
  expect tab.texts(css(".trace"))
    == ["lift 1 ← eyelet 3 (×1) ← slack 0 ← right elbow ← small shrug"]
  expect tab.count(css(".blame")) == 1
  expect tab.attribute(css(".blame"), "d")
    == tab.attribute(css(".by-shrug[data-cord=queen_hand] .thread"), "d")

  tab.click("Slack 1 for string 3, Queen's hand")
  expect tab.count(css(".trace")) == 0 and tab.count(css(".blame")) == 0

  press_square(tab, "shrug-1", times: 2)
  expect tab.texts(css(".twitch strong")) == [
    "Queen's head twitches to 3, and should stop at 1.",
    "Queen's hand twitches to 2, and should be still.",
  ]
  expect tab.texts(css(".trace"))[1]
    == "lift 2 ← eyelet 3 (×1) ← slack 1 ← right elbow ← large shrug"
}

test "a pose that's early, repeated or after the end is called so" {
  tab = open_tab("/")
  press_square(tab, "shrug-2")
  expect headline(tab) == "Beat 2 repeats line 1, which only counts once. Line 2 is next."
  press_square(tab, "shrug-2", times: 3)
  solve_first_scene(tab)
  tab.click("Add a beat")
  expect headline(tab) == "Beat 4 comes after the last line."
  press_square(tab, "tip-4")
  expect headline(tab) == "Beat 4 comes after the last line, and should be still."
  press_square(tab, "tip-2")
  tab.click("Rehearse beat 3")
  expect headline(tab) == "Beat 3 is line 3's pose, but line 2 has to come first."
  tab.click("The script has been stuck since beat 2")
  expect headline(tab) == "Beat 2 doesn't play line 2 yet." and tab.count(css(".stuck")) == 0
}
