import test_tabs { BrowserTab, css, open_tab }

import ../hand { laptop, open_window }
import ../player {
  headline, open_scene, perform, press_line, press_square, solve_first_scene, tie, tie_referees_rig,
  write_row,
}

with test_tabs

fn shortfalls(tab: BrowserTab) -> List<Text> { tab.texts(css(".shortfall")) }

test "the notes say why a limb falls short, and a ghost shows where it should be" {
  tab = open_tab("/")
  expect headline(tab) == "Beat 1 plays line 1 cleanly." and tab.count(css(".ghost-limb")) == 0
  tab.click("Rehearse beat 2")
  expect headline(tab) == "Beat 2 doesn't play line 2 yet."
  expect shortfalls(tab) == ["Queen's hand should be at 3, but has no string."]
  expect tab.attribute(css(".ghost-limb > g"), "transform")
    == "translate(284.0 496.0) rotate(-134.0)"
  tie(tab, "hat", "queen's hand")
  expect shortfalls(tab) == ["Queen's hand should be at 3, but nothing pulls it on this beat."]
  press_square(tab, "tip-2")
  expect shortfalls(tab) == ["Queen's hand should be at 3, but only reaches 1."]
  tab.click("Slack 1 for string 2, Queen's hand")
  expect shortfalls(tab) == ["Queen's hand should be at 3, but the pull only takes up slack."]
}

test "a twitch is traced along the string that caused it, and not along an innocent one" {
  tab = open_tab("/")
  tie(tab, "hat", "queen's hand")
  tie(tab, "right elbow", "queen's hand")
  expect headline(tab) == "Beat 1 plays line 1, with a twitch."
  expect tab.texts(css(".twitch strong")) == ["Queen's hand twitches to 1, and should be still."]
  expect tab.texts(css(".trace"))
    == ["lift 1 ← eyelet 3 (×1) ← slack 0 ← right elbow ← small shrug"]
  expect tab.texts(css(".tally")) == ["1 twitch"] and not tab.is_visible("Next twitch")
  expect tab.count(css(".blame")) == 1
  expect tab.attribute(css(".blame"), "d")
    == tab.attribute(css(".by-shrug[data-cord=queen_hand] .thread"), "d")

  tab.click("Slack 1 for string 3, Queen's hand")
  expect tab.count(css(".trace, .tally")) == 0 and tab.count(css(".blame")) == 0

  press_square(tab, "shrug-1", times: 2)
  expect tab.texts(css(".tally")) == ["2 twitches"] and tab.is_visible("Next twitch")
  expect tab.texts(css(".twitch strong")) == [
    "Queen's head twitches to 3, and should stop at 1.",
    "Queen's hand twitches to 2, and should be still.",
  ]
  expect tab.texts(css(".trace"))[1]
    == "lift 2 ← eyelet 3 (×1) ← slack 1 ← right elbow ← large shrug"
}

test "pointing at a trace lights its string on the stage, and no other" {
  set_time_limit(120s)
  tab = open_window("sleeping-dragons", laptop).tab
  tab.hover(css(".trace"))
  expect tab.count(css(".spotlit")) == 1
  expect tab.attribute(css(".spotlit"), "data-cord") == "dragon_head"
  tab.hover(css("h1"))
  expect tab.count(css(".spotlit")) == 0
}

test "the headline is marked as clean for a credit or a match that has no twitch, and in free play" {
  tab = open_tab("/?scene=sleeping-dragons")
  clean = css(".notes h2.clean")
  expect tab.count(clean) == 0
  press_line(tab, 1)
  expect headline(tab) == "Practice: beat 1 matches line 1, with a twitch."
    and tab.count(clean) == 0
  tab.click("Slack 2 for string 2, Dragon's head")
  expect tab.texts(clean) == ["Practice: beat 1 matches line 1 cleanly."]
  press_line(tab, 2)
  tab.click("Rehearse beat 1")
  expect tab.count(clean) == 0 and tab.is_visible("No twitches")
  tab.click("End practice")
  expect tab.texts(clean) == ["Beat 1 plays line 1 cleanly."]
  open_scene(tab, "free-play")
  expect tab.texts(clean) == ["Nobody moves."]
}

test "a pose that's early, repeated or after the end is called so" {
  tab = open_tab("/")
  press_square(tab, "shrug-2")
  expect headline(tab) == "Beat 2 repeats line 1, which only counts once. Line 2 is next."
  press_square(tab, "shrug-2", times: 3)
  solve_first_scene(tab)
  tab.click("Add a beat")
  expect headline(tab) == "Beat 4 comes after the last line."
  press_square(tab, "tip-4")
  expect headline(tab) == "Beat 4 comes after the last line, and should be still."
  press_square(tab, "tip-2")
  tab.click("Rehearse beat 3")
  expect headline(tab) == "Beat 3 is line 3's pose, but line 2 has to come first."
  tab.click("The script has been stuck since beat 2")
  expect headline(tab) == "Beat 2 doesn't play line 2 yet." and tab.count(css(".stuck")) == 0
}

test "a beat that falls short only twitches once a later beat plays its line" {
  tab = open_tab("/")
  tie(tab, "hat", "queen's hand")
  tab.click("Rehearse beat 3")
  tab.click("Remove beat 3")
  press_square(tab, "tip-2")
  falls_short: List<Text> = ["Queen's hand should be at 3, but only reaches 1."]
  expect tab.count(css(".twitch, .blame")) == 0 and shortfalls(tab) == falls_short

  tab.click("Add a beat")
  write_row(tab, "tip", "-SL")
  tab.click("Rehearse beat 2")
  expect tab.texts(css(".twitch strong")) == ["Queen's hand twitches to 1, and should be still."]
  expect tab.count(css(".blame")) == 1 and tab.count(css(".shortfall, .ghost-limb")) == 0

  tab.click("Undo")
  expect tab.count(css(".twitch, .blame")) == 0 and shortfalls(tab) == falls_short
}

test "an extra beat is traced along every string that lifts a limb, and can be removed" {
  set_time_limit(120s)
  tab = open_tab("/?scene=royal-referee")
  tie_referees_rig(tab)
  tab.click("Add a beat")
  write_row(tab, "shrug", "-S-MLM")
  write_row(tab, "stomp", "SML-MM")
  expect perform(tab) == 1
  tab.click("See what went wrong in beat 2")
  expect tab.texts(css(".twitch strong")) == [
    "Queen's hand twitches to 1, and should be still.",
    "Knight's sword twitches to 2, and should be still.",
  ]
  expect tab.texts(css(".trace")) == [
    "lift 1 ← eyelet 1 (×1) ← slack 0 ← left elbow ← small shrug",
    "lift 1 ← eyelet 3 (×1) ← slack 1 ← right knee ← medium stomp",
    "lift 2 ← eyelet 4 (×1) ← slack 0 ← right knee ← medium stomp",
  ]
  expect tab.count(css(".blame")) == 3
  tab.click("Remove beat 2")
  expect perform(tab) == 3
}

test "a beat that only takes up slack is a harmless pause" {
  tab = open_tab("/?scene=1-10000000")
  tie(tab, "hat", "queen's head")
  tab.click("Slack 1 for string 1, Queen's head")
  tab.click("Add a beat")
  write_row(tab, "tip", "SM")
  tab.click("Rehearse beat 1")
  expect headline(tab) == "Beat 1 is a pause. Beat 2 plays line 1."
  expect tab.count(css(".twitch, .shortfall")) == 0
  expect perform(tab) == 3
  expect tab.texts(css(".review .aside")) == ["1 of 1 played", "0 twitches", "1 tied"]
}
