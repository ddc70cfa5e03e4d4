// Practicing a line, with the page's own controls.
import test_tabs { BrowserTab, css, open_tab, wait }

import ./player {
  headline, open_scene, perform, press_line, press_square, purse, solve_first_scene,
  start_a_quiet_show, tie, tie_referees_rig, write_row,
}

with test_tabs

const no_credit = "It wouldn't get that line's credit in the show."

fn practiced(tab: BrowserTab) -> List<Text> {
  tab.texts(css(".script li:has([aria-pressed=true]) .mark"))
}

test "a line can be practiced while the show is stuck before it, and the show stays as it was" {
  tab = open_tab("/?scene=royal-referee")
  tie_referees_rig(tab)
  write_row(tab, "shrug", "--MLM")
  write_row(tab, "stomp", "SM-MM")
  twitchy = tab.texts(css(".beat-number.twitchy"))
  expect twitchy.has("4") and tab.count(css(".stuck")) == 1

  press_line(tab, 4)
  expect headline(tab) == "Practice: beat 4 matches line 4 cleanly." and tab.is_visible(no_credit)
  expect tab.count(css(".blame, .alarm, .twitch, .stuck, .over, .ghost-limb")) == 0
  expect tab.texts(css("#line-4 .met")) == ["3", "2", "3"] and tab.count(css(".script .met")) == 3
  expect tab.texts(css(".credited .mark")) == ["1"]
    and tab.texts(css(".beat-number.clean")) == ["1"]
  expect tab.texts(css(".beat-number.twitchy")) == twitchy

  tab.click("Rehearse beat 5")
  expect headline(tab) == "Practice: beat 5 doesn't match line 4." and not tab.is_visible(no_credit)
  expect tab.count(css(".blame, .twitch")) == 0 and tab.count(css(".ghost-limb")) == 2
  expect tab.texts(css(".shortfall")) == [
    "Queen's hand should be at 3, but only reaches 2.",
    "Dragon's head should be at 3, but only reaches 2.",
  ]

  expect perform(tab) == 0 and purse(tab, "royal-referee") == 0 and practiced(tab) == []
  expect tab.texts(css(".review .aside")) == ["1 of 5 played", "4 twitches", "4 tied"]
}

test "in practice, a beat isn't extra, and its twitches go by the line" {
  tab = open_tab("/")
  tie(tab, "hat", "queen's hand")
  write_row(tab, "tip", "-SL")
  tab.click("Rehearse beat 1")
  press_line(tab, 2)
  expect headline(tab) == "Practice: beat 3 matches line 2 cleanly."
    and not tab.is_visible(no_credit)

  tab.click("Rehearse beat 2")
  expect tab.count(css(".twitch, .blame")) == 0
  expect tab.texts(css(".shortfall")) == ["Queen's hand should be at 3, but only reaches 1."]

  press_line(tab, 3)
  expect headline(tab) == "Practice: beat 3 doesn't match line 3."
  expect tab.texts(css(".twitch strong")) == ["Queen's hand twitches to 3, and should stop at 1."]
  expect tab.texts(css(".trace")) == ["lift 3 ← eyelet 2 (×1) ← slack 0 ← hat ← large tip"]
  expect tab.attribute(css(".blame"), "d") == tab.attribute(css(".cord.by-tip .thread"), "d")
  expect tab.texts(css(".shortfall"))
    == ["Queen's head should be at 2, but nothing pulls it on this beat."]
  expect tab.texts(css("#line-3 .over")) == ["1"]

  press_line(tab, 3)
  expect headline(tab) == "Beat 3 plays line 2 cleanly." and tab.count(css(".blame")) == 0
}

test "a match is told that it has no credit when its credit is for another line" {
  tab = open_tab("/?scene=2-10000000-10000000-01000000")
  for limb in ["queen's head", "queen's hand"] { tie(tab, "hat", limb) }
  write_row(tab, "tip", "SS")
  press_line(tab, 2)
  expect headline(tab) == "Practice: beat 2 matches line 2, with a twitch."
    and not tab.is_visible(no_credit)
  tab.click("Rehearse beat 1")
  expect headline(tab) == "Practice: beat 1 matches line 2, with a twitch."
    and tab.is_visible(no_credit)
}

test "the line stays chosen through edits, Undo, other beats and other tabs" {
  tab = open_tab("/?scene=sleeping-dragons")
  tab.press_in(css("#line-1 .words"), each("enter", "space"))
  for control in [
    "Rehearse beat 3", "Next twitch", "Remove beat 3", "Undo", "Redo", "Add a beat",
    "Beat 3 shrug: still", "Cut string 1, Queen's head", "Start this scene over",
  ] {
    tab.click(control)
    expect practiced(tab) == ["1"]
  }

  press_square(open_tab("/?scene=sleeping-dragons"), "shrug-1")
  expect headline(tab) == "Practice: beat 1 doesn't match line 1."
}

test "practice ends with its line, the notes' button, a show, another scene or a reload" {
  tab = open_tab("/?scene=stolen-moon")
  press_line(tab, 7)
  expect practiced(tab) == ["7"] and tab.is_visible("End practice")
  match each(0..5) {
    0 => press_line(tab, 7)
    1 => tab.click("End practice")
    2 => start_a_quiet_show(tab)
    3 => {
      open_scene(tab, each("good-morning", "free-play"))
      tab.back()
    }
    else => tab.reload()
  }

  expect practiced(tab) == [] and not tab.is_visible("End practice")
  expect headline(tab).ends_with("doesn't play line 1 yet.")
}

test "pressing a line stops a show, which earns nothing" {
  tab = open_tab("/")
  solve_first_scene(tab)
  start_a_quiet_show(tab)
  wait(each(500ms, 6s, 10500ms))
  press_line(tab, 2)
  wait(20s)
  expect headline(tab) == "Practice: beat 2 matches line 2 cleanly." and tab.is_visible("Perform")
  expect tab.count(css(".review, .curtains.closed")) == 0 and purse(tab, "good-morning") == 0
}

test "a line's heights can be pressed too" {
  set_time_limit(120s)
  tab = open_tab("/")
  line = tab.bounding_box(css("#line-2"))
  tab.point_at(css("#line-2"), 30.0, line.height - 15.0)
  tab.pointer_down()
  wait(300ms)
  tab.pointer_up()
  expect practiced(tab) == ["2"]
}

test "free play's lines can't be practiced" {
  tab = open_tab("/?scene=free-play")
  press_line(tab, 2)
  expect tab.count(css(".script button, .end-practice")) == 0 and tab.is_visible("Remove beat 1")
}
