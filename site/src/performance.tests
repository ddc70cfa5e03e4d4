import test_tabs { css, open_tab, wait }

import ./player {
  open_scene, perform, press_square, purse, solve_first_scene, start_a_quiet_show, tie, write_row,
}

with test_tabs

test "a show credits the lines one at a time, and then earns its coins" {
  set_time_limit(120s)
  tab = open_tab("/")
  solve_first_scene(tab)
  tab.click("Perform")
  expect tab.count(css(".curtains.closed")) == 1 and tab.count(css(".credited")) == 0
  wait(3s)
  expect tab.texts(css(".caption")) == ["The queen nods to her public."]
  expect tab.count(css(".credited")) == 1 and tab.count(css(".crowd.delighted")) == 1
  wait(3s)
  expect tab.texts(css(".caption")) == ["She waves to the back row."]
  expect (tab.attribute(css("[data-limb=queen_hand]"), "transform") else "").ends_with("(-134.0)")
  wait(6s)
  expect tab.is_visible("Bravo! Bravissimo!") and tab.count(css(".review .coin.won")) == 3
  expect tab.texts(css(".review .aside")) == ["3 of 3 played", "0 twitches", "2 tied"]
}

test "an unfinished show earns nothing, and leads to the beat that went wrong" {
  tab = open_tab("/")
  expect perform(tab) == 0
  expect tab.texts(css(".review .aside")) == ["1 of 3 played", "0 twitches", "1 tied"]
  tab.click("See what went wrong in beat 2")
  expect tab.is_visible("Beat 2 doesn't play line 2 yet.") and tab.count(css(".review")) == 0
}

test "a twitch costs two coins, and a spare string costs one" {
  tab = open_tab("/")
  solve_first_scene(tab)
  tie(tab, "right elbow", "queen's hand")
  tab.click("Slack 1 for string 3, Queen's hand")
  expect perform(tab) == 2
  tab.click("Back to the strings")
  press_square(tab, "shrug-2")
  expect perform(tab) == 1
  expect tab.texts(css(".review .aside")) == ["3 of 3 played", "1 twitch", "3 tied"]
  expect tab.is_visible("See what went wrong in beat 2")
}

test "a show that's stopped, or whose act is changed, gets no review and no coins" {
  set_time_limit(120s)
  tab = open_tab("/")
  solve_first_scene(tab)
  start_a_quiet_show(tab)
  wait(each(500ms, 6s, 10500ms))
  match each(0..7) {
    0 => tab.click("Stop")
    1 => tab.click("Rehearse beat 1")
    2 => tab.click("Cut string 2, Queen's hand")
    3 => tab.click("Undo")
    4 => tab.reload()
    5 => open_tab("/").click("Add a beat")
    else => tab.click("Add a beat")
  }

  wait(20s)
  expect tab.is_visible("Perform") and tab.count(css(".review, .curtains.closed")) == 0
  expect purse(tab, "good-morning") == 0
}

test "typing the size that a square already has doesn't play its line out of turn" {
  tab = open_tab("/")
  solve_first_scene(tab)
  start_a_quiet_show(tab)
  wait(2s)
  tab.press_in(css("[data-square=tip-3]"), "1")
  expect tab.is_visible("Perform") and tab.count(css(".caption em")) == 0
}

test "whatever is pressed, a show either stops or keeps to its beat" {
  set_time_limit(120s)
  tab = open_tab("/?scene=sleeping-dragons")
  start_a_quiet_show(tab)
  wait(5s)
  match each(0..10) {
    0 => tab.click("Start this scene over")
    1 => tab.press_in(css("[data-square=shrug-1]"), "1")
    2 => tab.press_in(css("[data-square=shrug-3]"), "3")
    3 => tab.click("Slack 0 for string 1, Queen's head")
    4 => tab.click("Rehearse beat 3")
    5 => tab.click("Remove beat 2")
    6 => tab.click("Add a beat")
    7 => tab.press(each(",", ".", "ctrl+z", "ctrl+shift+z", "escape"))
    8 => open_scene(tab, each("sleeping-dragons", "serenade"))
    else => open_tab("/?scene=sleeping-dragons").click("Rehearse beat 1")
  }

  expect tab.texts(css(".caption em"))
    == if tab.is_visible("Stop") { ["She bows. The dragon snores on."] } else { [] }
}

test "a show that's stopped and begun again has to be played from the start" {
  tab = open_tab("/")
  solve_first_scene(tab)
  start_a_quiet_show(tab)
  wait(8s)
  tab.click("Stop")
  tab.click("Perform")

  // Three beats and the curtains take 10.9 seconds.
  wait(10500ms)
  expect purse(tab, "good-morning") == 0 and tab.count(css(".review")) == 0
  wait(1s)
  expect purse(tab, "good-morning") == 3 and tab.count(css(".review")) == 1
}

test "the music stays off once it's been turned off" {
  tab = open_tab("/")
  expect tab.attribute("Music", "aria-pressed") == "true"
  tab.click("Music")
  tab.reload()
  expect tab.attribute("Music", "aria-pressed") == "false"
}

test "a twitch is traced during the show too, and puzzles the crowd" {
  tab = open_tab("/?scene=sleeping-dragons")
  start_a_quiet_show(tab)
  expect tab.count(css(".blame")) == 0
  wait(3s)
  expect tab.count(css(".blame")) == 1 and tab.count(css(".crowd.puzzled")) == 1
}

test "a pause between lines delays the captions, and isn't what went wrong" {
  tab = open_tab("/")
  tie(tab, "hat", "queen's hand")
  for _ in 0..2 { tab.click("Add a beat") }
  press_square(tab, "tip-3", times: 3)
  press_square(tab, "shrug-4", times: 2)
  press_square(tab, "tip-4")
  press_square(tab, "tip-5")
  start_a_quiet_show(tab)
  wait(6s)
  expect tab.count(css(".caption em")) == 0
  wait(3s)
  expect tab.texts(css(".caption em")) == ["She waves to the back row."]
  wait(10s)
  expect tab.is_visible("A polite cough") and tab.is_visible("See what went wrong in beat 5")
}

test "pauses aren't blamed for a later line that's missed" {
  tab = open_tab("/")
  tie(tab, "hat", "queen's hand")
  for _ in 0..2 { tab.click("Add a beat") }
  press_square(tab, "tip-4", times: 3)
  press_square(tab, "shrug-5")
  if each(true, false) {
    expect perform(tab) == 0
    expect tab.texts(css(".review .primary")) == ["See what went wrong in beat 5"]
  } else {
    tab.click("Rehearse beat 3")
    expect tab.count(css(".stuck")) == 0
    press_square(tab, "tip-4")
    expect tab.texts(css(".stuck")) == ["The script has been stuck since beat 2"]
  }
}

test "a show that strays from the script between its lines gets one coin, and keeps those it had" {
  set_time_limit(120s)
  tab = open_tab("/")
  solve_first_scene(tab)
  had_three = each(false, true)
  if had_three {
    expect perform(tab) == 3
    tab.click("Back to the strings")
  }

  for _ in 0..2 { tab.click("Add a beat") }
  write_row(tab, "shrug", "S--SM")
  write_row(tab, "tip", "-SL-S")
  expect perform(tab) == 1 and purse(tab, "good-morning") == if had_three { 3 } else { 1 }
  expect tab.texts(css(".review .aside")) == ["3 of 3 played", "2 twitches", "2 tied"]

  tab.click("See what went wrong in beat 2")
  expect tab.texts(css(".notes h2")) == ["Beat 2 is extra. Beat 3 plays line 2."]
  expect tab.texts(css(".twitch strong")) == ["Queen's hand twitches to 1, and should be still."]
  expect tab.texts(css(".trace")) == ["lift 1 ← eyelet 2 (×1) ← slack 0 ← hat ← small tip"]

  tab.click("Rehearse beat 4")
  expect tab.texts(css(".notes h2")) == ["Beat 4 is extra. Beat 5 plays line 3."]
  expect tab.texts(css(".twitch strong")) == ["Queen's head twitches to 1, and should be still."]
  expect tab.texts(css(".trace")) == ["lift 1 ← eyelet 1 (×1) ← slack 0 ← left elbow ← small shrug"]
}
