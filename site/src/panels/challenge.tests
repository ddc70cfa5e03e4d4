import test_tabs { css, open_tab }

import ../hand { laptop, open_window, phone }
import ../player { open_scene, perform, press_square, row_of, strings, tie, write_row }

with test_tabs

test "free play writes its own script, and a friend can solve it from the link" {
  tab = open_tab("/")
  open_scene(tab, "free-play")
  expect tab.is_visible("Make a puppet move, and you'll get a link to send.")
  tie(tab, "left knee", "moon")
  press_square(tab, "kick-2", times: 2)
  expect tab.texts(css(".words"))
    == ["Nobody moves.", "The moon climbs.", "Nobody moves.", "Nobody moves."]
  expect perform(tab) == 0 and tab.is_visible("Perform") and tab.count(css(".review")) == 0
  tab.click("Copy the link")
  expect (tab.copied() else "").ends_with("/?scene=1-00000002")

  friend = open_tab("/?scene=1-00000002", browser: "friend")
  expect friend.is_visible("Someone played this with 1 string. Can you work out how?")
  expect friend.texts(css(".words")) == ["The moon climbs."] and strings(friend).is_empty()
  tie(friend, "hat", "moon")
  press_square(friend, "tip-1", times: 2)
  expect perform(friend) == 3 and not friend.is_visible("Next scene")
}

test "a challenge that's opened from free play starts bare, and has a tab until it's left" {
  set_time_limit(120s)
  tab = open_window("free-play", laptop).tab
  tie(tab, "hat", "moon")
  write_row(tab, "tip", "M-S")
  tab.click("Open the challenge")
  expect tab.address().ends_with("?scene=1-00000002-00000001") and strings(tab).is_empty()
  expect tab.texts(css(".square")) == List<Text>.filled(2 * 4, "")
  expect tab.texts(css("[role=tab] .name")) == ["Free play", "Challenge"]
  open_scene(tab, "free-play")
  expect tab.texts(css("[role=tab] .name")) == ["Free play"]
  expect strings(tab) == ["Moon from the hat"] and row_of(tab, "tip") == "M-S-"
}

test "on a phone, free play's script and link come last, and the eraser takes the link away" {
  set_time_limit(120s)
  hand = open_window("free-play", phone)
  tab = hand.tab
  for control in ["Tie to the hat", "Tie to the moon", "Add a beat", "Beat 5 tip: still"] {
    tab.tap(control)
  }

  expect row_of(tab, "tip") == "----S" and tab.is_visible("Copy the link")
  boxes = ["Gestures", "Strings", "Script", "Challenge a friend"].map(
    label => hand.box("section[aria-label='{label}']")
  )
  for at in 1..boxes.size { expect boxes[at - 1].y + boxes[at - 1].height <= boxes[at].y }
  expect tab.count(css(".cue-card")) == 0

  tab.tap("Start this scene over")
  expect strings(tab).is_empty() and tab.texts(css(".square")) == List<Text>.filled(4 * 4, "")
  expect tab.is_visible("Remove beat 1")
  expect tab.is_visible("Make a puppet move, and you'll get a link to send.")
}

test "a damaged link says so, and opens the first scene" {
  tab = open_tab("/?scene=1-0000")
  expect tab.is_visible("That link doesn't lead to a scene. Part of it may be missing.")
  expect tab.is_visible("Good Morning, Majesty")
}
