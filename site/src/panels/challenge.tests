import test_tabs { css, open_tab }

import ../player { open_scene, perform, press_square, strings, tie }

with test_tabs

test "free play writes its own script, and a friend can solve it from the link" {
  tab = open_tab("/")
  open_scene(tab, "free-play")
  expect tab.is_visible("Make a puppet move, and you'll get a link to send.")
  tie(tab, "left knee", "moon")
  press_square(tab, "kick-2", times: 2)
  expect tab.texts(css(".words"))
    == ["Nobody moves.", "The moon climbs.", "Nobody moves.", "Nobody moves."]
  expect perform(tab) == 0 and tab.is_visible("Perform") and tab.count(css(".review")) == 0
  tab.click("Copy the link")
  expect (tab.copied() else "").ends_with("/?scene=1-00000002")

  friend = open_tab("/?scene=1-00000002", browser: "friend")
  expect friend.is_visible("Someone played this with 1 string. Can you work out how?")
  expect friend.texts(css(".words")) == ["The moon climbs."] and strings(friend).is_empty()
  tie(friend, "hat", "moon")
  press_square(friend, "tip-1", times: 2)
  expect perform(friend) == 3 and not friend.is_visible("Next scene")
}

test "a damaged link says so, and opens the first scene" {
  tab = open_tab("/?scene=1-0000")
  expect tab.is_visible("That link doesn't lead to a scene. Part of it may be missing.")
  expect tab.is_visible("Good Morning, Majesty")
}
