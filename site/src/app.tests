import test_tabs { css, open_tab, wait }

import ./hand { laptop, open_window }
import ./player { drawn, perform, press_square, purse, responses, solve }
import ./rules/repertoire { scenes }

with test_tabs

test "README.md's example wins the first scene for three coins" {
  set_time_limit(120s)
  tab = open_window("good-morning", laptop).tab
  tab.click("Tie to the hat")
  tab.click("Tie to the queen's hand")
  press_square(tab, "tip-2", times: 3)
  press_square(tab, "shrug-3", times: 2)
  press_square(tab, "tip-3")
  expect tab.texts(css(".square")) == ["S", "", "", "L", "M", "S"]
  tab.click("Perform")
  wait(11500ms)
  expect tab.is_visible("Bravo! Bravissimo!") and tab.count(css(".review .coin.won")) == 3
}

test "every scene can be won with the page's own controls" {
  set_time_limit(120s)
  position = each(0..scenes.size)
  tab = open_tab("/")
  tab.set_frame_rate(4)
  solve(tab, position)
  expect perform(tab) == 3 and purse(tab, scenes[position].id) == 3
}

test "the finale's curtain call is drawn as the script has it" {
  set_time_limit(120s)
  tab = open_tab("/")
  tab.set_frame_rate(4)
  solve(tab, 7)
  expect responses(tab) == ["123", "003", "012", "233", "123", "023", "123", "002", "002"]
  expect tab.texts(css(".awaited .wanted")) == ["3", "3", "2", "3", "1", "3", "2", "3"]
  expect drawn(tab, "queen_head").ends_with("rotate(66.0)")
  expect drawn(tab, "queen_hand").ends_with("rotate(-134.0)")
  expect drawn(tab, "knight_sword").ends_with("rotate(-100.0)")
  expect drawn(tab, "knight_leg").ends_with("rotate(-96.0)")
  expect drawn(tab, "dragon_head").starts_with("translate(577.0 544.0)")
  expect drawn(tab, "dragon_wing").ends_with("rotate(-60.0)")
  expect drawn(tab, "dragon_tail").ends_with("rotate(-40.0)")
  expect drawn(tab, "moon").starts_with("translate(490.0 344.0)")
}

test "nothing that's pressed at random breaks the page" {
  set_time_limit(120s)
  tab = open_tab("/?scene={each("sleeping-dragons", "stolen-moon", "free-play")}")
  tab.set_frame_rate(4)
  tab.run_random_steps(60)
}

test "the largest scene fits a phone, a tablet and a laptop" {
  set_time_limit(120s)
  tab = open_tab("/?scene=stolen-moon")
  tab.click("Add a beat")
  tab.resize(each(360, 820, 1280), 760)
  expect not tab.overflows_horizontally(css("html"))
  expect not tab.overflows_horizontally(css(".score"))
}

test "in a narrow or zoomed window, the focus is never under the notes, the stage or the cue card" {
  set_time_limit(120s)
  tab = open_tab("/?scene=sleeping-dragons")
  (width, height) = each((700, 800), (390, 800), (640, 400), (844, 390))
  tab.resize(width, height)
  tab.set_frame_rate(4)
  tab.focus("Perform")

  // These are all the stops in the gestures and the strings.
  for key in ["tab", "shift+tab"] {
    for _ in 0..22 {
      tab.press(key)
      if tab.count(css(".making :focus")) == 0 { continue }
      focus = tab.bounding_box(css(":focus"))
      expect not focus.overlaps(tab.bounding_box(css(".notes-panel")))
      expect not focus.overlaps(tab.bounding_box(css("#theater")))
      expect not focus.overlaps(tab.bounding_box(css(".cue-card")))
    }
  }

  expect tab.is_focused("Perform")
}
