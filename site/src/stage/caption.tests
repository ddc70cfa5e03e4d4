// Where the prompt is on the stage. The tests of tying read its words.
import test_tabs { css, role }

import ../hand { Device, Hand, is_within, open_window }
import ../player { prompt, write_row }

with test_tabs

fn is_prompt_clear(hand: Hand) -> Bool {
  box = hand.box("#theater [role=status]")
  covered = hand.tab.bounding_boxes(css(".peg, g.eyelet, .eyelet-number, .notes-panel"))
  prompt(hand.tab) != ""
    and is_within(box, hand.window)
    and not covered.any(other => other.overlaps(box))
}

test "the prompt is in sight, covers no peg, and moves nothing as it comes and goes" {
  set_time_limit(120s)
  hand = open_window(
    each("reluctant-knight", "stolen-moon"),
    each((Device.mouse, 1366, 700), (Device.finger, 390, 800), (Device.finger, 844, 390)),
  )
  parts = css("#theater, .peg, .notes-panel")
  boxes = hand.tab.bounding_boxes(parts)
  for spot in [hand.end("knight's leg"), hand.eyelet(2)] {
    hand.press(spot)
    expect is_prompt_clear(hand) and hand.tab.bounding_boxes(parts) == boxes
    hand.press(spot)
    expect prompt(hand.tab) == "" and hand.tab.bounding_boxes(parts) == boxes
  }
}

test "the longest prompts are clear of the pegs, however he stands and whatever the stage's size" {
  set_time_limit(120s)
  hand = open_window(
    "free-play",
    each(
      (Device.mouse, 1920, 1080),
      (Device.mouse, 1280, 540),
      (Device.finger, 360, 800),
      (Device.finger, 667, 375),
    ),
  )
  tab = hand.tab
  tab.set_reduced_motion(true)
  for name in ["right elbow", "knight's sword"] {
    tab.press_in(role(:button, "Tie to the {name}"), "enter")
    expect is_prompt_clear(hand) and not tab.overflows_horizontally(css("#theater"))
    tab.press("escape")
  }

  // The rings stay under the rail. It's the performer's buttons that go up and down the stage.
  for (shrug, others) in [("-", "S"), ("-", "M"), ("-", "L"), ("L", "L"), ("L", "-")] {
    write_row(tab, "shrug", shrug)
    for movement in ["tip", "kick", "stomp"] { write_row(tab, movement, others) }
    hand.scroll(-2000.0)
    tab.press_in(role(:button, "Tie to the knight's sword"), "enter")
    expect is_prompt_clear(hand)
    tab.press("escape")
  }
}
