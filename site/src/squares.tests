// A square, or "Add a beat", stays under the finger that pressed it.
import test_tabs { css }

import ./hand { Device, Hand, open_with }
import ./player { row_of, tie }
import ./rules/act { Act, Beat }
import ./rules/body { Movement }
import ./rules/helpers { solution_to }

with test_tabs

// Scrolls just far enough to show all of the squares.
fn scroll_to_the_squares(hand: Hand) {
  (score, notes) = (hand.tab.bounding_box(css(".beats")), hand.tab.bounding_box(css(".prompt-box")))
  is_over_the_squares = notes.x + notes.width > score.x
  bottom = if is_over_the_squares { notes.y } else { hand.window.height }
  hand.scroll(score.y + score.height - bottom)
}

test "in free play, three presses on one spot make a large tip, or add three beats" {
  set_time_limit(120s)
  hand = open_with(
    "free-play",
    each(
      (Device.finger, 1024, 768),
      (Device.finger, 820, 1180),
      (Device.finger, 390, 800),
      (Device.finger, 844, 390),
      (Device.mouse, 1200, 900),
      (Device.mouse, 1366, 700),
    ),
  )
  tab = hand.tab
  for limb in ["queen's head", "knight's sword", "dragon's head"] { tie(tab, "hat", limb) }
  scroll_to_the_squares(hand)
  square = hand.middle(css("[data-square=tip-1]"))
  for _ in 0..3 { hand.press(square) }
  expect Movement.all.map(it => row_of(tab, it.name)) == ["----", "L---", "----", "----"]

  hand.scroll(min(hand.middle("Add a beat").y - 30.0, 0.0))
  button = hand.middle("Add a beat")
  for _ in 0..3 { hand.press(button) }
  expect row_of(tab, "tip") == "L------"
}

test "no tap moves its square while the finale is written on a phone, even the last" {
  set_time_limit(120s)
  hand = open_with("stolen-moon", (:finger, 390, 800))
  tab = hand.tab
  solution = solution_to(7)
  hand.load("stolen-moon", Act { ..solution, beats: solution.beats.map(it => Beat { id: it.id }) })
  scroll_to_the_squares(hand)
  for beat, gesture in solution.gestures() {
    for movement in Movement.all {
      square = css("[data-square={movement.name}-{beat + 1}]")
      spot = hand.middle(square)
      for _ in 0..gesture.pull(movement) {
        hand.press(spot)
        expect hand.middle(square) == spot
      }
    }
  }

  expect tab.count(css(".script .credited")) == 7
}
