// A square, or "Add a beat", stays under the finger that pressed it.
import test_tabs { css }

import ./hand { Device, Hand, open_window, phone }
import ./player { row_of, tie }
import ./rules/act { Act, Beat }
import ./rules/body { Gesture, Movement }
import ./rules/cast { Limb }
import ./rules/free_play
import ./rules/helpers { rig_of, solution_to }
import ./rules/rig { Cord }
import ./saves { load }

with test_tabs

// Scrolls just far enough to show all of the squares.
fn scroll_to_the_squares(hand: Hand) {
  (score, notes) = (hand.box(".beats"), hand.box(".notes-panel"))
  is_over_the_squares = notes.x + notes.width > score.x
  bottom = if is_over_the_squares { notes.y } else { hand.window.height }
  hand.scroll(score.y + score.height - bottom)
}

test "in free play, three presses on one spot make a large tip, or add three beats" {
  set_time_limit(120s)
  hand = open_window(
    "free-play",
    each(
      (Device.finger, 1024, 768),
      (Device.finger, 820, 1180),
      (Device.finger, 390, 800),
      (Device.finger, 844, 390),
      (Device.mouse, 1200, 900),
      (Device.mouse, 1366, 700),
    ),
  )
  tab = hand.tab
  for limb in ["queen's head", "knight's sword", "dragon's head"] { tie(tab, "hat", limb) }
  scroll_to_the_squares(hand)
  square = hand.middle(css("[data-square=tip-1]"))
  for _ in 0..3 { hand.press(square) }
  expect Movement.all.map(it => row_of(tab, it.name)) == ["----", "L---", "----", "----"]

  hand.scroll(min(hand.middle("Add a beat").y - 30.0, 0.0))
  button = hand.middle("Add a beat")
  for _ in 0..3 { hand.press(button) }
  expect row_of(tab, "tip") == "L------"
}

test "no tap moves its square while the finale is written on a phone, even the last" {
  set_time_limit(120s)
  hand = open_window("stolen-moon", phone)
  tab = hand.tab
  solution = solution_to(7)
  load(tab, "stolen-moon", Act { ..solution, beats: solution.beats.map(it => Beat { id: it.id }) })
  scroll_to_the_squares(hand)
  for beat, gesture in solution.gestures() {
    for movement in Movement.all {
      square = css("[data-square={movement.name}-{beat + 1}]")
      spot = hand.middle(square)
      for _ in 0..gesture.pull(movement) {
        hand.press(spot)
        expect hand.middle(square) == spot
      }
    }
  }

  expect tab.count(css(".script .credited")) == 7
}

// Scrolls as far as the page goes, or until this button is about to leave the window or be covered.
fn scroll_almost_past(hand: Hand, button: Str) {
  box = hand.tab.bounding_box(button)
  var top = 0.0
  if hand.tab.is_visible(css(".cue-card")) { top += hand.box(".cue-card").height }
  if hand.window.width < 800.0 and hand.window.height >= 760.0 {
    top += hand.box("#theater").height
  }

  hand.scroll(box.y - top - 2.0)
}

// Each puppet rises with the hat, so a tip writes a long line, and the script outgrows the window.
fn all_on_the_hat() -> Act {
  limbs: List<Limb> = [:queen_head, :knight_sword, :dragon_head, :moon]
  cords = limbs.map(limb => Cord { anchor: :hat, eyelet: Int(limb), limb })
  Act {
    rig: rig_of(free_play.blank.eyelets, cords),
    beats: List.filled_by(7, id => Beat { id, gesture: Gesture { tip: 3 } }),
  }
}

// Each of these presses rewrites a line, gives or takes all the ticks, or fills or empties the
// notes.
test "no press moves the squares, in any kind of scene or window, however far it's scrolled" {
  set_time_limit(120s)
  hand = open_window(
    "free-play",
    each(
      (Device.mouse, 1440, 900),
      (Device.mouse, 1280, 540),
      (Device.finger, 1024, 768),
      (Device.finger, 820, 1180),
      (Device.finger, 390, 800),
      (Device.finger, 375, 667),
      (Device.finger, 844, 390),
    ),
  )
  tab = hand.tab
  stages: List<(Text, Act, Text)> = [
    ("free-play", all_on_the_hat(), "tip-1"),
    ("4-30303003-30303003-30303003", all_on_the_hat(), "tip-1"),
    ("stolen-moon", solution_to(7), "tip-3"),
    ("sleeping-dragons", solution_to(1), "shrug-3"),
  ]
  for (scene, act, name) in stages {
    load(tab, scene, act)
    square = css("[data-square={name}]")
    for sizes in [["", "S"], ["M", "L"]] {
      if sizes[0] == "" { scroll_almost_past(hand, square) } else { scroll_to_the_squares(hand) }
      (spot, squares) = (hand.middle(square), tab.bounding_boxes(css(".square")))
      for size in sizes {
        hand.press(spot)
        expect tab.bounding_boxes(css(".square")) == squares and tab.texts(square) == [size]
      }
    }

    scroll_almost_past(hand, "Add a beat")
    spot = hand.middle("Add a beat")
    hand.press(spot)
    expect hand.middle("Add a beat") == spot and tab.count(css(".beat")) == act.beats.size + 1
  }
}
