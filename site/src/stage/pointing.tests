// A mouse or a finger ties just the string that it chose. Every test of tying in which the
// pointer's place, path or device matters is here, and the rest are in tying.tests.
import random
import test_tabs { css, open_tab, role, wait }

import ../hand { Hand, laptop, middle_of, open_window, phone }
import ../player {
  goes_through, open_scene, prompt, row_of, solve_first_scene, strings, tie_through, write_row,
}
import ../rules/body { Anchor }
import ../rules/cast { Limb }
import ../rules/repertoire { find_scene }
import ../saves { saved_progress }

with test_tabs

const first_string = "Queen's head from the left elbow"

fn open_stage(scene: Str) -> Hand { open_window(scene, each(laptop, phone)) }

// Each string that's saved, as its anchor, its eyelet's number and its limb.
fn tied(hand: Hand) -> List<(Anchor, Int, Limb)> {
  (_, some(id)) = hand.tab.address().cut('=') else panic("the address names no scene")
  scene = find_scene(id) else panic("there's no such scene")
  saved_progress(hand.tab)
    .act_for(scene).rig.cords
    .map(cord => (cord.anchor, cord.eyelet + 1, cord.limb))
}

fn slip(hand: Hand, spot: Point, by: Point = at(6.0, 0.0)) { hand.drag([spot, spot + by]) }

test "a finger ties a string with two taps" {
  set_time_limit(120s)
  tab = open_window("stolen-moon", phone).tab
  tab.tap("Tie to the left knee")
  tab.tap("Tie to the knight's sword")
  expect strings(tab) == ["Knight's sword from the left knee"]
}

test "a finger's press counts once, however long it's held, and a second finger's doesn't" {
  set_time_limit(120s)
  tab = open_tab("/")
  tab.finger_down("Tie to the hat", 16.0, 16.0)
  wait(2s)
  tab.finger_down(role(:button, "Tie to the queen's hand"), 16.0, 16.0, finger: 2)
  tab.finger_up(finger: 2)
  tab.finger_up()
  expect tab.is_visible("From the hat, through an eyelet if you like, to a puppet's ring.")
  expect strings(tab) == [first_string]
}

test "a right click and an interrupted touch aren't presses" {
  set_time_limit(120s)
  tab = open_tab("/")
  tab.click("Tie to the hat")
  if each(true, false) {
    tab.right_click("Tie to the queen's hand")
  } else {
    tab.finger_down("Tie to the queen's hand", 16.0, 16.0)
    tab.cancel_touch()
    expect tab.count(css(".loose-end")) == 0
  }

  expect strings(tab) == [first_string]
}

test "a press on the bare sky, or a drag between two of the performer's buttons, lets go" {
  set_time_limit(120s)
  hand = open_window("good-morning", laptop)
  wait(1s)
  if each(true, false) {
    hand.press(hand.end("hat"))
    expect prompt(hand.tab).starts_with("From the hat")
    hand.press(hand.on_stage(850.0, 60.0))
  } else {
    hand.drag([hand.end("hat"), hand.end("right elbow")])
  }

  expect prompt(hand.tab) == ""
  hand.press(hand.end("queen's hand"))
  expect strings(hand.tab) == [first_string]
  expect prompt(hand.tab)
    == "From the queen's hand, through an eyelet if you like, to a button on the performer."
}

test "a press that slips on a ring ties one string, and begins no other" {
  set_time_limit(120s)
  hand = open_stage("good-morning")
  hand.press(hand.end("hat"))
  slip(hand, hand.end("queen's hand"))
  hand.press(hand.end("right elbow"))
  expect strings(hand.tab) == [first_string, "Queen's hand from the hat"]
  expect prompt(hand.tab)
    == "From the right elbow, through an eyelet if you like, to a puppet's ring."
  hand.tab.click("Undo")
  expect strings(hand.tab) == [first_string] and hand.tab.is_disabled("Undo")
}

test "a press that slips on an eyelet keeps its leverage" {
  set_time_limit(120s)
  hand = open_stage("reluctant-knight")
  do_the_ends_slip = each(true, false)
  for step, spot in [hand.end("left knee"), hand.eyelet(4), hand.end("dragon's tail")] {
    if step == 1 or do_the_ends_slip { slip(hand, spot) } else { hand.press(spot) }
  }

  expect tied(hand) == [(:left_knee, 4, :dragon_tail)] and prompt(hand.tab) == ""
  expect hand.tab.texts(css("button.leverage")) == ["×3"]
}

test "any press that stays on its peg does just what Enter does there, however it slips" {
  set_time_limit(120s)
  hand = open_stage("stolen-moon")
  tab = hand.tab
  var dice = random.new(u64(Int(hand.device)))
  var steps = List<(Text, List<(Anchor, Int, Limb)>, Text)>()
  for number in ["2 (×3)", "6 (×2)", "9 (×2)"] {
    var pegs: List<Text> = [
      "Tie to the {Anchor.all[dice.below(Anchor.all.size)].label}",
      "Thread eyelet {number}",
      "Tie to the {Limb.all[dice.below(Limb.all.size)].label.lower_ascii()}",
    ]
    dice.shuffle(edit pegs)

    // The first is taken, let go and taken again.
    for peg in [pegs[0], pegs[0]].list() + pegs {
      tab.press_in(role(:button, peg), "enter")
      steps.push((peg, tied(hand), prompt(hand.tab)))
    }
  }

  expect tied(hand).size == 3
  tab.click("Start this scene over")
  for (peg, cords, words) in steps {
    box = tab.bounding_box(role(:button, peg))
    hand.drag([0.4, 0.9].map(share => {
      middle_of(box) + at(share * box.width / 2.0, 0.0).turned(dice.float() * 360.0)
    }))

    expect tied(hand) == cords and prompt(hand.tab) == words
  }
}

// The drag has left the hat's button, and is over nothing. Returns the hand, and where it is.
fn start_dragging_from_the_hat() -> (Hand, Point) {
  hand = open_window("good-morning", laptop)
  wait(1s)
  (hat, spot) = (hand.end("hat"), hand.on_stage(590.0, 200.0))
  hand.down(hat)
  hand.slide(hat, spot)
  (hand, spot)
}

test "a drag threads the eyelet that it passes over, and leaves nothing in hand" {
  set_time_limit(120s)
  (hand, spot) = start_dragging_from_the_hat()
  hand.slide(spot, hand.eyelet(3))
  hand.slide(hand.eyelet(3), hand.end("queen's hand"))
  hand.up()
  expect strings(hand.tab) == [first_string, "Queen's hand from the hat"]
  expect goes_through(hand.tab, "queen_hand", "600.0 270.0")
  expect hand.tab.count(css(".loose-end")) == 0
}

test "a string can be put down at its eyelet, and dragged on from there" {
  set_time_limit(120s)
  (hand, spot) = start_dragging_from_the_hat()
  hand.slide(spot, hand.eyelet(3))
  hand.up()
  wait(500ms)
  hand.drag([hand.eyelet(3), hand.on_stage(450.0, 400.0), hand.end("queen's hand")])
  expect strings(hand.tab) == [first_string, "Queen's hand from the hat"]
  expect goes_through(hand.tab, "queen_hand", "600.0 270.0")
}

test "a drag that's dropped on nothing, or escaped, ties nothing" {
  set_time_limit(120s)
  (hand, spot) = start_dragging_from_the_hat()
  tab = hand.tab
  expect tab.count(css(".loose-end")) == 1
  if each(true, false) {
    hand.slide(spot, hand.end("queen's hand"))
    tab.press("escape")
  }

  hand.up()
  expect strings(tab) == [first_string] and tab.count(css(".loose-end")) == 0
}

test "a peg that's held while Back changes the scene ties nothing, and costs nothing" {
  set_time_limit(120s)
  hand = open_window("good-morning", laptop)
  tab = hand.tab
  solve_first_scene(tab)
  tab.click("Rehearse beat 1")
  open_scene(tab, "stolen-moon")
  wait(2s)

  // The first scene has no knee and no moon.
  (held, target) = each(("left knee", "queen's hand"), ("moon", "hat"))
  (start, midway) = (hand.end(held), hand.on_stage(400.0, 400.0))
  hand.down(start)
  tab.back()
  wait(2s)
  hand.slide(start, midway)
  hand.slide(midway, hand.end(target))
  hand.up()
  expect strings(tab) == [first_string, "Queen's hand from the hat"]
  expect row_of(tab, "tip") == "-LS" and tab.count(css(".loose-end")) == 0
}

test "a drag keeps an eyelet that was pressed, or that the string was put down at" {
  set_time_limit(120s)
  hand = open_stage("stolen-moon")
  hand.press(hand.eyelet(2))
  hand.drag([hand.end("hat"), hand.end("knight's sword")])
  expect tied(hand) == [(:hat, 2, :knight_sword)]
  hand.drag([hand.end("left elbow"), hand.eyelet(10)])
  hand.drag([hand.eyelet(10), hand.end("queen's head")])
  expect tied(hand) == [(:hat, 2, :knight_sword), (:left_elbow, 10, :queen_head)]
  expect hand.tab.texts(css("button.leverage")) == ["×3", "×1"] and prompt(hand.tab) == ""
}

// This takes short steps on each side of its corner, so that it skips none of the eyelets there.
fn drag_slowly(hand: Hand, from: Point, corner: Point, to: Point) {
  hand.drag([from, corner + (from - corner) / 5.0, corner, corner + (to - corner) / 5.0, to])
}

test "a drag of two straight legs takes the eyelet at its corner" {
  set_time_limit(120s)
  hand = open_stage("stolen-moon")
  drag_slowly(hand, hand.end("dragon's tail"), hand.eyelet(9), hand.end("left elbow"))
  expect tied(hand) == [(:left_elbow, 9, :dragon_tail)]
  hand.tab.click("Undo")
  drag_slowly(hand, hand.end("left elbow"), hand.eyelet(10), hand.end("queen's head"))
  expect tied(hand) == [(:left_elbow, 10, :queen_head)]
}

// The ways to tie a string with a drag, from one end to the other and through an eyelet.
type Way =
  | turn_at_it
  | put_down_at_it
  | press_it_and_go_straight
  | press_it_and_turn_elsewhere
  | drag_from_it
  | meet_at_it

fn tie_by(hand: Hand, way: Way, from: Point, through: Point, to: Point, elsewhere: Point) {
  strokes: List<List<Point>> = match way {
    :turn_at_it => [[from, through, through + (to - through) / 5.0, to]]
    :put_down_at_it => [[from, elsewhere, through], [through, elsewhere, to]]
    :press_it_and_go_straight => [[through], [from, to]]
    :press_it_and_turn_elsewhere => [[through], [from, elsewhere, to]]
    :drag_from_it => [[through, elsewhere, from], [from, to]]
    :meet_at_it => [[from, elsewhere], [to, through]]
  }

  for spots in strokes { hand.drag(spots) }
}

test "however a string is dragged, it has the ends and the eyelet that were chosen" {
  set_time_limit(120s)
  hand = open_stage("stolen-moon")
  way = Way.all[each(0..Way.all.size)]
  var dice = random.new(u64(Int(way) * 2 + Int(hand.device)))
  for round in 0..2 {
    (anchor, limb) = (Anchor.all[dice.below(Anchor.all.size)], Limb.all[dice.below(Limb.all.size)])
    (number, step) = (1 + dice.below(10), 1 + dice.below(9))
    var ends = [hand.end(anchor.label), hand.end(limb.label.lower_ascii())]
    if round == 1 { ends.reverse() }
    elsewhere = hand.eyelet((number - 1 + step) % 10 + 1)
    tie_by(hand, way, ends[0], hand.eyelet(number), ends[1], elsewhere)
    expect tied(hand) == [(anchor, number, limb)] and prompt(hand.tab) == ""
    hand.tab.click("Undo")
  }
}

// The moon is at 3, just under eyelet 5.
fn open_under_a_high_moon(eyelet: Str) -> Hand {
  hand = open_stage("midnight-biscuit")
  tie_through(hand.tab, "hat", eyelet, "moon")
  write_row(hand.tab, "tip", "S")
  wait(2s)
  hand
}

test "a string that's put down at an eyelet waits there, even with the moon just below" {
  set_time_limit(120s)
  hand = open_under_a_high_moon("2 (×3)")
  hand.drag([hand.end("left elbow"), hand.eyelet(5)])
  expect tied(hand) == [(:hat, 2, :moon)]
  expect prompt(hand.tab) == "From the left elbow, through eyelet 5, to a puppet's ring."
  hand.press(hand.end("queen's head"))
  hand.drag([hand.end("right knee"), hand.end("moon")])
  expect tied(hand) == [(:hat, 2, :moon), (:left_elbow, 5, :queen_head), (:right_knee, 6, :moon)]
}

test "a string that's put down at a taken eyelet isn't tied to the moon either" {
  set_time_limit(120s)
  hand = open_under_a_high_moon("5 (×3)")
  hand.drag([hand.end("left elbow"), hand.eyelet(5)])
  expect tied(hand) == [(:hat, 5, :moon)] and prompt(hand.tab) == ""
}

test "a press on the sword's ring isn't taken by the leg's, when that's kicked up beside it" {
  set_time_limit(120s)
  hand = open_stage("reluctant-knight")
  tie_through(hand.tab, "left knee", "1 (×1)", "knight's sword")
  tie_through(hand.tab, "left knee", "4 (×3)", "knight's leg")
  write_row(hand.tab, "kick", "S")
  wait(2s)
  hand.press(hand.end("left knee"))
  hand.press(hand.end("knight's sword") + at(2.0, 2.0))
  expect strings(hand.tab)[2] == "Knight's sword from the left knee"
}

test "a ring can be pressed through its neighbor's tooltip" {
  set_time_limit(120s)
  hand = open_window("stolen-moon", laptop)
  leg = hand.end("knight's leg")
  hand.tab.hover("Tie to the knight's sword")
  wait(1s)
  expect hand.tab.bounding_box(role(:tooltip))
    .overlaps(hand.tab.bounding_box("Tie to the knight's leg"))
  hand.press(leg)
  expect prompt(hand.tab).starts_with("From the knight's leg")
}

test "wherever two pegs crowd together, a press or a drop goes to the nearer" {
  set_time_limit(120s)
  hand = open_stage("stolen-moon")
  tab = hand.tab
  tie_through(tab, "hat", "1 (×1)", "moon")
  tie_through(tab, "left knee", "2 (×3)", "knight's leg")
  tie_through(tab, "left knee", "3 (×1)", "knight's sword")
  write_row(tab, "tip", "L")
  write_row(tab, "kick", "S")
  wait(2s)

  (middles, knee) = (tab.bounding_boxes(css(".peg")).map(middle_of), hand.end("right knee"))
  closeness = tab.bounding_box(css("#theater")).width / 17.5
  names = List.filled_by(middles.size, index => tab.name_of(css(".peg:nth-of-type({index + 1})")))
  var crowded = 0
  for index, middle in middles {
    for other in middles {
      if other == middle or middle.distance_to(other) > closeness { continue }
      crowded += 1
      spot = middle + (other - middle) * 0.42
      hand.press(spot)
      expect tab.name_of(css(".peg[aria-pressed=true]")) == names[index]
      tab.press("escape")

      hand.drag([knee, spot])
      if tied(hand).size == 3 {
        expect tab.name_of(css(".eyelet[aria-pressed=true]")) == names[index]
        tab.press("escape")
      } else {
        expect "Tie to the {tied(hand)[3].2.label.lower_ascii()}" == names[index]
        tab.press("ctrl+z")
      }
    }
  }

  // Those are the moon with eyelet 6 and the sword with the leg, each from both sides.
  expect crowded == 4
}
