import test_tabs { BrowserTab, css, open_tab, role, wait }

import ../player { open_scene, row_of, solve_first_scene, strings, tie }

with test_tabs

const first_string = "Queen's head from the left elbow"

fn hand_goes_through(tab: BrowserTab, eyelet: Str) -> Bool {
  (tab.attribute(css("[data-cord=queen_hand] .thread"), "d") else "").contains("L {eyelet} L")
}

fn move_to(tab: BrowserTab, x: F64, y: F64) {
  scale = tab.bounding_box(css("#theater")).width / layout.width
  tab.point_at(css("#theater"), x * scale, y * scale)
  wait(50ms)
}

fn start_dragging_from_the_hat() -> BrowserTab {
  tab = open_tab("/")
  wait(1s)
  move_to(tab, 560.0, 130.0)
  tab.pointer_down()
  move_to(tab, 590.0, 200.0)
  tab
}

test "two presses tie a string through the nearest free eyelet, from either end" {
  set_time_limit(120s)
  tab = open_tab("/")
  tab.click("Tie to the hat")
  tab.click("Tie to the queen's hand")
  expect hand_goes_through(tab, "480.0 270.0")
  tie(tab, "queen's head", "right elbow")
  expect strings(tab)
    == [first_string, "Queen's hand from the hat", "Queen's head from the right elbow"]
}

test "a third press chooses the eyelet" {
  set_time_limit(120s)
  tab = open_tab("/")
  tab.click("Tie to the hat")
  tab.click("Thread eyelet 3 (×1)")
  expect tab.is_visible("From the hat, through eyelet 3, to a puppet's ring.")
  tab.click("Tie to the queen's hand")
  expect hand_goes_through(tab, "600.0 270.0")
}

test "a drag threads the eyelet that it passes over, and leaves nothing in hand" {
  set_time_limit(120s)
  tab = start_dragging_from_the_hat()
  move_to(tab, 600.0, 270.0)
  move_to(tab, 305.0, 570.0)
  tab.pointer_up()
  expect strings(tab) == [first_string, "Queen's hand from the hat"]
  expect hand_goes_through(tab, "600.0 270.0") and tab.count(css(".loose-end")) == 0
}

test "a string can be put down at its eyelet, and dragged on from there" {
  set_time_limit(120s)
  tab = start_dragging_from_the_hat()
  move_to(tab, 600.0, 270.0)
  tab.pointer_up()
  wait(500ms)
  tab.pointer_down()
  move_to(tab, 450.0, 400.0)
  move_to(tab, 305.0, 570.0)
  tab.pointer_up()
  expect strings(tab) == [first_string, "Queen's hand from the hat"]
  expect hand_goes_through(tab, "600.0 270.0")
}

test "a drag that's dropped on nothing, or escaped, ties nothing" {
  set_time_limit(120s)
  tab = start_dragging_from_the_hat()
  expect tab.count(css(".loose-end")) == 1
  if each(true, false) {
    move_to(tab, 305.0, 570.0)
    tab.press("escape")
  }

  tab.pointer_up()
  expect strings(tab) == [first_string] and tab.count(css(".loose-end")) == 0
}

test "a peg that's held while Back changes the scene ties nothing, and costs nothing" {
  set_time_limit(120s)
  tab = open_tab("/")
  solve_first_scene(tab)
  tab.click("Rehearse beat 1")
  open_scene(tab, "stolen-moon")
  wait(2s)

  // The first scene has no knee and no moon. They're dragged to the queen's hand and to the hat.
  (held, x, y) = each(("Tie to the left knee", 305.0, 570.0), ("Tie to the moon", 560.0, 136.0))
  tab.hover(held)
  tab.pointer_down()
  tab.back()
  wait(2s)
  move_to(tab, 400.0, 400.0)
  move_to(tab, x, y)
  tab.pointer_up()
  expect strings(tab) == [first_string, "Queen's hand from the hat"]
  expect row_of(tab, "tip") == "-LS" and tab.count(css(".loose-end")) == 0
}

test "a second press, Escape or a change to the rig lets go of the string" {
  set_time_limit(120s)
  tab = open_tab("/")
  tab.click("Tie to the hat")
  match each(0..3) {
    0 => tab.click("Tie to the hat")
    1 => tab.press("escape")
    else => tab.click("Slack 1 for string 1, Queen's head")
  }

  tab.click("Tie to the queen's hand")
  expect strings(tab) == [first_string]
}

test "with every eyelet taken, the player is told to cut a string" {
  set_time_limit(120s)
  tab = open_tab("/")
  for _ in 0..2 { tie(tab, "hat", "queen's hand") }
  tab.click("Tie to the hat")
  expect tab.is_visible("Every eyelet is taken. Cut a string to free one.")
  expect strings(tab).size == 3 and tab.count(css(".loose-end")) == 0
}

test "a finger's press counts once, however long it's held, and a second finger's doesn't" {
  set_time_limit(120s)
  tab = open_tab("/")
  tab.finger_down("Tie to the hat", 16.0, 16.0)
  wait(2s)
  tab.finger_down(role(:button, "Tie to the queen's hand"), 16.0, 16.0, finger: 2)
  tab.finger_up(finger: 2)
  tab.finger_up()
  expect tab.is_visible("From the hat, through an eyelet if you like, to a puppet's ring.")
  expect strings(tab) == [first_string]
}

test "a right click and an interrupted touch aren't presses" {
  set_time_limit(120s)
  tab = open_tab("/")
  tab.click("Tie to the hat")
  if each(true, false) {
    tab.right_click("Tie to the queen's hand")
  } else {
    tab.finger_down("Tie to the queen's hand", 16.0, 16.0)
    tab.cancel_touch()
    expect tab.count(css(".loose-end")) == 0
  }

  expect strings(tab) == [first_string]
}
