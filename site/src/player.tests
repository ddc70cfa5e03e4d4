// What a player does and sees, for the page tests to share.
import test_tabs { BrowserTab, css, wait }

import ./rules/helpers { solution_to }
import ./rules/repertoire { scenes }

pub fn press_square(tab: BrowserTab, square: Str, times: Int = 1) {
  for _ in 0..times { tab.click(css("[data-square={square}]")) }
}

// One movement's row of the sequence, such as "S-M".
pub fn row_of(tab: BrowserTab, movement: Str) -> Text {
  tab.texts(css("[data-square^={movement}]"))
    .map(text => if text == "" { "-" } else { text })
    .join("")
}

// Types a movement's row, from beat 1 on, as `row_of` would give it.
pub fn write_row(tab: BrowserTab, movement: Str, row: Str) {
  for beat, letter in row.bytes {
    pull = "-SML".find(letter) else panic("that isn't a size")
    tab.press_in(css("[data-square={movement}-{beat + 1}]"), "{pull}")
  }
}

// How a limb is drawn, once the performer has stopped moving.
pub fn drawn(tab: BrowserTab, limb: Str) -> Text {
  wait(1500ms)
  tab.attribute(css("svg > [data-limb={limb}], .puppets [data-limb={limb}]"), "transform") else ""
}

// The lifts that the list shows for each string, such as "012".
pub fn responses(tab: BrowserTab) -> List<Text> {
  tab.texts(css(".response dd")).chunks(3).map(lifts => lifts.join(""))
}

// This goes by the keyboard, since a pointer on the stage needs a real browser, which is slow.
pub fn tie(tab: BrowserTab, anchor: Str, limb: Str) {
  tab.press_in("Tie to the {anchor}", "enter")
  tab.press_in("Tie to the {limb}", "enter")
}

// Each string in the list, such as "Moon from the hat".
pub fn strings(tab: BrowserTab) -> List<Text> {
  limbs = tab.texts(css(".ends strong"))
  anchors = tab.texts(css(".ends .anchor"))
  List.filled_by(limbs.size, row => "{limbs[row]} {anchors[row]}")
}

// Whether the string on this limb is drawn through a point of the stage, such as "600.0 270.0".
pub fn goes_through(tab: BrowserTab, limb: Str, point: Str) -> Bool {
  (tab.attribute(css("[data-cord={limb}] .thread"), "d") else "").contains("L {point} L")
}

// The prompt, which is empty if no string is in hand.
pub fn prompt(tab: BrowserTab) -> Text { tab.texts(css("#theater [role=status]")).join("") }

// Finishes the first scene, for three coins.
pub fn solve_first_scene(tab: BrowserTab) {
  tie(tab, "hat", "queen's hand")
  press_square(tab, "tip-2", times: 3)
  press_square(tab, "shrug-3", times: 2)
  press_square(tab, "tip-3")
}

// This ties a string through an eyelet such as "2 (×2)".
pub fn tie_through(tab: BrowserTab, anchor: Str, eyelet: Str, limb: Str) {
  tab.press_in("Thread eyelet {eyelet}", "enter")
  tie(tab, anchor, limb)
}

// Four strings that can play all of the fifth scene.
pub fn tie_referees_rig(tab: BrowserTab) {
  tie_through(tab, "left elbow", "1 (×1)", "queen's hand")
  tie_through(tab, "right knee", "3 (×1)", "queen's hand")
  tie_through(tab, "right knee", "4 (×1)", "knight's sword")
  tie_through(tab, "left elbow", "2 (×2)", "dragon's head")
  tab.click("Slack 1 for string 2, Queen's hand")
  tab.click("Slack 1 for string 4, Dragon's head")
}

pub fn press_line(tab: BrowserTab, number: Int) { tab.click(css("#line-{number} .words")) }

pub fn headline(tab: BrowserTab) -> Text { tab.texts(css(".notes h2")).join("") }

// Music needs a real browser, and frames take time, so this show is cheap to watch.
pub fn start_a_quiet_show(tab: BrowserTab) {
  if tab.attribute("Music", "aria-pressed") == "true" { tab.click("Music") }
  tab.set_frame_rate(4)
  tab.click("Perform")
}

// Sits through a whole show, and returns the coins that its review shows.
pub fn perform(tab: BrowserTab) -> Int {
  start_a_quiet_show(tab)
  wait(26s)
  tab.count(css(".review .coin.won"))
}

pub fn open_scene(tab: BrowserTab, id: Str) { tab.click(css("[data-scene={id}]")) }

// The coins that the playbill shows for a scene.
pub fn purse(tab: BrowserTab, id: Str) -> Int { tab.count(css("[data-scene={id}] .won")) }

// Opens a scene of the repertoire, clears it, and builds its solution with the page's own controls.
pub fn solve(tab: BrowserTab, position: Size) {
  (scene, solution) = (scenes[position], solution_to(position))
  open_scene(tab, scene.id)
  for cord in scene.first_cords { tab.click("Cut string 1, {cord.limb.label}") }
  for index, cord in solution.rig.cords {
    tab.press_in("Thread eyelet {cord.eyelet + 1} (×{scene.eyelets[cord.eyelet]})", "enter")
    tie(tab, cord.anchor.label, cord.limb.label.lower_ascii())
    tab.click("Slack {cord.slack} for string {index + 1}, {cord.limb.label}")
  }

  for beat, gesture in solution.gestures() {
    for movement in scene.movements {
      tab.press_in(css("[data-square={movement.name}-{beat + 1}]"), "{gesture.pull(movement)}")
    }
  }
}
