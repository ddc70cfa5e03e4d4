// Remixing an act in free play, with the page's own controls.
import json
import test_tabs { BrowserTab, css, open_tab, wait }

import ./player {
  open_scene, perform, press_line, purse, row_of, solve, start_a_quiet_show, strings, tie_through,
  write_row,
}
import ./rules/act { Act, Beat }
import ./rules/body { Anchor, all_gestures }
import ./rules/career { Progress }
import ./rules/cast { Limb }
import ./rules/free_play { blank, written_by }
import ./rules/helpers { rig_of, solution_to }
import ./rules/repertoire { scenes }
import ./rules/rig { Cord }
import ./saves { load, plant, saved_progress, saved_text }

with test_tabs

const button = "Remix in free play"
const message = "Remixed. Undo brings back what free play had."

// The id in free play's link to its challenge.
fn link(tab: BrowserTab) -> Text {
  (tab.attribute("Open the challenge", "href") else "").replace("?scene=", "")
}

// The eyelet of each string in the list, such as "×2, eyelet 6".
fn eyelets(tab: BrowserTab) -> List<Text> {
  var found = List<Text>()
  for index, limb in tab.texts(css(".ends strong")) {
    tab.click("Eyelet of string {index + 1}, {limb}")
    found.append(tab.texts(css("[role=option][aria-selected=true]")))
    tab.press("escape")
  }

  found
}

fn is_at_the_start_of_free_play(tab: BrowserTab) -> Bool {
  tab.address().ends_with("?scene=free-play") and tab.is_visible("Remove beat 1")
}

test "a remix opens free play at beat 1, and is saved" {
  tab = open_tab("/?scene=sleeping-dragons")
  tab.click("Rehearse beat 3")
  tab.click(button)
  expect is_at_the_start_of_free_play(tab) and tab.is_visible(message)
  expect not tab.is_visible(button)
  expect strings(tab) == ["Queen's head from the left elbow", "Dragon's head from the right elbow"]
  expect eyelets(tab) == ["×1, eyelet 1", "×1, eyelet 3"] and row_of(tab, "shrug") == "SML"
  expect link(tab) == "2-10001000-20002000-30003000"
  tab.reload()
  expect link(tab) == "2-10001000-20002000-30003000"
}

test "neither a remix nor an edit to it changes the scene that it came from" {
  set_time_limit(120s)
  tab = open_tab("/")
  solve(tab, 2)
  expect perform(tab) == 3
  tab.click("Back to the strings")
  tab.click(button)
  expect eyelets(tab) == ["×1, eyelet 1", "×2, eyelet 2", "×3, eyelet 4"]
  expect link(tab) == "3-00010000-00220000-00330030-00010000"
  tab.click("Cut string 3, Dragon's tail")
  expect strings(tab).size == 2
  open_scene(tab, "reluctant-knight")
  expect strings(tab).size == 3 and purse(tab, "reluctant-knight") == 3
  expect tab.count(css(".won")) == 3
}

test "strings move to eyelets of their own leverage, and still beats are kept" {
  tab = open_tab("/?scene=midnight-biscuit")
  tie_through(tab, "hat", "2 (×3)", "moon")
  tie_through(tab, "left elbow", "6 (×1)", "queen's head")
  tie_through(tab, "right knee", "9 (×1)", "knight's sword")
  tie_through(tab, "left knee", "1 (×2)", "dragon's tail")
  tab.click("Slack 1 for string 3, Knight's sword")
  tab.click("Slack 2 for string 4, Dragon's tail")
  for (movement, size) in [("shrug", "M"), ("tip", "S"), ("kick", "L"), ("stomp", "L")] {
    write_row(tab, movement, size)
  }

  tab.click(button)
  expect strings(tab) == [
    "Moon from the hat",
    "Queen's head from the left elbow",
    "Knight's sword from the right knee",
    "Dragon's tail from the left knee",
  ]
  expect eyelets(tab) == ["×3, eyelet 4", "×1, eyelet 5", "×1, eyelet 10", "×2, eyelet 2"]
  expect row_of(tab, "shrug") == "M-----" and link(tab) == "4-20200023"
}

test "a remix is one edit of free play, and the same one again is none" {
  tab = open_tab("/?scene=free-play")
  tie_through(tab, "hat", "1 (×1)", "moon")
  write_row(tab, "tip", "S")
  open_scene(tab, "sleeping-dragons")
  tab.click(button)
  expect tab.is_visible(message)
  wait(6s)
  tab.back()
  tab.click(button)
  expect is_at_the_start_of_free_play(tab) and not tab.is_visible(message)
  tab.click("Undo")
  expect strings(tab) == ["Moon from the hat"] and row_of(tab, "tip") == "S---"
  expect link(tab) == "1-00000001"
  tab.click("Redo")
  expect link(tab) == "2-10001000-20002000-30003000" and tab.is_disabled("Redo")
  open_scene(tab, "sleeping-dragons")
  expect tab.is_disabled("Undo")
}

test "a remix stops a challenge's show, which earns nothing" {
  tab = open_tab("/?scene=2-10000000-21000000")
  tie_through(tab, "left elbow", "7 (×1)", "queen's head")
  tie_through(tab, "left elbow", "10 (×1)", "queen's hand")
  tab.click("Slack 1 for string 2, Queen's hand")
  write_row(tab, "shrug", "SM")
  start_a_quiet_show(tab)
  wait(5s)
  expect tab.is_visible("Stop") and tab.is_visible("Remove beat 2")
  tab.click(button)
  expect is_at_the_start_of_free_play(tab) and tab.is_visible("Perform")
  wait(20s)
  expect tab.count(css(".review")) == 0
  expect eyelets(tab) == ["×1, eyelet 7", "×1, eyelet 10"] and link(tab) == "2-10000000-21000000"
  tab.back()
  expect tab.is_visible("A Friend's Challenge") and tab.count(css(".won")) == 0
}

test "a remix ends practice" {
  tab = open_tab("/?scene=sleeping-dragons")
  press_line(tab, 2)
  expect tab.is_visible("End practice")
  tab.click(button)
  expect is_at_the_start_of_free_play(tab) and not tab.is_visible("End practice")
  tab.back()
  expect not tab.is_visible("End practice")
}

test "an act that free play has too few eyelets for is refused, and nothing changes" {
  set_time_limit(120s)
  (position, count, leverage, cut) =
    each((6, 3, 3, "Cut string 8, Dragon's head"), (7, 4, 2, "Cut string 9, Dragon's tail"))
  tab = open_tab("/?scene=free-play")
  tab.set_frame_rate(4)
  tie_through(tab, "hat", "1 (×1)", "moon")
  solve(tab, position)
  press_line(tab, 2)
  (saved, address) = (saved_text(tab), tab.address())
  tab.click(button)
  expect tab.is_visible(
    "Can't remix this act: it has {count} strings at ×{leverage}, and free play has only {count - 1} such eyelets. Cut one, or change its leverage."
  )
  expect saved_text(tab) == saved and tab.address() == address
  expect tab.is_visible("End practice") and not tab.is_visible(message)

  tab.click(cut)
  tied = strings(tab)
  tab.click(button)
  expect is_at_the_start_of_free_play(tab) and strings(tab) == tied
  tab.click("Undo")
  expect strings(tab) == ["Moon from the hat"]
}

test "beats are copied in their order, and moving them about doesn't make the same act a new one" {
  set_time_limit(120s)
  tab = open_tab("/?scene=sleeping-dragons")
  tab.click(button)
  tab.click("Add a beat")
  tab.click("Undo")
  wait(6s)
  tab.back()
  tab.focus(css(".beats > li:first-child > button"))
  for key in ["space", "right", "space"] { tab.press(key) }
  is_put_back = each(true, false)
  if is_put_back { write_row(tab, "shrug", "SM") }
  tab.click(button)
  expect row_of(tab, "shrug") == if is_put_back { "SML" } else { "MSL" }
  expect tab.is_visible(message) != is_put_back and tab.is_enabled("Redo") == is_put_back
}

test "Undo goes back through a remix to free play's earlier edits" {
  tab = open_tab("/?scene=free-play")
  write_row(tab, "tip", "SM")
  open_scene(tab, "good-morning")
  tab.click(button)
  for row in ["---", "SM--", "S---"] {
    expect row_of(tab, "tip") == row
    tab.click("Undo")
  }

  expect row_of(tab, "tip") == "----" and tab.is_disabled("Undo")
}

test "Undo brings back what another tab had made in free play, and goes no further" {
  (tab, other) = (open_tab("/?scene=free-play"), open_tab("/?scene=free-play"))
  write_row(tab, "tip", "S")
  open_scene(tab, "sleeping-dragons")
  write_row(other, "kick", "L")
  tab.click(button)
  expect row_of(other, "shrug") == "SML" and other.is_disabled("Undo")
  tab.click("Undo")
  expect row_of(other, "tip") == "S---" and row_of(other, "kick") == "L---"
  expect tab.is_disabled("Undo")
}

test "a tab that missed another's save doesn't remix over it" {
  tab = open_tab("/?scene=sleeping-dragons")
  other = open_tab("/?scene=free-play", browser: "other")
  write_row(other, "kick", "L")
  plant(tab, saved_text(other), is_heard: false)
  tab.click(button)
  expect is_at_the_start_of_free_play(tab) and row_of(tab, "kick") == "L---"
  expect tab.is_visible("This scene had been changed in another tab. Here it is as it stands.")
  expect not tab.is_visible(message) and tab.is_disabled("Undo")
}

test "a remix of any scene saves free play's act, and nothing else" {
  set_time_limit(120s)
  var before = Progress()
  for position, scene in scenes {
    var kept = solution_to(position)
    _ = before.earn(scene, kept)

    // Without its last string, each of these acts fits free play's rail.
    kept.rig.cut(kept.rig.cords.size - 1)
    expect before.keep_act(scene, scene.first_act(), kept)
  }

  scene = scenes[each(0..scenes.size)]
  tab = open_tab("/?scene={scene.id}")
  plant(tab, json.encode(before))
  tab.click(button)
  after = saved_progress(tab)
  (source, remixed) = (before.act_for(scene), after.act_for(blank))
  expect written_by(remixed).script() == source.gestures().map(it => source.rig.pose(it))
  expect before.keep_act(blank, blank.first_act(), remixed) and after == before
}

test "a remix can be made, and undone, when there's no room to save" {
  tab = open_tab("/?scene=sleeping-dragons")
  tab.set_storage_full(true)
  tab.click(button)
  expect link(tab) == "2-10001000-20002000-30003000"
  tab.click("Undo")
  expect strings(tab).is_empty()
}

test "the largest challenge's act is copied just as it is" {
  cords = List.filled_by(10, at => Cord {
    anchor: Anchor.all[at % 5],
    eyelet: 9 - at,
    limb: Limb.all[at % 8],
    slack: at % 3,
  })

  beats = List.filled_by(8, at => Beat { id: 7 - at, gesture: all_gestures()[255 - 9 * at] })
  largest = Act { rig: rig_of(blank.eyelets, cords), beats }
  id = "10" + "-11111111".repeat(8)
  tab = open_tab("/")
  load(tab, id, largest)
  tab.click(button)
  expect is_at_the_start_of_free_play(tab) and strings(tab).size == 10
  expect saved_progress(tab).act_for(blank) == largest
}
