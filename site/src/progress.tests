import test_tabs { css, open_tab, wait }

import ./player {
  open_scene, perform, press_square, purse, row_of, solve_first_scene, start_a_quiet_show, strings,
}
import ./rules/helpers { solution_to }

with test_tabs

test "each scene keeps its own act, through Back and a reload" {
  tab = open_tab("/")
  solve_first_scene(tab)
  open_scene(tab, "sleeping-dragons")
  expect row_of(tab, "shrug") == "SML" and tab.is_disabled("Undo")
  expect tab.is_visible("Beat 1 plays line 1, with a twitch.")
  press_square(tab, "shrug-1")
  tab.reload()
  expect row_of(tab, "shrug") == "MML"
  tab.back()
  expect row_of(tab, "shrug") == "S-M" and strings(tab).size == 2
}

test "a scene keeps its best coins, and a later visit opens at the next one" {
  tab = open_tab("/")
  solve_first_scene(tab)
  expect purse(tab, "good-morning") == 0
  expect perform(tab) == 3
  tab.click("Next scene")
  expect tab.is_visible("Let Sleeping Dragons Lie") and tab.count(css(".review")) == 0
  open_scene(tab, "good-morning")
  tab.click("Start this scene over")
  expect perform(tab) == 0 and not tab.is_visible("Next scene")
  expect purse(tab, "good-morning") == 3 and purse(tab, "sleeping-dragons") == 0
  expect open_tab("/").is_visible("Let Sleeping Dragons Lie")
}

test "leaving in the middle of a show earns nothing for either scene" {
  tab = open_tab("/")
  solve_first_scene(tab)
  start_a_quiet_show(tab)
  open_scene(tab, "sleeping-dragons")
  wait(20s)
  expect tab.count(css(".won, .review")) == 0
}

test "a cut, and starting over, can be undone and redone" {
  tab = open_tab("/")
  solve_first_scene(tab)
  tab.click("Cut string 1, Queen's head")
  tab.click("Start this scene over")
  expect row_of(tab, "tip") == "---"
  tab.click("Undo")
  expect row_of(tab, "tip") == "-LS" and strings(tab) == ["Queen's hand from the hat"]
  tab.click("Undo")
  expect strings(tab).size == 2
  tab.click("Redo")
  expect strings(tab) == ["Queen's hand from the hat"]
}

test "two tabs share their work, and neither can undo the other's" {
  (one, other) = (open_tab("/"), open_tab("/"))
  press_square(one, "tip-1")
  press_square(other, "tip-2")
  expect row_of(one, "tip") == "SS-" and row_of(other, "tip") == "SS-"
  expect one.is_disabled("Undo")
}

test "a saved act that doesn't fit its scene, or can't be read, gives way to a fresh one" {
  tab = open_tab("/")
  misfit =
    json.encode(Progress { acts: Map.of([6], position => ("good-morning", solution_to(position))) })
  tab.store(
    :local,
    "theater-in-a-coat",
    each(misfit, misfit.replace(`"eyelet":1`, `"eyelet":0`), "]"),
  )
  tab.reload()
  expect strings(tab) == ["Queen's head from the left elbow"]
}

test "the game goes on when there's no room to save" {
  tab = open_tab("/")
  tab.set_storage_full(true)
  solve_first_scene(tab)
  expect perform(tab) == 3
}
