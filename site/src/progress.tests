import json
import test_tabs { TabStorageArea, css, open_tab, wait }

import ./player {
  open_scene, perform, press_square, purse, row_of, solve_first_scene, start_a_quiet_show, strings,
  tie,
}
import ./rules/helpers { solution_to }
import ./rules/repertoire { scenes }
import ./saves { plant, saved_progress, saved_text }

with test_tabs

test "each scene keeps its own act, through Back and a reload" {
  tab = open_tab("/")
  solve_first_scene(tab)
  open_scene(tab, "sleeping-dragons")
  expect row_of(tab, "shrug") == "SML" and tab.is_disabled("Undo")
  expect tab.is_visible("Beat 1 plays line 1, with a twitch.")
  press_square(tab, "shrug-1")
  tab.reload()
  expect row_of(tab, "shrug") == "MML"
  tab.back()
  expect row_of(tab, "shrug") == "S-M" and strings(tab).size == 2
}

test "a scene keeps its best coins, and a later visit opens at the next one" {
  tab = open_tab("/")
  solve_first_scene(tab)
  expect purse(tab, "good-morning") == 0
  expect perform(tab) == 3
  tab.click("Next scene")
  expect tab.is_visible("Let Sleeping Dragons Lie") and tab.count(css(".review")) == 0
  open_scene(tab, "good-morning")
  tab.click("Start this scene over")
  expect perform(tab) == 0 and not tab.is_visible("Next scene")
  expect purse(tab, "good-morning") == 3 and purse(tab, "sleeping-dragons") == 0
  expect open_tab("/").is_visible("Let Sleeping Dragons Lie")
}

test "leaving in the middle of a show earns nothing for either scene" {
  tab = open_tab("/")
  solve_first_scene(tab)
  start_a_quiet_show(tab)
  open_scene(tab, "sleeping-dragons")
  wait(20s)
  expect tab.count(css(".won, .review")) == 0
}

test "a cut, and starting over, can be undone and redone" {
  tab = open_tab("/")
  solve_first_scene(tab)
  tab.click("Cut string 1, Queen's head")
  tab.click("Start this scene over")
  expect row_of(tab, "tip") == "---"
  tab.click("Undo")
  expect row_of(tab, "tip") == "-LS" and strings(tab) == ["Queen's hand from the hat"]
  tab.click("Undo")
  expect strings(tab).size == 2
  tab.click("Redo")
  expect strings(tab) == ["Queen's hand from the hat"]
}

test "starting over can be undone after a look at another scene, or work on one in another tab" {
  tab = open_tab("/")
  solve_first_scene(tab)
  tab.click("Start this scene over")
  if each(true, false) {
    open_scene(tab, "serenade")
    tab.back()
  } else {
    press_square(open_tab("/?scene=serenade"), "tip-1")
  }

  expect tab.is_enabled("Undo")
  tab.click("Undo")
  expect row_of(tab, "tip") == "-LS" and strings(tab).size == 2
}

test "two tabs share their work, and neither can undo the other's" {
  (one, other) = (open_tab("/"), open_tab("/"))
  press_square(one, "tip-1")
  press_square(other, "tip-2")
  expect row_of(one, "tip") == "SS-" and row_of(other, "tip") == "SS-"
  expect one.is_disabled("Undo")
}

test "a tab that missed another's save catches up, and doesn't write over it" {
  set_time_limit(120s)
  tab = open_tab("/?scene=good-morning")
  for square in ["tip-1", "tip-2"] { press_square(tab, square) }
  tab.click("Undo")

  other = open_tab("/?scene=good-morning", browser: "other")
  solve_first_scene(other)
  plant(tab, saved_text(other), is_heard: false)
  tab.click(each("Add a beat", "Cut string 1, Queen's head", "Undo", "Redo"))
  expect row_of(tab, "tip") == "-LS" and strings(tab).size == 2
  expect tab.is_disabled("Undo") and tab.is_disabled("Redo")
  expect tab.is_visible("This scene had been changed in another tab. Here it is as it stands.")
  press_square(tab, "tip-1")
  tab.reload()
  expect row_of(tab, "tip") == "SLS"
}

test "a saved act that doesn't fit its scene, or can't be read, gives way to a fresh one" {
  tab = open_tab("/")
  misfit = json.fill(`{"acts": {"good-morning": ?}}`, solution_to(6))
  plant(tab, each(misfit, misfit.replace(`"eyelet":1`, `"eyelet":0`), "]"))
  tab.reload()
  expect strings(tab) == ["Queen's head from the left elbow"]
}

test "the game goes on when there's no room to save" {
  tab = open_tab("/")
  tab.set_storage_full(true)
  solve_first_scene(tab)
  expect perform(tab) == 3 and purse(tab, "good-morning") == 3
}

// A test can't kill its browser, so this reads from the one area that Stet puts back after a crash.
test "acts and coins are kept where they outlast a browser that's killed" {
  tab = open_tab("/")
  solve_first_scene(tab)
  expect perform(tab) == 3
  kept = saved_progress(tab)
  expect kept.coins_for("good-morning") == 3 and kept.act_for(scenes[0]) == solution_to(0)
}

// This is written out, so that a change to the types can't change it too.
const earlier_visit = `{"acts":{"good-morning":{"rig":{"eyelets":[1,1,1],"cords":[{"anchor":"hat","eyelet":2,"limb":"queen_hand","slack":1}]},"beats":[{"id":0,"gesture":{"shrug":0,"tip":3,"kick":0,"stomp":0}}]}},"coins":{"good-morning":2,"serenade":1}}`

// This spells out the save's name too, and shares no helper, so that old saves go on opening.
test "what an earlier visit saved is read, and a worse show takes nothing from it" {
  tab = open_tab("/?scene=good-morning")
  tab.store(each(TabStorageArea.local, :unsent), "theater-in-a-coat", earlier_visit)
  tab.reload()
  expect strings(tab) == ["Queen's hand from the hat"] and row_of(tab, "tip") == "L"
  expect perform(tab) == 0
  tab.click("Back to the strings")
  press_square(tab, "tip-1", times: 2)
  tab.reload()
  expect strings(tab) == ["Queen's hand from the hat"] and row_of(tab, "tip") == "S"
  expect purse(tab, "good-morning") == 2 and purse(tab, "serenade") == 1
}

test "an act that can't be read costs no other act, and no coins" {
  damaged = earlier_visit.replace(`"acts":{`, `"acts":{"serenade":{"rig":"tangled"},`)
  tab = open_tab("/?scene=good-morning")
  plant(tab, damaged)
  tab.reload()
  expect strings(tab) == ["Queen's hand from the hat"]
  press_square(tab, "tip-1", times: 2)
  tab.reload()
  expect strings(tab) == ["Queen's hand from the hat"] and row_of(tab, "tip") == "S"
  expect purse(tab, "good-morning") == 2 and purse(tab, "serenade") == 1
  expect tab.stored(:unsent, "{slot_name}.replaced") == damaged
}

const all_lost = "Your saved progress couldn't be read."
const some_lost = "Some of your saved progress couldn't be read."

test "the page says when saved progress can't be read, and only then" {
  tab = open_tab("/")
  expect tab.count(css(".toast")) == 0
  plant(tab, "]", area: each(TabStorageArea.local, :unsent))
  tab.reload()
  wait(1m)
  expect tab.is_visible("Good Morning, Majesty") and tab.is_visible(all_lost)
  press_square(tab, "tip-1")
  tab.reload()
  expect row_of(tab, "tip") == "S--" and tab.count(css(".toast")) == 0
}

test "whatever part of a save is lost, the page says so, and a sound save opens without a word" {
  set_time_limit(120s)

  // Each of these replaces one piece of a sound save with another.
  (sound, spoiled, notice): (Str, Str, Str?) = each(
    (`:`, ` : `, none),
    (`"kick":0,`, "", none),
    (`"good-morning":{`, `"1-03000000":{`, some_lost),
    (earlier_visit, "", all_lost),
    (`"serenade":1}}`, `"seren`, all_lost),
    (`{"good-morning":2,"serenade":1}`, `7`, all_lost),
    (`"serenade":1`, `"serenade":4`, some_lost),
    (`"queen_hand"`, `"third_hand"`, some_lost),
    (`"eyelet":2`, `"eyelet":3`, some_lost),
    (`[1,1,1]`, `[1,1,3]`, some_lost),
    (`"hat"`, `"left_knee"`, some_lost),
    (`"acts"`, `"axts"`, some_lost),
    (`"coins"`, `"corns"`, some_lost),
    (`"tip"`, `"top"`, some_lost),
  )

  expect earlier_visit.contains(sound)
  tab = open_tab("/?scene=serenade")
  plant(tab, earlier_visit.replace(sound, spoiled), area: each(TabStorageArea.local, :unsent))
  tab.reload()
  expect tab.count(css(".toast")) == Int(notice is not none)
  expect tab.is_visible(notice else return)
}

test "the page says so when it falls back on what an earlier version saved" {
  tab = open_tab("/?scene=good-morning")
  plant(tab, earlier_visit, area: :local)
  plant(tab, "]")
  tab.reload()
  expect tab.is_visible(all_lost) and purse(tab, "good-morning") == 2
}

test "acts for free play and for a challenge are read without a word" {
  tab = open_tab("/?scene={each("free-play", "1-00000002")}")
  tie(tab, "hat", "moon")
  tab.reload()
  expect strings(tab) == ["Moon from the hat"] and tab.count(css(".toast")) == 0
}

test "a better show raises a scene's coins, and they're never added up" {
  set_time_limit(120s)
  tab = open_tab("/?scene=good-morning")
  solve_first_scene(tab)
  tie(tab, "hat", "queen's head")
  expect perform(tab) == 1 and purse(tab, "good-morning") == 1
  tab.click("Back to the strings")
  expect perform(tab) == 1 and purse(tab, "good-morning") == 1
  tab.click("Back to the strings")
  tab.click("Anchor of string 3, Queen's head")
  tab.click("Shrug: right elbow")
  expect perform(tab) == 2 and purse(tab, "good-morning") == 2
  tab.click("Back to the strings")
  tab.click("Undo")
  expect perform(tab) == 1 and purse(tab, "good-morning") == 2
}

test "shows that run in two tabs at once both keep their coins" {
  set_time_limit(120s)
  (one, other) = (open_tab("/?scene=good-morning"), open_tab("/?scene=sleeping-dragons"))
  solve_first_scene(one)
  other.click("Slack 2 for string 2, Dragon's head")
  start_a_quiet_show(one)
  wait(each(100ms, 3s))
  start_a_quiet_show(other)
  wait(15s)
  for tab in [one, other] {
    expect tab.count(css(".review .coin.won")) == 3
    expect purse(tab, "good-morning") == 3 and purse(tab, "sleeping-dragons") == 3
  }
}
