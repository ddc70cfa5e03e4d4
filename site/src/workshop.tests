// Takes steps at random in two scenes and two tabs, and compares Undo and Redo with a plain model.
import random
import test_tabs { open_tab }

import ./player { open_scene, press_square, row_of, solve, strings }
import ./rules/helpers { solution_to }

with test_tabs

const scene_ids = ["good-morning", "serenade"]

// The tips on a scene's first two beats. This tab sets the first, and another tab the second.
data Tips { ours: Int = 0, theirs: Int = 0 }
data Draft { now: Tips = Tips {}, past: List<Tips> = [], future: List<Tips> = [] }

fn Draft.change_to(edit self, changed: Tips) {
  if changed == @now { return }
  @past.push(replace(edit @now, changed))
  @future.clear()
}

fn Tips.letters(self) -> Text {
  [@ours, @theirs].map(pull => ["-", "S", "M", "L"][pull]).join("")
}

test "each scene has its own Undo, which only another tab's change to that scene takes away" {
  set_time_limit(120s)
  var dice = random.new(u64(each(0..6))), drafts = [Draft {}, Draft {}], shown = 0

  // A fourth press could bring a square back to where this tab had left it.
  var presses_left = 3
  (tab, other) = (open_tab("/"), open_tab("/"))
  for it in [tab, other] { it.set_frame_rate(4) }
  for _ in 0..40 {
    edit draft = drafts[shown]
    match dice.below(12) {
      0..=2 => {
        press_square(tab, "tip-1")
        draft.change_to(Tips { ..draft.now, ours: (draft.now.ours + 1) % 4 })
      }
      3 => {
        tab.click("Start this scene over")
        draft.change_to(Tips {})
      }
      4..=6 => {
        tab.press("ctrl+z")
        if draft.past.pop() is some(earlier) { draft.future.push(replace(edit draft.now, earlier)) }
      }
      7..=8 => {
        tab.press("ctrl+shift+z")
        if draft.future.pop() is some(later) { draft.past.push(replace(edit draft.now, later)) }
      }
      9 if presses_left > 0 => {
        presses_left -= 1
        theirs = dice.below(2)
        open_scene(other, scene_ids[theirs])
        press_square(other, "tip-2")
        was = drafts[theirs].now
        drafts[theirs] = Draft { now: Tips { ..was, theirs: was.theirs + 1 } }
      }
      else => {
        shown = 1 - shown
        open_scene(tab, scene_ids[shown])
      }
    }

    expect row_of(tab, "tip").starts_with(drafts[shown].now.letters())
    expect tab.is_disabled("Undo") == drafts[shown].past.is_empty()
    expect tab.is_disabled("Redo") == drafts[shown].future.is_empty()
  }
}

test "a double click takes away just the beat or the string that it was aimed at" {
  set_time_limit(120s)
  tab = open_tab("/")
  tab.set_frame_rate(4)
  solve(tab, 4)
  (tied, shrugs) = (strings(tab), row_of(tab, "shrug"))
  for beat in 0..shrugs.size {
    tab.click("Rehearse beat {beat + 1}")
    tab.double_click("Remove beat {beat + 1}")
    expect row_of(tab, "shrug") == "{shrugs[..beat]}{shrugs[beat + 1..]}"
    tab.click("Undo")
  }

  for index, cord in solution_to(4).rig.cords {
    tab.double_click("Cut string {index + 1}, {cord.limb.label}")
    expect strings(tab) == tied[..index].list() + tied[index + 1..].list()
    tab.click("Undo")
  }

  expect strings(tab) == tied and row_of(tab, "shrug") == shrugs
}
