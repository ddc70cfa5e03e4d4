// The save in the browser, for the page tests to plant and read back.
import json
import test_tabs { BrowserTab, TabStorageArea }

import ./progress { slot_name }
import ./rules/act { Act }
import ./rules/career { Progress }
import ./rules/repertoire { find_scene }

pub fn saved_text(tab: BrowserTab) -> Text? { tab.stored(:unsent, slot_name) }

pub fn saved_progress(tab: BrowserTab) -> Progress {
  json.decode<Progress>(saved_text(tab) else return Progress())
}

// The page hears of this as it would of another tab's save, unless `is_heard` is false.
pub fn plant(tab: BrowserTab, text: Str?, area: TabStorageArea = :unsent, is_heard: Bool = true) {
  tab.store(area, slot_name, text, is_heard: is_heard)
}

// Opens a scene from a save that has just this act, and these coins by their scenes' ids. That's
// much quicker than making them with the controls.
pub fn load(tab: BrowserTab, id: Str, act: Act, coins: Map<Text, Int> = Map()) {
  expect find_scene(id) is some(scene) and scene.allows(act)
  plant(tab, json.fill(`{"acts": ?, "coins": ?}`, Map.of([id], it => (Text(it), act)), coins))
  tab.visit("/?scene={id}")
}
