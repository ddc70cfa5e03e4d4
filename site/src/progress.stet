// Keeps the player's progress in the browser between visits.
import storage
import widgets/toasts

import ./rules/act { Act }
import ./rules/career { Progress }
import ./rules/repertoire { scenes }
import ./rules/scene { Scene }
import ./rules/show { Coins, Review }

pub const slot_name = "theater-in-a-coat"

// Earlier versions saved in the local area. What they left is the start for the first save here.
var inherited = career.read_progress(Storage.get(:local, slot_name) else "") else Progress()

// This area is the one that outlasts a browser that's killed.
live saved = storage.slot(slot_name, @inherited, from_text: career.read_progress, area: :unsent)

task report_lost_progress {
  text = Storage.get(:unsent, slot_name) else Storage.get(:local, slot_name) else return
  if career.is_intact(text) { return }
  what = if career.read_progress(text) is none { "Your" } else { "Some of your" }
  toasts.show("{what} saved progress couldn't be read.", kind: :warning, duration: 0s)
}

pub fn act_for(wanted: Scene) -> Act { @saved.value.act_for(wanted) }

pub fn save_act(staged: Scene, seen: Act, changed: Act) -> Bool {
  // allow(slow-guard): An act has ten strings and eight beats at most.
  @saved.change(it => it.keep_act(staged, seen, changed))
}

pub fn coins_for(id: Str) -> Coins { @saved.value.coins_for(id) }

pub live takings = @saved.value.takings(scenes)
pub live first_unfinished = @saved.value.first_unfinished(scenes)

pub fn earn(played: Scene, performed: Act) -> Review {
  // allow(slow-guard): An act has ten strings and eight beats at most.
  @saved.change(it => it.earn(played, performed))
}
