// Keeps the player's progress in the browser between visits.
import storage

import ./rules/act { Act }
import ./rules/career { Progress }
import ./rules/scene { Scene }
import ./rules/show { Coins, Review }

// How many times another tab has saved.
pub var outside_changes = 0

live saved = storage.slot("theater-in-a-coat", Progress(), on.outside_change: @outside_changes += 1)

pub fn act_for(wanted: Scene) -> Act { @saved.value.act_for(wanted) }

pub fn save_act(staged: Scene, seen: Act, changed: Act) -> Bool {
  // allow(slow-guard): An act has ten strings and eight beats at most.
  @saved.change(it => it.keep_act(staged, seen, changed))
}

pub fn coins_for(id: Str) -> Coins { @saved.value.coins_for(id) }

pub fn earn(played: Scene, performed: Act) -> Review {
  @saved.change(it => it.earn(played, performed))
}
