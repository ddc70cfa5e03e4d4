// Keeps the player's progress in the browser between visits.
import storage

import ./rules/act { Act }
import ./rules/career { Progress }
import ./rules/scene { Scene }
import ./rules/show { Coins, Review }

live saved = storage.slot("theater-in-a-coat", Progress(), from_text: career.read_progress)

pub fn act_for(wanted: Scene) -> Act { @saved.value.act_for(wanted) }

pub fn save_act(staged: Scene, seen: Act, changed: Act) -> Bool {
  // allow(slow-guard): An act has ten strings and eight beats at most.
  @saved.change(it => it.keep_act(staged, seen, changed))
}

pub fn coins_for(id: Str) -> Coins { @saved.value.coins_for(id) }

pub fn earn(played: Scene, performed: Act) -> Review {
  @saved.change(it => it.earn(played, performed))
}
