// What the browser keeps between visits: the act for each scene, and the most coins it has earned.
import json { Json }
import storage

import ./rules/act { Act }
import ./rules/scene { Scene }
import ./rules/show { Coins }

// Both maps go by the scene's id.
data Progress { acts: Map<Text, Act> = Map(), coins: Map<Text, Coins> = Map() }
Progress is Json

// How many times another tab has saved.
pub var outside_changes = 0

live saved =
  storage.slot("theater-in-a-coat", Progress {}, on.outside_change: @outside_changes += 1)

pub fn act_for(wanted: Scene) -> Act {
  if @saved.value.acts.get(wanted.id) is some(kept) and wanted.allows(kept) { return kept }
  wanted.first_act()
}

pub fn save_act(id: Text, changed: Act) { @saved.change(it => it.acts[id] = changed) }

pub fn coins_for(id: Str) -> Coins { @saved.value.coins.get(id) else 0 }

pub fn earn(id: Text, coins: Coins) {
  @saved.change(it => it.coins[id] = max(coins, it.coins.get(id) else 0))
}
