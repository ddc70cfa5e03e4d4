// A player's career so far: the act for each scene, and the most coins that it has earned.
import json { Json, RawJson }

import ./act { Act }
import ./repertoire
import ./scene { Scene }
import ./show { Coins, Review }

// Both maps go by the scene's id.
pub type Progress { acts: Map<Text, Act> = Map(), coins: Map<Text, Coins> = Map() }
  // A scene keeps its best result, whatever is done afterward.
  claim every method {
    every id: Text { @coins_for(id) >= old @coins_for(id) }
  }
  claim every method except [earn] { identical(@coins, old @coins) }

pub Progress is Json

pub fn Progress.new() -> Progress {
  claim result.acts.is_empty() and every id: Text { result.coins_for(id) == 0 }

  Progress {}
}

// A saved Progress whose entries haven't been read yet.
data Entries { acts: Map<Text, RawJson> = Map(), coins: Map<Text, RawJson> = Map() }
Entries is Json

// Reading it whole is also what lets Stet check changes to the saved type.
pub fn read_progress(saved: Str) -> Progress? {
  json.try_decode<Progress>(saved) else salvage(saved)
}

// Reads each entry by itself, so that one that's damaged doesn't cost the player the others.
fn salvage(saved: Str) -> Progress? {
  entries = try json.try_decode<Entries>(saved)
  Progress { acts: readable<Act>(entries.acts), coins: readable<Coins>(entries.coins) }
}

fn readable<T: Json + Owned>(entries: Map<Text, RawJson>) -> Map<Text, T> {
  var values = Map<Text, T>()
  for id, entry in entries { values[id] = json.try_decode<T>(entry.text()) else continue }
  values
}

// Whether the player gets back all that this text holds. The reading is strict, since a field whose
// name is damaged would otherwise be skipped.
pub fn is_intact(saved: Str) -> Bool {
  kept = json.decode_strict<Progress>(saved) catch _ { return false }
  kept.acts.all((id, act) => repertoire.find_scene(id)?.allows(act) else true)
}

// A saved act that doesn't fit its scene gives way to a fresh one.
pub fn Progress.act_for(self, wanted: Scene) -> Act {
  claim wanted.allows(result) or result == wanted.first_act()
  claim if @acts.get(wanted.id) is some(kept) and wanted.allows(kept) { result == kept }

  if @acts.get(wanted.id) is some(kept) and wanted.allows(kept) { return kept }
  wanted.first_act()
}

// `seen` is the act that the player made the change to. Returns false if another has taken its
// place.
pub fn Progress.keep_act(edit self, staged: Scene, seen: Act, changed: Act) -> Bool {
  require staged.allows(changed)

  // Nobody replaces an act that they haven't seen.
  claim result == (old @act_for(staged) == seen)
  claim if not result { identical(self, old self) }

  // What's saved is what the player gets back, and never a fresh act in its place.
  claim if result {
    @act_for(staged) == changed and @acts.get(staged.id) == changed
  }

  claim every other: Text {
    other == staged.id or @acts.get(other) == (old @acts).get(other)
  }

  if @act_for(staged) != seen { return false }
  @acts[staged.id] = changed
  true
}

pub fn Progress.coins_for(self, id: Str) -> Coins { @coins.get(id) else 0 }

// The coins that have been won in these scenes, and in no others.
pub fn Progress.takings(self, bill: [Scene]) -> Int {
  claim 0 <= result <= 3 * bill.size
  claim (result == 3 * bill.size) == (@first_unfinished(bill) is none)

  bill.sum(listed => Int(@coins_for(listed.id)))
}

// The position of the first of these scenes that has a coin left to win.
pub fn Progress.first_unfinished(self, bill: [Scene]) -> Size? {
  claim if result is some(at) { at < bill.size and @coins_for(bill[at].id) < 3 }
  claim every at in 0..(result else bill.size) { @coins_for(bill[at].id) == 3 }

  bill.find_where(listed => @coins_for(listed.id) < 3)
}

// This takes the act and not a number of coins, so that no caller can pay more than the act is
// worth.
pub fn Progress.earn(edit self, played: Scene, performed: Act) -> Review {
  require played.allows(performed)
  claim result == show.review(performed.rig, performed.gestures(), played.script(), played.par)
  claim @coins_for(played.id) == max(old @coins_for(played.id), result.coins())
  claim every other: Text {
    other == played.id or @coins_for(other) == old @coins_for(other)
  }

  claim identical(@acts, old @acts)

  outcome = show.review(performed.rig, performed.gestures(), played.script(), played.par)
  @coins[played.id] = max(outcome.coins(), @coins_for(played.id))
  outcome
}
