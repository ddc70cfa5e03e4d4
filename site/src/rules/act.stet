// An act is what the player makes for one scene: a rig, and a short sequence of gestures.
import json { Json }

import ./body { Gesture }
import ./rig { Rig }

pub const max_beats = 8

// The id follows a beat when it's moved to another place in the sequence.
pub data Beat { key id: Int, gesture: Gesture = Gesture {} }
pub Beat is Json

pub data Act { rig: Rig, beats: List<Beat> } where 1 <= beats.size <= max_beats

pub Act is Json

pub fn Act.gestures(self) -> List<Gesture> {
  claim result.size == @beats.size and every at, beat in @beats { result[at] == beat.gesture }

  @beats.map(beat => beat.gesture)
}

// Two acts that differ only in their beats' ids are one act to a player.
pub fn Act.looks_like(self, other: Act) -> Bool {
  @rig == other.rig and @gestures() == other.gestures()
}

pub fn Act.position_of(self, id: Int) -> Size? { @beats.find_where(beat => beat.id == id) }

// Adds a still beat at the end, if there's room.
pub fn Act.add_beat(edit self) {
  claim @rig == old @rig and (old @beats).is_prefix_of(@beats)
  claim @beats.size == min(old @beats.size + 1, max_beats)
  claim every added in @beats[old @beats.size..] {
    added.gesture == Gesture {} and every beat in old @beats { beat.id != added.id }
  }

  if @beats.size == max_beats { return }
  var id = 0
  while @position_of(id) is not none { id += 1 }
  @beats.push(Beat { id })
}

// The last beat stays, so that there's always somewhere to write.
pub fn Act.remove_beat(edit self, position: Size) {
  spec can_go = old @beats.size > 1 and position < old @beats.size
  claim @rig == old @rig
  claim @beats == if can_go { (old @beats).without(position) } else { old @beats }

  if @beats.size > 1 and position < @beats.size { _ = @beats.remove(position) }
}

pub fn Act.has_distinct_ids(self) -> Bool {
  Set.of(@beats.map(beat => beat.id)).size == @beats.size
}
