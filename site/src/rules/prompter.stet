// The prompter knows what a rig can make of a line, since he tries every gesture. That includes the
// movements which a scene lacks. They have no strings, so they change none of his answers.
import ./body { Gesture, Movement, all_gestures }
import ./cast { Limb, Pose }
import ./rig { Rig }
import ./show { find_twitches, plays, strikes, too_high }

pub table Reach | label: Str {
  clean         | "Clean"
  twitchy       | "Twitchy"
  out_of_reach  | "Out of reach"
}

pub fn reach(rig: Rig, line: Pose) -> Reach {
  claim (result == :clean) == any gesture: Gesture { rig.pose(gesture) == line }
  claim (result == :out_of_reach) == every gesture: Gesture { not plays(rig, gesture, line) }
  claim if result == :twitchy {
    every gesture: Gesture {
      not plays(rig, gesture, line) or too_high(rig, gesture, line).size > 0
    }
  }

  // The gesture that he writes does what the mark says.
  claim (result == :out_of_reach) == (best_gesture(rig, line) is none)
  claim if best_gesture(rig, line) is some(written) {
    (result == :clean) == (rig.pose(written) == line)
  }

  best = best_gesture(rig, line) else return :out_of_reach
  if rig.pose(best) == line { :clean } else { :twitchy }
}

// Of two gestures that play a line, the better is the one for which this is less.
spec fn cost(rig: Rig, gesture: Gesture, line: Pose) -> (Int, Int, Int, Int, Int) {
  Gesture { shrug, tip, kick, stomp } = gesture
  (too_high(rig, gesture, line).size, shrug + tip + kick + stomp, shrug, tip, kick)
}

pub fn best_gesture(rig: Rig, line: Pose) -> Gesture? {
  claim (result is none) == every gesture: Gesture { not plays(rig, gesture, line) }
  claim if result is some(best) { plays(rig, best, line) }
  claim if result is some(best) {
    every other: Gesture {
      not plays(rig, other, line) or cost(rig, best, line) <= cost(rig, other, line)
    }
  }

  all_gestures()
    .filter(gesture => strikes(rig.pose(gesture), line))
    .min_by(it => (find_twitches(rig, it, line).size, it.notches(), it.shrug, it.tip, it.kick))
}

// A movement that the scene lacks has no square, so the player could neither see it nor take it
// back.
pub proof fn never_writes_a_movement_that_has_no_string(rig: Rig, line: Pose, movement: Movement) {
  require every cord in rig.cords { cord.anchor.movement != movement }
  claim if best_gesture(rig, line) is some(best) { best.pull(movement) == 0 }
}
