// The prompter knows what a rig can make of a line, since he tries every gesture. That includes the
// movements which a scene lacks. They have no strings, so they change none of his answers.
import ./body { Gesture, Movement, all_gestures }
import ./cast { Limb, Pose }
import ./rig { Rig }
import ./show { find_twitches, plays, strikes, too_high }

pub table Reach | label: Str {
  clean         | "Clean"
  twitchy       | "Twitchy"
  out_of_reach  | "Out of reach"
}

pub fn reach(rig: Rig, line: Pose) -> Reach {
  claim (result == :clean) == any gesture: Gesture { rig.pose(gesture) == line }
  claim (result == :out_of_reach) == every gesture: Gesture { not plays(rig, gesture, line) }
  claim if result == :twitchy {
    every gesture: Gesture {
      not plays(rig, gesture, line) or too_high(rig, gesture, line).size > 0
    }
  }

  // The gesture that he writes does what the mark says.
  claim (result == :out_of_reach) == (best_gesture(rig, line) is none)
  claim if best_gesture(rig, line) is some(written) {
    (result == :clean) == (rig.pose(written) == line)
  }

  best = best_gesture(rig, line) else return :out_of_reach
  if rig.pose(best) == line { :clean } else { :twitchy }
}

// Of two gestures that play a line, the better is the one for which this is less.
spec fn cost(rig: Rig, gesture: Gesture, line: Pose) -> (Int, Int, Int, Int, Int) {
  Gesture { shrug, tip, kick, stomp } = gesture
  (too_high(rig, gesture, line).size, shrug + tip + kick + stomp, shrug, tip, kick)
}

pub fn best_gesture(rig: Rig, line: Pose) -> Gesture? {
  claim (result is none) == every gesture: Gesture { not plays(rig, gesture, line) }
  claim if result is some(best) { plays(rig, best, line) }
  claim if result is some(best) {
    every other: Gesture {
      not plays(rig, other, line) or cost(rig, best, line) <= cost(rig, other, line)
    }
  }

  all_gestures()
    .filter(gesture => strikes(rig.pose(gesture), line))
    .min_by(it => (find_twitches(rig, it, line).size, it.notches(), it.shrug, it.tip, it.kick))
}

// A movement that the scene lacks has no square, so the player could neither see it nor take it
// back.
pub proof fn never_writes_a_movement_that_has_no_string(rig: Rig, line: Pose, movement: Movement) {
  require every cord in rig.cords { cord.anchor.movement != movement }
  claim if best_gesture(rig, line) is some(best) { best.pull(movement) == 0 }

  // Leaving that movement out gives the same pose for fewer notches.
  if best_gesture(rig, line) is some(best) {
    spec without = match movement {
      :shrug => Gesture { ..best, shrug: 0 }
      :tip => Gesture { ..best, tip: 0 }
      :kick => Gesture { ..best, kick: 0 }
      :stomp => Gesture { ..best, stomp: 0 }
    }

    prove every cord in rig.cords { rig.demand(cord, without) == rig.demand(cord, best) }
    prove every limb: Limb { rig.lift(limb, without) == rig.lift(limb, best) }
    prove too_high(rig, without, line) == too_high(rig, best, line)
    prove plays(rig, without, line)
    prove cost(rig, best, line) <= cost(rig, without, line)
  }
}

// Some limbs, with a bit for each. The script's leftmost column has the highest.
pub data LimbSet { bits: u8 }

fn LimbSet.has(self, limb: Limb) -> Bool { (@bits & (u8(128) >> Int(limb))) != 0 }
fn LimbSet.count(self) -> Size { Limb.all.count(limb => @has(limb)) }

pub fn LimbSet.limbs(self) -> List<Limb> {
  claim result.size == @count() and every limb: Limb { result.has(limb) == @has(limb) }

  Limb.all.filter(limb => @has(limb))
}

// Whether no gesture puts these limbs at their scripted heights together. Limbs at 0 only count if
// the line can be played.
spec fn is_a_reason(rig: Rig, line: Pose, limbs: LimbSet) -> Bool {
  (reach(rig, line) != :out_of_reach
      or every limb: Limb { not limbs.has(limb) or line.lift(limb) > 0 })
    and every gesture: Gesture {
      any limb: Limb {
        limbs.has(limb) and rig.lift(limb, gesture) != line.lift(limb)
      }
    }
}

// Whether `first` is the smaller set, or is as small and has the leftmost limb that they don't
// share.
spec fn comes_before(first: LimbSet, second: LimbSet) -> Bool {
  if first.count() != second.count() { return first.count() < second.count() }
  any limb: Limb {
    first.has(limb) and not second.has(limb) and every left: Limb {
      Int(left) >= Int(limb) or first.has(left) == second.has(left)
    }
  }
}

// The fewest limbs that keep a line from being clean.
pub fn reason(rig: Rig, line: Pose) -> LimbSet? {
  claim (result is none) == (reach(rig, line) == :clean)
  claim if result is some(limbs) { is_a_reason(rig, line, limbs) }
  claim if result is some(limbs) {
    every other: LimbSet {
      other == limbs or not is_a_reason(rig, line, other) or comes_before(limbs, other)
    }
  }

  is_playable = reach(rig, line) != :out_of_reach
  poses = all_gestures().map(gesture => rig.pose(gesture))
  var fewest: LimbSet? = none
  for bits in 0..256 {
    invariant if fewest is some(found) { Int(found.bits) < bits and is_a_reason(rig, line, found) }
    invariant every other: LimbSet {
      if Int(other.bits) < bits and is_a_reason(rig, line, other) {
        fewest is some(found)
          and (found.count() < other.count()
            or (found.count() == other.count() and found.bits >= other.bits))
      }
    }

    limbs = LimbSet { bits: u8(bits) }
    if fewest is some(found) and found.count() < limbs.count() { continue }
    if not is_playable and Limb.all.any(limb => limbs.has(limb) and line.lift(limb) == 0) {
      continue
    }

    if not poses.any(pose => limbs.agree(pose, line)) { fewest = limbs }
  }

  // A line that isn't clean has a reason, if only the set of all the limbs that count.
  proof limbs_that_count_are_a_reason(rig, line)
  fewest
}

proof fn limbs_that_count_are_a_reason(rig: Rig, line: Pose) {
  claim reach(rig, line) == :clean or any limbs: LimbSet { is_a_reason(rig, line, limbs) }

  spec raised = LimbSet {
    bits: u8(Limb.all.sum(limb => if line.lift(limb) > 0 { 128 >> Int(limb) } else { 0 })),
  }

  prove every limb: Limb { raised.has(limb) == (line.lift(limb) > 0) }
  prove if reach(rig, line) == :out_of_reach { is_a_reason(rig, line, raised) }
  prove if reach(rig, line) == :twitchy { is_a_reason(rig, line, LimbSet { bits: 255 }) }
}

fn LimbSet.agree(self, pose: Pose, line: Pose) -> Bool {
  Limb.all.all(limb => not @has(limb) or pose.lift(limb) == line.lift(limb))
}

// The last two are worded from what a show pays. A player who believes the marks never cuts strings
// that could have earned the coin.
pub proof fn no_mark_is_a_false_alarm(
  rig: Rig,
  gestures: [Gesture],
  script: [Pose],
  par: Size,
  line: Size,
) {
  require line < script.size

  spec coins = show.review(rig, gestures, script, par).coins()
  claim if reach(rig, script[line]) == :out_of_reach { coins == 0 }
  claim if reach(rig, script[line]) == :twitchy { coins <= 1 }

  show.no_coin_is_unearned(rig, gestures, script, par)
}

// Nor does he promise too much. If each line is clean, his gestures earn all three coins within
// par.
pub proof fn no_mark_is_a_false_promise(rig: Rig, gestures: [Gesture], script: [Pose], par: Size) {
  require gestures.size == script.size and rig.cords.size <= par
  require every at, line in script {
    line != Pose {} and reach(rig, line) == :clean and best_gesture(rig, line) == gestures[at]
  }

  claim show.review(rig, gestures, script, par).coins() == 3

  show.a_faultless_show_is_paid_in_full(rig, gestures, script, par)
}
