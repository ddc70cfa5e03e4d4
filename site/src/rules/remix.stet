// Copies an act onto another rail, where the same leverages may be at other eyelets.
import ./act { Act }
import ./body { Gesture }
import ./cast { Limb }
import ./rig { Cord, Leverage, Rig }

// The rail has too few eyelets of this leverage for each string to have its own.
pub data Shortage { leverage: Leverage, strings: Size, eyelets: Size }

pub fn Shortage.explanation(self) -> Text {
  "Can't remix this act: it has {@strings} strings at ×{@leverage}, and free play has only {@eyelets} such eyelets. Cut one, or change its leverage."
}

pub fn onto(rail: [Leverage], source: Act) -> Act {
  claim if succeeds {
    result.beats == source.beats and is_copy(result.rig, rail, source.rig)
  }

  // Whatever gestures are written for it, the puppets move as they did.
  claim if succeeds {
    every gesture: Gesture { result.rig.pose(gesture) == source.rig.pose(gesture) }
  }

  // An act is only refused if there's no way to give each string an eyelet of its leverage.
  claim if fails { is_too_short(rail, source.rig) }
  claim never panics

  rig = restrung(rail, source.rig)
  prove every gesture: Gesture { rig.pose(gesture) == source.rig.pose(gesture) } by {
    moves_alike(rig, source.rig, gesture)
  }

  Act { rig, beats: source.beats }
}

fn restrung(rail: [Leverage], source: Rig) -> Rig {
  claim if succeeds { is_copy(result, rail, source) } else { is_too_short(rail, source) }

  var rig = Rig(rail)
  for index, cord in source.cords {
    invariant rig.cords.size == index and begins_copy(rig, rail, source)

    leverage = source.eyelets[cord.eyelet]
    eyelet = eyelet_for(cord, source, rig) else {
      proof runs_short(rig, source, leverage)
      fail Shortage {
        leverage,
        strings: source.cords.count(other => source.eyelets[other.eyelet] == leverage),
        eyelets: rail.count(offered => offered == leverage),
      }
    }

    if not rig.tie(Cord { ..cord, eyelet }) { panic("only a free eyelet is chosen") }
  }

  rig
}

// `rig` has the strings that come before this one.
fn eyelet_for(cord: Cord, source: Rig, rig: Rig) -> Size? {
  require cord.eyelet < source.eyelets.size
  claim if result is some(eyelet) { is_due(eyelet, cord.eyelet, rig.eyelets, source, rig.cords) }

  claim if result is none {
    rig.eyelets.get(cord.eyelet) != source.eyelets[cord.eyelet]
      and is_spent(source.eyelets[cord.eyelet], rig, source)
  }

  leverage = source.eyelets[cord.eyelet]
  if rig.eyelets.get(cord.eyelet) == leverage { return cord.eyelet }
  rig.free_eyelets()
    .filter(eyelet => rig.eyelets[eyelet] == leverage and not is_held(eyelet, leverage, source))
    .min_by(eyelet => ((eyelet - cord.eyelet).abs(), eyelet))
}

// A string that can keep its number has first call on that eyelet, wherever it is in the list.
fn is_held(eyelet: Size, leverage: Leverage, source: Rig) -> Bool {
  source.cord_through(eyelet) is not none and source.eyelets[eyelet] == leverage
}

spec fn is_too_short(rail: [Leverage], source: Rig) -> Bool {
  any leverage: Leverage {
    rail.count(offered => offered == leverage)
      < source.cords.count(cord => source.eyelets[cord.eyelet] == leverage)
  }
}

// The first strings are the same and in the same order, each through the eyelet that's due to it.
spec fn begins_copy(rig: Rig, rail: [Leverage], source: Rig) -> Bool {
  rig.eyelets == rail and rig.cords.size <= source.cords.size and every index, cord in rig.cords {
    cord == Cord { ..source.cords[index], eyelet: cord.eyelet }
      and is_due(cord.eyelet, source.cords[index].eyelet, rail, source, rig.cords[..index])
  }
}

spec fn is_copy(rig: Rig, rail: [Leverage], source: Rig) -> Bool {
  rig.cords.size == source.cords.size and begins_copy(rig, rail, source)
}

// It has the string's leverage, and its old number if it can. Any such eyelet that's nearer, or as
// near and lower, has gone to an earlier string, or to one that keeps its number.
spec fn is_due(eyelet: Size, was: Size, rail: [Leverage], source: Rig, earlier: [Cord]) -> Bool {
  eyelet < rail.size
    and was < source.eyelets.size
    and rail[eyelet] == source.eyelets[was]
    and if rail.get(was) == source.eyelets[was] {
      eyelet == was
    } else {
      not is_kept(eyelet, rail, source) and every other in 0..rail.size {
        if rail[other] == rail[eyelet]
            and ((other - was).abs(), other) < ((eyelet - was).abs(), eyelet) {
          is_kept(other, rail, source) or any cord in earlier { cord.eyelet == other }
        }
      }
    }
}

spec fn is_kept(eyelet: Size, rail: [Leverage], source: Rig) -> Bool {
  any cord in source.cords {
    cord.eyelet == eyelet and rail.get(eyelet) == source.eyelets[eyelet]
  }
}

// Each eyelet of this leverage has a string, or is held for one.
spec fn is_spent(leverage: Leverage, rig: Rig, source: Rig) -> Bool {
  every eyelet, offered in rig.eyelets {
    offered != leverage
      or is_kept(eyelet, rig.eyelets, source)
      or any cord in rig.cords { cord.eyelet == eyelet }
  }
}

proof fn moves_alike(rig: Rig, source: Rig, gesture: Gesture) {
  require is_copy(rig, rig.eyelets, source)
  claim rig.pose(gesture) == source.pose(gesture)

  prove every limb: Limb { rig.lift(limb, gesture) == source.lift(limb, gesture) }
}

// If the next string finds no eyelet, the other strings of its leverage are enough to fill them
// all.
proof fn runs_short(rig: Rig, source: Rig, leverage: Leverage) {
  spec next = rig.cords.size
  spec rail = rig.eyelets

  require begins_copy(rig, rail, source) and next < source.cords.size
  require source.eyelets[source.cords[next].eyelet] == leverage
    and rail.get(source.cords[next].eyelet) != leverage
  require is_spent(leverage, rig, source)
  require rig.cords.count(cord => rail[cord.eyelet] == leverage)
    == source.cords[..next].count(cord => source.eyelets[cord.eyelet] == leverage)

  claim rail.count(offered => offered == leverage)
    < source.cords.count(cord => source.eyelets[cord.eyelet] == leverage)

  earlier = rig.cords.filter(cord => rail[cord.eyelet] == leverage)
  later = source.cords[next + 1..].filter(cord => source.eyelets[cord.eyelet] == leverage)

  filling_takes_a_string_each(rail, leverage, earlier + later)
}

proof fn filling_takes_a_string_each(rail: [Leverage], leverage: Leverage, cords: [Cord]) {
  require every eyelet, offered in rail {
    offered != leverage or any cord in cords { cord.eyelet == eyelet }
  }

  claim rail.count(offered => offered == leverage) <= cords.size

  if rail.is_empty() { return }
  last = rail.size - 1
  filling_takes_a_string_each(rail[..last], leverage, cords.filter(cord => cord.eyelet != last))
}
