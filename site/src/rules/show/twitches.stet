// Finds the limbs that a gesture raises too high, and the strings that are to blame.
part of show

// A limb that went higher than its beat wanted. `culprits` are the strings that pulled it too
// far, by their positions in the rig. Mending only the strongest would leave the others to take
// over.
pub data Twitch { limb: Limb, lift: Lift, wanted: Lift, culprits: List<Size> }

pub fn find_twitches(rig: Rig, gesture: Gesture, wanted: Pose) -> List<Twitch> {
  claim result.map(twitch => twitch.limb) == too_high(rig, gesture, wanted)
  claim every twitch in result { is_traced(twitch, rig, gesture, wanted) }

  var twitches = List<Twitch>()
  for at, limb in Limb.all {
    invariant twitches.map(twitch => twitch.limb)
      == Limb.all[..at].filter(seen => rig.lift(seen, gesture) > wanted.lift(seen))

    culprits = find_culprits(rig, gesture, limb, wanted.lift(limb))
    if culprits.is_empty() { continue }
    twitches.push(Twitch {
      limb,
      lift: rig.lift(limb, gesture),
      wanted: wanted.lift(limb),
      culprits,
    })
  }

  twitches
}

fn find_culprits(rig: Rig, gesture: Gesture, limb: Limb, wanted: Lift) -> List<Size> {
  claim every index: Size {
    result.has(index) == overpulls(rig, index, gesture, limb, wanted)
  }

  claim is_ascending(result)
  claim result.is_empty() == (rig.lift(limb, gesture) <= wanted)

  var culprits = List<Size>()
  for at, cord in rig.cords {
    if cord.limb == limb and rig.demand(cord, gesture) > wanted { culprits.push(at) }
  }

  culprits
}
