// The terms in which the claims say what a show should come to. They go by the limbs' heights and
// the strings' demands alone. They're the measure of the judging, so they mustn't call it, however
// alike they look.
part of show

spec fn overpulls(rig: Rig, index: Int, gesture: Gesture, limb: Limb, wanted: Lift) -> Bool {
  0 <= index < rig.cords.size
    and rig.cords[index].limb == limb
    and rig.demand(rig.cords[index], gesture) > wanted
}

// Positions that only go up, so that none comes twice.
spec fn is_ascending(positions: [Size]) -> Bool {
  every later in 0..positions.size {
    every earlier in 0..later { positions[earlier] < positions[later] }
  }
}

// A twitch gives the true heights, and blames at least one string: just those that pulled too far,
// and each of them once.
pub spec fn is_traced(twitch: Twitch, rig: Rig, gesture: Gesture, wanted: Pose) -> Bool {
  twitch.lift == rig.lift(twitch.limb, gesture)
    and twitch.wanted == wanted.lift(twitch.limb)
    and twitch.lift > twitch.wanted
    and not twitch.culprits.is_empty()
    and is_ascending(twitch.culprits)
    and every index: Size {
      twitch.culprits.has(index) == overpulls(rig, index, gesture, twitch.limb, twitch.wanted)
    }
}

// The limbs that a gesture raises higher than they're wanted.
pub spec fn too_high(rig: Rig, gesture: Gesture, wanted: Pose) -> [Limb] {
  Limb.all.filter(limb => rig.lift(limb, gesture) > wanted.lift(limb))
}

// Whether a gesture puts each limb that the line raises at just that height.
pub spec fn plays(rig: Rig, gesture: Gesture, line: Pose) -> Bool {
  every limb: Limb {
    line.lift(limb) == 0 or rig.lift(limb, gesture) == line.lift(limb)
  }
}

spec fn lines_played(rig: Rig, gestures: [Gesture], script: [Pose]) -> Int {
  claim 0 <= result <= min(gestures.size, script.size)

  gesture = gestures.last() else return 0
  next = lines_played(rig, gestures[..gestures.size - 1], script)
  if next < script.size and plays(rig, gesture, script[next]) { next + 1 } else { next }
}

// The highest that each limb may go on a beat.
spec fn allowed(rig: Rig, gestures: [Gesture], script: [Pose], beat: Int) -> Pose {
  next = lines_played(rig, gestures[..beat], script)
  is_extra = lines_played(rig, gestures[..beat + 1], script) == next
    and lines_played(rig, gestures, script) > next
  if is_extra or next >= script.size { Pose {} } else { script[next] }
}

// This counts the twitches on the first so many beats.
spec fn twitches_made(rig: Rig, gestures: [Gesture], script: [Pose], beats: Int) -> Int {
  claim result >= 0

  if beats <= 0 or beats > gestures.size { return 0 }
  twitches_made(rig, gestures, script, beats - 1)
    + too_high(rig, gestures[beats - 1], allowed(rig, gestures, script, beats - 1)).size
}
