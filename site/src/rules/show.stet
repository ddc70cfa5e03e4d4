// Runs a sequence of gestures against a script, and says how it went.
import ./body { Gesture }
import ./cast { Lift, Limb, Pose }
import ./rig { Rig }

part fair_pay

// A limb that went higher than its beat wanted. `culprits` are the strings that pulled it too
// far, by their positions in the rig. Mending only the strongest would leave the others to take
// over.
pub data Twitch { limb: Limb, lift: Lift, wanted: Lift, culprits: List<Size> }

// What came of one gesture.
pub data Verdict {
  pose: Pose,

  // The position of the line that the beat is compared with. In a show, that's the first with no
  // credit yet, or the script's size once they all have. In practice, it's the practiced line.
  awaited: Size,
  is_credited: Bool,

  // A beat is extra if it earns no credit and a later beat does. For an extra beat, and no other,
  // this is the beat that plays the awaited line.
  played_on: Size?,

  // The heights that this beat should have, above which a limb twitches.
  wanted: Pose,
  twitches: List<Twitch>,
}

pub fn Verdict.is_extra(self) -> Bool { @played_on is not none }

// Whether this beat gets a credit, and has no twitches.
pub fn Verdict.is_clean(self) -> Bool { @is_credited and @twitches.is_empty() }

// Whether this beat gets the credit for that line of the script.
pub fn Verdict.earns(self, line: Size) -> Bool { @is_credited and @awaited == line }

// Whether each limb that `wanted` raises is at just that height. The others may twitch.
pub fn strikes(pose: Pose, wanted: Pose) -> Bool {
  claim result == every limb: Limb {
    wanted.lift(limb) == 0 or pose.lift(limb) == wanted.lift(limb)
  }

  Limb.all.all(limb => wanted.lift(limb) == 0 or pose.lift(limb) == wanted.lift(limb))
}

spec fn overpulls(rig: Rig, index: Int, gesture: Gesture, limb: Limb, wanted: Lift) -> Bool {
  0 <= index < rig.cords.size
    and rig.cords[index].limb == limb
    and rig.demand(rig.cords[index], gesture) > wanted
}

// Positions that only go up, so that none comes twice.
spec fn is_ascending(positions: [Size]) -> Bool {
  every later in 0..positions.size {
    every earlier in 0..later { positions[earlier] < positions[later] }
  }
}

fn find_culprits(rig: Rig, gesture: Gesture, limb: Limb, wanted: Lift) -> List<Size> {
  claim every index: Size {
    result.has(index) == overpulls(rig, index, gesture, limb, wanted)
  }

  claim is_ascending(result)
  claim result.is_empty() == (rig.lift(limb, gesture) <= wanted)

  var culprits = List<Size>()
  for at, cord in rig.cords {
    if cord.limb == limb and rig.demand(cord, gesture) > wanted { culprits.push(at) }
  }

  culprits
}

// A twitch gives the true heights, and blames at least one string: just those that pulled too far,
// and each of them once.
pub spec fn is_traced(twitch: Twitch, rig: Rig, gesture: Gesture, wanted: Pose) -> Bool {
  twitch.lift == rig.lift(twitch.limb, gesture)
    and twitch.wanted == wanted.lift(twitch.limb)
    and twitch.lift > twitch.wanted
    and not twitch.culprits.is_empty()
    and is_ascending(twitch.culprits)
    and every index: Size {
      twitch.culprits.has(index) == overpulls(rig, index, gesture, twitch.limb, twitch.wanted)
    }
}

// The limbs that a gesture raises higher than they're wanted.
pub spec fn too_high(rig: Rig, gesture: Gesture, wanted: Pose) -> [Limb] {
  Limb.all.filter(limb => rig.lift(limb, gesture) > wanted.lift(limb))
}

pub fn find_twitches(rig: Rig, gesture: Gesture, wanted: Pose) -> List<Twitch> {
  claim result.map(twitch => twitch.limb) == too_high(rig, gesture, wanted)
  claim every twitch in result { is_traced(twitch, rig, gesture, wanted) }
  claim every limb: Limb {
    rig.lift(limb, gesture) <= wanted.lift(limb) or result.any(twitch => twitch.limb == limb)
  }

  var twitches = List<Twitch>()
  for at, limb in Limb.all {
    invariant every seen in Limb.all[..at] {
      rig.lift(seen, gesture) <= wanted.lift(seen) or twitches.any(twitch => twitch.limb == seen)
    }

    invariant twitches.map(twitch => twitch.limb)
      == Limb.all[..at].filter(seen => rig.lift(seen, gesture) > wanted.lift(seen))

    culprits = find_culprits(rig, gesture, limb, wanted.lift(limb))
    if culprits.is_empty() { continue }
    twitches.push(Twitch {
      limb,
      lift: rig.lift(limb, gesture),
      wanted: wanted.lift(limb),
      culprits,
    })
  }

  twitches
}

// The first beat, from this one on, that strikes a line's pose.
fn next_to_strike(rig: Rig, gestures: [Gesture], from: Size, line: Pose) -> Size? {
  claim if result is some(beat) {
    from <= beat < gestures.size and plays(rig, gestures[beat], line)
  }

  claim every beat in from..(result else gestures.size) { not plays(rig, gestures[beat], line) }

  for beat in from..gestures.size {
    if strikes(rig.pose(gestures[beat]), line) { return beat }
  }

  none
}

fn judge(rig: Rig, gestures: [Gesture], beat: Size, script: [Pose], awaited: Size) -> Verdict {
  require beat < gestures.size
  spec gesture = gestures[beat]
  claim result.pose == rig.pose(gesture) and result.awaited == awaited
  claim result.is_credited == (awaited < script.size and strikes(result.pose, script[awaited]))

  // An extra beat names the first that strikes the line which it missed.
  claim if result.played_on is some(later) {
    beat < later < gestures.size
      and awaited < script.size
      and plays(rig, gestures[later], script[awaited])
  }

  claim if not result.is_credited and awaited < script.size {
    every missed in beat..(result.played_on else gestures.size) {
      not plays(rig, gestures[missed], script[awaited])
    }
  }

  // The puppets should be still on an extra beat, and once the script is over.
  claim result.wanted
    == if result.is_extra() or awaited >= script.size { Pose {} } else { script[awaited] }
  claim every twitch in result.twitches { is_traced(twitch, rig, gesture, result.wanted) }

  // No limb goes higher than it's wanted without being reported.
  claim every limb: Limb {
    result.pose.lift(limb) <= result.wanted.lift(limb)
      or result.twitches.any(twitch => twitch.limb == limb)
  }

  // Just those limbs are reported, and none of them twice.
  claim result.twitches.map(twitch => twitch.limb) == too_high(rig, gesture, result.wanted)
  claim every later in 0..result.twitches.size {
    every earlier in 0..later { result.twitches[earlier].limb != result.twitches[later].limb }
  }

  // A beat that's called clean showed the audience just what the script says.
  claim if result.is_credited and result.twitches.is_empty() {
    every limb: Limb { result.pose.lift(limb) == script[awaited].lift(limb) }
  }

  cue = if awaited < script.size {
    next_to_strike(rig, gestures, beat, script[awaited])
  } else {
    none
  }

  played_on = if cue == beat { none } else { cue }
  wanted = if played_on is none and awaited < script.size { script[awaited] } else { Pose {} }
  Verdict {
    pose: rig.pose(gestures[beat]),
    awaited,
    is_credited: cue == beat,
    played_on,
    wanted,
    twitches: find_twitches(rig, gestures[beat], wanted),
  }
}

// These four give a show's totals from the limbs' heights alone. They're the measure of the code
// here, so they mustn't call it.
pub spec fn plays(rig: Rig, gesture: Gesture, line: Pose) -> Bool {
  every limb: Limb {
    line.lift(limb) == 0 or rig.lift(limb, gesture) == line.lift(limb)
  }
}

spec fn lines_played(rig: Rig, gestures: [Gesture], script: [Pose]) -> Int {
  claim 0 <= result <= min(gestures.size, script.size)

  gesture = gestures.last() else return 0
  next = lines_played(rig, gestures[..gestures.size - 1], script)
  if next < script.size and plays(rig, gesture, script[next]) { next + 1 } else { next }
}

// The highest that each limb may go on a beat.
spec fn allowed(rig: Rig, gestures: [Gesture], script: [Pose], beat: Int) -> Pose {
  next = lines_played(rig, gestures[..beat], script)
  is_extra = lines_played(rig, gestures[..beat + 1], script) == next
    and lines_played(rig, gestures, script) > next
  if is_extra or next >= script.size { Pose {} } else { script[next] }
}

// This counts the twitches on the first so many beats.
spec fn twitches_made(rig: Rig, gestures: [Gesture], script: [Pose], beats: Int) -> Int {
  claim result >= 0

  if beats <= 0 or beats > gestures.size { return 0 }
  twitches_made(rig, gestures, script, beats - 1)
    + too_high(rig, gestures[beats - 1], allowed(rig, gestures, script, beats - 1)).size
}

// The script gets past a line just when some beat plays it.
proof fn waits_for_its_cue(rig: Rig, gestures: [Gesture], script: [Pose], from: Int, to: Int) {
  require 0 <= from <= to <= gestures.size

  spec next = lines_played(rig, gestures[..from], script)
  claim lines_played(rig, gestures[..to], script) >= next
  claim (lines_played(rig, gestures[..to], script) > next)
    == (next < script.size and any beat in from..to { plays(rig, gestures[beat], script[next]) })

  if from < to { waits_for_its_cue(rig, gestures, script, from, to - 1) }
}

// Gives a verdict on each gesture.
pub fn run(rig: Rig, gestures: [Gesture], script: [Pose]) -> List<Verdict> {
  claim result.size == gestures.size
  claim every beat, verdict in result {
    verdict == judge(rig, gestures, beat, script, verdict.awaited)
  }

  // The script moves on by one pose for each credit, and in no other way.
  claim every beat, verdict in result { verdict.awaited == credits(result[..beat]) }

  // No pose is credited twice, or after one that follows it in the script.
  claim every later in 0..result.size {
    every earlier in 0..later {
      if result[earlier].is_credited { result[earlier].awaited < result[later].awaited }
    }
  }

  // A beat is extra just when it earns no credit and a later one does.
  claim every beat, verdict in result {
    verdict.is_extra()
      == (not verdict.is_credited
        and any later in beat + 1..result.size { result[later].is_credited })
  }

  // The beat that it names is the one that gets the credit for its line.
  claim every beat, verdict in result {
    if verdict.played_on is some(later) {
      beat < later < result.size
        and result[later].is_credited
        and result[later].awaited == verdict.awaited
    }
  }

  // Each twitch is traced to just the strings that lifted its limb higher than that beat allows.
  claim every beat, verdict in result { verdict.wanted == allowed(rig, gestures, script, beat) }
  claim every beat, verdict in result {
    every twitch in verdict.twitches { is_traced(twitch, rig, gestures[beat], verdict.wanted) }
  }

  claim credits(result) <= script.size
  claim credits(result) == lines_played(rig, gestures, script)
  claim result.sum(verdict => verdict.twitches.size)
    == twitches_made(rig, gestures, script, gestures.size)

  var verdicts = List<Verdict>(), awaited: Size = 0
  for at in 0..gestures.size {
    invariant verdicts.size == at and awaited == credits(verdicts) and awaited <= script.size
    invariant awaited == lines_played(rig, gestures[..at], script)
    invariant verdicts.sum(verdict => verdict.twitches.size)
      == twitches_made(rig, gestures, script, at)

    invariant every beat, seen in verdicts {
      seen.awaited == lines_played(rig, gestures[..beat], script)
        and seen.is_credited == (lines_played(rig, gestures[..beat + 1], script) > seen.awaited)
    }

    invariant every beat, seen in verdicts {
      if seen.played_on is some(later) {
        beat < later < gestures.size
          and lines_played(rig, gestures[..later], script) == seen.awaited
          and lines_played(rig, gestures[..later + 1], script) > seen.awaited
      }
    }

    // A line that's never played holds up all the beats that follow.
    invariant every beat, seen in verdicts {
      if not seen.is_credited and not seen.is_extra() {
        lines_played(rig, gestures, script) == awaited
          and every later in beat..at { not verdicts[later].is_credited }
      }
    }

    verdict = judge(rig, gestures, at, script, awaited)
    proof waits_for_its_cue(rig, gestures, script, at, gestures.size)
    proof waits_for_its_cue(rig, gestures, script, at, verdict.played_on else at)
    if verdict.is_credited { awaited += 1 }
    verdicts.push(verdict)
  }

  verdicts
}

pub fn credits(verdicts: [Verdict]) -> Size { verdicts.count(verdict => verdict.is_credited) }

pub type Coins = Int where 0 <= it <= 3

// How a whole show went. `par` is the number of strings that the scene can be played with.
pub data Review { lines: Size, credited: Size, twitches: Int, cords: Size, par: Size }

pub fn review(rig: Rig, gestures: [Gesture], script: [Pose], par: Size) -> Review {
  claim never panics
  claim result.lines == script.size and result.cords == rig.cords.size and result.par == par
  claim result.credited == lines_played(rig, gestures, script)
  claim result.twitches == twitches_made(rig, gestures, script, gestures.size)

  spec is_whole = lines_played(rig, gestures, script) == script.size
  spec is_clean = is_whole and twitches_made(rig, gestures, script, gestures.size) == 0
  claim result.coins() == Int(is_whole) + Int(is_clean) + Int(is_clean and rig.cords.size <= par)

  verdicts = run(rig, gestures, script)
  Review {
    lines: script.size,
    credited: credits(verdicts),
    twitches: verdicts.sum(verdict => verdict.twitches.size),
    cords: rig.cords.size,
    par,
  }
}

// Each coin needs the ones before it.
pub fn Review.coins(self) -> Coins {
  claim (result >= 1) == (@credited >= @lines)
  claim (result >= 2) == (@credited >= @lines and @twitches <= 0)
  claim (result == 3) == (@credited >= @lines and @twitches <= 0 and @cords <= @par)

  if @credited < @lines { return 0 }
  if @twitches > 0 { return 1 }
  if @cords > @par { 2 } else { 3 }
}
