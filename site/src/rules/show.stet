// Runs a sequence of gestures against a script, and gives a verdict on each beat.
//
// The rules are here, in show/twitches.stet and in show/coins.stet. The other parts are never
// built: show/measures.stet has the terms that the claims use, show/lemmas.stet helps to prove
// them, and show/fair_pay.stet says what a player can count on.
import ./body { Gesture }
import ./cast { Lift, Limb, Pose }
import ./rig { Rig }

part show/twitches, show/coins, show/measures, show/lemmas, show/fair_pay

// What came of one gesture.
pub data Verdict {
  pose: Pose,

  // The position of the line that the beat is compared with. In a show, that's the first with no
  // credit yet, or the script's size once they all have. In practice, it's the practiced line.
  awaited: Size,
  is_credited: Bool,

  // A beat is extra if it earns no credit and a later beat does. For an extra beat, and no other,
  // this is the beat that plays the awaited line.
  played_on: Size?,

  // The heights that this beat should have, above which a limb twitches.
  wanted: Pose,
  twitches: List<Twitch>,
}

pub fn Verdict.is_extra(self) -> Bool { @played_on is not none }

// Whether this beat gets a credit, and has no twitches.
pub fn Verdict.is_clean(self) -> Bool { @is_credited and @twitches.is_empty() }

// Whether this beat gets the credit for that line of the script.
pub fn Verdict.earns(self, line: Size) -> Bool { @is_credited and @awaited == line }

// Whether each limb that `wanted` raises is at just that height. The others may twitch.
pub fn strikes(pose: Pose, wanted: Pose) -> Bool {
  claim result == every limb: Limb {
    wanted.lift(limb) == 0 or pose.lift(limb) == wanted.lift(limb)
  }

  Limb.all.all(limb => wanted.lift(limb) == 0 or pose.lift(limb) == wanted.lift(limb))
}

// The first beat, from this one on, that strikes a line's pose.
fn next_to_strike(rig: Rig, gestures: [Gesture], from: Size, line: Pose) -> Size? {
  claim if result is some(beat) {
    from <= beat < gestures.size and plays(rig, gestures[beat], line)
  }

  claim every beat in from..(result else gestures.size) { not plays(rig, gestures[beat], line) }

  for beat in from..gestures.size {
    if strikes(rig.pose(gestures[beat]), line) { return beat }
  }

  none
}

// A beat is credited if it strikes the line that's awaited, and extra if a later beat is the first
// to do that.
fn judge(rig: Rig, gestures: [Gesture], beat: Size, script: [Pose], awaited: Size) -> Verdict {
  require beat < gestures.size
  spec gesture = gestures[beat]
  claim result.pose == rig.pose(gesture) and result.awaited == awaited
  claim result.is_credited == (awaited < script.size and strikes(result.pose, script[awaited]))

  // An extra beat names the first that strikes the line which it missed.
  claim if result.played_on is some(later) {
    beat < later < gestures.size
      and awaited < script.size
      and plays(rig, gestures[later], script[awaited])
  }

  claim if not result.is_credited and awaited < script.size {
    every missed in beat..(result.played_on else gestures.size) {
      not plays(rig, gestures[missed], script[awaited])
    }
  }

  // The puppets should be still on an extra beat, and once the script is over.
  claim result.wanted
    == if result.is_extra() or awaited >= script.size { Pose {} } else { script[awaited] }
  claim every twitch in result.twitches { is_traced(twitch, rig, gesture, result.wanted) }

  // Just the limbs that go higher than they're wanted are reported, and none of them twice.
  claim result.twitches.map(twitch => twitch.limb) == too_high(rig, gesture, result.wanted)
  claim every later in 0..result.twitches.size {
    every earlier in 0..later { result.twitches[earlier].limb != result.twitches[later].limb }
  }

  // A beat that's called clean showed the audience just what the script says.
  claim if result.is_credited and result.twitches.is_empty() {
    every limb: Limb { result.pose.lift(limb) == script[awaited].lift(limb) }
  }

  cue = if awaited < script.size {
    next_to_strike(rig, gestures, beat, script[awaited])
  } else {
    none
  }

  played_on = if cue == beat { none } else { cue }
  wanted = if played_on is none and awaited < script.size { script[awaited] } else { Pose {} }
  Verdict {
    pose: rig.pose(gestures[beat]),
    awaited,
    is_credited: cue == beat,
    played_on,
    wanted,
    twitches: find_twitches(rig, gestures[beat], wanted),
  }
}

// Judges each beat in turn, against the first line that has no credit yet.
pub fn run(rig: Rig, gestures: [Gesture], script: [Pose]) -> List<Verdict> {
  claim result.size == gestures.size
  claim every beat, verdict in result {
    verdict == judge(rig, gestures, beat, script, verdict.awaited)
  }

  // The script moves on by one pose for each credit, and in no other way.
  claim every beat, verdict in result { verdict.awaited == credits(result[..beat]) }

  // No pose is credited twice, or after one that follows it in the script.
  claim every later in 0..result.size {
    every earlier in 0..later {
      if result[earlier].is_credited { result[earlier].awaited < result[later].awaited }
    }
  }

  // A beat is extra just when it earns no credit and a later one does.
  claim every beat, verdict in result {
    verdict.is_extra()
      == (not verdict.is_credited
        and any later in beat + 1..result.size { result[later].is_credited })
  }

  // The beat that it names is the one that gets the credit for its line.
  claim every beat, verdict in result {
    if verdict.played_on is some(later) {
      beat < later < result.size
        and result[later].is_credited
        and result[later].awaited == verdict.awaited
    }
  }

  // Each twitch is traced to just the strings that lifted its limb higher than that beat allows.
  claim every beat, verdict in result { verdict.wanted == allowed(rig, gestures, script, beat) }
  claim every beat, verdict in result {
    every twitch in verdict.twitches { is_traced(twitch, rig, gestures[beat], verdict.wanted) }
  }

  claim credits(result) <= script.size
  claim credits(result) == lines_played(rig, gestures, script)
  claim result.sum(verdict => verdict.twitches.size)
    == twitches_made(rig, gestures, script, gestures.size)

  var verdicts = List<Verdict>(), awaited: Size = 0
  for at in 0..gestures.size {
    invariant verdicts.size == at and awaited == credits(verdicts) and awaited <= script.size
    invariant awaited == lines_played(rig, gestures[..at], script)

    // This is why a review's count of twitches is right.
    invariant verdicts.sum(verdict => verdict.twitches.size)
      == twitches_made(rig, gestures, script, at)

    invariant follow_the_script(verdicts, rig, gestures, script)
    invariant name_their_cues(verdicts, rig, gestures, script)
    invariant stay_stuck(verdicts, rig, gestures, script)

    verdict = judge(rig, gestures, at, script, awaited)
    proof waits_for_its_cue(rig, gestures, script, at, gestures.size)
    proof waits_for_its_cue(rig, gestures, script, at, verdict.played_on else at)
    if verdict.is_credited { awaited += 1 }
    verdicts.push(verdict)
  }

  verdicts
}

pub fn credits(verdicts: [Verdict]) -> Size { verdicts.count(verdict => verdict.is_credited) }
