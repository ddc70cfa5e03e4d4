// What the proof of `run` needs. The first three are true of the verdicts so far, after each beat.
part of show

// Each awaits the line that the beats before it have reached, and is credited if it gets past that.
spec fn follow_the_script(
  verdicts: [Verdict],
  rig: Rig,
  gestures: [Gesture],
  script: [Pose],
) -> Bool {
  every beat, seen in verdicts {
    seen.awaited == lines_played(rig, gestures[..beat], script)
      and seen.is_credited == (lines_played(rig, gestures[..beat + 1], script) > seen.awaited)
  }
}

// Each extra beat names the later one that gets past its line.
spec fn name_their_cues(
  verdicts: [Verdict],
  rig: Rig,
  gestures: [Gesture],
  script: [Pose],
) -> Bool {
  every beat, seen in verdicts {
    if seen.played_on is some(later) {
      beat < later < gestures.size
        and lines_played(rig, gestures[..later], script) == seen.awaited
        and lines_played(rig, gestures[..later + 1], script) > seen.awaited
    }
  }
}

// A line that's never played holds up all the beats that follow.
spec fn stay_stuck(verdicts: [Verdict], rig: Rig, gestures: [Gesture], script: [Pose]) -> Bool {
  every beat, seen in verdicts {
    if not seen.is_credited and not seen.is_extra() {
      lines_played(rig, gestures, script) == credits(verdicts)
        and every later in beat..verdicts.size { not verdicts[later].is_credited }
    }
  }
}

// The script gets past a line just when some beat plays it.
proof fn waits_for_its_cue(rig: Rig, gestures: [Gesture], script: [Pose], from: Int, to: Int) {
  require 0 <= from <= to <= gestures.size

  spec next = lines_played(rig, gestures[..from], script)
  claim lines_played(rig, gestures[..to], script) >= next
  claim (lines_played(rig, gestures[..to], script) > next)
    == (next < script.size and any beat in from..to { plays(rig, gestures[beat], script[next]) })

  if from < to { waits_for_its_cue(rig, gestures, script, from, to - 1) }
}
