// What a player can count on from a review. These are worded from what the audience sees, and not
// from how a show is judged, so that they'd catch a mistake in the judging's own claims.
part of show

// Whether `cues` gives each line a beat of its own that plays it, in the script's order.
spec fn is_cued(rig: Rig, gestures: [Gesture], script: [Pose], cues: [Int]) -> Bool {
  cues.size == script.size
    and (every line in 1..cues.size { cues[line - 1] < cues[line] })
    and every line, beat in cues {
      0 <= beat < gestures.size and plays(rig, gestures[beat], script[line])
    }
}

// If the lines were all played in order, nothing that came between them costs the first coin.
pub proof fn a_whole_script_is_paid(
  rig: Rig,
  gestures: [Gesture],
  script: [Pose],
  par: Size,
  cues: [Int],
) {
  require is_cued(rig, gestures, script, cues)
  claim review(rig, gestures, script, par).coins() >= 1

  keeps_up_with_cues(rig, gestures, script, cues, gestures.size, script.size)
}

// There's no coin unless they were. The second is only for showing each line exactly.
pub proof fn no_coin_is_unearned(rig: Rig, gestures: [Gesture], script: [Pose], par: Size) {
  spec coins = review(rig, gestures, script, par).coins()
  spec cues = credited_beats(rig, gestures, script)
  claim if coins >= 1 { is_cued(rig, gestures, script, cues) }
  claim if coins >= 2 {
    every line, beat in cues { rig.pose(gestures[beat]) == script[line] }
  }

  credited_beats_play(rig, gestures, script)
  if coins >= 2 {
    clean_credits_are_exact(rig, gestures, script, gestures.size)
  }
}

// The second coin is for showing the script's poses, in order, and being still on every other beat.
// A line in which nobody moves would look like a pause, but only free play has those.
pub proof fn the_second_coin_is_for_just_the_script(
  rig: Rig,
  gestures: [Gesture],
  script: [Pose],
  par: Size,
) {
  require every line in script { line != Pose {} }
  claim (review(rig, gestures, script, par).coins() >= 2) == (shown(rig, gestures) == script)

  if shown(rig, gestures) == script { follows_the_script(rig, gestures, script, gestures.size) }
  if review(rig, gestures, script, par).coins() >= 2 {
    never_strays(rig, gestures, script, gestures.size)
  }
}

// Showing just the script, with any pauses, and within par, earns all three.
pub proof fn a_faultless_show_is_paid_in_full(
  rig: Rig,
  gestures: [Gesture],
  script: [Pose],
  par: Size,
) {
  require shown(rig, gestures) == script and rig.cords.size <= par
  claim review(rig, gestures, script, par).coins() == 3

  follows_the_script(rig, gestures, script, gestures.size)
}

// The poses that the audience sees, without the pauses.
spec fn shown(rig: Rig, gestures: [Gesture]) -> [Pose] {
  gestures.map(gesture => rig.pose(gesture)).filter(pose => pose != Pose {})
}

spec fn credited_beats(rig: Rig, gestures: [Gesture], script: [Pose]) -> [Int] {
  claim result.size == lines_played(rig, gestures, script)

  if gestures.is_empty() { return [] }
  earlier = credited_beats(rig, gestures[..gestures.size - 1], script)
  if lines_played(rig, gestures, script) > earlier.size {
    earlier + [gestures.size - 1]
  } else {
    earlier
  }
}

proof fn keeps_up_with_cues(
  rig: Rig,
  gestures: [Gesture],
  script: [Pose],
  cues: [Int],
  beats: Int,
  lines: Int,
) {
  require is_cued(rig, gestures, script, cues)
  require 0 <= beats <= gestures.size and 0 <= lines <= script.size
  require lines == 0 or cues[lines - 1] < beats
  claim lines_played(rig, gestures[..beats], script) >= lines

  if lines > 0 {
    keeps_up_with_cues(
      rig,
      gestures,
      script,
      cues,
      beats - 1,
      if cues[lines - 1] == beats - 1 { lines - 1 } else { lines },
    )
  }
}

proof fn credited_beats_play(rig: Rig, gestures: [Gesture], script: [Pose]) {
  spec cues = credited_beats(rig, gestures, script)
  claim every line in 1..cues.size { cues[line - 1] < cues[line] }
  claim every line, beat in cues {
    0 <= beat < gestures.size and plays(rig, gestures[beat], script[line])
  }

  if gestures.size > 0 {
    credited_beats_play(rig, gestures[..gestures.size - 1], script)
  }
}

proof fn clean_credits_are_exact(rig: Rig, gestures: [Gesture], script: [Pose], beats: Int) {
  require 0 <= beats <= gestures.size and twitches_made(rig, gestures, script, beats) == 0
  claim every line, beat in credited_beats(rig, gestures[..beats], script) {
    0 <= beat < beats and rig.pose(gestures[beat]) == script[line]
  }

  if beats > 0 { clean_credits_are_exact(rig, gestures, script, beats - 1) }
}

proof fn follows_the_script(rig: Rig, gestures: [Gesture], script: [Pose], beats: Int) {
  require 0 <= beats <= gestures.size and shown(rig, gestures[..beats]).is_prefix_of(script)
  require every line in script { line != Pose {} }
  claim lines_played(rig, gestures[..beats], script) == shown(rig, gestures[..beats]).size
  claim twitches_made(rig, gestures, script, beats) == 0

  if beats > 0 { follows_the_script(rig, gestures, script, beats - 1) }
}

proof fn never_strays(rig: Rig, gestures: [Gesture], script: [Pose], beats: Int) {
  require 0 <= beats <= gestures.size and twitches_made(rig, gestures, script, beats) == 0
  require lines_played(rig, gestures, script) == script.size
  require every line in script { line != Pose {} }
  claim shown(rig, gestures[..beats]) == script[..lines_played(rig, gestures[..beats], script)]

  if beats > 0 { never_strays(rig, gestures, script, beats - 1) }
}
