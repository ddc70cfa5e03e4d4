// Practice compares one beat with one line of the script, whatever the other beats do.
import ./body { Gesture }
import ./cast { Pose }
import ./rig { Rig }
import ./show { Verdict, find_twitches, is_traced, strikes, too_high }

// The beat to turn to when a line is pressed. `verdicts` are those of the real show.
pub fn beat_for(line: Size, verdicts: [Verdict]) -> Size {
  require not verdicts.is_empty()
  spec is_played = any verdict in verdicts { verdict.is_credited and verdict.awaited == line }
  claim result < verdicts.size
  claim if is_played {
    verdicts[result].is_credited and verdicts[result].awaited == line
  }

  // Otherwise it counts on from the start, or from the last credit, as far as the last beat.
  claim if every verdict in verdicts { not verdict.is_credited } {
    result == min(line, verdicts.size - 1)
  }

  claim is_played or every last, verdict in verdicts {
    if verdict.is_credited
        and every later in last + 1..verdicts.size { not verdicts[later].is_credited } {
      result == min(last + (line - verdict.awaited), verdicts.size - 1)
    }
  }

  if verdicts.find_where(verdict => verdict.earns(line)) is some(beat) { return beat }
  last = verdicts.find_last_where(verdict => verdict.is_credited)
  extra_beats = if last is some(beat) { beat - verdicts[beat].awaited } else { 0 }
  min(line + extra_beats, verdicts.size - 1)
}

pub fn compare(rig: Rig, gesture: Gesture, script: [Pose], line: Size) -> Verdict {
  require line < script.size
  claim result.pose == rig.pose(gesture)
    and result.awaited == line
    and result.wanted == script[line]
  claim not result.is_credited and not result.is_extra()

  // Each limb that's too high for the line is one twitch, traced to just the strings that lifted it
  // so.
  claim result.twitches.map(twitch => twitch.limb) == too_high(rig, gesture, script[line])
  claim every twitch in result.twitches { is_traced(twitch, rig, gesture, script[line]) }

  Verdict {
    pose: rig.pose(gesture),
    awaited: line,
    is_credited: false,
    played_on: none,
    wanted: script[line],
    twitches: find_twitches(rig, gesture, script[line]),
  }
}

// Whether a beat matches the practiced line, and if so whether the show would credit it for that.
pub type Match = missed | credited | uncredited

// `compared` is the practice's verdict on a beat, and `real` is the show's on the same one.
pub fn match_of(compared: Verdict, real: Verdict) -> Match {
  if not strikes(compared.pose, compared.wanted) { return :missed }
  if real.earns(compared.awaited) { :credited } else { :uncredited }
}
