// Puts a verdict into words.
import ./body { Gesture, size_name }
import ./cast { Limb, Pose }
import ./practice { Match }
import ./rig { Cord, Rig }
import ./show { Twitch, Verdict }

pub fn headline(beat: Size, verdict: Verdict, script: [Pose]) -> Text {
  (name, line) = ("Beat {beat + 1}", verdict.awaited + 1)
  is_still = verdict.twitches.is_empty()
  if verdict.is_credited {
    return "{name} plays line {line}{manner(verdict.twitches.size)}."
  }

  if verdict.played_on is some(later) {
    return "{name} is {if is_still { "a pause" } else { "extra" }}. Beat {later + 1} plays line {line}."
  }

  if verdict.awaited >= script.size {
    return "{name} comes after the last line{if is_still { "" } else { ", and should be still" }}."
  }

  if script[line..].find(verdict.pose) is some(ahead) {
    return "{name} is line {line + ahead + 1}'s pose, but line {line} has to come first."
  }

  if script[..verdict.awaited].find(verdict.pose) is some(earlier) {
    return "{name} repeats line {earlier + 1}, which only counts once. Line {line} is next."
  }

  "{name} doesn't play line {line} yet."
}

pub fn practice_headline(beat: Size, verdict: Verdict, outcome: Match) -> Text {
  (name, line) = ("Practice: beat {beat + 1}", verdict.awaited + 1)
  if outcome == :missed { return "{name} doesn't match line {line}." }
  "{name} matches line {line}{manner(verdict.twitches.size)}."
}

table manner(twitches: Size) -> Str {
  0    => " cleanly"
  1    => ", with a twitch"
  else => ", with twitches"
}

// Whether a beat did the show no harm: nothing twitched, and the script was over or still went on.
spec fn is_harmless(beat: Int, verdicts: [Verdict], script: [Pose]) -> Bool {
  verdicts[beat].twitches.is_empty()
    and (verdicts[beat].awaited >= script.size
      or any later in beat..verdicts.size { verdicts[later].is_credited })
}

// A twitch after the script has gone wrong may only be a symptom, so this is the earliest fault.
pub fn first_fault(verdicts: [Verdict], script: [Pose]) -> Size? {
  claim if result is some(beat) {
    beat < verdicts.size and not is_harmless(beat, verdicts, script)
  }

  claim every beat in 0..(result else verdicts.size) { is_harmless(beat, verdicts, script) }

  stall = after_last_credit(verdicts)
  for beat, verdict in verdicts {
    is_stuck = beat >= stall and verdict.awaited < script.size
    if is_stuck or not verdict.twitches.is_empty() { return beat }
  }

  none
}

// The beat from which the script gets no further.
fn after_last_credit(verdicts: [Verdict]) -> Int {
  (verdicts.find_last_where(verdict => verdict.is_credited) else return 0) + 1
}

// If this beat misses a line that an earlier one missed too, that one is likelier to be at fault.
pub fn stuck_since(beat: Size, verdicts: [Verdict], script: [Pose]) -> Size? {
  require beat < verdicts.size
  claim result is none or not is_harmless(beat, verdicts, script)

  // The script is never called stuck at a line that it gets past.
  claim result is none or every later in beat..verdicts.size { not verdicts[later].is_credited }

  verdict = verdicts[beat]
  if beat < after_last_credit(verdicts) or verdict.awaited >= script.size { return none }
  verdicts[..beat].find_where(earlier => earlier.awaited == verdict.awaited)
}

pub fn complaint(twitch: Twitch) -> Text {
  should = if twitch.wanted == 0 { "be still" } else { "stop at {twitch.wanted}" }
  "{twitch.limb.label} twitches to {twitch.lift}, and should {should}."
}

// The steps back along a string, from its limb to the movement that pulled it.
pub fn trace_back(rig: Rig, cord: Cord, gesture: Gesture) -> List<Text> {
  movement = cord.anchor.movement
  [
    "lift {rig.demand(cord, gesture)}",
    "eyelet {cord.eyelet + 1} (×{rig.eyelets[cord.eyelet]})",
    "slack {cord.slack}",
    cord.anchor.label,
    "{size_name(gesture.pull(movement))} {movement.name}",
  ]
}

// Says why each limb that's lower than the script wants has fallen short.
pub fn shortfalls(rig: Rig, gesture: Gesture, wanted: Pose) -> List<Text> {
  Limb.all
    .filter(limb => rig.lift(limb, gesture) < wanted.lift(limb))
    .map(limb => "{limb.label} should be at {wanted.lift(limb)}, but {excuse(rig, gesture, limb)}.")
}

fn excuse(rig: Rig, gesture: Gesture, limb: Limb) -> Text {
  lift = rig.lift(limb, gesture)
  cords = rig.cords.filter(cord => cord.limb == limb)
  if lift > 0 { return "only reaches {lift}" }
  if cords.is_empty() { return "has no string" }
  if cords.any(cord => gesture.pull(cord.anchor.movement) > 0) {
    "the pull only takes up slack"
  } else {
    "nothing pulls it on this beat"
  }
}

// The prompter's reason why a line isn't clean.
pub fn objection(limbs: [Limb], line: Pose) -> Text {
  var heights = limbs.map(limb => "the {limb.label.lower_ascii()} at {line.lift(limb)}")
  last = heights.pop() else panic("a reason names at least one limb")
  if heights.is_empty() { return "No gesture puts {last}." }
  "No gesture puts {heights.join(", ")} and {last} together."
}
