// Adds up a whole show, and says how many coins it earns.
part of show

pub type Coins = Int where 0 <= it <= 3

// How a whole show went. `par` is the number of strings that the scene can be played with.
pub data Review { lines: Size, credited: Size, twitches: Int, cords: Size, par: Size }

pub fn review(rig: Rig, gestures: [Gesture], script: [Pose], par: Size) -> Review {
  claim never panics
  claim result.lines == script.size and result.cords == rig.cords.size and result.par == par
  claim result.credited == lines_played(rig, gestures, script)
  claim result.twitches == twitches_made(rig, gestures, script, gestures.size)

  spec is_whole = lines_played(rig, gestures, script) == script.size
  spec is_clean = is_whole and twitches_made(rig, gestures, script, gestures.size) == 0
  claim result.coins() == Int(is_whole) + Int(is_clean) + Int(is_clean and rig.cords.size <= par)

  verdicts = run(rig, gestures, script)
  Review {
    lines: script.size,
    credited: credits(verdicts),
    twitches: verdicts.sum(verdict => verdict.twitches.size),
    cords: rig.cords.size,
    par,
  }
}

// Each coin needs the ones before it.
pub fn Review.coins(self) -> Coins {
  claim (result >= 1) == (@credited >= @lines)
  claim (result >= 2) == (@credited >= @lines and @twitches <= 0)
  claim (result == 3) == (@credited >= @lines and @twitches <= 0 and @cords <= @par)

  if @credited < @lines { return 0 }
  if @twitches > 0 { return 1 }
  if @cords > @par { 2 } else { 3 }
}
