// The strings, and how they turn the performer's gestures into the puppets' poses.
import json { Json }

import ./body { Anchor, Gesture, Pull }
import ./cast { Lift, Limb, Pose, full_lift }

// How many notches of lift an eyelet gives for each notch of pull.
pub type Leverage = Int where 1 <= it <= 3

// How many notches of pull a string swallows before it's taut. With three, it would never be.
pub type Slack = Int where 0 <= it <= 2

// A puppet's string, which is called a cord in the code so that nobody takes it for text. It runs
// from an anchor, through the eyelet that has this position on the rail, to a limb.
pub data Cord { anchor: Anchor, eyelet: Size, limb: Limb, slack: Slack = 0 }
pub Cord is Json

// The lift that a string demands of its limb when it's pulled this far.
pub fn lift_for(pull: Pull, slack: Slack, leverage: Leverage) -> Lift {
  claim (result > 0) == (pull > slack)
  claim if pull > slack { result == min((pull - slack) * leverage, full_lift) }

  min(max(pull - slack, 0) * leverage, full_lift)
}

pub type Rig { pub readonly eyelets: List<Leverage>, pub readonly cords: List<Cord> }
  // Every string runs through an eyelet that's on the rail, and has that eyelet to itself.
  claim every cord in @cords { cord.eyelet < @eyelets.size }
  // allow(slow-guard): A rail has ten eyelets at most.
  claim every later in 0..@cords.size {
    every earlier in 0..later { @cords[earlier].eyelet != @cords[later].eyelet }
  }
  // The scene provides the rail, and nothing that's done to the strings changes its leverages.
  claim every method { @eyelets == old @eyelets }

pub Rig is Json

pub fn Rig.new(eyelets: [Leverage]) -> Rig {
  claim result.eyelets == eyelets and result.cords.is_empty()

  Rig { eyelets, cords: [] }
}

// The position among `cords` of the string that runs through this eyelet.
pub fn Rig.cord_through(self, eyelet: Size) -> Size? {
  claim (result is none) == every cord in @cords { cord.eyelet != eyelet }
  claim if result is some(index) { index < @cords.size and @cords[index].eyelet == eyelet }

  @cords.find_where(cord => cord.eyelet == eyelet)
}

pub fn Rig.free_eyelets(self) -> List<Size> {
  claim every eyelet: Size {
    result.has(eyelet) == (eyelet < @eyelets.size and @cord_through(eyelet) is none)
  }

  var free = List<Size>()
  for eyelet in 0..@eyelets.size {
    if @cord_through(eyelet) is none { free.push(eyelet) }
  }

  free
}

// Returns false if the string's eyelet is taken, or isn't on the rail.
pub fn Rig.tie(edit self, cord: Cord) -> Bool {
  claim result == (cord.eyelet < @eyelets.size and old @cord_through(cord.eyelet) is none)
  claim @cords == if result { old @cords + [cord] } else { old @cords }

  if cord.eyelet >= @eyelets.size or @cord_through(cord.eyelet) is not none { return false }
  @cords.push(cord)
  true
}

pub fn Rig.cut(edit self, index: Size) {
  require index < @cords.size
  claim @cords == (old @cords).without(index)

  _ = @cords.remove(index)
}

pub fn Rig.set_slack(edit self, index: Size, slack: Slack) {
  require index < @cords.size
  claim @cords == (old @cords).with_item_at(index, Cord { ..old @cords[index], slack })

  @cords[index].slack = slack
}

pub fn Rig.set_anchor(edit self, index: Size, anchor: Anchor) {
  require index < @cords.size
  claim @cords == (old @cords).with_item_at(index, Cord { ..old @cords[index], anchor })

  @cords[index].anchor = anchor
}

// Moves a string to another eyelet. If that one is taken, the two strings change places.
pub fn Rig.reroute(edit self, index: Size, eyelet: Size) {
  require index < @cords.size and eyelet < @eyelets.size
  claim @cords.size == old @cords.size
  claim @cords[index] == Cord { ..old @cords[index], eyelet }
  claim every other, was in old @cords {
    if other != index {
      @cords[other]
        == if was.eyelet == eyelet { Cord { ..was, eyelet: old @cords[index].eyelet } } else { was }
    }
  }

  vacated = @cords[index].eyelet
  if @cord_through(eyelet) is some(other) { @cords[other].eyelet = vacated }
  @cords[index].eyelet = eyelet
}

pub fn Rig.demand(self, cord: Cord, gesture: Gesture) -> Lift {
  require cord.eyelet < @eyelets.size
  spec taken_up = gesture.pull(cord.anchor.movement) - cord.slack
  claim result == if taken_up <= 0 { 0 } else { min(taken_up * @eyelets[cord.eyelet], full_lift) }

  lift_for(gesture.pull(cord.anchor.movement), cord.slack, @eyelets[cord.eyelet])
}

pub fn Rig.lift(self, limb: Limb, gesture: Gesture) -> Lift {
  // The string that demands the greatest lift decides, so pulls never add up or cancel out.
  claim every cord in @cords {
    if cord.limb == limb { @demand(cord, gesture) <= result }
  }

  claim result == 0 or any cord in @cords { cord.limb == limb and @demand(cord, gesture) == result }

  var greatest: Lift = 0
  for cord in @cords {
    if cord.limb == limb { greatest = max(greatest, @demand(cord, gesture)) }
  }

  greatest
}

pub fn Rig.pose(self, gesture: Gesture) -> Pose {
  claim every limb: Limb { result.lift(limb) == @lift(limb, gesture) }

  // A limb moves if one of its own strings has had its slack taken up, and never otherwise.
  claim every limb: Limb {
    (result.lift(limb) > 0) == any cord in @cords {
      cord.limb == limb and gesture.pull(cord.anchor.movement) > cord.slack
    }
  }

  Pose.of(limb => @lift(limb, gesture))
}

// A player who mends one limb mustn't spoil another. Whichever edit made `after`, a limb whose
// strings are as they were, in any order, moves as it did.
pub proof fn other_strings_leave_a_limb_alone(
  before: Rig,
  after: Rig,
  limb: Limb,
  gesture: Gesture,
) {
  require before.eyelets == after.eyelets
  require every cord in before.cords { cord.limb != limb or after.cords.has(cord) }
  require every cord in after.cords { cord.limb != limb or before.cords.has(cord) }
  claim after.lift(limb, gesture) == before.lift(limb, gesture)
}

// The cures for a twitch never make it worse: less pull, more slack or less leverage.
pub proof fn easing_never_lifts(pull: Pull, slack: Slack, leverage: Leverage) {
  claim if pull > 0 {
    lift_for(pull - 1, slack, leverage) <= lift_for(pull, slack, leverage)
  }

  claim if slack < 2 {
    lift_for(pull, slack + 1, leverage) <= lift_for(pull, slack, leverage)
  }

  claim if leverage > 1 {
    lift_for(pull, slack, leverage - 1) <= lift_for(pull, slack, leverage)
  }
}
