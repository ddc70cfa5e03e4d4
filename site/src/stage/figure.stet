// How the performer and the puppets stand at one instant, which may be between two gestures.
import ../rules/body { Gesture, Movement, Pull, full_pull }
import ../rules/cast { Limb, full_lift }
import ../rules/rig { Cord, Rig, lift_for }

// Both lists are in notches, and in the order of Movement.all and Limb.all.
pub type Figure { pulls: List<F64>, lifts: List<F64> }
  claim @pulls.size == Movement.all.size and @lifts.size == Limb.all.size
  claim every pull in @pulls { 0.0 <= pull <= F64(full_pull) }
  claim every lift in @lifts { 0.0 <= lift <= F64(full_lift) }

pub fn Figure.at_rest() -> Figure {
  Figure { pulls: List.filled(Movement.all.size, 0.0), lifts: List.filled(Limb.all.size, 0.0) }
}

pub fn Figure.holding(rig: Rig, gesture: Gesture) -> Figure {
  claim every movement: Movement { result.pull(movement) == F64(gesture.pull(movement)) }
  claim every limb: Limb { result.lift(limb) == F64(rig.pose(gesture).lift(limb)) }

  Figure {
    pulls: Movement.all.map(movement => F64(gesture.pull(movement))),
    lifts: Limb.all.map(limb => F64(rig.lift(limb, gesture))),
  }
}

pub fn Figure.pull(self, movement: Movement) -> F64 { @pulls[Int(movement)] }
pub fn Figure.lift(self, limb: Limb) -> F64 { @lifts[Int(limb)] }

// How much of a string's slack is still hanging loose.
pub fn Figure.loose(self, cord: Cord) -> F64 {
  max(F64(cord.slack) - @pull(cord.anchor.movement), 0.0)
}

// This is the rig's own rule, carried over to fractions of a notch.
pub fn Figure.demand(self, rig: Rig, cord: Cord) -> F64 {
  require cord.eyelet < rig.eyelets.size
  spec pull = @pull(cord.anchor.movement)
  claim never panics
  claim 0.0 <= result <= F64(full_lift)
  claim (result > 0.0) == (pull > F64(cord.slack))

  // At each whole notch, it's just what the rig would demand.
  claim every notches: Pull {
    if pull == F64(notches) {
      result == F64(lift_for(notches, cord.slack, rig.eyelets[cord.eyelet]))
    }
  } by {
    cases notches
    cases cord.slack
    cases rig.eyelets[cord.eyelet]
  }

  taken_up = max(@pull(cord.anchor.movement) - F64(cord.slack), 0.0)
  min(taken_up * F64(rig.eyelets[cord.eyelet]), F64(full_lift))
}

fn Figure.greatest_demand(self, rig: Rig, limb: Limb) -> F64 {
  claim 0.0 <= result <= F64(full_lift)
  claim every cord in rig.cords {
    if cord.limb == limb { @demand(rig, cord) <= result }
  }

  claim result == 0.0
    or any cord in rig.cords { cord.limb == limb and @demand(rig, cord) == result }

  var greatest = 0.0
  for cord in rig.cords {
    if cord.limb == limb { greatest = max(greatest, @demand(rig, cord)) }
  }

  greatest
}

// The performer moves toward a gesture, and the limbs go where the strings take them. So a limb is
// seen to wait while its slack is taken up.
pub fn Figure.advance(edit self, rig: Rig, gesture: Gesture, seconds: F64) {
  require 0.0 <= seconds <= 1.0

  // Nothing moves away from where it's being taken, or goes past it.
  claim every movement: Movement {
    is_between(old @pull(movement), @pull(movement), F64(gesture.pull(movement)))
  }

  claim every limb: Limb {
    is_between(old @lift(limb), @lift(limb), @greatest_demand(rig, limb))
  }

  // No limb is seen to rise unless one of its own strings is taut.
  claim every limb: Limb {
    if @lift(limb) > old @lift(limb) {
      any cord in rig.cords {
        cord.limb == limb and @pull(cord.anchor.movement) > F64(cord.slack)
      }
    }
  }

  @pulls = Movement.all.map(movement => {
    (pull, goal) = (@pull(movement), F64(gesture.pull(movement)))
    speed = (8.0 * (goal - pull).abs()).clamp(0.8, 5.0)
    step_toward(pull, goal, speed * seconds)
  })

  // A limb can keep up with any pull, but it takes a moment to fall when its string is cut.
  @lifts =
    Limb.all.map(limb => step_toward(@lift(limb), @greatest_demand(rig, limb), 16.0 * seconds))
}

spec fn is_between(from: F64, now: F64, goal: F64) -> Bool {
  from <= now <= goal or goal <= now <= from
}

fn step_toward(from: F64, goal: F64, step: F64) -> F64 {
  require 0.0 <= from <= 3.0 and 0.0 <= goal <= 3.0 and 0.0 <= step <= 100.0
  claim is_between(from, result, goal)

  goal.clamp(from - step, from + step)
}
