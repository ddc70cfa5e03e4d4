// How the performer and the puppets stand at one instant, which may be between two gestures.
import ../rules/body { Gesture, Movement }
import ../rules/cast { Limb, full_lift }
import ../rules/rig { Cord, Rig }

// Both lists are in notches, and in the order of Movement.all and Limb.all.
pub data Figure {
  pulls: List<F64> = List.filled(Movement.all.size, 0.0),
  lifts: List<F64> = List.filled(Limb.all.size, 0.0),
}

pub fn Figure.holding(rigged: Rig, gesture: Gesture) -> Figure {
  Figure {
    pulls: Movement.all.map(movement => F64(gesture.pull(movement))),
    lifts: Limb.all.map(limb => F64(rigged.lift(limb, gesture))),
  }
}

pub fn Figure.pull(self, movement: Movement) -> F64 { @pulls[Int(movement)] }
pub fn Figure.lift(self, limb: Limb) -> F64 { @lifts[Int(limb)] }

// How much of a string's slack is still hanging loose.
pub fn Figure.loose(self, cord: Cord) -> F64 {
  max(F64(cord.slack) - @pull(cord.anchor.movement), 0.0)
}

// This is the rig's own rule, carried over to fractions of a notch.
pub fn Figure.demand(self, rigged: Rig, cord: Cord) -> F64 {
  taken_up = max(@pull(cord.anchor.movement) - F64(cord.slack), 0.0)
  min(taken_up * F64(rigged.eyelets[cord.eyelet]), F64(full_lift))
}

// The performer moves toward a gesture, and the limbs go where the strings take them. So a limb is
// seen to wait while its slack is taken up.
pub fn Figure.advance(edit self, rigged: Rig, gesture: Gesture, seconds: F64) {
  for movement in Movement.all {
    (pull, goal) = (@pull(movement), F64(gesture.pull(movement)))
    speed = (8.0 * (goal - pull).abs()).clamp(0.8, 5.0)
    @pulls[Int(movement)] = step_toward(pull, goal, speed * seconds)
  }

  for limb in Limb.all {
    demands = rigged.cords.filter(cord => cord.limb == limb).map(cord => @demand(rigged, cord))

    // A limb can keep up with any pull, but it takes a moment to fall when its string is cut.
    @lifts[Int(limb)] = step_toward(@lift(limb), demands.max() else 0.0, 16.0 * seconds)
  }
}

fn step_toward(from: F64, goal: F64, step: F64) -> F64 { goal.clamp(from - step, from + step) }
