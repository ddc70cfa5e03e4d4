// How the performer and the puppets stand at one instant, which may be between two gestures.
import ../rules/body { Gesture, Movement }
import ../rules/cast { Limb }
import ../rules/rig { Rig }

// Both lists are in notches, and in the order of Movement.all and Limb.all.
pub data Figure {
  pulls: List<F64> = List.filled(Movement.all.size, 0.0),
  lifts: List<F64> = List.filled(Limb.all.size, 0.0),
}

pub fn Figure.holding(rigged: Rig, gesture: Gesture) -> Figure {
  Figure {
    pulls: Movement.all.map(movement => F64(gesture.pull(movement))),
    lifts: Limb.all.map(limb => F64(rigged.lift(limb, gesture))),
  }
}

pub fn Figure.pull(self, movement: Movement) -> F64 { @pulls[Int(movement)] }
pub fn Figure.lift(self, limb: Limb) -> F64 { @lifts[Int(limb)] }
