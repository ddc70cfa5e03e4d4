// The performer's body: his four movements, and the places where a string can be tied to him.
import json { Json }

pub table Movement | label: Str | part: Str {
  shrug            | "Shrug"    | "elbows"
  tip              | "Tip"      | "hat"
  kick             | "Kick"     | "left knee"
  stomp            | "Stomp"    | "right knee"
}

// Left and right are the audience's. A shrug lifts both elbows alike.
pub table Anchor | label: Str    | movement: Movement {
  left_elbow     | "left elbow"  | :shrug
  right_elbow    | "right elbow" | :shrug
  hat            | "hat"         | :tip
  left_knee      | "left knee"   | :kick
  right_knee     | "right knee"  | :stomp
}

pub Anchor is Json

pub const full_pull = 3

// The size of a movement, as the number of notches that it pulls its strings.
pub type Pull = Int where 0 <= it <= full_pull

pub table size_name(pull: Pull) -> Str {
  0    => "still"
  1    => "small"
  2    => "medium"
  else => "large"
}

// All that the performer does on one beat. He can make any of his movements together.
pub data Gesture { shrug: Pull = 0, tip: Pull = 0, kick: Pull = 0, stomp: Pull = 0 }
pub Gesture is Json

pub fn Gesture.pull(self, movement: Movement) -> Pull {
  match movement {
    :shrug => @shrug
    :tip => @tip
    :kick => @kick
    :stomp => @stomp
  }
}

pub fn Gesture.set(edit self, movement: Movement, pull: Pull) {
  claim @pull(movement) == pull
  claim every other: Movement { other == movement or @pull(other) == old @pull(other) }

  match movement {
    :shrug => @shrug = pull
    :tip => @tip = pull
    :kick => @kick = pull
    :stomp => @stomp = pull
  }
}

pub fn Gesture.notches(self) -> Int { @shrug + @tip + @kick + @stomp }

pub fn all_gestures() -> List<Gesture> {
  claim every gesture: Gesture { result.has(gesture) }

  // A gesture's pulls are the digits of its position, in base 4.
  gestures = List.filled_by(256, at => Gesture {
    shrug: at / 64,
    tip: at / 16 % 4,
    kick: at / 4 % 4,
    stomp: at % 4,
  })

  prove every it: Gesture {
    gestures[it.shrug * 64 + it.tip * 16 + it.kick * 4 + it.stomp] == it
  }

  gestures
}
