// The puppets' limbs, and the poses that they can strike.
import json { Json }

pub table Limb | label: Str       | owner: Str   | low: Str          | middle: Str         | high: Str {
  queen_head   | "Queen's head"   | "The queen"  | "nods"            | "bows"              | "bows low"
  queen_hand   | "Queen's hand"   | "The queen"  | "offers a hand"   | "points"            | "waves"
  knight_sword | "Knight's sword" | "Sir Pip"    | "draws"           | "levels his sword"  | "brandishes his sword"
  knight_leg   | "Knight's leg"   | "Sir Pip"    | "tiptoes"         | "marches"           | "kicks high"
  dragon_head  | "Dragon's head"  | "The dragon" | "wakes"           | "rears up"          | "roars"
  dragon_wing  | "Dragon's wing"  | "The dragon" | "rustles a wing"  | "spreads its wings" | "beats its wings"
  dragon_tail  | "Dragon's tail"  | "The dragon" | "flicks its tail" | "wags its tail"     | "lashes its tail"
  moon         | "Moon"           | "The moon"   | "peeps out"       | "climbs"            | "rides high"
}

pub Limb is Json

pub const full_lift = 3

// How many notches a limb is raised. It hangs at 0, and its joint stops it at `full_lift`.
pub type Lift = Int where 0 <= it <= full_lift

// The lift of every limb at one moment.
pub data Pose {
  queen_head: Lift = 0,
  queen_hand: Lift = 0,
  knight_sword: Lift = 0,
  knight_leg: Lift = 0,
  dragon_head: Lift = 0,
  dragon_wing: Lift = 0,
  dragon_tail: Lift = 0,
  moon: Lift = 0,
}

pub fn Pose.of(lift: fn(Limb) -> Lift) -> Pose {
  Pose {
    queen_head: lift(:queen_head),
    queen_hand: lift(:queen_hand),
    knight_sword: lift(:knight_sword),
    knight_leg: lift(:knight_leg),
    dragon_head: lift(:dragon_head),
    dragon_wing: lift(:dragon_wing),
    dragon_tail: lift(:dragon_tail),
    moon: lift(:moon),
  }
}

pub fn Pose.lift(self, limb: Limb) -> Lift {
  match limb {
    :queen_head => @queen_head
    :queen_hand => @queen_hand
    :knight_sword => @knight_sword
    :knight_leg => @knight_leg
    :dragon_head => @dragon_head
    :dragon_wing => @dragon_wing
    :dragon_tail => @dragon_tail
    :moon => @moon
  }
}

pub fn Pose.raised(self) -> List<Limb> { Limb.all.filter(limb => @lift(limb) > 0) }
