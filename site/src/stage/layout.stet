// Where the moving parts are. The drawings, the strings and the buttons all go by this.
import ../rules/body { Anchor }
import ../rules/cast { Limb }
import ./figure { Figure }
import ./point { Point, at }

pub const width = 960.0
pub const height = 880.0
pub const middle = width / 2.0
pub const rail_y = 270.0

pub fn mirrored(place: Point) -> Point { at(width - place.x, place.y) }

// The joints on the left. Those on the right are their mirror images.
pub fn elbow(pull: F64) -> Point { at(100.0 - 19.0 * pull, 432.0 - 36.0 * pull) }
pub fn knee(pull: F64) -> Point { at(396.0 - 42.0 * pull, 778.0 - 8.0 * pull) }

// The head sinks between the shoulders in a shrug, and takes the hat with it.
pub fn head(now: Figure) -> Point { at(middle, 168.0 + 6.0 * now.pull(:shrug)) }
pub fn hat(now: Figure) -> Point { head(now) + at(0.0, -40.0 - 14.0 * now.pull(:tip)) }
pub fn hat_tilt(now: Figure) -> F64 { -7.0 * now.pull(:tip) }

pub fn anchor_point(anchor: Anchor, now: Figure) -> Point {
  match anchor {
    :left_elbow => elbow(now.pull(:shrug))
    :right_elbow => mirrored(elbow(now.pull(:shrug)))
    :hat => hat(now) + at(80.0, -4.0).turned(hat_tilt(now))
    :left_knee => knee(now.pull(:kick))
    :right_knee => mirrored(knee(now.pull(:stomp)))
  }
}

pub fn eyelet_point(eyelet: Size, count: Size) -> Point {
  spacing = min(120.0, 560.0 / F64(count))
  at(middle + spacing * (F64(eyelet) - F64(count - 1) / 2.0), rail_y)
}

// Each limb is drawn about its own origin, which is here on the stage.
pub fn joint(limb: Limb, lift: F64) -> Point {
  match limb {
    :queen_head => at(278.0, 484.0)
    :queen_hand => at(284.0, 496.0)
    :knight_sword => at(420.0, 502.0)
    :knight_leg => at(420.0, 556.0)
    :dragon_head => at(556.0 + 26.0 * lift - 5.0 * lift * lift, 594.0 - 50.0 * lift)
    :dragon_wing => at(648.0, 552.0)
    :dragon_tail => at(680.0, 600.0)
    :moon => at(490.0, 440.0 - 32.0 * lift)
  }
}

// How far a limb is turned clockwise about its joint, in degrees.
pub fn turn(limb: Limb, lift: F64) -> F64 {
  match limb {
    :queen_head => 22.0 * lift
    :queen_hand => -8.0 - 42.0 * lift
    :knight_sword => -12.0 - 44.0 * lift
    :knight_leg => -32.0 * lift
    :dragon_head => 6.0 * lift
    :dragon_wing => -20.0 * lift
    :dragon_tail => -20.0 * lift
    :moon => 0.0
  }
}

// Where strings are tied on, in the limb's own drawing.
table ring(limb: Limb) -> Point {
  :queen_head   => at(-33.0, -16.0)
  :queen_hand   => at(0.0, 64.0)
  :knight_sword => at(0.0, 42.0)
  :knight_leg   => at(4.0, 60.0)
  :dragon_head  => at(2.0, -28.0)
  :dragon_wing  => at(52.0, -42.0)
  :dragon_tail  => at(52.0, 6.0)
  :moon         => at(0.0, -33.0)
}

pub fn ring_point(limb: Limb, lift: F64) -> Point {
  joint(limb, lift) + ring(limb).turned(turn(limb, lift))
}
