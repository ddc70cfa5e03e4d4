// The way that a string goes: from its anchor to a guide, around the coat, and down through its
// eyelet to the limb.
import ../rules/body { Anchor }
import ../rules/rig { Cord, Rig }
import ./figure { Figure }
import ./layout { mirrored }
import ./point { Point, at }

const elbow_lane = [at(170.0, 480.0), at(170.0, 258.0), at(198.0, 234.0)]
const knee_lane = [at(444.0, 668.0), at(183.0, 668.0), at(183.0, 260.0), at(204.0, 241.0)]

// Each movement's strings keep to a lane of their own, so that the eye can follow them.
pub fn guides(anchor: Anchor) -> List<Point> {
  match anchor {
    :left_elbow => elbow_lane
    :right_elbow => elbow_lane.map(mirrored)
    :hat => [at(580.0, 227.0)]
    :left_knee => knee_lane
    :right_knee => knee_lane.map(place => mirrored(place) + at(0.0, 7.0))
  }
}

// A stretch of a path, which ripples by how many notches of it are loose.
fn stretch(from: Point, to: Point, looseness: F64) -> Text {
  if looseness <= 0.0 { return "L {to.xy()}" }
  third = (to - from) / 3.0
  aside = third.turned(90.0) * (22.0 * looseness / max(from.distance_to(to) / 3.0, 1.0))
  "Q {(from + third / 2.0 + aside).xy()} {(from + third).xy()} T {(to - third).xy()} T {to.xy()}"
}

pub fn path_to_eyelet(anchor: Anchor, eyelet: Point, looseness: F64, now: Figure) -> Text {
  start = layout.anchor_point(anchor, now)
  lane = guides(anchor)
  last = lane[lane.size - 1]
  corners = lane[1..].map(corner => "L {corner.xy()}").join(" ")
  turn_off = at(eyelet.x + (last.x - eyelet.x).clamp(-16.0, 16.0), last.y)
  "M {start.xy()} {stretch(start, lane[0], looseness)} {corners} L {turn_off.xy()} L {eyelet.xy()}"
}

// Slack hangs near the anchor. A string that's been outpulled by another hangs near the limb.
pub fn path(rig: Rig, cord: Cord, now: Figure) -> Text {
  eyelet = layout.eyelet_point(cord.eyelet, rig.eyelets.size)
  ring = layout.ring_point(cord.limb, now.lift(cord.limb))
  outpulled = now.lift(cord.limb) - now.demand(rig, cord)
  "{path_to_eyelet(cord.anchor, eyelet, now.loose(cord), now)} {stretch(eyelet, ring, outpulled / 2.0)}"
}
