// Where the pegs are, and which one a point of the stage is at.
import ../rules/body { Anchor }
import ../rules/cast { Limb }
import ../rules/rig { Rig }
import ./figure { Figure }
import ./layout
import ./point { Point }

// Something on the stage that a string can be taken to.
pub type Peg = anchor(Anchor) | eyelet(Size) | limb(Limb)

// The pegs that a string can be taken to, and where they stand just now.
pub data Pegboard { pegs: List<Peg>, rig: Rig, now: Figure }

pub fn Pegboard.middle(self, peg: Peg) -> Point {
  match peg {
    :anchor(anchor) => layout.anchor_point(anchor, @now)
    :eyelet(eyelet) => layout.eyelet_point(eyelet, @rig.eyelets.size)
    :limb(limb) => layout.ring_point(limb, @now.lift(limb))
  }
}

// The peg whose middle is nearest, at any distance unless `within` limits that. It's none if a
// taken eyelet is nearer, since that's what the player meant.
pub fn Pegboard.peg_at(self, place: Point, within: F64 = F64.infinity()) -> Peg? {
  claim if result is some(found) {
    @pegs.has(found) and every other in @pegs {
      not (@middle(other).distance_to(place) < @middle(found).distance_to(place))
    }
  }

  in_sight = @pegs + @rig.cords.map(cord => Peg.eyelet(cord.eyelet))
  nearest = try in_sight.min_by(peg => @middle(peg).distance_to(place))
  if @pegs.has(nearest) and @middle(nearest).distance_to(place) <= within { nearest } else { none }
}
