// What a mouse or a finger does between going down on a peg and coming up. It's a press for as long
// as it stays on that peg's button, and a drag once it has left.
import ./draft { Draft }
import ./pegboard { Peg, Pegboard }
import ./point { Point }

// How near a drag has to come to an eyelet's middle to cross it, in the drawing's units.
const crossing_reach = 22.0

pub type Stroke {
  pub readonly pointer_id: Int,
  pub readonly peg: Peg,
  pub readonly is_drag: Bool = false,
  middle: Point,
  radius: F64,
  path: List<Point>,

  // The free eyelet that it crossed last, and the one that's at its corner.
  crossed: Size? = none,
  turned_at: Size? = none,
}

// `middle` and `radius` are those of the peg's button.
pub fn Stroke.new(pointer_id: Int, peg: Peg, middle: Point, radius: F64, start: Point) -> Stroke {
  Stroke { pointer_id, peg, middle, radius, path: [start] }
}

pub fn Stroke.move_to(edit self, place: Point, board: Pegboard) {
  (start, last) = (@path[0], @path[@path.size - 1])
  @path.push(place)

  // A finger may land at the button's edge or just outside, and has room to slip there too.
  leeway = max(@radius, start.distance_to(@middle) + @radius / 2.0)
  if place.distance_to(@middle) > leeway { @is_drag = true }

  passed = board.pegs.filter(peg => {
    peg is :eyelet(_) and board.middle(peg).distance_to_line(last, place) <= crossing_reach
  })

  if passed.min_by(peg => board.middle(peg).distance_to(place)) is some(:eyelet(eyelet)) {
    @crossed = eyelet
  }

  // The corner is the point that's farthest out of its way.
  corner = @path.max_by(point => start.distance_to(point) + point.distance_to(place)) else place
  @turned_at = if board.peg_at(corner, within: @radius) is some(:eyelet(eyelet)) {
    eyelet
  } else {
    none
  }
}

// What had been chosen before the stroke, with the peg that it began at.
fn Stroke.picked_up(self, chosen: Draft) -> Draft {
  var held = copy chosen
  held.add(@peg)
  held
}

// The eyelet that the drag gives a string. One that was chosen comes first.
fn Stroke.eyelet_for(self, held: Draft) -> Size? { held.eyelet else @turned_at else @crossed }

// The string that's in hand during a drag, given what had been chosen before it.
pub fn Stroke.holding(self, chosen: Draft) -> Draft {
  held = @picked_up(chosen)
  Draft { ..held, eyelet: @eyelet_for(held) }
}

// What a drag leaves when it's dropped at `target`. That's nothing if it missed, or if it only
// joined two rings or two of the performer's buttons.
pub fn Stroke.dropped(self, chosen: Draft, target: Peg?) -> Draft {
  // It has no end but those that the player had chosen, began at or dropped it at.
  claim every end: Peg {
    if result.has(end) and end is not :eyelet(_) { chosen.has(end) or end == @peg or target == end }
  }

  // It goes where it's dropped. Its eyelet is the last one that was chosen, whatever it crossed.
  claim if result != Draft {} {
    target is some(last) and result.has(last) and match (last, @peg) {
      (:eyelet(_), _) => true
      (_, :eyelet(pressed)) => result.eyelet == pressed
      else => chosen.eyelet is none or result.eyelet == chosen.eyelet
    }
  }

  // A drag from one end to the other has both, and one that's put down at an eyelet isn't lost.
  claim match (@peg, target) {
    (:anchor(anchor), some(:limb(limb))) | (:limb(limb), some(:anchor(anchor))) =>
      result.anchor == anchor and result.limb == limb
    (:anchor(_) | :limb(_), some(:eyelet(eyelet))) => result.has(@peg) and result.eyelet == eyelet
    else => true
  }

  peg = target else return Draft {}
  var held = @picked_up(chosen)
  if held.ends_at(peg) {
    // Only a drag that finishes the string keeps an eyelet that it took on the way.
    held.eyelet = @eyelet_for(held)
  } else if held.doubles(peg) {
    return Draft {}
  }

  held.add(peg)
  held
}
