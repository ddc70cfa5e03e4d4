// What a mouse or a finger does between going down on a peg and coming up. It's a press for as long
// as it stays on that peg's button, and a drag once it has left.
import ./draft { Peg }
import ./point { Point }

pub type Stroke {
  pub readonly peg: Peg,
  pub readonly is_drag: Bool = false,
  middle: Point,
  leeway: F64,
}

// `middle` and `radius` are those of the peg's button. A finger may land at its edge or just
// outside, and has room to slip there too.
pub fn Stroke.new(peg: Peg, middle: Point, radius: F64, start: Point) -> Stroke {
  Stroke { peg, middle, leeway: max(radius, start.distance_to(middle) + radius / 2.0) }
}

pub fn Stroke.move_to(edit self, place: Point) {
  if place.distance_to(@middle) > @leeway { @is_drag = true }
}
