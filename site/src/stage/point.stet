// A place in the drawing, or a step from one place to another. y points down.
pub data Point { x: F64, y: F64 }
pub Point is vector

pub fn at(x: F64, y: F64) -> Point { Point { x, y } }

pub fn Point.distance_to(self, other: Point) -> F64 { (@x - other.x).hypot(@y - other.y) }

// How near the straight line between two points comes.
pub fn Point.distance_to_line(self, from: Point, to: Point) -> F64 {
  (line, offset) = (to - from, self - from)
  if from == to { return @distance_to(from) }
  share = (offset.x * line.x + offset.y * line.y) / (line.x * line.x + line.y * line.y)
  @distance_to(from + line * share.clamp(0.0, 1.0))
}

// Turns clockwise about the origin, as SVG's rotate does.
pub fn Point.turned(self, degrees: F64) -> Point {
  (sine, cosine) = (degrees.to_radians().sin(), degrees.to_radians().cos())
  at(@x * cosine - @y * sine, @x * sine + @y * cosine)
}

// The point as it's written in a path or a transform.
pub fn Point.xy(self) -> Text { "{@x.to_fixed(1)} {@y.to_fixed(1)}" }
