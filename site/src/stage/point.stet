// A place in the drawing, or a step from one place to another. y points down.
pub data Point { x: F64, y: F64 }
pub Point is vector

pub fn at(x: F64, y: F64) -> Point { Point { x, y } }

pub fn Point.distance_to(self, other: Point) -> F64 { (@x - other.x).hypot(@y - other.y) }

// Turns clockwise about the origin, as SVG's rotate does.
pub fn Point.turned(self, degrees: F64) -> Point {
  (sine, cosine) = (degrees.to_radians().sin(), degrees.to_radians().cos())
  at(@x * cosine - @y * sine, @x * sine + @y * cosine)
}

// The point as it's written in a path or a transform.
pub fn Point.xy(self) -> Text { "{@x.to_fixed(1)} {@y.to_fixed(1)}" }
