// The ground is a plane with the tee at its origin. y runs down the hole, and x to the right.

// A place on the ground, in whole centimeters. The rules use these, since they compare exactly.
pub data Spot { x: Int, y: Int }

// A place or a step, in meters. The physics and the pictures use these.
pub data Vector { x: F64 = 0.0, y: F64 = 0.0 }
pub Vector is vector

pub fn at(x: F64, y: F64) -> Vector { Vector { x, y } }

pub fn to_centimeters(meters: F64) -> Int { (meters * 100.0).round().to_int_clamped() }
pub fn to_meters(centimeters: Int) -> F64 { F64(centimeters) / 100.0 }
pub fn rounded(number: F64) -> Int { number.round().to_int_clamped() }

pub fn Spot.vector(self) -> Vector { at(to_meters(@x), to_meters(@y)) }
pub fn Vector.spot(self) -> Spot { Spot { x: to_centimeters(@x), y: to_centimeters(@y) } }

// A heading is in radians, clockwise from straight down the hole.
pub fn toward(heading: F64) -> Vector { at(heading.sin(), heading.cos()) }
pub fn Vector.heading(self) -> F64 { @x.atan2(@y) }

pub fn Vector.length(self) -> F64 { (@x * @x + @y * @y).sqrt() }
pub fn Vector.distance_to(self, other: Vector) -> F64 { (other - self).length() }
pub fn Vector.dot(self, other: Vector) -> F64 { @x * other.x + @y * other.y }

// Turns it clockwise.
pub fn Vector.turned(self, angle: F64) -> Vector {
  (sine, cosine) = (angle.sin(), angle.cos())
  at(@x * cosine + @y * sine, @y * cosine - @x * sine)
}

pub fn Vector.distance_to_segment(self, from: Vector, to: Vector) -> F64 {
  span = to - from
  if span.dot(span) == 0.0 { return @distance_to(from) }
  share = ((self - from).dot(span) / span.dot(span)).clamp(0.0, 1.0)
  @distance_to(from + span * share)
}
