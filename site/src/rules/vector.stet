// A place or a velocity in a field, in meters, with y pointing away from the pen.
pub data Vector { x: F64 = 0.0, y: F64 = 0.0 }
pub Vector is vector

pub fn at(x: F64, y: F64) -> Vector { Vector { x, y } }

pub fn toward_angle(angle: F64) -> Vector { at(angle.cos(), angle.sin()) }

pub fn Vector.length(self) -> F64 { (@x * @x + @y * @y).sqrt() }

pub fn Vector.distance_to(self, other: Vector) -> F64 { (other - self).length() }

pub fn Vector.angle(self) -> F64 { @y.atan2(@x) }

// A vector of no length has no direction, and stays as it is.
pub fn Vector.unit(self) -> Vector {
  length = @length()
  if length < 1e-9 { self } else { self / length }
}

pub fn Vector.limited_to(self, length: F64) -> Vector { @unit() * min(@length(), length) }

// A quarter turn clockwise, as seen on the screen.
pub fn Vector.turned(self) -> Vector { at(-@y, @x) }

pub fn Vector.dot(self, other: Vector) -> F64 { @x * other.x + @y * other.y }

// The shorter turn from this direction to the other, which is positive if it's clockwise.
pub fn Vector.turn_to(self, other: Vector) -> F64 { @turned().dot(other).atan2(@dot(other)) }

pub fn Vector.blend(self, other: Vector, amount: F64) -> Vector { self + (other - self) * amount }

pub fn center_of(places: [Vector]) -> Vector {
  var total = Vector {}
  for place in places { total += place }
  total / F64(max(places.size, 1))
}

expect at(1.0, 0.0).turn_to(at(0.0, 1.0)) > 0.0
expect center_of([at(0.0, 2.0), at(4.0, 4.0)]) == at(2.0, 3.0)
