// A position or a direction on the pie. The pie's center is the origin, and y points down.
pub data Vector { x: F64 = 0.0, y: F64 = 0.0 }
pub Vector is vector

// The unit vector at an angle, in radians clockwise from the top of the pie.
pub fn Vector.toward(angle: F64) -> Vector { Vector { x: angle.sin(), y: -angle.cos() } }

pub fn Vector.dot(self, other: Vector) -> F64 { @x * other.x + @y * other.y }
pub fn Vector.cross(self, other: Vector) -> F64 { @x * other.y - @y * other.x }
pub fn Vector.length(self) -> F64 { @dot(self).sqrt() }
pub fn Vector.distance(self, other: Vector) -> F64 { (other - self).length() }
pub fn Vector.degrees(self) -> F64 { @y.atan2(@x).to_degrees() }

// A quarter turn clockwise.
pub fn Vector.sideways(self) -> Vector { Vector { x: -@y, y: @x } }

pub fn Vector.rotated(self, angle: F64) -> Vector { self * angle.cos() + @sideways() * angle.sin() }

// A vector of zero has no direction, and stays zero.
pub fn Vector.with_length(self, length: F64) -> Vector {
  own = @length()
  if own == 0.0 { self } else { self * (length / own) }
}

pub fn Vector.limited_to(self, length: F64) -> Vector {
  if @length() > length { @with_length(length) } else { self }
}

pub fn Vector.mixed(self, other: Vector, share: F64) -> Vector { self + (other - self) * share }

expect Vector { x: 3.0, y: 4.0 }.limited_to(2.5) == Vector { x: 1.5, y: 2.0 }
expect Vector {}.with_length(5.0) == Vector {}
expect Vector.toward(0.5).rotated(1.0).distance(Vector.toward(1.5)) < 0.000001
