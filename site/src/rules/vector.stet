// A position, a velocity or a force. x points away from home, and y points up.
pub data Vector { x: F64 = 0.0, y: F64 = 0.0 }
pub Vector is vector

pub fn Vector.dot(self, other: Vector) -> F64 { @x * other.x + @y * other.y }

// The turning effect of `force` at the end of this arm. Counterclockwise is positive.
pub fn Vector.cross(self, force: Vector) -> F64 { @x * force.y - @y * force.x }

pub fn Vector.length(self) -> F64 { @dot(self).sqrt() }

// A quarter turn counterclockwise.
pub fn Vector.perpendicular(self) -> Vector { Vector { x: -@y, y: @x } }

pub fn Vector.rotated(self, angle: F64) -> Vector {
  self * angle.cos() + @perpendicular() * angle.sin()
}
