import ./geometry { Point }

// A position or a direction in floating point, for work that only proposes a layout.
pub data Vector { x: F64 = 0.0, y: F64 = 0.0 }
pub Vector is vector

pub fn Vector.from(point: Point) -> Vector { Vector { x: F64(point.x), y: F64(point.y) } }

pub fn Vector.length(self) -> F64 { @dot(self).sqrt() }
pub fn Vector.dot(self, other: Vector) -> F64 { @x * other.x + @y * other.y }
pub fn Vector.cross(self, other: Vector) -> F64 { @x * other.y - @y * other.x }

pub fn Vector.turned(self, radians: F64) -> Vector {
  (sine, cosine) = (radians.sin(), radians.cos())
  Vector { x: @x * cosine - @y * sine, y: @x * sine + @y * cosine }
}

// How far along the line between two other points this one is nearest to it, from 0 to 1.
pub fn Vector.fraction_along(self, from: Vector, to: Vector) -> F64 {
  line = to - from
  along = (self - from).dot(line)
  if along <= 0.0 { 0.0 } else { min(1.0, along / line.dot(line)) }
}
