// Ordinary positions and directions, for aiming and drawing. As in SVG, y points down, and the
// hexagon's side is 100 long. These are rounded, so no rule of the flake depends on them.
import ./point { Point, side }

pub data Vector { x: F64 = 0.0, y: F64 = 0.0 }
pub Vector is vector

const step = 100.0 / F64(side)
const row_height = step * 3.0.sqrt() / 2.0

pub fn position(point: Point) -> Vector {
  Vector { x: (F64(point.x) + F64(point.y) / 2.0) * step, y: -F64(point.y) * row_height }
}

pub fn Vector.nearest_point(self) -> Point {
  y = (-@y / row_height).round()
  x = (@x / step - y / 2.0).round()
  Point { x: x.to_int_clamped(), y: y.to_int_clamped() }
}

// The direction of a compass bearing, where 0 degrees is up and 90 is to the right.
pub fn toward(degrees: F64) -> Vector {
  Vector { x: degrees.to_radians().sin(), y: -degrees.to_radians().cos() }
}

pub fn Vector.bearing(self) -> F64 { @x.atan2(-@y).to_degrees() }
pub fn Vector.dot(self, other: Vector) -> F64 { @x * other.x + @y * other.y }
pub fn Vector.length(self) -> F64 { @dot(self).sqrt() }

pub fn Vector.partway_to(self, other: Vector, share: F64) -> Vector {
  self + (other - self) * share
}
