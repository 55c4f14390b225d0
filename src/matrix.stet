// The linear algebra that the fit needs.
import vectors { vec2 }
import ./earth { Vector }

// A symmetric 2 by 2 matrix.
pub data Symmetric2 { xx: F64, xy: F64, yy: F64 }

pub fn Symmetric2.diagonal(value: F64) -> Symmetric2 {
  Symmetric2 { xx: value, xy: 0.0, yy: value }
}

pub fn Symmetric2.plus(self, other: Symmetric2) -> Symmetric2 {
  Symmetric2 { xx: @xx + other.xx, xy: @xy + other.xy, yy: @yy + other.yy }
}

pub fn Symmetric2.scale(self, factor: F64) -> Symmetric2 {
  Symmetric2 { xx: @xx * factor, xy: @xy * factor, yy: @yy * factor }
}

// Adds the symmetric part of the outer product of a and b, times `weight`.
pub fn Symmetric2.add_outer(edit self, a: Vector, b: Vector, weight: F64) {
  @xx += weight * a.x * b.x
  @xy += weight * (a.x * b.y + a.y * b.x) / 2.0
  @yy += weight * a.y * b.y
}

pub fn Symmetric2.times(self, v: Vector) -> Vector {
  vec2(@xx * v.x + @xy * v.y, @xy * v.x + @yy * v.y)
}

pub fn Symmetric2.inverse(self) -> Symmetric2 {
  Symmetric2 { xx: @yy, xy: -@xy, yy: @xx }.scale(1.0 / (@xx * @yy - @xy * @xy))
}

test "an inverse undoes its matrix" {
  matrix = Symmetric2 { xx: 4.0, xy: 1.0, yy: 3.0 }
  expect (matrix.inverse().times(matrix.times(vec2(2.0, -5.0))) - vec2(2.0, -5.0)).length() < 1e-12
}
