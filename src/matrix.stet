// The linear algebra that the fit needs.
import math
import vectors { vec2 }
import ./earth { Vector }

// A symmetric 2 by 2 matrix.
pub data Symmetric2 { xx: F64, xy: F64, yy: F64 }

pub fn Symmetric2.diagonal(value: F64) -> Symmetric2 {
  Symmetric2 { xx: value, xy: 0.0, yy: value }
}

pub fn Symmetric2.plus(self, other: Symmetric2) -> Symmetric2 {
  Symmetric2 { xx: @xx + other.xx, xy: @xy + other.xy, yy: @yy + other.yy }
}

pub fn Symmetric2.scale(self, factor: F64) -> Symmetric2 {
  Symmetric2 { xx: @xx * factor, xy: @xy * factor, yy: @yy * factor }
}

// Adds the symmetric part of the outer product of a and b, times `weight`.
pub fn Symmetric2.add_outer(edit self, a: Vector, b: Vector, weight: F64) {
  @xx += weight * a.x * b.x
  @xy += weight * (a.x * b.y + a.y * b.x) / 2.0
  @yy += weight * a.y * b.y
}

pub fn Symmetric2.times(self, v: Vector) -> Vector {
  vec2(@xx * v.x + @xy * v.y, @xy * v.x + @yy * v.y)
}

pub fn Symmetric2.inverse(self) -> Symmetric2 {
  Symmetric2 { xx: @yy, xy: -@xy, yy: @xx }.scale(1.0 / (@xx * @yy - @xy * @xy))
}

pub fn Symmetric2.largest_eigenvalue(self) -> F64 {
  (@xx + @yy) / 2.0 + @xy.hypot((@xx - @yy) / 2.0)
}

expect Symmetric2 { xx: 5.0, xy: 4.0, yy: -1.0 }.largest_eigenvalue() == 7.0

// A square matrix of any size.
pub data Matrix { rows: List<List<F64>> }

pub fn Matrix.filled_by(size: Size, entry: fn(Int, Int) -> F64) -> Matrix {
  Matrix { rows: List.filled_by(size, i => List.filled_by(size, j => entry(i, j))) }
}

pub fn Matrix.zero(size: Size) -> Matrix { Matrix.filled_by(size, (_, _) => 0.0) }

// A matrix as a lower triangle times its transpose. Each row of that begins with as many `zeros` as
// the matrix's does. A stint only meets those of its own time, so that's most of the row.
pub type Cholesky { lower: List<List<F64>>, zeros: List<Size> }

// The matrix has to be symmetric and positive definite.
pub fn Matrix.cholesky(self) -> Cholesky {
  var lower = List<List<F64>>(), zeros = List<Size>()
  for i, row in @rows {
    zeros.push(row[..i].find_where(entry => entry != 0.0) else i)
    var next = List.filled(zeros[i], 0.0)
    for j in zeros[i]..i {
      next.push((row[j] - math.dot(next, lower[j][..j])) / lower[j][j])
    }

    pivot = row[i] - math.dot(next, next)
    if not (pivot > 0.0) { panic("the matrix is positive definite") }
    next.push(pivot.sqrt())
    lower.push(next)
  }

  Cholesky { lower, zeros }
}

// Returns the x for which the matrix times x is `product`.
pub fn Cholesky.solve(self, product: [F64]) -> List<F64> {
  var x = List<F64>()
  for i, row in @lower { x.push((product[i] - math.dot(x, row[..i])) / row[i]) }
  for i, row in reverse @lower {
    x[i] /= row[i]
    for j in @zeros[i]..i { x[j] -= row[j] * x[i] }
  }

  x
}

pub fn Cholesky.inverse(self) -> Matrix {
  size = @lower.size
  Matrix {
    rows: List.filled_by(size, i => @solve(List.filled_by(size, j => if i == j {
      1.0
    } else {
      0.0
    }))),
  }
}

test "a system of three equations is solved and inverted" {
  factored = Matrix { rows: [[4.0, 2.0, 2.0], [2.0, 5.0, 3.0], [2.0, 3.0, 6.0]] }.cholesky()
  expect factored.solve([14.0, 21.0, 26.0]) == [1.0, 2.0, 3.0]
  expect factored.inverse().rows[2] == [-0.0625, -0.125, 0.25]
}

test "an inverse undoes its matrix" {
  matrix = Symmetric2 { xx: 4.0, xy: 1.0, yy: 3.0 }
  expect (matrix.inverse().times(matrix.times(vec2(2.0, -5.0))) - vec2(2.0, -5.0)).length() < 1e-12
}
