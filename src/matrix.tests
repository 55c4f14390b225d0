import random

// The same steps, with no zeros skipped.
fn plain_solve(matrix: Matrix, product: [F64]) -> List<F64> {
  var lower = List<List<F64>>(), x = List<F64>()
  for i, row in matrix.rows {
    var next = List<F64>()
    for j, above in lower { next.push((row[j] - math.dot(next, above[..j])) / above[j]) }
    next.push((row[i] - math.dot(next, next)).sqrt())
    lower.push(next)
  }

  for i, row in lower { x.push((product[i] - math.dot(x, row[..i])) / row[i]) }
  for i, row in reverse lower {
    x[i] /= row[i]
    for j in 0..i { x[j] -= row[j] * x[i] }
  }

  x
}

test "skipping a row's leading zeros changes no digit of a solution" {
  var rng = random.new(u64(each(0..4)))
  size = each(1, 31, 33, 70, 150, 300)
  var matrix = Matrix.filled_by(size, (i, j) => if i == j { F64(size) } else { 0.0 })
  for i in 1..size {
    reach = if rng.below(10) == 0 { rng.below(i + 1) } else { min(rng.below(12), i) }
    for j in i - reach..i {
      entry = rng.float() - 0.5
      matrix.rows[i][j] = entry
      matrix.rows[j][i] = entry
    }
  }

  product = List.filled_by(size, _ => rng.float())
  expect matrix.cholesky().solve(product) == plain_solve(matrix, product)
}
