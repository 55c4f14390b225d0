// The normal equations for the sensors' scales.
//
// Their unknowns are the scales' logarithms, then the middle of each aircraft's pool of stints, and
// last, an error that the fleet shares. Each cell's wind, shear and drift are eliminated as the
// cell is added (a Schur complement).
import vectors { vec2 }
import ./earth { Vector }
import ./evidence { Evidence, unexplained }
import ./matrix { Matrix }
import ./misfits { Scatter }
import ./roles { Role }
import ./triangle
import ./views { Survey }

// The next step solves `information * step = pull`.
pub type System { information: Matrix, pull: List<F64>, leverage: Leverage }

// `fleet_spread` is the standard deviation that's assumed of the error that the fleet shares.
pub fn System.new(size: Size, fleet_spread: F64) -> System {
  System {
    information: Matrix.zero(size),
    pull: List.filled(size, 0.0),
    leverage: Leverage { information: 1.0 / (fleet_spread * fleet_spread) },
  }
}

pub fn System.steps(self) -> List<F64> { @information.cholesky().solve(@pull) }

// Row i is how far a pull on unknown i moves each of them.
pub fn System.responses(self) -> Matrix { @information.cholesky().inverse() }

// Pulls two unknowns together, of which the first is `offset` above the second.
pub fn System.tie(edit self, first: Size, second: Size, offset: F64, weight: F64) {
  for (row, sign) in [(first, 1.0), (second, -1.0)] {
    @information.rows[row][first] += sign * weight
    @information.rows[row][second] -= sign * weight
    @pull[row] -= sign * weight * offset
  }
}

// Pulls an unknown that's now at `value` toward zero, as a standard deviation of `spread` does.
pub fn System.anchor(edit self, unknown: Size, value: F64, spread: F64) {
  @information.rows[unknown][unknown] += 1.0 / spread.powi(2)
  @pull[unknown] -= value / spread.powi(2)
}

// Adds what a cell says about the scales, less the part that its other causes would also explain.
pub fn System.add_cell(edit self, survey: Survey, scales: [F64], unknowns: Vector, role: Role) {
  Evidence { equations, levers, causes, .. } = Evidence(survey, scales, unknowns, role.wind)
  var seen = 0.0, explained = 0.0
  for i, view in survey.views {
    (weight, lever) = (role.share * equations[i].weight(), levers[i])
    seen += weight * lever * lever
    @information.rows[view.stint][view.stint] += weight * lever * lever
    @pull[view.stint] -= weight * lever * equations[i].misfit
  }

  for cause in causes {
    own_pull = triangle.pull(cause.equations)
    for row, link in cause.links {
      shift = cause.inverse.times(link).scale(role.share)
      @pull[row] += shift.dot(own_pull)
      for column, other in cause.links {
        explained += shift.dot(other)
        @information.rows[row][column] -= shift.dot(other)
      }
    }
  }

  // Only rounding can explain more than was seen.
  left = max(seen - explained, 0.0)
  heeded = match role.wind {
    :uniform => left
    :drifting(_) => role.share * unexplained(causes, levers.map(lever => vec2(lever, 0.0)))
      .sum(own => own.weight() * own.slope.length_squared())
  }

  @leverage.add_cell(seen, left, heeded)
}

// The scales' covariance, widened for each stint whose views fit badly, or whose scale this
// system would still move.
pub fn System.covariance(self, scatters: [Scatter]) -> Matrix {
  factored = @information.cholesky()
  (covariance, steps, leverage) = (factored.inverse(), factored.solve(@pull), @leverage.factor())
  Matrix.filled_by(scatters.size, (i, j) => {
    covariance.rows[i][j] * scatters[i].factor * scatters[j].factor
      + scatters[i].lasting * scatters[j].lasting * leverage.powi(2)
      + steps[i] * steps[j]
  })
}

// How many times over a steady error in the views can show in the fleet's scales. It's about 1 for
// circles, and more for a bend, where the scale hangs on the slight curve of a short arc.
data Leverage { pull: F64 = 0.0, information: F64 }

// `seen` is what a cell would say of the fleet's scale if its wind were known, and `left` is the
// part that no other wind would explain. `heeded` is the variance of the cell's pull on that scale,
// which is less than `left` where drift is allowed for.
fn Leverage.add_cell(edit self, seen: F64, left: F64, heeded: F64) {
  @pull += (seen * heeded).sqrt()
  @information += left
}

// This is the worst case, in which every view is off in just the way that moves the scales most.
// Lone flights need all of it, since their gusts pass for the cell's wind and hardly show as
// misfits.
fn Leverage.factor(self) -> F64 { @pull / @information }
