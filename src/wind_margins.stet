// Works out how far off a cell's wind may be, from its gusts, its shear and the doubt about the
// sensors.
import ./calibration { Fit }
import ./earth { Vector }
import ./evidence { couplings }
import ./matrix { Symmetric2 }
import ./misfits
import ./shear { Column }
import ./triangle { Equation }
import ./views { Survey }

// The covariance of a cell's two unknowns, from its gusts and from the doubt about the scales.
// `shown_gusts` is the variance that straight passes showed.
pub fn covariance(fit: Fit, survey: Survey, unknowns: Vector, shown_gusts: F64) -> Symmetric2 {
  equations = triangle.equations(survey, fit.scales, unknowns)
  inverse = triangle.information(equations).inverse()

  // Views that disagree by more than the usual gusts widen it, here or across the logs.
  scatter = triangle.cost(equations) / F64(max(misfits.spare_views(survey), 1))
  var total = inverse.scale(max(max(scatter, fit.roughness), shown_gusts / triangle.gust.powi(2)))
  links = couplings(survey, equations, mean_airspeeds(survey, fit.scales))
  for row, link in links {
    for column, other in links {
      total.add_outer(inverse.times(link), inverse.times(other), doubt_about(fit, row, column))
    }
  }

  total
}

// The covariance of two scales' logarithms, with the worst that drift can do as two deviations. It
// may have moved them together or apart.
fn doubt_about(fit: Fit, first: Size, second: Size) -> F64 {
  by_drift = fit.worst_errors[first].drift * fit.worst_errors[second].drift / 4.0
  fit.covariance.rows[first][second] + if first == second { by_drift } else { by_drift / 2.0 }
}

// `blend.dot(unknowns)` stands for the part of a cell's wind that's `along` a direction.
pub data Part { blend: Vector, along: Vector }

// The most that shear can put any of `parts` from its mean over `altitudes`, both in this cell and
// through the scales. `crosswind` only matters along one line.
pub fn shear_error(
  fit: Fit,
  survey: Survey,
  unknowns: Vector,
  altitudes: [F64],
  parts: [Part],
  crosswind: F64? = none,
) -> F64 {
  equations = triangle.equations(survey, fit.scales, unknowns)
  exposures = triangle.exposures(survey, fit.scales, unknowns, crosswind)
  inverse = triangle.information(equations).inverse()
  links = couplings(survey, equations, mean_airspeeds(survey, fit.scales))

  // The last group is the whole cell, whose mean wind is the truth.
  column = Column(survey.views.map(view => view.speeds.altitudes) + [copy altitudes])
  var worst = 0.0
  for part in parts {
    shift = inverse.times(part.blend)
    moves = equations.map(equation => shift.dot(equation.slope))
    var error = column.worst_error(effects(equations, exposures, moves) + [-part.along])
    for stint, link in links {
      error += shift.dot(link).abs() * fit.worst_errors[stint].shear
    }

    worst = max(worst, error)
  }

  worst
}

// How a figure follows the wind that each view met, if their weighted misfits move it by `moves`.
fn effects(equations: [Equation], exposures: [Vector], moves: [F64]) -> List<Vector> {
  List.filled_by(moves.size, i => exposures[i].scale(equations[i].weight() * moves[i]))
}

fn mean_airspeeds(survey: Survey, scales: [F64]) -> List<F64> {
  List.filled(survey.views.size, triangle.mean_airspeed(survey, scales))
}
