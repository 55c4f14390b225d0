// Bounds the errors that shear and drift can leave in the sensors' scales.
import ./courses
import ./drift { Change }
import ./earth { Vector }
import ./evidence { Evidence, couplings, unexplained }
import ./matrix { Matrix }
import ./roles { Role }
import ./shear { Column }
import ./triangle
import ./views { Survey }

// The most that shear and drift can have moved a scale's logarithm.
pub data Worst { shear: F64 = 0.0, drift: F64 = 0.0 }

// The most that shear and drift can have moved each scale's logarithm. A fleet can meet the same
// ones on every flight, so the cells' errors add up, and don't average away. A pull on stint i's
// scale moves the normal equations' unknowns by `responses.rows[i]`.
pub fn bound(
  responses: Matrix,
  surveys: [Survey],
  scales: [F64],
  unknowns: [Vector],
  roles: [Role],
) -> List<Worst> {
  var totals = List.filled(scales.size, Worst {})
  for cell, survey in surveys {
    role = roles[cell]
    evidence = Evidence(survey, scales, unknowns[cell], role.wind)
    column = Column(survey.views.map(view => view.speeds.altitudes))
    if not column.is_level() {
      exposures = triangle.exposures(survey, scales, unknowns[cell], none)
      errors = column.worst_errors(exposures, scale_moves(survey, evidence, responses))
      for i, edit total in totals { total.shear += role.share * errors[i] }
    }

    if role.wind is :drifting(_) {
      errors = drift_errors(survey, evidence, responses)
      for i, edit total in totals { total.drift += role.share * errors[i] }
    }
  }

  totals
}

// The most that one cell's drift can move each unknown.
fn drift_errors(survey: Survey, evidence: Evidence, responses: Matrix) -> List<F64> {
  flown = courses.in_place(survey, evidence.flown)
  [east, north, later, crosswind] = Change.all.map(change => {
    left = unexplained(evidence.causes, drift.pattern(survey, flown, change))
    responses_to(couplings(survey, left, evidence.levers), responses)
  }) else panic("there are four changes")

  List.filled_by(east.size, i => drift.worst_error(east[i], north[i], later[i], crosswind[i]))
}

// How far each unknown moves for these pulls on the stints' scales.
fn responses_to(links: Map<Size, Vector>, responses: Matrix) -> List<Vector> {
  var totals = List.filled(responses.rows.size, Vector.zero())
  for stint, link in links {
    for j, response in responses.rows[stint] { totals[j] += link.scale(response) }
  }

  totals
}

// For each view, how far its misfit moves each unknown.
fn scale_moves(survey: Survey, evidence: Evidence, responses: Matrix) -> List<List<F64>> {
  var moves = List.filled_by(survey.views.size, i => {
    lever = evidence.levers[i]
    responses.rows[survey.views[i].stint].map(own => lever * own)
  })

  for cause in evidence.causes {
    shifts = responses_to(cause.links, responses).map(total => cause.inverse.times(total))
    for i, equation in cause.equations {
      for j, edit move in moves[i] { move -= shifts[j].dot(equation.slope) }
    }
  }

  for i, equation in evidence.equations {
    weight = equation.weight()
    for edit move in moves[i] { move *= weight }
  }

  moves
}
