// Works out what one cell says about the sensors, and what else could explain it.
import vectors { vec2 }
import ./courses { Course }
import ./drift { Change }
import ./earth { Vector }
import ./matrix { Symmetric2 }
import ./roles { CellWind, Variances }
import ./shear
import ./triangle { Equation }
import ./views { Survey }

// Two of a cell's unknowns, the inverse of their information, and their ties to the scales.
pub data Pair { equations: List<Equation>, inverse: Symmetric2, links: Map<Size, Vector> }

// A cell's steady equations, and what could explain their misfits in place of the scales. The wind
// and its shear come first. So views at different heights count for little beside level turns, and
// so do those at different places and times.
pub data Evidence {
  equations: List<Equation>,
  flown: List<Course>,
  levers: List<F64>,
  causes: List<Pair>,
}

pub fn Evidence.new(survey: Survey, scales: [F64], unknowns: Vector, wind: CellWind) -> Evidence {
  match wind {
    :uniform => wind_and_shear(survey, scales, unknowns, courses.alike(survey, scales, unknowns))
    :drifting(variances) => {
      var found = wind_and_shear(survey, scales, unknowns, courses.apart(survey, scales, unknowns))
      found.add_drift(survey, variances)
      found
    }
  }
}

// The evidence with the two causes that every cell has.
fn wind_and_shear(
  survey: Survey,
  scales: [F64],
  unknowns: Vector,
  take flown: List<Course>,
) -> Evidence {
  var equations = triangle.equations(survey, scales, unknowns)
  if survey.geometry == :crossed {
    for i, course in flown { equations[i].slope = course.heading }
  }

  of_shear = shear.equations(survey, equations)
  levers = flown.map(course => course.lever)
  causes: List<Pair> = [
    Pair {
      equations,
      inverse: triangle.information(equations).inverse(),
      links: couplings(survey, equations, levers),
    },
    Pair {
      equations: of_shear,
      inverse: shear.covariance(of_shear),
      links: couplings(survey, of_shear, levers),
    },
  ]

  Evidence { equations, flown, levers, causes }
}

fn Evidence.add_drift(edit self, survey: Survey, variances: Variances) {
  for change in Change.all {
    pattern = drift.pattern(survey, @flown, change)
    left = unexplained(@causes, pattern)
    var information = Symmetric2.diagonal(1.0 / variances.of(change))
    for i, own in left { information.add_outer(own.slope, pattern[i], own.weight()) }
    links = couplings(survey, left, @levers)
    @causes.push(Pair { equations: left, inverse: information.inverse(), links })
  }
}

// The cell's equations for two more unknowns, whose slopes are `pattern` less the part of it that
// `causes` would explain.
pub fn unexplained(causes: [Pair], pattern: [Vector]) -> List<Equation> {
  var left =
    List.filled_by(pattern.size, i => Equation { ..causes[0].equations[i], slope: pattern[i] })
  for cause in causes {
    var x = Vector.zero(), y = Vector.zero()
    for i, own in cause.equations {
      weighted = own.slope.scale(own.weight())
      x += weighted.scale(pattern[i].x)
      y += weighted.scale(pattern[i].y)
    }

    (x, y) = (cause.inverse.times(x), cause.inverse.times(y))
    for i, own in cause.equations { left[i].slope -= vec2(own.slope.dot(x), own.slope.dot(y)) }
  }

  left
}

// The terms of the normal equations that tie each stint's scale to the cell's wind.
pub fn couplings(survey: Survey, equations: [Equation], levers: [F64]) -> Map<Size, Vector> {
  var links = Map<Size, Vector>()
  for i, view in survey.views {
    links.get_or_insert(view.stint, vec2(0.0, 0.0)) += equations[i].slope.scale(
      equations[i].weight() * levers[i]
    )
  }

  links
}
