// Fits every cell's wind and every stint's sensor scale together.
//
// Cells are tied to each other only through the scales. So each round solves the cells one by one,
// and then solves the normal equations for a step in the scales. The margins come from the last
// round's equations, from the views' misfits, and from the worst that shear and drift can do.
import ./basis { Basis }
import ./earth { Vector }
import ./matrix { Matrix }
import ./misfits
import ./normal_equations { System }
import ./priors { doubting_weight, fitting_weight, pools_of, prior }
import ./roles { Method, Role, roles_of }
import ./slow_views { Slowed }
import ./triangle
import ./views { Survey }
import ./worst_errors { Worst }

// The limit on a step shrinks each round. So a scale stays within a factor of 7.4 even on a log
// that makes no sense, and that log can't keep the rest of the fleet from being fitted.
const first_step_limit = 0.2
const step_limit_decay = 0.9
const most_rounds = 80
const settled_step = 1e-5

// Which views are cut off depends on the fit, so that's chosen afresh in this many rounds.
const marking_rounds = 6

pub data Fit {
  scales: List<F64>,
  // The covariance of the scales' logarithms.
  covariance: Matrix,
  worst_errors: List<Worst>,
  // Each cell's two unknowns: its wind if it was crossed, or else its tailwinds out and back.
  unknowns: List<Vector>,
  // How many times the usual variance the wind showed from one pass to the next. It's at least 1.
  roughness: F64,
  // The variance that wide sweeps showed beyond the usual. A straight pass averages some of it out.
  excess_gusts: F64,
}

// `serviced` has the latest service before each stint that had one.
pub fn fit(cells: [Survey], basis: Basis, stints: Size, serviced: Map<Size, Moment>) -> Fit {
  problem = Problem { cells, basis, stints, serviced }
  if basis.is_circles_only { return problem.fit_circles() }
  problem.solve(:allowing_for_drift).to_fit(cells)
}

// The margin of a scale's logarithm.
pub fn Fit.margin(self, stint: Size) -> F64 {
  worst = @worst_errors[stint]
  2.0 * @covariance.rows[stint][stint].sqrt() + worst.shear + worst.drift
}

// All that a fit goes by.
data Problem { cells: [Survey], basis: read Basis, stints: Size, serviced: read Map<Size, Moment> }

// Whole circles hardly depend on the wind, so each cell's is taken to be the same for all of them.
// That stands unless they put a sensor outside its margin when they're allowed their own.
fn Problem.fit_circles(self) -> Fit {
  plain = @solve(:one_wind_per_cell).to_fit(@cells)
  if not @cells.any(survey => survey.flights().size > 1 and triangle.can_measure(survey)) {
    return plain
  }

  wary = @solve(:allowing_for_drift)
  for i, scale in wary.scales {
    if (scale / plain.scales[i]).ln().abs() > plain.margin(i) { return wary.to_fit(@cells) }
  }

  plain
}

fn Problem.solve(self, method: Method) -> Solution {
  var surveys = match method {
    :one_wind_per_cell => @cells.filter(survey => survey.is_sound)
    :allowing_for_drift => @basis.surveys.filter(survey => survey.is_sound)
  }

  (roles, pools, slowed) =
    (roles_of(surveys, method), pools_of(surveys, @serviced), Slowed(surveys))
  var logarithms = List.filled(@stints + pools.size + 1, 0.0), round = 0
  loop {
    scales = logarithms[..@stints].map(logarithm => logarithm.exp())
    if round < marking_rounds and not slowed.is_empty() {
      sound = @cells.filter(survey => survey.is_sound)
      gusts = misfits.scatters(sound, pools, scales, best_fits(sound, scales))
        .map(scatter => scatter.factor * triangle.gust)
      for i, edit survey in surveys {
        if roles[i].wind is :drifting(_) { slowed.mark(edit survey, scales, gusts) }
      }
    }

    unknowns = best_fits(surveys, scales)
    var system = prior(logarithms, pools, (offset, _) => fitting_weight(offset))
    for i, survey in surveys { system.add_cell(survey, scales, unknowns[i], roles[i]) }
    steps = system.steps()
    if round == most_rounds or steps.all(step => step.abs() < settled_step) {
      return Solution { surveys, roles, unknowns, pools, logarithms, scales, system }
    }

    limit = first_step_limit * step_limit_decay.powi(round)
    for i, step in steps { logarithms[i] += step.clamp(-limit, limit) }
    round += 1
  }
}

// The last round of a fit. `surveys` are those that measured the sensors, and `roles` and
// `unknowns` have an item for each.
data Solution {
  surveys: List<Survey>,
  roles: List<Role>,
  unknowns: List<Vector>,
  pools: List<List<Size>>,
  logarithms: List<F64>,
  scales: List<F64>,
  system: System,
}

// Adds the scales' margins, and the winds and the gusts of all the `cells`.
fn Solution.to_fit(self, cells: [Survey]) -> Fit {
  // A sensor that's been far off may have been mended, so its stints needn't be alike either.
  var doubting = prior(@logarithms, @pools, (offset, from_fleet) => {
    doubting_weight(max(offset.abs(), from_fleet.abs()))
  })

  for i, survey in @surveys { doubting.add_cell(survey, @scales, @unknowns[i], @roles[i]) }
  sound = cells.filter(survey => survey.is_sound)
  unknowns = best_fits(sound, @scales)
  Fit {
    scales: @scales,
    covariance: doubting.covariance(misfits.scatters(sound, @pools, @scales, unknowns)),
    worst_errors: worst_errors.bound(@system.responses(), @surveys, @scales, @unknowns, @roles),
    unknowns: best_fits(cells, @scales),
    roughness: misfits.roughness(sound, @scales, unknowns),
    excess_gusts: misfits.excess_gusts(sound, @scales, unknowns),
  }
}

fn best_fits(surveys: [Survey], scales: [F64]) -> List<Vector> {
  surveys.map(survey => triangle.best_fit(survey, scales))
}
