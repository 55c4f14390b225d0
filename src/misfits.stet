// Measures gusts by how badly the views fit their cells' winds. gusts.stet measures them without a
// fit.
import ./earth { Vector }
import ./speeds
import ./triangle
import ./views { Survey }

// In judging how rough a stint's air was, its aircraft's other stints count as this many views.
const borrowed_views = 30.0

// The median of a normally distributed error's square, as a share of its variance.
const median_square = 0.455

// How badly a stint's views fit.
pub data Scatter {
  // How many times larger its misfits are than the usual gusts explain. It's at least 1.
  factor: F64,
  // The standard deviation of the error in its scale that no number of flights averages away.
  lasting: F64,
}

// A gust from either side speeds up an aircraft that holds its heading, and slows one that crabs to
// hold its track. It also decides which sector a sample is in, and whether it passes for a glitch.
// Those errors go as (gust / airspeed)², and with no heading the logs can't show their sign.
pub fn scatters(
  surveys: [Survey],
  pools: [List<Size>],
  scales: [F64],
  unknowns: [Vector],
) -> List<Scatter> {
  var costs = List.filled(scales.size, 0.0), expected = List.filled(scales.size, 0.0)
  var squared_gusts = List.filled(scales.size, 0.0)
  for cell, survey in surveys {
    airspeed = triangle.mean_airspeed(survey, scales)
    for i, equation in triangle.equations(survey, scales, unknowns[cell]) {
      stint = survey.views[i].stint
      costs[stint] += equation.cost()
      squared_gusts[stint] += equation.cost() * equation.variance / airspeed.powi(2)
      expected[stint] += F64(spare_views(survey)) / F64(survey.views.size)
    }
  }

  var found = List.filled_by(scales.size, i => {
    spare = max(expected[i], 1.0)
    Scatter { factor: max(costs[i] / spare, 1.0).sqrt(), lasting: squared_gusts[i] / spare }
  })

  // A short stint can seem calm by luck, or because its scale has soaked up its gusts. So what its
  // whole aircraft met counts too. Each scale uses up a spare view, or part of one if it has few.
  for pool in pools {
    spare = pool.sum(i => max(expected[i] - 1.0, expected[i] / 2.0))
    usual = pool.sum(i => costs[i]) / max(spare, 1.0)
    for i in pool {
      blend = (costs[i] + borrowed_views * usual) / (expected[i] + borrowed_views)
      found[i].factor = max(found[i].factor, blend.sqrt())
    }
  }

  found
}

// How many times the usual variance the wind showed from one pass to the next. Cells with a wide
// sweep are left out, as most of their views are only seconds apart.
pub fn roughness(surveys: [Survey], scales: [F64], unknowns: [Vector]) -> F64 {
  var cost = 0.0, expected = 0
  for i, survey in surveys {
    if survey.has_wide_sweep() { continue }
    cost += triangle.cost(triangle.equations(survey, scales, unknowns[i]))
    expected += spare_views(survey)
  }

  max(cost / F64(max(expected, 1)), 1.0)
}

// The variance that wide sweeps showed beyond the usual. It goes by the median misfit, so that a
// wild reading in one cell doesn't widen the others.
pub fn excess_gusts(surveys: [Survey], scales: [F64], unknowns: [Vector]) -> F64 {
  var excesses = List<F64>()
  for i, survey in surveys {
    if not survey.has_wide_sweep() { continue }
    spare_share = F64(spare_views(survey)) / F64(survey.views.size)
    for equation in triangle.equations(survey, scales, unknowns[i]) {
      excesses.push(equation.misfit.powi(2) / (spare_share * median_square) - equation.variance)
    }
  }

  if excesses.is_empty() { return 0.0 }
  excesses.sort_by(excess => excess)
  max(excesses[excesses.size / 2], 0.0)
}

// The variance of a cell's misfits. It goes by their median, so that a wild view hardly adds to it.
pub fn variance(survey: Survey, scales: [F64], unknowns: Vector) -> F64 {
  squares = triangle.equations(survey, scales, unknowns).map(equation => equation.misfit.powi(2))
  speeds.middle_of(squares).0 / median_square
}

// How many more views a cell has than its wind needs.
pub fn spare_views(survey: Survey) -> Int {
  survey.views.size - if survey.geometry is :one_way(_) { 1 } else { 2 }
}
