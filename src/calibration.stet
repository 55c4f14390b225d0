// Fits every cell's wind and every stint's sensor scale together.
//
// Cells are tied to each other only through the scales. So each round solves the cells one by one,
// eliminates their winds from the normal equations (a Schur complement), and solves what's left for
// the scales. Its unknowns are the scales' logarithms, then the middle of each aircraft's pool of
// stints, and last, an error that the fleet shares.
// Each cell's shear and drift are eliminated too, and the margins take in the worst that they can
// still do.
import vectors { vec2 }
import ./basis { Basis }
import ./courses { Course }
import ./drift { Change }
import ./earth { Vector }
import ./matrix { Matrix, Symmetric2 }
import ./misfits { Scatter }
import ./shear { Column }
import ./slow_views { Slowed }
import ./triangle { Equation }
import ./views { Survey }

// What's assumed of sensors where the logs say nothing, as standard deviations: how far one is from
// the rest of its fleet, and how far the fleet is from the truth.
const sensor_spread = 0.04
const fleet_spread = 0.03

// A gust lasts for about three views of a turn, so they're worth one.
const turn_share = 1.0 / 3.0

// A turn that has a wind of its own only feels how a gust changes. However long gusts last, a
// circle's twelve views are then worth six.
const lone_turn_share = 0.5

// Drift can be the same on every flight, so it mustn't seem to average away. Its variance in a cell
// is this much of its limit's square for each flight. Then any number of such cells together
// measure a sensor to about a quarter of their worst error, and no better.
const drift_per_flight = 0.07

// The limit on a step shrinks each round. So a scale stays within a factor of 7.4 even on a log
// that makes no sense, and that log can't keep the rest of the fleet from being fitted.
const first_step_limit = 0.2
const step_limit_decay = 0.9
const most_rounds = 80
const settled_step = 1e-5

// Which views are cut off depends on the fit, so that's chosen afresh in this many rounds.
const marking_rounds = 6

pub data Fit {
  scales: List<F64>,
  // The covariance of the scales' logarithms.
  covariance: Matrix,
  worst_errors: List<Worst>,
  // Each survey's two unknowns, as triangle.stet describes them.
  winds: List<Vector>,
  // How many times the usual variance the wind showed from one pass to the next. It's at least 1.
  roughness: F64,
  // The variance that long turns showed beyond the usual. A straight pass averages some of it out.
  excess_gusts: F64,
}

// The most that shear and drift can have moved a scale's logarithm.
pub data Worst { shear: F64 = 0.0, drift: F64 = 0.0 }

// The next step solves `information * step = pull`.
type System { information: Matrix, pull: List<F64>, leverage: Leverage = Leverage {} }

// How many times over a steady error in the views can show in the fleet's scales. It's about 1 for
// circles, and more for a bend, where the scale hangs on the slight curve of a short arc.
data Leverage { pull: F64 = 0.0, information: F64 = 1.0 / (fleet_spread * fleet_spread) }

// `seen` is what a cell would say of the fleet's scale if its wind were known, and `left` is the
// part that no other wind would explain. `heeded` is the variance of the cell's pull on that scale,
// which is less than `left` where drift is allowed for.
fn Leverage.add_cell(edit self, seen: F64, left: F64, heeded: F64) {
  @pull += (seen * heeded).sqrt()
  @information += left
}

// This is the worst case, in which every view is off in just the way that moves the scales most.
// Lone flights need all of it, since their gusts pass for the cell's wind and hardly show as
// misfits.
fn Leverage.factor(self) -> F64 { @pull / @information }

// `serviced` has the latest service before each stint that had one. With no `chosen` basis, the
// sensors are measured by the cells as they are.
pub fn fit(
  cells: [Survey],
  stints: Size,
  serviced: Map<Size, Moment> = Map(),
  chosen: Basis? = none,
) -> Fit {
  basis = chosen else Basis { surveys: cells }
  if not basis.is_circles_only {
    return Solution(basis, cells, stints, serviced).to_fit(cells)
  }

  // Whole circles hardly depend on the wind, so each cell's is taken to be the same for all of
  // them. That stands unless they put a sensor outside its margin when they're allowed their own.
  plain = Solution(Basis { ..basis, surveys: cells }, cells, stints, serviced).to_fit(cells)
  if not cells.any(survey => survey.flights().size > 1 and triangle.can_measure(survey)) {
    return plain
  }

  wary = Solution(Basis { ..basis, is_circles_only: false }, cells, stints, serviced)
  for i, scale in wary.scales {
    if (scale / plain.scales[i]).ln().abs() > plain.margin(i) { return wary.to_fit(cells) }
  }

  plain
}

// The margin of a scale's logarithm.
pub fn Fit.margin(self, stint: Size) -> F64 {
  worst = @worst_errors[stint]
  2.0 * @covariance.rows[stint][stint].sqrt() + worst.shear + worst.drift
}

// The last round of a fit. `roles` and `winds` have an item for each of the basis's sound
// `surveys`.
data Solution {
  surveys: List<Survey>,
  roles: List<Role>,
  winds: List<Vector>,
  pools: List<List<Size>>,
  logarithms: List<F64>,
  scales: List<F64>,
  system: System,
}

fn Solution.new(
  basis: Basis,
  cells: [Survey],
  stints: Size,
  serviced: Map<Size, Moment>,
) -> Solution {
  var surveys = basis.surveys.filter(survey => survey.is_sound)
  (roles, pools, slowed) = (roles_of(surveys, basis), pools_of(surveys, serviced), Slowed(surveys))
  var logarithms = List.filled(stints + pools.size + 1, 0.0), round = 0
  loop {
    scales = logarithms[..stints].map(logarithm => logarithm.exp())
    if round < marking_rounds and not slowed.is_empty() {
      sound = cells.filter(survey => survey.is_sound)
      gusts = misfits.scatters(sound, pools, scales, best_fits(sound, scales))
        .map(scatter => scatter.factor * triangle.gust)
      for i, edit survey in surveys {
        if roles[i].drift is not none { slowed.mark(edit survey, scales, gusts) }
      }
    }

    winds = best_fits(surveys, scales)
    var system = prior(logarithms, pools, (offset, _) => fitting_weight(offset))
    for i, survey in surveys { system.add_cell(survey, scales, winds[i], roles[i]) }
    steps = system.information.cholesky().solve(system.pull)
    if round == most_rounds or steps.all(step => step.abs() < settled_step) {
      return Solution { surveys, roles, winds, pools, logarithms, scales, system }
    }

    limit = first_step_limit * step_limit_decay.powi(round)
    for i, step in steps { logarithms[i] += step.clamp(-limit, limit) }
    round += 1
  }
}

// Adds the scales' margins, and the winds and the gusts of all the `cells`.
fn Solution.to_fit(self, cells: [Survey]) -> Fit {
  // A sensor that's been far off may have been mended, so its stints needn't be alike either.
  var doubting = prior(@logarithms, @pools, (offset, from_fleet) => {
    doubting_weight(max(offset.abs(), from_fleet.abs()))
  })

  for i, survey in @surveys { doubting.add_cell(survey, @scales, @winds[i], @roles[i]) }
  sound = cells.filter(survey => survey.is_sound)
  winds = best_fits(sound, @scales)
  Fit {
    scales: @scales,
    covariance: doubting.covariance(misfits.scatters(sound, @pools, @scales, winds)),
    worst_errors: @system.worst_errors(@surveys, @scales, @winds, @roles),
    winds: best_fits(cells, @scales),
    roughness: misfits.roughness(sound, @scales, winds),
    excess_gusts: misfits.excess_gusts(sound, @scales, winds),
  }
}

fn best_fits(surveys: [Survey], scales: [F64]) -> List<Vector> {
  surveys.map(survey => triangle.best_fit(survey, scales))
}

// The scales' covariance, widened for each stint whose views fit badly, or whose scale this
// system would still move.
fn System.covariance(self, scatters: [Scatter]) -> Matrix {
  factored = @information.cholesky()
  (covariance, steps, leverage) = (factored.inverse(), factored.solve(@pull), @leverage.factor())
  Matrix.filled_by(scatters.size, (i, j) => {
    covariance.rows[i][j] * scatters[i].factor * scatters[j].factor
      + scatters[i].lasting * scatters[j].lasting * leverage.powi(2)
      + steps[i] * steps[j]
  })
}

// How a cell counts in measuring sensors. With no `drift`, it's taken to have one wind throughout.
data Role { share: F64, drift: Variances? }

// Those that the fit gives a cell's drift, as multiples of its limit's square.
data Variances { by_place: F64, other: F64 }

fn Variances.of(self, change: Change) -> F64 {
  if change is :east | :north { @by_place } else { @other }
}

// Drift across a cell bends its tracks, which misleads all of an aircraft's stints alike. Drift in
// time, like a crosswind, mostly sets one stint against another.
fn roles_of(surveys: [Survey], basis: Basis) -> List<Role> {
  var by_aircraft = Map<Size, Set<Size>>(), by_stint = Map<Size, Set<Size>>()
  for survey in surveys {
    for view in survey.views {
      by_aircraft.get_or_insert(view.aircraft, Set()).add(view.flight)
      by_stint.get_or_insert(view.stint, Set()).add(view.flight)
    }
  }

  shares = evidence_shares(surveys)
  List.filled_by(surveys.size, i => {
    survey = surveys[i]
    is_lone_turn =
      not basis.is_circles_only and survey.flights().size == 1 and survey.has_half_circle()
    share = if is_lone_turn { lone_turn_share } else { shares[i] }
    if basis.is_circles_only or not triangle.can_measure(survey) {
      return Role { share, drift: none }
    }

    var most = Variances { by_place: 0.0, other: 0.0 }
    for view in survey.views {
      most.by_place = max(most.by_place, drift_per_flight * F64(by_aircraft[view.aircraft].size))
      most.other = max(most.other, drift_per_flight * F64(by_stint[view.stint].size))
    }

    Role { share, drift: most }
  })
}

// How much of each cell's evidence about the scales counts. A turn measures a sensor within
// seconds, but elsewhere it's compared across flights, and the wind may have changed between them.
// That error repeats all along a route, so all of a flight's cells of that kind together count as
// one at most.
fn evidence_shares(surveys: [Survey]) -> List<F64> {
  var comparisons = Map<Size, Int>()
  for survey in surveys {
    if survey.has_half_circle() { continue }
    for flight in survey.flights() { comparisons.increment(flight) }
  }

  surveys.map(survey => {
    if survey.has_half_circle() { return turn_share }
    most =
      survey.flights().map(flight => comparisons[flight]).max() else panic("a cell has a flight")
    1.0 / F64(most)
  })
}

// How hard a sensor is pulled toward its fleet. It's robust, so that one broken sensor doesn't drag
// the others with it.
fn fitting_weight(offset: F64) -> F64 { triangle.robust_weight(offset, sensor_spread.powi(2)) }

// The margins can't rest on a sensor's being near its fleet, once it's been found further off. The
// fit splits a disagreement that it can't settle, so the truth may be twice as far.
fn doubting_weight(offset: F64) -> F64 {
  1.0 / (sensor_spread + 2.0 * max(offset.abs() - sensor_spread, 0.0)).powi(2)
}

// For each aircraft that has several, the stints that share its one vote. If nothing measured a
// sensor from one service to the next, those stints have no say, and stand by themselves. So they
// aren't blamed for a fault that the service may have mended.
fn pools_of(surveys: [Survey], serviced: Map<Size, Moment>) -> List<List<Size>> {
  var measured = Set<(Size, Moment?)>(), pools = Map<Size, Set<Size>>()
  for survey in surveys {
    is_alone = survey.views.all(view => view.stint == survey.views[0].stint)
    if is_alone and survey.geometry != :crossed { continue }
    for view in survey.views { measured.add((view.aircraft, serviced.get(view.stint))) }
  }

  for survey in surveys {
    for view in survey.views {
      if measured.has((view.aircraft, serviced.get(view.stint))) {
        pools.get_or_insert(view.aircraft, Set()).add(view.stint)
      }
    }
  }

  pools.values().filter(own => own.size > 1).map(own => own.keys())
}

// Each stint is pulled with one sensor's weight. In a pool, only its share of that is toward the
// fleet, and the rest is toward the pool's middle. So an aircraft holds out against another as hard
// as it would uncut, whether they're compared in all of its stints or in one.
//
// `weight_at` takes a stint's offset from what it's pulled toward, and its offset from the fleet.
fn prior(logarithms: [F64], pools: [List<Size>], weight_at: fn(F64, F64) -> F64) -> System {
  fleet = logarithms.size - 1
  stints = fleet - pools.size
  var system = System {
    information: Matrix.zero(logarithms.size),
    pull: List.filled(logarithms.size, 0.0),
  }

  var votes = List.filled(stints, 1.0)
  for at, pool in pools {
    middle = stints + at
    for i in pool {
      votes[i] = 1.0 / F64(pool.size)
      offset = logarithms[i] - logarithms[middle]
      weight = (1.0 - votes[i]) * weight_at(offset, logarithms[i] - logarithms[fleet])
      system.tie(i, middle, offset, weight)
    }
  }

  for i, vote in votes {
    offset = logarithms[i] - logarithms[fleet]
    system.tie(i, fleet, offset, vote * weight_at(offset, offset))
  }

  system.information.rows[fleet][fleet] += 1.0 / fleet_spread.powi(2)
  system.pull[fleet] -= logarithms[fleet] / fleet_spread.powi(2)
  system
}

// Pulls two unknowns together, of which the first is `offset` above the second.
fn System.tie(edit self, first: Size, second: Size, offset: F64, weight: F64) {
  for (row, sign) in [(first, 1.0), (second, -1.0)] {
    @information.rows[row][first] += sign * weight
    @information.rows[row][second] -= sign * weight
    @pull[row] -= sign * weight * offset
  }
}

// Two of a cell's unknowns, the inverse of their information, and their ties to the scales.
data Pair { equations: List<Equation>, inverse: Symmetric2, links: Map<Size, Vector> }

// A cell's steady equations, and what could explain their misfits in place of the scales. The wind
// and its shear come first. So views at different heights count for little beside level turns, and
// so do those at different places and times.
data Evidence { equations: List<Equation>, flown: List<Course>, causes: List<Pair> }

fn Evidence.new(survey: Survey, scales: [F64], wind: Vector, role: Role) -> Evidence {
  flown = if role.drift is none {
    courses.alike(survey, scales, wind)
  } else {
    courses.apart(survey, scales, wind)
  }

  var equations = triangle.equations(survey, scales, wind)
  if survey.geometry == :crossed {
    for i, course in flown { equations[i].slope = course.heading }
  }

  of_shear = shear.equations(survey, equations)
  levers = flown.map(course => course.lever)
  var causes: List<Pair> = [
    Pair {
      equations,
      inverse: triangle.information(equations).inverse(),
      links: couplings(survey, equations, levers),
    },
    Pair {
      equations: of_shear,
      inverse: shear.covariance(of_shear),
      links: couplings(survey, of_shear, levers),
    },
  ]

  if role.drift is some(variances) {
    for change in Change.all {
      pattern = drift.pattern(survey, flown, change)
      left = unexplained(causes, pattern)
      var information = Symmetric2.diagonal(1.0 / variances.of(change))
      for i, own in left { information.add_outer(own.slope, pattern[i], own.weight()) }
      links = couplings(survey, left, levers)
      causes.push(Pair { equations: left, inverse: information.inverse(), links })
    }
  }

  Evidence { equations, flown, causes }
}

fn Evidence.levers(self) -> List<F64> { @flown.map(course => course.lever) }

// The cell's equations for two more unknowns, whose slopes are `pattern` less the part of it that
// `causes` would explain.
fn unexplained(causes: [Pair], pattern: [Vector]) -> List<Equation> {
  var left =
    List.filled_by(pattern.size, i => Equation { ..causes[0].equations[i], slope: pattern[i] })
  for cause in causes {
    var x = Vector.zero(), y = Vector.zero()
    for i, own in cause.equations {
      weighted = own.slope.scale(own.weight())
      x += weighted.scale(pattern[i].x)
      y += weighted.scale(pattern[i].y)
    }

    (x, y) = (cause.inverse.times(x), cause.inverse.times(y))
    for i, own in cause.equations { left[i].slope -= vec2(own.slope.dot(x), own.slope.dot(y)) }
  }

  left
}

// Adds what a cell says about the scales, less the part that its other causes would also explain.
fn System.add_cell(edit self, survey: Survey, scales: [F64], wind: Vector, role: Role) {
  Evidence { equations, flown, causes } = Evidence(survey, scales, wind, role)
  var seen = 0.0, explained = 0.0
  for i, view in survey.views {
    (weight, lever) = (role.share * equations[i].weight(), flown[i].lever)
    seen += weight * lever * lever
    @information.rows[view.stint][view.stint] += weight * lever * lever
    @pull[view.stint] -= weight * lever * equations[i].misfit
  }

  for cause in causes {
    own_pull = triangle.pull(cause.equations)
    for row, link in cause.links {
      shift = cause.inverse.times(link).scale(role.share)
      @pull[row] += shift.dot(own_pull)
      for column, other in cause.links {
        explained += shift.dot(other)
        @information.rows[row][column] -= shift.dot(other)
      }
    }
  }

  // Only rounding can explain more than was seen.
  left = max(seen - explained, 0.0)
  heeded = if role.drift is none {
    left
  } else {
    role.share * unexplained(causes, flown.map(course => vec2(course.lever, 0.0)))
      .sum(own => own.weight() * own.slope.length_squared())
  }

  @leverage.add_cell(seen, left, heeded)
}

// The most that shear and drift can have moved each scale's logarithm. A fleet can meet the same
// ones on every flight, so the cells' errors add up, and don't average away.
fn System.worst_errors(
  self,
  surveys: [Survey],
  scales: [F64],
  winds: [Vector],
  roles: [Role],
) -> List<Worst> {
  responses = @information.cholesky().inverse().transposed()
  var totals = List.filled(scales.size, Worst {})
  for cell, survey in surveys {
    (wind, role) = (winds[cell], roles[cell])
    evidence = Evidence(survey, scales, wind, role)
    column = Column(survey.views.map(view => view.speeds.altitudes))
    if not column.is_level() {
      exposures = triangle.exposures(survey, scales, wind, none)
      errors = column.worst_errors(exposures, scale_moves(survey, evidence, responses))
      for i, edit total in totals { total.shear += role.share * errors[i] }
    }

    if role.drift is not none {
      errors = drift_errors(survey, evidence, responses)
      for i, edit total in totals { total.drift += role.share * errors[i] }
    }
  }

  totals
}

// The most that one cell's drift can move each unknown. A pull on stint i's scale moves them by
// `responses.rows[i]`.
fn drift_errors(survey: Survey, evidence: Evidence, responses: Matrix) -> List<F64> {
  (flown, levers) = (courses.in_place(survey, evidence.flown), evidence.levers())
  [east, north, later, crosswind] = Change.all.map(change => {
    left = unexplained(evidence.causes, drift.pattern(survey, flown, change))
    responses_to(couplings(survey, left, levers), responses)
  }) else panic("there are four changes")

  List.filled_by(east.size, i => drift.worst_error(east[i], north[i], later[i], crosswind[i]))
}

// How far each unknown moves for these pulls on the stints' scales.
fn responses_to(links: Map<Size, Vector>, responses: Matrix) -> List<Vector> {
  var totals = List.filled(responses.rows.size, Vector.zero())
  for stint, link in links {
    for j, response in responses.rows[stint] { totals[j] += link.scale(response) }
  }

  totals
}

// For each view, how far its misfit moves each unknown.
fn scale_moves(survey: Survey, evidence: Evidence, responses: Matrix) -> List<List<F64>> {
  var moves = List.filled_by(survey.views.size, i => {
    lever = evidence.flown[i].lever
    responses.rows[survey.views[i].stint].map(own => lever * own)
  })

  for cause in evidence.causes {
    shifts = responses_to(cause.links, responses).map(total => cause.inverse.times(total))
    for i, equation in cause.equations {
      for j, edit move in moves[i] { move -= shifts[j].dot(equation.slope) }
    }
  }

  for i, equation in evidence.equations {
    weight = equation.weight()
    for edit move in moves[i] { move *= weight }
  }

  moves
}

// The terms of the normal equations that tie each stint's scale to the cell's wind.
pub fn couplings(survey: Survey, equations: [Equation], levers: [F64]) -> Map<Size, Vector> {
  var links = Map<Size, Vector>()
  for i, view in survey.views {
    links.get_or_insert(view.stint, vec2(0.0, 0.0)) += equations[i].slope.scale(
      equations[i].weight() * levers[i]
    )
  }

  links
}
