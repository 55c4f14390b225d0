// Fits one cell's wind, for given sensor scales.
//
// With no heading, a view only says that the wind lies on a circle, whose center is the ground
// velocity and whose radius is the true airspeed. The wind is where the circles meet. Along one
// line they don't fix a point, so there the two unknowns are the tailwind out (x) and back (y).
import vectors { vec2 }
import ./earth { Bearing, Vector }
import ./matrix { Symmetric2 }
import ./speeds { Speeds }
import ./views { Survey, View }

// These three are standard deviations, in meters per second.
pub const gust = 0.8  // how far the wind that one flight meets is from its cell's
const sample_noise = 0.5
pub const usual_crosswind = 5.0

// A view that's cut off only helps to choose between winds that the others fit equally well.
const cut_off_variance = 1e4

// Past this many standard deviations, a misfit pulls no harder as it grows (Huber's loss).
const outlier_limit = 2.0

// An aircraft is assumed not to fly in a wind above this share of its airspeed. That only serves
// to choose between winds that fit equally well.
const strongest_wind = 2.0 / 3.0

// A wind is ruled out if its cost is this much higher than another's, which is 3 deviations.
const decisive_cost = 9.0

// Tracks that are less than this far apart may differ only by gusts.
const wobble_degrees = 20.0

const most_steps = 100

// What a view says about the unknowns. Moving them by d lowers the misfit by `slope.dot(d)`.
pub data Equation { misfit: F64, slope: Vector, variance: F64 }

pub fn robust_weight(misfit: F64, variance: F64) -> F64 {
  limit = outlier_limit * variance.sqrt()
  if misfit.abs() <= limit { 1.0 / variance } else { limit / misfit.abs() / variance }
}

pub fn Equation.weight(self) -> F64 { robust_weight(@misfit, @variance) }

pub fn Equation.cost(self) -> F64 {
  deviations = @misfit.abs() / @variance.sqrt()
  within = min(deviations, outlier_limit)
  within * (2.0 * deviations - within)
}

// `scales` has each stint's reading for a true airspeed of 1.
pub fn true_airspeed(view: View, scales: [F64]) -> F64 { view.speeds.airspeed / scales[view.stint] }

pub fn mean_airspeed(survey: Survey, scales: [F64]) -> F64 {
  survey.views.sum(view => true_airspeed(view, scales)) / F64(survey.views.size)
}

fn is_out(view: View, line: Bearing) -> Bool { earth.angle_between(view.track, line) < 90 }

pub fn equations(survey: Survey, scales: [F64], wind: Vector) -> List<Equation> {
  survey.views.map(view => {
    airspeed = true_airspeed(view, scales)
    variance = gust * gust
      + sample_noise * sample_noise / F64(view.samples)
      + if view.is_cut_off { cut_off_variance } else { 0.0 }
    match survey.geometry {
      :crossed => {
        slope = (view.speeds.ground - wind).normalize_or_zero()
        Equation { misfit: view.speeds.through(wind) - airspeed, slope, variance }
      }
      :one_way(line) | :both_ways(line) => {
        slope: Vector = if is_out(view, line) { vec2(1.0, 0.0) } else { vec2(0.0, 1.0) }

        // A track that's off the line picks up some of the crosswind, which is unknown.
        leak =
          usual_crosswind * view.speeds.ground.normalize_or_zero().cross(earth.toward(F64(line)))
        misfit = view.speeds.through(vec2(0.0, 0.0)) - airspeed - slope.dot(wind)
        Equation { misfit, slope, variance: variance + leak * leak }
      }
    }
  })
}

// The same equations, with each heading worked out from the track alone. A gust changes a view's
// ground speed, and so both its misfit and its heading. Over many cells, that link would drag the
// scales even though two tracks say nothing about them.
pub fn steady_equations(survey: Survey, scales: [F64], wind: Vector) -> List<Equation> {
  var steady = equations(survey, scales, wind)
  if survey.geometry != :crossed { return steady }
  airspeed = mean_airspeed(survey, scales)
  for i, track in steady_tracks(survey) {
    if heading_for(track, airspeed, wind) is some(heading) { steady[i].slope = heading }
  }

  steady
}

// For each view, the mean track of its direction.
pub fn steady_tracks(survey: Survey) -> List<Vector> {
  var tracks = List.filled(survey.views.size, Vector.zero())
  for way in directions(survey.views) {
    for i in way.members { tracks[i] = way.total.normalize_or_zero() }
  }

  tracks
}

// In a crosswind above the airspeed, no heading holds the track.
pub fn heading_for(track: Vector, airspeed: F64, wind: Vector) -> Vector? {
  crab = track.cross(wind) / airspeed
  if not (crab.abs() < 1.0) { return none }
  track.scale((1.0 - crab * crab).sqrt()) + vec2(track.y, -track.x).scale(crab)
}

// For each view, how its misfit follows the wind that it met: a change d raises it by the dot
// product with d. Along one line that depends on the crosswind, through the speed lost to crabbing.
// If that isn't known, it's taken to be the strongest that's believable.
pub fn exposures(survey: Survey, scales: [F64], wind: Vector, crosswind: F64?) -> List<Vector> {
  match survey.geometry {
    :crossed => equations(survey, scales, wind).map(equation => equation.slope)
    :one_way(line) | :both_ways(line) => {
      airspeed = mean_airspeed(survey, scales)
      across = crabbing(line, crosswind else airspeed, airspeed)
      survey.views.map(view => view.speeds.ground.normalize_or_zero() + across)
    }
  }
}

// How the speed that's lost to a crosswind follows a change in the wind.
pub fn crabbing(line: Bearing, crosswind: F64, airspeed: F64) -> Vector {
  crab = min(crosswind / airspeed, strongest_wind).asin()
  earth.toward(F64(line)).perpendicular().scale(crab.tan())
}

// Views whose tracks are nearly the same, by their positions, and the sum of their directions.
data Direction { members: List<Size>, total: Vector }

// Gusts also push an aircraft off its track, and over many cells that wobble would pass for a turn,
// and measure the sensor.
fn directions(views: [View]) -> List<Direction> {
  least_cosine = wobble_degrees.to_radians().cos()
  var found = List<Direction>()
  for i, view in views {
    along = view.speeds.ground.normalize_or_zero()
    match found.find_where(way => way.total.dot(along) > least_cosine * way.total.length()) {
      some(at) => {
        found[at].members.push(i)
        found[at].total += along
      }
      none => found.push(Direction { members: [i], total: along })
    }
  }

  found
}

// The positions of the views in each of a cell's directions. A line has one or two.
pub fn ways(survey: Survey) -> List<List<Size>> {
  match survey.geometry {
    :crossed => directions(survey.views).map(way => way.members)
    :one_way(line) | :both_ways(line) =>
      survey.positions().group_by(i => is_out(survey.views[i], line)).values()
  }
}

// It takes three directions to measure a sensor, or two sensors in one direction to compare them.
pub fn can_measure(survey: Survey) -> Bool {
  found = ways(survey)
  survey.is_sound
    and (found.size > 2
      or found.any(way => way.any(i => survey.views[i].stint != survey.views[way[0]].stint)))
}

// The survey that the same tracks and airspeeds would have given in a steady wind.
pub fn flown_in(survey: Survey, scales: [F64], wind: Vector) -> Survey {
  views = survey.views.map(view => {
    along = view.speeds.ground.normalize_or_zero()
    forward = max(true_airspeed(view, scales).powi(2) - along.cross(wind).powi(2), 0.0).sqrt()
    ground = along.scale(forward + along.dot(wind))
    View { ..view, speeds: Speeds { ground, airspeed: view.speeds.airspeed } }
  })

  Survey { ..survey, views }
}

// The inverse of the unknowns' covariance, if the scales were exact.
pub fn information(equations: [Equation]) -> Symmetric2 {
  // Starting above zero gives a direction that nothing observed a huge variance, and not a NaN.
  var total = Symmetric2.diagonal(1e-8)
  for equation in equations {
    total.add_outer(equation.slope, equation.slope, equation.weight())
  }

  total
}

// Which way the misfits pull the unknowns. It's zero at the best fit.
pub fn pull(equations: [Equation]) -> Vector {
  var total: Vector = vec2(0.0, 0.0)
  for equation in equations {
    total += equation.slope.scale(equation.weight() * equation.misfit)
  }

  total
}

pub fn cost(equations: [Equation]) -> F64 { equations.sum(equation => equation.cost()) }

// Goes downhill from `start` by Gauss-Newton steps.
fn solve(survey: Survey, scales: [F64], start: Vector) -> Vector {
  airspeed = mean_airspeed(survey, scales)
  var wind = start
  for _ in 0..most_steps {
    current = equations(survey, scales, wind)

    // The circles' curvature damps the step, which would be huge where they touch or don't meet.
    curvature = current.sum(equation => equation.weight() * equation.misfit.abs()) / airspeed
    step = information(current).plus(Symmetric2.diagonal(curvature)).inverse().times(pull(current))
    wind += step
    if step.length() < 1e-4 { break }
  }

  wind
}

// The unknowns that fit best. Gusts can carry the search past a believable wind to a gale that fits
// each direction no better, and then it's the believable one.
pub fn best_fit(survey: Survey, scales: [F64]) -> Vector {
  found = solve(survey, scales, vec2(0.0, 0.0))
  believable = strongest_wind * mean_airspeed(survey, scales)
  if survey.geometry != :crossed or found.length() <= believable { return found }
  nearer = solve(pooled(survey, scales, found), scales, vec2(0.0, 0.0))
  if nearer.length() <= believable and not has_rival(survey, scales, nearer) {
    nearer
  } else {
    found
  }
}

// Two circles meet at two points. Usually one is a gale that nobody would fly in, but if both are
// believable and fit about as well, the views can't tell which one blew.
pub fn has_rival(survey: Survey, scales: [F64], wind: Vector) -> Bool {
  believable = strongest_wind * mean_airspeed(survey, scales)

  // How views on one track differ is up to the gusts and the autopilot, so it mustn't choose.
  steady = pooled(survey, scales, wind)
  own = solve(steady, scales, wind)
  own_cost = cost(equations(steady, scales, own))

  // The more they differ, the likelier it is that a gust made one direction favor a gale.
  scatter = (cost(equations(survey, scales, wind)) - own_cost) / F64(survey.views.size)
  gale_cost = decisive_cost * max(scatter, 1.0)
  for degrees in 0..360 by 60 {
    rival = solve(steady, scales, earth.toward(F64(degrees)).scale(3.0 * believable))
    if (rival - own).length() < gust { continue }
    excess = cost(equations(steady, scales, rival)) - own_cost
    is_gale = wind.length() <= believable < rival.length()
    if excess < if is_gale { -gale_cost } else { decisive_cost } { return true }
  }

  false
}

// Gives each view the mean speeds of its direction, weighted as they were in fitting `wind`.
fn pooled(take survey: Survey, scales: [F64], wind: Vector) -> Survey {
  weights = equations(survey, scales, wind).map(equation => equation.weight())
  for way in directions(survey.views) {
    total = way.members.sum(i => weights[i])
    var ground = Vector.zero(), airspeed = 0.0
    for i in way.members {
      ground += survey.views[i].speeds.ground.scale(weights[i] / total)
      airspeed += true_airspeed(survey.views[i], scales) * weights[i] / total
    }

    for i in way.members {
      edit view = survey.views[i]
      view.speeds = Speeds { ground, airspeed: airspeed * scales[view.stint] }
    }
  }

  survey
}
