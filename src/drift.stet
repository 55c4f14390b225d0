// Allows for a wind that changes evenly across a cell, and through its hour, and for the
// crosswind that one line doesn't show.
import vectors { vec2 }
import ./cells { wind_limit }
import ./courses { Course }
import ./earth { Vector }
import ./triangle
import ./views { Survey }

// The most that a wind is taken to change, in meters per second.
const per_meter = 0.003
const per_hour = 5.0

// An error is worked out as if the fit were linear, so it's given room for the rest.
const allowance = 1.1

// How the wind changes with each step east, north and later. Each is a vector that nobody knows.
// The crosswind is two numbers: what it costs in crabbing, and what it adds to a track off the
// line.
pub type Change = east | north | later | crosswind

// For each view, what a change does to its misfit. One that's the share d of the limit raises it by
// the dot product with d.
pub fn pattern(survey: Survey, flown: [Course], change: Change) -> List<Vector> {
  start = survey.views[0].speeds.spot.hours
  steps = match change {
    :east => flown.map(course => per_meter * course.place.x)
    :north => flown.map(course => per_meter * course.place.y)
    :later => survey.views.map(view => per_hour * (view.speeds.spot.hours - start))
    :crosswind => return crosswind_pattern(survey, flown)
  }

  middle = steps.sum() / F64(steps.size)
  List.filled_by(steps.size, i => exposure(survey, flown[i]).scale(steps[i] - middle))
}

// A slower aircraft crabs more, and so loses more speed than the others on its line. No crosswind
// is stronger than the airspeed of one that held its track.
fn crosswind_pattern(survey: Survey, flown: [Course]) -> List<Vector> {
  (:one_way(line) | :both_ways(line)) =
    survey.geometry else return List.filled(flown.size, Vector.zero())
  var crosswind = wind_limit
  for course in flown { crosswind = min(crosswind, course.airspeed) }
  flown.map(
    course => vec2(
      course.airspeed - (course.airspeed.powi(2) - crosswind.powi(2)).sqrt(),
      crosswind * course.heading.cross(earth.toward(F64(line))),
    )
  )
}

// Along one line, a change in the crosswind counts too, through the speed lost to crabbing.
fn exposure(survey: Survey, course: Course) -> Vector {
  match survey.geometry {
    :crossed => course.heading
    :one_way(line) | :both_ways(line) =>
      course.heading + triangle.crabbing(line, wind_limit, course.airspeed)
  }
}

// The most that drift can move a figure, which each change d moves by its dot product with d.
pub fn worst_error(east: Vector, north: Vector, later: Vector, crosswind: Vector) -> F64 {
  // The limit holds for a step in any direction, so this is the sum of two singular values.
  by_place = (east.length_squared() + north.length_squared() + 2.0 * east.cross(north).abs()).sqrt()
  allowance * (by_place + later.length_squared().sqrt() + crosswind.x.abs() + crosswind.y.abs())
}
