// Works out how and where each view was flown, for weighing what it says about a sensor.
//
// Gusts and noise have to be kept out of all this, or they would look like evidence about the
// scale.
import ./earth { Vector }
import ./triangle { Equation }
import ./views { Survey }

// Gusts can carry flights that fly alike this many meters apart.
const same_place = 200.0

pub data Course {
  // Along one line, where the crosswind is unknown, the track stands for it.
  heading: Vector,
  airspeed: F64,
  // The airspeed that turns a misfit into an error in the scale.
  lever: F64,
  // In meters from the cell's first view.
  place: Vector = Vector.zero(),
}

// Takes every view to be flown at the cell's mean airspeed, and in one place.
pub fn alike(survey: Survey, scales: [F64], wind: Vector) -> List<Course> {
  airspeed = triangle.mean_airspeed(survey, scales)
  equations = triangle.steady_equations(survey, scales, wind)
  survey.positions().map(i => {
    track = survey.views[i].speeds.ground.normalize_or_zero()
    heading = if survey.geometry == :crossed { equations[i].slope } else { track }
    Course { heading, airspeed, lever: airspeed }
  })
}

// Tells views apart wherever they really differ.
pub fn apart(survey: Survey, scales: [F64], wind: Vector) -> List<Course> {
  var found = in_place(survey, alike(survey, scales, wind))
  (ways, equations) = (triangle.ways(survey), triangle.equations(survey, scales, wind))
  airspeeds = survey.views.map(view => triangle.true_airspeed(view, scales))
  for way in ways {
    share_places(edit found, way)
    if ways.size <= 2 { set_speeds_along(edit found, way, airspeeds, equations) }
  }

  if ways.size > 2 { set_speeds_around(edit found, survey, airspeeds, wind) }
  found
}

// The same courses, each in its view's own place.
pub fn in_place(survey: Survey, flown: [Course]) -> List<Course> {
  origin = survey.views[0].speeds.spot.point
  survey.positions()
    .map(i => Course { ..flown[i], place: earth.offset(origin, survey.views[i].speeds.spot.point) })
}

fn share_places(edit found: [Course], way: [Size]) {
  var places = List<Vector>()
  for i in way {
    own = found[i].place
    match places.find_where(place => (place - own).length() <= same_place) {
      some(at) => found[i].place = places[at]
      none => places.push(own)
    }
  }
}

// A gust changes a view's ground speed or its airspeed, but a slower aircraft has less of both.
// With under three directions, any difference in the levers would seem to measure the whole fleet.
// So they all get the slowest airspeed, which gives the widest margins.
fn set_speeds_along(edit found: [Course], way: [Size], airspeeds: [F64], equations: [Equation]) {
  mean_airspeed = way.sum(i => airspeeds[i]) / F64(way.size)
  mean_misfit = way.sum(i => equations[i].misfit) / F64(way.size)
  var slowest = mean_airspeed
  for i in way {
    by_air = airspeeds[i] - mean_airspeed
    by_ground = by_air + equations[i].misfit - mean_misfit
    by_both = by_air.clamp(min(by_ground, 0.0), max(by_ground, 0.0))
    found[i].airspeed = mean_airspeed + by_both
    slowest = min(slowest, found[i].airspeed)
  }

  for i in way { found[i].lever = slowest }
}

// Each stint goes by whichever of its speeds it holds, since gusts move only the other.
fn set_speeds_around(edit found: [Course], survey: Survey, airspeeds: [F64], wind: Vector) {
  tracks = triangle.steady_tracks(survey)
  for _, own in survey.positions().group_by(i => survey.views[i].stint) {
    through_air = own.map(i => airspeeds[i])
    holds_ground_speed =
      spread(own.map(i => survey.views[i].speeds.through(Vector.zero()))) < spread(through_air)
    mean_airspeed = through_air.sum() / F64(own.size)
    for i in own {
      speeds = survey.views[i].speeds
      own_heading = (speeds.ground - wind).normalize_or_zero()
      (heading, airspeed) = if holds_ground_speed {
        (own_heading, speeds.through(wind))
      } else {
        (triangle.heading_for(tracks[i], mean_airspeed, wind) else own_heading, mean_airspeed)
      }

      found[i] = Course { ..found[i], heading, airspeed, lever: airspeed }
    }
  }
}

fn spread(values: [F64]) -> F64 {
  mean = values.sum() / F64(values.size)
  values.sum(value => (value - mean).powi(2))
}
