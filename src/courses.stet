// Works out how and where each view was flown, for weighing what it says about a sensor.
import ./earth { Vector }
import ./triangle
import ./views { Survey }

// Gusts can carry flights that fly alike this many meters apart.
const same_place = 200.0

// Along one line, where the crosswind is unknown, the track stands for the heading. `place` is in
// meters from the cell's first view.
pub data Course { heading: Vector, airspeed: F64, place: Vector }

// Courses that gusts and noise have no part in. With each view's own, those would look like
// evidence about the scale.
pub fn steady(survey: Survey, scales: [F64], wind: Vector) -> List<Course> {
  airspeed = triangle.mean_airspeed(survey, scales)
  equations = triangle.steady_equations(survey, scales, wind)
  var found = survey.positions().map(i => Course {
    heading: if survey.geometry == :crossed {
      equations[i].slope
    } else {
      survey.views[i].speeds.ground.normalize_or_zero()
    },
    airspeed,
    place: place_of(survey, i),
  })

  for way in triangle.ways(survey) {
    var places = List<Vector>()
    for i in way {
      match places.find_where(place => (place - found[i].place).length() <= same_place) {
        some(at) => found[i].place = places[at]
        none => places.push(found[i].place)
      }
    }
  }

  found
}

// The same courses, each in its view's own place.
pub fn in_place(survey: Survey, flown: [Course]) -> List<Course> {
  survey.positions().map(i => Course { ..flown[i], place: place_of(survey, i) })
}

fn place_of(survey: Survey, view: Size) -> Vector {
  earth.offset(survey.views[0].speeds.spot.point, survey.views[view].speeds.spot.point)
}
