// Samples, routes and fits for the other tests to start from.
import vectors { vec2 }
import ./basis { Basis }
import ./calibration { Fit }
import ./earth
import ./logs { Sample }
import ./routes { Waypoint }
import ./views { Survey }

// 2027-01-05T08:00:00Z
pub const eight_oclock = Moment.from_seconds(1_799_136_000)

// A point near the equator, where a degree is 111.195 km both ways.
pub fn at_km(east: F64, north: F64) -> earth.Point {
  earth.point(north / 111.195, 30.0 + east / 111.195)
}

pub fn route(name: Str, stops_km: [(F64, F64)]) -> List<Waypoint> {
  stops_km.map(((east, north)) => Waypoint {
    route: name,
    lat: north / 111.195,
    lon: 30.0 + east / 111.195,
  })
}

pub fn cruising() -> Sample {
  Sample {
    aircraft: 0,
    flight: 0,
    time: eight_oclock,
    phase: :cruise,
    point: at_km(1.0, 0.0),
    altitude: 1850.0,
    ground: vec2(25.0, 0.0),
    airspeed: 28.0,
  }
}

// The east or north part of a wind that a drone would fly in.
pub type WindPart = Int where -8 <= it <= 8

pub const circle = [0, 30, 60, 90, 120, 150, 180, 210, 240, 270, 300, 330]

// The ground velocity of an aircraft that holds a track at a true airspeed of 28 m/s, worked out as
// a pilot would: crab into the crosswind, and add the tailwind to what's left.
pub fn ground_velocity(track: F64, wind: earth.Vector) -> earth.Vector {
  along = earth.toward(track)
  along.scale((28.0 * 28.0 - along.cross(wind).powi(2)).sqrt() + along.dot(wind))
}

// Five samples on each track, from a sensor that reads `scale` times the truth.
pub fn flown(
  tracks: [Int],
  wind: earth.Vector,
  aircraft: Size = 0,
  flight: Size = 0,
  scale: F64 = 1.0,
) -> List<Sample> {
  tracks.flat_map(track => {
    ground = ground_velocity(F64(track), wind)
    List.filled(5, Sample { ..cruising(), aircraft, flight, ground, airspeed: 28.0 * scale })
  })
}

// Fits surveys that were made by hand. They have no turns to pick out, so they're their own basis.
pub fn fit_surveys(surveys: [Survey], stints: Size, serviced: Map<Size, Moment> = Map()) -> Fit {
  calibration.fit(surveys, Basis { surveys, is_circles_only: false }, stints, serviced)
}
