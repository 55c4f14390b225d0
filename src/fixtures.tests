// Samples and routes for the other tests to start from.
import vectors { vec2 }
import ./earth
import ./logs { Sample }
import ./routes { Waypoint }

// 2027-01-05T08:00:00Z
pub const eight_oclock = Moment.from_seconds(1_799_136_000)

// A point near the equator, where a degree is 111.195 km both ways.
pub fn at_km(east: F64, north: F64) -> earth.Point {
  earth.point(north / 111.195, 30.0 + east / 111.195)
}

pub fn route(name: Str, stops_km: [(F64, F64)]) -> List<Waypoint> {
  stops_km.map(((east, north)) => Waypoint {
    route: name,
    lat: north / 111.195,
    lon: 30.0 + east / 111.195,
  })
}

pub fn cruising() -> Sample {
  Sample {
    aircraft: 0,
    flight: 0,
    time: eight_oclock,
    phase: :cruise,
    point: at_km(1.0, 0.0),
    altitude: 1850.0,
    ground: vec2(25.0, 0.0),
    airspeed: 28.0,
  }
}
