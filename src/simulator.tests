// Flies an aircraft through a known wind, with gusts and noise, and writes its log.
import random
import time
import vectors { vec2 }
import ./earth { Bearing, Vector }
import ./fixtures { eight_oclock }
import ./logs { Row }
import ./sensors { Percent }

// Near the equator, a degree is this long both ways.
const km_per_degree = 111.195

// After `wait`, which isn't logged, a flight turns by `turn` degrees and climbs by `climb` meters,
// both evenly, for as long as the leg `lasts`. One that takes no time is a sharp corner.
pub data Leg { lasts: Duration = 0s, turn: F64 = 0.0, climb: F64 = 0.0, wait: Duration = 0s }

pub fn straight(seconds: Int) -> Leg { Leg { lasts: 1s * seconds } }

// At about 7 degrees a second, in a whole number of steps of 2 s.
pub fn turning(degrees: Int) -> Leg { Leg { lasts: 2s * (degrees.abs() / 14), turn: F64(degrees) } }

// A wind may keep growing one way, peak at 1,950 m, or change ever another way.
pub type Shape = even | jet | veering

// Every shape changes by 4 m/s per 100 m, at first toward `way`.
pub data Shear { shape: Shape, way: Bearing }

// What it adds to the wind.
pub fn Shear.at(self, altitude: F64) -> Vector {
  (above, way) = (altitude - 1950.0, F64(@way))
  match @shape {
    :even => earth.toward(way).scale(0.04 * above)
    :jet => earth.toward(way).scale(-0.04 * above.abs())
    :veering => earth.toward(way + (above / 25.0).to_degrees()).scale(0.04 * 25.0)
  }
}

// Apart from shear, the wind is `usual` at 08:30 each day, in the middle of a section of a route
// north.
pub data Air {
  usual: Vector,
  per_km_east: Vector = Vector.zero(),
  per_km_north: Vector = Vector.zero(),
  per_hour: Vector = Vector.zero(),
  shear: Shear? = none,
  // The standard deviation of a gust's east part, and of its north part.
  gusts: F64 = 0.8,
  // A gust fades to 1/e of itself in this time.
  gusts_last: Duration = 30s,
}

// It changes as fast as the margins are meant to allow for, in random directions.
pub fn Air.drifting(edit rng: random.Rng) -> Air {
  [usual, east, later] = [4.0, 3.0, 5.0].map(size => earth.toward(360.0 * rng.float()).scale(size))
    else panic("there are three")
  north = east.perpendicular().scale(if rng.below(2) == 0 { 1.0 } else { -1.0 })
  Air { usual, per_km_east: east, per_km_north: north, per_hour: later }
}

// The change along the route is reversed in every other section, or it would build up to a gale.
fn Air.wind_at(self, km: Vector, since_eight: Duration) -> Vector {
  north = 1.0 - (km.y - 4.0 * (km.y / 4.0).floor() - 2.0).abs()
  hours = F64(since_eight.seconds() % 86_400) / 3600.0
  @usual + @per_km_east.scale(km.x) + @per_km_north.scale(north) + @per_hour.scale(hours - 0.5)
}

fn Air.new_gust(self, edit rng: random.Rng) -> Vector {
  vec2(rng.normal(), rng.normal()).scale(@gusts)
}

// What's left of a gust after `step`, with just enough of a new one to keep gusts as strong.
fn Air.next_gust(self, gust: Vector, step: Duration, edit rng: random.Rng) -> Vector {
  kept = (-step.float_seconds() / @gusts_last.float_seconds()).exp()
  gust.scale(kept) + @new_gust(edit rng).scale((1.0 - kept * kept).sqrt())
}

// What an autopilot holds. All but the last hold their airspeed too.
pub type Holding =
  | compass       // It allows for no wind at all, so its legs' directions are headings.
  | heading       // It crabs into the steady wind, but lets a gust push it off its track.
  | track         // It crabs into gusts too.
  | ground_speed  // It holds its velocity over the ground, as a multirotor does.

// How an aircraft flies, and how it logs that.
pub data Craft {
  legs: List<Leg>,
  first_track: F64 = 0.0,
  speed: F64 = 28.0,
  holding: Holding = :track,
  // Its sensor's error, and the standard deviation of each reading in meters per second.
  error: Percent = 0.0,
  noise: F64 = 0.3,
  logged_every: Duration = 2s,
}

// `start` counts from 08:00 on the first day, and `km` from the start of the routes.
pub data Takeoff {
  aircraft: Int,
  flight: Int,
  start: Duration,
  km: Vector = Vector.zero(),
  altitude: F64 = 1850.0,
  // Gusts build up from nothing after a launch. A log that begins in cruise begins in one.
  is_launch: Bool = false,
}

// A turn keeps the wind of the place and time that it began in, but still feels the shear.
pub fn Craft.fly(self, takeoff: Takeoff, air: Air, edit rng: random.Rng) -> List<Row> {
  var rows = List<Row>()
  var gust = if takeoff.is_launch { Vector.zero() } else { air.new_gust(edit rng) }
  var since_eight = takeoff.start, km = takeoff.km, altitude = takeoff.altitude
  var track = @first_track, into_leg = 0s
  for leg in @legs {
    since_eight += leg.wait
    first_wind = air.wind_at(km, since_eight)
    while into_leg < leg.lasts {
      done = into_leg.float_seconds() / leg.lasts.float_seconds()
      gust = air.next_gust(gust, @logged_every, edit rng)
      alt_m = altitude + leg.climb * done
      var wind = if leg.turn == 0.0 { air.wind_at(km, since_eight) } else { first_wind }
      if air.shear is some(shear) { wind += shear.at(alt_m) }
      (ground, airspeed) = @speeds(track + leg.turn * done, wind, gust)
      rows.push(Row {
        aircraft: "RW-{takeoff.aircraft}",
        flight: "{takeoff.flight}",
        time: time.Timestamp.of(eight_oclock + since_eight),
        phase: :cruise,
        lat: km.y / km_per_degree,
        lon: 30.0 + km.x / km_per_degree,
        alt_m,
        east_mps: ground.x,
        north_mps: ground.y,
        up_mps: none,
        airspeed_mps: airspeed * (1.0 + F64(@error) / 100.0) + @noise * rng.normal(),
        temp_c: none,
      })

      since_eight += @logged_every
      into_leg += @logged_every
      km += ground.scale(@logged_every.float_seconds() / 1000.0)
    }

    into_leg -= leg.lasts
    track += leg.turn
    altitude += leg.climb
  }

  rows
}

// Its velocity over the ground, and its true airspeed.
fn Craft.speeds(self, track: F64, wind: Vector, gust: Vector) -> (Vector, F64) {
  along = earth.toward(track)
  match @holding {
    :compass => (along.scale(@speed) + wind + gust, @speed)
    :heading => (@crabbing(along, wind) + gust, @speed)
    :track => (@crabbing(along, wind + gust), @speed)
    :ground_speed => (along.scale(@speed), (along.scale(@speed) - wind - gust).length())
  }
}

fn Craft.crabbing(self, along: Vector, wind: Vector) -> Vector {
  along.scale(max(@speed.powi(2) - along.cross(wind).powi(2), 0.0).sqrt() + along.dot(wind))
}
