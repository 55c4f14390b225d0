// Flies the same flights every day, through a wind that may vary within a cell.
import random
import time
import vectors { vec2 }
import ./analysis { Findings, Settings }
import ./earth { Vector }
import ./fixtures { eight_oclock, route }
import ./flights { Windows }
import ./logs { Logbook }
import ./routes { Network }
import ./scoring { expect_19_in_20, holds_error }
import ./sensors { Percent }
import ./stints

// After `wait`, which isn't logged, a flight turns evenly by `turn` degrees in `seconds`. With no
// seconds, that's a sharp corner.
pub data Leg { seconds: Int = 0, turn: F64 = 0.0, wait: Duration = 0s }

pub fn straight(seconds: Int) -> Leg { Leg { seconds } }

// At 7 degrees a second.
pub fn turning(degrees: Int) -> Leg { Leg { seconds: degrees.abs() / 7, turn: F64(degrees) } }

// An autopilot holds its airspeed, and lets a gust push it off its track or crabs into it. Or it
// holds its velocity over the ground.
pub type Holding = heading | track | ground_speed

pub data Craft {
  legs: List<Leg>,
  error: Percent = 0.0,
  speed: F64 = 28.0,
  holding: Holding = :track,
  first_track: F64 = 0.0,
}

// The wind is `usual` at half past the hour, in the middle of a section.
pub data Air {
  usual: Vector,
  per_km_east: Vector = Vector.zero(),
  per_km_north: Vector = Vector.zero(),
  per_hour: Vector = Vector.zero(),
  gusts: F64 = 0.8,
}

// It changes as fast as the margins are meant to allow for, in random directions.
pub fn Air.drifting(edit rng: random.Rng) -> Air {
  [usual, east, later] = [4.0, 3.0, 5.0].map(size => earth.toward(360.0 * rng.float()).scale(size))
    else panic("there are three")
  north = east.perpendicular().scale(if rng.below(2) == 0 { 1.0 } else { -1.0 })
  Air { usual, per_km_east: east, per_km_north: north, per_hour: later }
}

// The change along the route is reversed in every other section, or it would build up to a gale.
fn Air.wind_at(self, km: Vector, since_eight: Duration) -> Vector {
  north = 1.0 - (km.y - 4.0 * (km.y / 4.0).floor() - 2.0).abs()
  @usual
    + @per_km_east.scale(km.x)
    + @per_km_north.scale(north)
    + @per_hour.scale(since_eight.float_seconds() / 3600.0 - 0.5)
}

// Each craft flies once a day, `apart` after the one before, from `start_km` up a route north.
pub data Fleet {
  crafts: List<Craft>,
  days: Int = 28,
  apart: Duration = 8m,
  start_km: F64 = 0.0,
  stint: stints.Length? = none,
}

// Its velocity over the ground, and its true airspeed.
fn Craft.speeds(self, track: F64, wind: Vector, gust: Vector) -> (Vector, F64) {
  along = earth.toward(track)
  match @holding {
    :heading => (@crabbing(along, wind) + gust, @speed)
    :track => (@crabbing(along, wind + gust), @speed)
    :ground_speed => (along.scale(@speed), (along.scale(@speed) - wind - gust).length())
  }
}

fn Craft.crabbing(self, along: Vector, wind: Vector) -> Vector {
  along.scale(max(@speed.powi(2) - along.cross(wind).powi(2), 0.0).sqrt() + along.dot(wind))
}

// It's logged every 2 seconds, and gusts last about 30. A turn keeps the wind that it began in.
fn Fleet.fly(self, edit logbook: Logbook, edit rng: random.Rng, air: Air, day: Int, number: Int) {
  craft = @crafts[number]
  var track = craft.first_track, km: Vector = vec2(0.0, @start_km), since_eight = @apart * number
  var gust = vec2(rng.normal(), rng.normal()).scale(air.gusts)
  for leg in craft.legs {
    since_eight += leg.wait
    (first_track, first_wind, steps) = (track, air.wind_at(km, since_eight), leg.seconds / 2)
    for step in 0..steps {
      gust = gust.scale(0.935) + vec2(rng.normal(), rng.normal()).scale(0.354 * air.gusts)
      wind = if leg.turn == 0.0 { air.wind_at(km, since_eight) } else { first_wind }
      (ground, airspeed) = craft.speeds(first_track + leg.turn * F64(step) / F64(steps), wind, gust)
      logbook.add(logs.Row {
        aircraft: "RW-{number}",
        flight: "{day}",
        time: time.Timestamp.of(eight_oclock + 24h * day + since_eight),
        phase: :cruise,
        lat: km.y / 111.195,
        lon: 30.0 + km.x / 111.195,
        alt_m: 1850.0,
        east_mps: ground.x,
        north_mps: ground.y,
        up_mps: none,
        airspeed_mps: airspeed * (1.0 + F64(craft.error) / 100.0) + 0.3 * rng.normal(),
        temp_c: none,
      })

      since_eight += 2s
      km += ground.scale(0.002)
    }

    track += leg.turn
  }
}

pub fn Fleet.logbook(self, air: Air, edit rng: random.Rng) -> Logbook {
  var logbook = Logbook(is_indicated: false)
  for day in 0..@days {
    for number in 0..@crafts.size { @fly(edit logbook, edit rng, air, day, number) }
  }

  logbook
}

pub fn network() -> Network { Network(route("North", [(0.0, 0.0), (0.0, 8.0)]), 2000) }

pub fn Fleet.findings(self, air: Air, edit rng: random.Rng) -> Findings {
  analysis.analyze(@logbook(air, edit rng), network(), Settings {
    windows: Windows { launch: 60s, landing: 90s },
    band: 100,
    tolerance: 3.0,
    cuts: stints.Cuts { length: @stint },
  })
}

// In those airs, margins hold 19 times in 20, and none is over `widest`. No sensor that's exact is
// flagged, and none that's out of tolerance passes.
pub fn Fleet.expect_honest(self, airs: [Air], widest: Percent) {
  var rng = random.new(1), held = List<Bool>()
  for air in airs {
    for i, own in @findings(air, edit rng).histories {
      truth = @crafts[i].error
      for sensor in own.sensors {
        bias = sensor.bias else panic("it flew in a cell")
        held.push(holds_error(bias, truth))
        expect bias.margin <= widest

        // Where gusts take a tailwind past 10 m/s, true readings are dropouts by the rule.
        if sensor.verdict == :drops_out and air.usual.length() + air.gusts > 10.0 { continue }
        expect if truth.abs() > 3.0 { sensor.verdict != :ok } else { not sensor.verdict.is_flag }
      }
    }
  }

  expect_19_in_20(held)
}

// In each of those airs, every sensor gets the verdict that its error deserves.
pub fn Fleet.expect_decided(self, airs: [Air]) {
  var rng = random.new(1)
  deserved = @crafts.map(craft => deserved_by(craft.error))
  for air in airs {
    expect @findings(air, edit rng).sensors.map(sensor => sensor.verdict) == deserved
  }
}

fn deserved_by(error: Percent) -> sensors.Verdict {
  if error > 3.0 { :reads_high } else if error < -3.0 { :reads_low } else { :ok }
}
