// Averages the speeds of samples that one flight flew in about the same direction.
import ./earth { Point, Vector }
import ./gusts
import ./logs { Sample }
import ./matrix { Symmetric2 }

// A reading or a ground speed is wild if it's more than this many meters per second from the
// median. Gusts and turns move only the ground speed, so it's allowed more.
pub const wild_reading = 2.0
const wild_ground_speed = 5.0

// `ground` and `airspeed` are means, and `spread` is the covariance of the ground velocities.
pub data Speeds {
  ground: Vector,
  airspeed: F64,
  spread: Symmetric2 = Symmetric2.diagonal(0.0),
  // The gusts' variance, if these samples were flown straight and for long enough to show it.
  gusts: F64? = none,
  // Those of the samples that were averaged.
  altitudes: List<F64> = [],
  spot: Spot = Spot {},
}

// What a survey is made for: a cell's own wind, or only measuring sensors by the turns in it.
pub type Purpose = wind | sensors

// The mean place and time of some samples. `hours` counts from 1970.
pub data Spot { point: Point = Point.zero(), hours: F64 = 0.0 }

// The mean of the samples' speeds through air that moves with `wind`. In a turn their mean velocity
// is shorter than that, which would look like a sensor that reads high. Adding the spread across
// the heading makes that up to within about 0.01 m/s, over a turn of up to 30 degrees.
pub fn Speeds.through(self, wind: Vector) -> F64 {
  air = @ground - wind
  across = air.normalize_or_zero().perpendicular()
  (air.length_squared() + across.dot(@spread.times(across))).sqrt()
}

// Every sample that isn't wild counts equally. If one were chosen to speak for the rest, the choice
// could lean the same way in every flight. `usual` is their flight's `usual_reading`.
pub fn average(samples: [Sample], usual: F64?) -> Speeds {
  steady = near_median(samples, wild_ground_speed, sample => sample.ground.length())
  kept = without_wild_readings(steady, usual)
  share = 1.0 / F64(kept.size)
  var ground = Vector.zero(), spread = Symmetric2.diagonal(0.0)
  for sample in kept { ground += sample.ground.scale(share) }
  for sample in kept {
    spread.add_outer(sample.ground - ground, sample.ground - ground, share)
  }

  Speeds {
    ground,
    airspeed: kept.sum(airspeed_of) / F64(kept.size),
    spread,
    gusts: gusts.shown_by(kept),
    altitudes: kept.map(sample => F64(sample.altitude)),
    spot: Spot {
      point: earth.mean(kept.map(sample => sample.point)),
      hours: kept.sum(sample => F64(sample.time.ms())) * share / 3_600_000.0,
    },
  }
}

// The mean of the middle half of one flight's readings in a cell. Under three readings have none.
// In measuring sensors, nor does a flight whose readings are far apart. It may be holding its
// ground speed, and to prefer its readings that are nearer the mean would flatten its turns.
pub fn usual_reading(samples: [Sample], purpose: Purpose) -> F64? {
  if samples.size < 3 { return none }
  readings = samples.map(airspeed_of).sorted_by(reading => reading)
  quarter = max(readings.size / 4, 1)
  middle = readings[quarter..readings.size - quarter]
  if purpose == :sensors and middle[middle.size - 1] - middle[0] > wild_reading { return none }
  middle.sum() / F64(middle.size)
}

fn without_wild_readings(samples: [Sample], usual: F64?) -> List<Sample> {
  if samples.size != 2 { return near_median(samples, wild_reading, airspeed_of) }

  // Neither of two can outvote the other, so the wild one is the one that's much further from
  // usual. Both may be far from it, since an aircraft can really slow down in a turn.
  norm = usual else return samples
  excess = (airspeed_of(samples[0]) - norm).abs() - (airspeed_of(samples[1]) - norm).abs()
  if excess > wild_reading { return [samples[1]] }
  if excess < -wild_reading { return [samples[0]] }
  samples
}

fn near_median(samples: [Sample], limit: F64, speed: fn(Sample) -> F64) -> List<Sample> {
  (low, high) = middle_of(samples.map(speed))
  samples.filter(sample => low - limit <= speed(sample) <= high + limit)
}

// An even count has two values in the middle, and neither is favored.
pub fn middle_of(values: [F64]) -> (F64, F64) {
  ordered = values.sorted_by(value => value)
  (ordered[(ordered.size - 1) / 2], ordered[ordered.size / 2])
}

pub fn airspeed_of(sample: Sample) -> F64 {
  sample.airspeed else panic("a cell's samples are usable")
}
