import vectors { vec2 }
import ./earth { Bearing }
import ./fixtures { WindPart, cruising }

fn reading(readings: [F64]) -> List<Sample> {
  readings.map(airspeed => Sample { ..cruising(), airspeed })
}

test "averaging a turn doesn't shorten its speed through any wind" (
  first: Bearing,
  east: WindPart,
) {
  wind = vec2(F64(east), 3.0)
  samples = [0, 0, 0, 10, 30].map(turned => Sample {
    ..cruising(),
    ground: earth.toward(F64(first + turned)).scale(28.0) + wind,
  })

  // This is as wide and lopsided as a view gets. Its mean velocity is 0.6 m/s short.
  expect average(samples, 28.0).through(wind).is_near(28.0, 0.011)
}

test "one wild reading is left out, whether it's high or low, among as few as three" {
  count = each(3..8)
  var samples = List.filled(count, cruising())
  samples[each(0..count)].airspeed = each(6.0, 18.0, 30.5, 45.0, 99.0)
  expect average(samples, usual_reading(samples, :wind)).airspeed == 28.0
}

test "a stretch of wild readings or ground speeds is left out" {
  wild =
    each(Sample { ..cruising(), airspeed: 20.0 }, Sample { ..cruising(), ground: vec2(33.0, 0.0) })
  found = average(List.filled(4, cruising()) + List.filled(3, wild), 28.0)
  expect found == Speeds {
    ground: vec2(25.0, 0.0),
    airspeed: 28.0,
    altitudes: List.filled(4, 1850.0),
    spot: Spot { point: cruising().point, hours: 499_760.0 },
  }
}

test "two readings both count if they straddle the usual one, or agree with each other" {
  expect average(reading([25.0, 31.0]), 28.0).airspeed == 28.0
  expect average(reading([21.5, 22.5]), 28.0).airspeed == 22.0
}
