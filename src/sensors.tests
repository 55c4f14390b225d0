import vectors { vec2 }
import ./fixtures { circle, cruising, fit_surveys, flown }

fn verdict_for(error: Percent, margin: Percent, tolerance: Tolerance = 3.0) -> Verdict {
  judge(Bias { error, margin }, Readings { due: 100 }, tolerance)
}

test "a verdict needs the whole margin on one side of the tolerance" {
  expect verdict_for(-2.0, 1.0) == :ok
  expect verdict_for(2.1, 1.0) == :unsure
  expect verdict_for(4.0, 1.0) == :unsure
  expect verdict_for(4.1, 1.0) == :reads_high
  expect verdict_for(-4.1, 1.0) == :reads_low
}

test "a sensor that was never measured doesn't pass, even with a wide tolerance" {
  expect verdict_for(0.0, 10.6, tolerance: 20.0) == :unsure
}

test "a reading is only due in cruise" {
  placements: List<Placement> = cells.Unusable.all.map(reason => Placement.unusable(reason))
  expect count_readings(1, [0], List.filled(5, cruising()), placements)
    == [Readings { due: 3, missed: 1 }]
}

test "each aircraft gets its own error, flights and verdict" {
  wind = vec2(2.0, 5.0)
  surveys = List.filled_by(21, flight => {
    aircraft = flight % 2
    views.survey(flown(circle, wind, aircraft, flight, scale: [0.9, 1.0][aircraft]))
  })

  readings = [Readings { due: 240 }, Readings { due: 180 }, Readings { due: 60, missed: 60 }]
  found = assess(["low", "good", "blocked"], readings, surveys, fit_surveys(surveys, 3), 3.0)
  expect found.map(sensor => "{sensor.aircraft} {sensor.flights.size} {sensor.verdict.name}")
    == ["low 11 reads_low", "good 10 ok", "blocked 0 drops_out"]
  expect found[2].bias is none
  expect found[0].bias is some(bias) and -10.1 <= bias.error <= -9.9
}
