// The error and the verdict that a sensor gets, and the winds that mustn't pass for an error.
import vectors { vec2 }
import server/scenarios
import ../earth
import ./sample_logs { Circle, cruise, daily, held, hourly, phase_header, route_north, six_oclock }
import ./tool { csv_cells, csv_rows, printed, with_routes, with_tool }

test "sensors are judged against 3%, and don't bend the wind" with scenarios {
  var log = phase_header
  for aircraft, scale in [1.022, 1.023, 1.038, 1.039, 0.9] {
    circle = Circle { readings: [28.0 * scale], wind: vec2(3.0, 4.0), logged_every: 5s }
    log += hourly(circle.times(20), "A{aircraft}")
  }

  with_tool(() => {
    expect printed(log, "--csv sensors") == """
      aircraft,error_pct,margin_pct,flights,readings_missed,readings_due,verdict
      A0,2.2,0.8,20,0,240,ok
      A1,2.3,0.8,20,0,240,unsure
      A2,3.8,0.8,20,0,240,unsure
      A3,3.9,0.8,20,0,240,reads_high
      A4,-9.9,0.7,20,0,240,reads_low

      """
    winds = csv_rows(log, :winds)
    expect winds.size == 20
    expect winds.all(row => row.ends_with(",turn,5,60,3.0,4.0,5.0,217,,,0.9"))
  })
}

// It's logged every 2 s, and none of its samples is on the edge of a sector.
fn fine_circle() -> Circle { Circle { samples: 24, logged_every: 2s, first_heading: 5.0 } }

test "on a long log, a sound sensor passes and a faulty one is flagged" with scenarios {
  (readings, row): (List<F64>, Str) = each(
    ([27.7, 26.9], "A,-2.5,0.4,100,0,2400,ok"),
    ([29.52, 28.72], "A,4.0,0.4,100,0,2400,reads_high"),
  )
  log = phase_header + hourly(Circle { ..fine_circle(), readings }.times(100))
  with_tool(() => expect csv_rows(log, :sensors) == [row])
}

test "a circle's readings that are high and low by turns show no error" with scenarios {
  (samples, margin) = each((24, "3.1"), (36, "3.0"), (48, "3.0"))
  log = phase_header + hourly([Circle { ..fine_circle(), samples, readings: [28.4, 27.6] }])
  with_tool(() => {
    expect csv_rows(log, :sensors, "--tolerance 4")[0] == "A,0.0,{margin},1,0,{samples},ok"
  })
}

test "a circle's exact readings give back the sensor and the whole wind" with scenarios {
  log = phase_header + hourly([Circle { ..fine_circle(), wind: vec2(6.0, 0.0) }])
  with_tool(() => {
    expect csv_rows(log, :sensors, "--tolerance 4")[0] == "A,0.0,3.1,1,0,24,ok"
    expect csv_rows(log, :winds)[0].ends_with(",turn,1,24,6.0,0.0,6.0,270,,,2.0")
  })
}

test "a sound sensor isn't flagged for disagreeing with the only other one" with scenarios {
  var log = phase_header
  for name in 0..3 {
    log += cruise("Sound", name, List.filled(5, (90, 28.0)))
    log += cruise("Worn", 10 + name, List.filled(5, (90, 0.7 * 28.0)))
  }

  with_tool(() => {
    expect csv_rows(log, :sensors)[0].ends_with(",unsure")
    expect csv_rows(log, :winds)[0].ends_with(",one_way,6,30,,,,,,,")
  })
}

// The last sensor's margin holds `truth`, and it isn't flagged if that's zero, or else passed.
// Returns its verdict.
fn honest_verdict(log: Str, truth: F64) -> Text {
  some([_, error, margin, _, _, _, verdict]) =
    csv_cells(log, :sensors).last() else panic("there's a sensor")
  expect (error.to_float(), margin.to_float()) is (some(found), some(within))
    and found.is_near(truth, within)
  expect if truth == 0.0 { verdict is "ok" | "unsure" } else { verdict != "ok" }
  verdict
}

// A half circle each hour at 28 m/s, which climbs from 1,910 to 1,990 m. A north wind grows from
// nothing at the bottom to 3.2 m/s at the top.
fn climbing_turns(reading: F64, flights: Int = 100) -> Text {
  var log = phase_header
  for flight in 0..flights {
    for step in 0..=12 {
      (air, climbed) = (earth.toward(15.0 * F64(step)).scale(28.0), F64(step) / 12.0)
      at = six_oclock + 1h * flight + 4s * step
      speeds = "{air.x},{air.y - 3.2 * climbed},{reading}"
      log += "A,{flight},{at},0.009,30,{1910.0 + 80.0 * climbed},{speeds},cruise\n"
    }
  }

  log
}

test "a climbing turn through wind shear doesn't ground a perfect sensor" with scenarios {
  with_routes(
    route_north(),
    () => expect honest_verdict(climbing_turns(28.0), 0.0) is "ok" | "unsure",
  )
}

test "a sensor that's too far off for any such shear is still flagged" with scenarios {
  with_routes(route_north(), () => {
    expect honest_verdict(climbing_turns(21.0), -25.0) == "reads_low"
    expect honest_verdict(climbing_turns(35.0), 25.0) == "reads_high"
  })
}

test "climbing turns' margins take in the worst that shear could do" with scenarios {
  with_routes(route_north(0.036), () => {
    expect printed(climbing_turns(28.0, flights: 3)) == """
      Section   Height (m)  Hour (UTC)        Wind (m/s)          Seen  Flights  Samples
      R 0-2 km  1900-2000   2027-01-05 06:00  1.7 ±5.4 from 027°  turn        1       13
      R 0-2 km  1900-2000   2027-01-05 07:00  1.7 ±5.4 from 027°  turn        1       13
      R 0-2 km  1900-2000   2027-01-05 08:00  1.7 ±5.4 from 027°  turn        1       13

      Aircraft  Sensor error (%)  Flights  Dropouts  Verdict
      A               -3.5 ±10.4        3      0/39  unsure

      39 samples: 39 in 3 cells

      """
  })
}

// There's a tailwind of 1.5 m/s on both sides of a ridge, and calm air at its end.
fn around_a_ridge(reading: F64) -> Text {
  daily([
    ("A", 5, "0.005,29.9955", "0,29.5,{reading}"),
    ("A", 6, "0.013,30", "28,0,{reading}"),
    ("A", 7, "0.005,30.0045", "0,-29.5,{reading}"),
  ])
}

// Out around a bend in calm air, and back 45 minutes later in 3.5 m/s from the southwest.
fn back_in_a_breeze(reading: F64) -> Text {
  daily([
    ("A", 5, "0.005,30", "0,28,{reading}"),
    ("A", 6, "0.009,30.004", "28,0,{reading}"),
    ("A", 50, "0.009,30.004", "-25.39,0,{reading}"),
    ("A", 51, "0.005,30", "0,-25.39,{reading}"),
  ])
}

test "a wind that differs across a cell isn't taken for a sensor's error" with scenarios {
  (reading, truth) = each((28.0, 0.0), (29.4, 5.0))
  with_routes(
    route_north(),
    () => expect honest_verdict(around_a_ridge(reading), truth) == "unsure",
  )
}

test "a wind that rises during the hour isn't taken for a sensor's error" with scenarios {
  (reading, truth) = each((28.0, 0.0), (26.6, -5.0))
  with_routes(
    route_north(),
    () => expect honest_verdict(back_in_a_breeze(reading), truth) == "unsure",
  )
}

test "a sensor that's too far off for any such wind is still flagged" with scenarios {
  (reading, truth, verdict) = each((21.0, -25.0, "reads_low"), (35.0, 25.0, "reads_high"))
  log = each(around_a_ridge(reading), back_in_a_breeze(reading))
  with_routes(route_north(), () => expect honest_verdict(log, truth) == verdict)
}

test "legs' margins take in the worst that drift could do" with scenarios {
  // A rounds the ridge and reads 25% low. An hour later, B goes out and comes back in the breeze.
  legs: List<(Str, Int, Str, Text)> = [
    ("A", 5, "0.005,29.9955", "0,29.5,21"),
    ("A", 6, "0.013,30", "28,0,21"),
    ("A", 7, "0.005,30.0045", "0,-29.5,21"),
    ("B", 65, "0.005,30", "0,28,28"),
    ("B", 66, "0.009,30.004", "28,0,28"),
    ("B", 110, "0.009,30.004", "-25.39,0,28"),
    ("B", 111, "0.005,30", "0,-25.39,28"),
  ]
  with_routes(route_north(0.036), () => {
    expect printed(daily(legs, days: 4, samples: 3), "--csv sensors") == """
      aircraft,error_pct,margin_pct,flights,readings_missed,readings_due,verdict
      A,-27.8,8.5,4,0,36,reads_low
      B,4.0,9.2,4,0,48,unsure

      """
  })
}

// A circle in a wind from the west, of which five samples are north of the first section's end.
fn across_an_edge(names: Str, start: Duration, wind: F64) -> Text {
  rows = Circle { place: "0.0179,30", wind: vec2(wind, 0.0) }.rows(names, start)
  var log = ""
  for step, row in rows.lines() {
    log += row.replace(",0.0179,", if 1 <= step <= 5 { ",0.0181," } else { ",0.0179," }) + "\n"
  }

  log
}

test "circles that a section's edge cuts keep one wind in each cell, while their margins hold"
    with scenarios {
  var log = phase_header
  for day in 0..10 {
    log += across_an_edge("A,{day}", 24h * day + 2m, 0.0)
    log += across_an_edge("B,{day}", 24h * day + 56m, 4.5)
  }

  with_routes(route_north(0.036), () => {
    expect printed(log, "--csv sensors") == """
      aircraft,error_pct,margin_pct,flights,readings_missed,readings_due,verdict
      A,-0.9,4.5,10,0,120,unsure
      B,0.4,5.0,10,0,120,unsure

      """
  })
}

// In 8 m/s from the west, F turns at 28 m/s and goes on north. S follows it north at 14.
fn in_a_crosswind(reading: F64) -> Text {
  daily([
    ("F", 5, "0.009,30", "0,-26.83,28"),
    ("F", 6, "0.009,30", "36,0,28"),
    ("F", 7, "0.009,30", "0,26.83,28"),
    ("F", 8, "0.027,30", "0,26.83,28"),
    ("S", 9, "0.027,30", "0,11.49,{reading}"),
  ])
}

test "the speed that a slower aircraft loses to a crosswind isn't blamed on its sensor"
    with scenarios {
  (reading, truth) = each((14.0, 0.0), (13.02, -7.0))
  with_routes(
    route_north(0.036),
    () => expect honest_verdict(in_a_crosswind(reading), truth) == "unsure",
  )
}

test "a slower follower's stints have margins that take in the crosswind" with scenarios {
  circle = Circle { place: "0.009,30", wind: vec2(8.0, 0.0) }
  var log = phase_header
  for day in 0..3 {
    log += circle.rows("F,{day}", 24h * day + 5m)
    log += held("F,{day}", 24h * day + 8m, "0.027,30,1850,0,26.83,28")
    log += held("S,{day}", 24h * day + 9m, "0.027,30,1850,0,11.49,14")
  }

  with_routes(route_north(0.036), () => {
    expect printed(log, "--stint 2 --csv stints") == """
      aircraft,from,to,serviced,error_pct,margin_pct,flights,readings_missed,readings_due,verdict
      F,2027-01-05T06:05:00Z,2027-01-05T06:08:02Z,,-0.1,3.3,1,0,15,unsure
      F,2027-01-06T06:05:00Z,2027-01-07T06:08:02Z,,-0.1,2.4,2,0,30,ok
      S,2027-01-05T06:09:00Z,2027-01-05T06:09:02Z,,3.2,18.4,1,0,3,unsure
      S,2027-01-06T06:09:00Z,2027-01-07T06:09:02Z,,3.7,19.3,2,0,6,unsure

      """
  })
}
