// Which low readings count against a sensor.
import vectors { vec2 }
import server/scenarios
import ../earth
import ./sample_logs { climb_header, daily, phase_header, route_north, rows_north, six_oclock }
import ./tool { csv_rows, printed, with_routes }

test "a multirotor that a tailwind slows through the air doesn't drop out" with scenarios {
  square = daily([
    ("M", 5, "0.009,30", "0,12,4.5"),
    ("M", 6, "0.009,30", "12,0,14.15"),
    ("M", 7, "0.009,30", "0,-12,19.5"),
    ("M", 8, "0.009,30", "-12,0,14.15"),
  ])
  with_routes(
    route_north(0.036),
    () => expect csv_rows(square, :sensors)[0].ends_with(",28,0,560,unsure"),
  )
}

test "a multirotor's circles give the whole wind, though their downwind part is too slow"
    with scenarios {
  var log = phase_header
  for flight in 0..3 {
    for step in 0..24 {
      ground = earth.toward(15.0 * F64(step)).scale(12.0)
      speeds = [ground.x, ground.y, (ground - vec2(0.0, 8.0)).length()].map(own => own.to_fixed(2))
      at = six_oclock + 1h * flight + 2s * step
      log += "M,{flight},{at},0.009,30,1850,{speeds.join(",")},cruise\n"
    }
  }

  with_routes(route_north(0.036), () => {
    expect printed(log) == """
      Section   Height (m)  Hour (UTC)        Wind (m/s)          Seen  Flights  Samples
      R 0-2 km  1800-1900   2027-01-05 06:00  8.0 ±2.0 from 180°  turn        1       21
      R 0-2 km  1800-1900   2027-01-05 07:00  8.0 ±2.0 from 180°  turn        1       21
      R 0-2 km  1800-1900   2027-01-05 08:00  8.0 ±2.0 from 180°  turn        1       21

      Aircraft  Sensor error (%)  Flights  Dropouts  Verdict
      M                 0.0 ±5.1        3      0/72  unsure

      72 samples: 63 in 3 cells, 9 too slow

      """
  })
}

test "a low reading is too slow if it's above zero and within 10 m/s of the ground speed"
    with scenarios {
  fleet = [
    ("A", "0,12,0,2"),
    ("B", "0,12,0,1.9"),
    ("C", "0,8,0,0"),
    ("D", "0,8,0,"),
    ("E", "0,28,0,4.9"),
    ("F", "0,14,3,5"),
    ("G", "0,14.5,3,5"),
  ]
  rows =
    fleet.map(((aircraft, speeds)) => rows_north(aircraft, List<Text>.filled(12, speeds))).join("")
  with_routes(route_north(), () => {
    expect printed(climb_header + rows_north("M", List.filled(12, "0,12,0,4.5"))).ends_with("""
      M                  unknown        0      0/12  unsure

      12 samples: 0 in 0 cells, 12 too slow

      """)
    expect printed(climb_header + rows) == """
      Section  Height (m)  Hour (UTC)  Wind (m/s)  Seen  Flights  Samples

      Aircraft  Sensor error (%)  Flights  Dropouts  Verdict
      A                  unknown        0      0/12  unsure
      B                  unknown        0     12/12  SERVICE: drops out
      C                  unknown        0     12/12  SERVICE: drops out
      D                  unknown        0     12/12  SERVICE: drops out
      E                  unknown        0     12/12  SERVICE: drops out
      F                  unknown        0      0/12  unsure
      G                  unknown        0     12/12  SERVICE: drops out

      84 samples: 0 in 0 cells, 24 too slow, 60 without airspeed

      """
  })
}

test "a sample that's only slow through the air is still due" with scenarios {
  stretches = [
    (3, "0,4,0,4"),
    (45, "0,12,0,4.5"),
    (10, "0,12,0,"),
    (45, "0,12,0,4.5"),
    (3, "0,4,0,4"),
  ]
  rows = rows_north("M", stretches.flat_map(((count, speeds)) => List<Text>.filled(count, speeds)))
  with_routes(route_north(), () => {
    expect csv_rows(climb_header + rows, :stints)
      == ["M,2027-01-05T06:00:03Z,2027-01-05T06:01:42Z,,,,0,10,100,unsure"]
    expect printed(climb_header + rows)
      .ends_with("106 samples: 0 in 0 cells, 96 too slow, 10 without airspeed\n")
  })
}
