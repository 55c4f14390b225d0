// The wind that's printed for a cell, and what mustn't move it.
import server/scenarios { run_command, write_file }
import ../fixtures
import ./sample_logs { cruise, held, phase_header, route_north }
import ./tool { csv_rows, printed, with_routes, with_tool }

test "a crossing, a line both ways, one way and a glitch each get their kind of wind"
    with scenarios {
  log = phase_header
    + held("A,1", 0s, "0.009,30,1850,32,0,25")
    + held("B,1", 5m, "0.009,30,1850,0,24,25")
    + held("A,2", 1h, "0.009,30,1850,0,30,25")
    + held("B,2", 1h + 5m, "0.009,30,1850,0,-20,25")
    + held("A,3", 2h, "0.009,30,1850,0,30,25", samples: 4)
    + held("A,3", 2h + 4s, "0.009,30,1950,45,0,25", samples: 1)
  with_routes(route_north(0.036), () => {
    expect printed(log) == """
      Section   Height (m)  Hour (UTC)        Wind (m/s)                     Seen       Flights  Samples
      R 0-2 km  1800-1900   2027-01-05 06:00  7.0 ±4.9 from 270°             crossing         2        6
      R 0-2 km  1800-1900   2027-01-05 07:00  5.0 ±1.9 tailwind flying 000°  both ways        2        6
      R 0-2 km  1800-1900   2027-01-05 08:00  5.0 ±3.5 tailwind flying 000°  one way          1        4
      R 0-2 km  1900-2000   2027-01-05 08:00  unresolved                     one way          1        1

      Aircraft  Sensor error (%)  Flights  Dropouts  Verdict
      A                0.0 ±10.6        3      0/11  unsure
      B                0.0 ±10.6        2       0/6  unsure

      17 samples: 17 in 4 cells

      """
  })
}

test "a cell with one stray sample is printed with no direction" with scenarios {
  log = phase_header
    + cruise("A", 1, List.filled(10, (350, 28.0)))
    + cruise("A", 2, [(30, 28.2), (40, 28.0), (30, 27.8)])
  with_tool(() => {
    expect csv_rows(log, :winds)[0]
      == "East 0-2 km,1800,1900,2027-01-05T08:00:00Z,one_way,1,13,,,,,350,0.0,3.6"
  })
}

test "neither even scatter nor a wild reading moves a tailwind" with scenarios {
  readings: List<F64> = each([28.4, 27.6, 28.4, 27.6], [28.0, 28.0, 45.0, 28.0, 28.0, 28.0])
  var log = phase_header
  for step, reading in readings {
    log += "A,1,{fixtures.eight_oclock + 2s * step},-2,30.009,1850,0,30,{reading},cruise\n"
  }

  with_tool(() => {
    expect csv_rows(log, :winds)[0].ends_with(",one_way,1,{readings.size},,,,,0,2.0,3.6")
  })
}

test "two stray samples don't take a cell from six flights" with scenarios {
  var log = phase_header + cruise("A", 0, [(0, 16.0), (0, 16.0)])
  for name in 1..=6 { log += cruise("A", name, [(90, 25.0)]) }
  with_tool(() => {
    expect csv_rows(log, :winds)[0].contains(",one_way,6,8,,,,,90,3.0,")
  })
}

test "one flight out and back has the same margin to the northeast as to the east" with scenarios {
  line = each(90, 45)
  tracks = List.filled_by(40, i => (line + i / 20 * 180 + i % 2 * 2 - 1, 28.0))
  with_tool(() => {
    expect csv_rows(phase_header + cruise("A", 0, tracks), :winds)[0]
      .ends_with(",both_ways,1,40,,,,,{line},0.0,1.1")
  })
}

test "the order of the files doesn't choose which way a cell was flown" with scenarios {
  with_tool(() => {
    write_file("east", phase_header + cruise("A", 1, [(90, 25.0), (90, 25.0)]))
    write_file("north", phase_header + cruise("B", 2, [(0, 30.0), (0, 30.0)]))
    expect run_command("--routes routes.csv east north")
      == run_command("--routes routes.csv north east")
  })
}

// A flight east with these speeds, a second apart. Only its last `late` samples are after 09:00.
fn across_the_hour(speeds: [Str], late: Int) -> Text {
  var log = phase_header
  for i, own in speeds {
    at = fixtures.eight_oclock + 1h + 1s * (i + late - speeds.size)
    log += "A,1,{at},-2,30.009,1850,{own},cruise\n"
  }

  log
}

test "a glitch that has a cell to itself isn't printed as a wind" with scenarios {
  log = across_the_hour(["30,0,28", "30,0,28", "30,0,28", "30,0,28", "0,45,28"], late: 1)
  with_tool(() => {
    expect csv_rows(log, :winds)[1].ends_with("09:00:00Z,one_way,1,1,,,,,,,")
  })
}

test "a wild reading isn't kept for being nearer the ground speed" with scenarios {
  log = across_the_hour(["18,0,28", "18,0,28", "18,0,28", "18,0,28", "18,0,14"], late: 2)
  with_tool(() => {
    expect csv_rows(log, :winds)[1].ends_with(",one_way,1,2,,,,,90,-10.0,3.7")
  })
}

test "a pair of readings that straddle the truth doesn't weaken the wind" with scenarios {
  with_tool(() => {
    expect csv_rows(across_the_hour(["34,0,26.8", "34,0,29.2"], late: 2), :winds)[0]
      .contains(",90,6.0,")
  })
}

test "a crossing doesn't lose its wind for being busy" with scenarios {
  var log = phase_header
  for name in 0..32 {
    speed = if name % 4 < 2 { 27.2 } else { 28.8 }
    ground = if name % 2 == 0 { "{speed},0" } else { "0,{speed}" }
    for second in 0..3 {
      at = fixtures.eight_oclock + 1m * name + 1s * second
      log += "A,{name},{at},-2,30.009,1850,{ground},28,cruise\n"
    }
  }

  with_tool(() => {
    expect csv_rows(log, :winds)[0].contains(",crossing,32,96,0.0,0.0,0.0,")
  })
}
