// These tests run the real main on a simulated machine. There are more in command/.
import random
import vectors { vec2 }
import server/scenarios { CommandResult, run_command, write_file }
import ./earth
import ./fixtures
import ./command/sample_logs { Circle, header, hourly, phase_header, six_oclock, small_log }
import ./command/tool {
  csv_cells, csv_rows, outcome_of, printed, two_routes, with_routes, with_tool,
}

const good_row = "A,1,2027-01-05T08:00:00Z,-2,30,1850,25,0,28"

fn complaint(log: Str) -> Text {
  outcome = outcome_of(log)
  expect outcome.exit_code == 1 and outcome.stdout == ""
  outcome.stderr.trim_prefix("winds: -: ").trim_end()
}

fn complaint_with(good: Str, bad: Str) -> Text {
  complaint("{header}\n{good_row.replace(good, bad)}\n")
}

test "a mistake in a log is reported with its place" with scenarios {
  with_tool(() => {
    expect complaint_with("-2", "95") == "line 2: lat: must be from -90 to 90"
    expect complaint_with("28", "-9999") == "line 2: airspeed_mps: must be from -340 to 340"
    expect complaint_with("25", "NaN") == "line 2: east_mps: must be from -340 to 340"
    expect complaint_with("A", "") == "line 2: aircraft: can't be blank"
    expect complaint_with("Z", "")
      == "line 2: time: must be a date and time, such as 2026-01-02T03:04:05Z"
    expect complaint_with(",28", "")
      == "line 2: a row has a different number of cells than the header"
    expect complaint_with("A", "\"A") == "line 2: a quote is never closed"
    expect complaint("aircraft,flight\nA,1\n") == "line 2: time: there's no column with this name"
  })
}

test "routes that are missing or go nowhere are refused" with scenarios {
  with_tool(() => {
    expect run_command("--routes lost.csv -")
      == CommandResult { exit_code: 2, stderr: "winds: \"lost.csv\": no such file or folder\n" }
    write_file("dot.csv", "route,lat,lon\nDot,-2,30\n")
    expect run_command("--routes dot.csv -") == CommandResult {
      exit_code: 1,
      stderr: "winds: dot.csv: the route Dot needs two different waypoints\n",
    }
  })
}

test "the report has each kind of cell, and accounts for every sample" with scenarios {
  expected = """
    Section      Height (m)  Hour (UTC)        Wind (m/s)                     Seen       Flights  Samples
    East 0-2 km  1800-1900   2027-01-05 08:00  7.0 ±5.6 from 270°             crossing         2        6
    East 0-2 km  1800-1900   2027-01-05 09:00  7.0 ±3.5 headwind flying 270°  one way          1        3
    East 2-4 km  1800-1900   2027-01-05 08:00  7.0 ±1.9 tailwind flying 090°  both ways        2        6

    Aircraft  Sensor error (%)  Flights  Dropouts  Verdict
    A                0.0 ±10.6        2       0/6  unsure
    B                0.0 ±10.6        3       0/9  unsure
    C                  unknown        0       3/6  unsure

    Shared section  Listed under
    Near 0-2 km     East 0-2 km

    35 samples: 15 in 3 cells, 14 in launch or landing, 3 without airspeed, 3 off the routes

    """
  with_tool(() => {
    expect outcome_of(small_log()) == CommandResult { stdout: expected }
  })
}

test "the options decide what's a cell, and what's launch and landing" with scenarios {
  log = small_log()
  with_tool(() => {
    write_file("again", log)
    expect printed("").lines().last() == "0 samples: 0 in 0 cells"
    expect printed(log, "again").contains("\n70 samples: 15 in 3 cells")
    expect printed(log, "again").ends_with(", 35 repeated\n")
    expect printed(log, "--band 25").contains("\n35 samples: 15 in 4 cells")
    expect printed(log, "--section 4000").contains("\n35 samples: 15 in 2 cells")
    expect printed(log, "--launch 121s").contains("\n35 samples: 10 in 3 cells")
    expect printed(log, "--landing 181s").lines().last()
      == "35 samples: 0 in 0 cells, 35 in launch or landing"
    for bad in ["--band 0", "--section 0", "--tolerance 0", "--launch=-1s"] {
      expect outcome_of(log, bad).exit_code == 2
    }
  })
}

test "as CSV, only a cell that was seen from two directions has a vector" with scenarios {
  with_tool(() => {
    winds = printed(small_log(), "--csv winds")
    expect winds == """
      section,low_m,high_m,hour,seen,flights,samples,east_mps,north_mps,speed_mps,from_deg,track_deg,tailwind_mps,margin_mps
      East 0-2 km,1800,1900,2027-01-05T08:00:00Z,crossing,2,6,7.0,0.0,7.0,270,,,5.6
      East 0-2 km,1800,1900,2027-01-05T09:00:00Z,one_way,1,3,,,,,270,-7.0,3.5
      East 2-4 km,1800,1900,2027-01-05T08:00:00Z,both_ways,2,6,,,,,90,7.0,1.9

      """
    expect printed(small_log(), "--csv sensors") == """
      aircraft,error_pct,margin_pct,flights,readings_missed,readings_due,verdict
      A,0.0,10.6,2,0,6,unsure
      B,0.0,10.6,3,0,9,unsure
      C,,,0,3,6,unsure

      """
  })
}

test "thin air isn't taken for a tailwind, if the airspeed is said to be indicated" with scenarios {
  with_tool(() => {
    log = "{header},temp_c\n"
      + sample_logs.short_flight("A", "1", "08", "-2,30.009,2000", "30.47,0,25,20")
    expect printed(log).contains("  5.5 ±")
    expect printed(log, "--indicated").contains("  2.0 ±")
  })
}

// A row each second, with the phase given, for each track and airspeed.
fn cruise(aircraft: Str, name: Int, tracks: [(Int, F64)]) -> Text {
  var rows = ""
  for second, (track, airspeed) in tracks {
    ground = earth.toward(F64(track)).scale(28.0)
    at = "2027-01-05T08:{name.zero_pad(2)}:{second.zero_pad(2)}Z"
    rows += "{aircraft},{name},{at},-2,30.009,1850,{ground.x},{ground.y},{airspeed},cruise\n"
  }

  rows
}

test "a cell with one stray sample is printed with no direction" with scenarios {
  log = phase_header
    + cruise("A", 1, List.filled(10, (350, 28.0)))
    + cruise("A", 2, [(30, 28.2), (40, 28.0), (30, 27.8)])
  with_tool(() => {
    expect csv_rows(log, :winds)[0]
      == "East 0-2 km,1800,1900,2027-01-05T08:00:00Z,one_way,1,13,,,,,350,0.0,3.6"
  })
}

test "a flight's first 60 s and last 90 s are left out, unless the log gives a phase"
    with scenarios {
  with_tool(() => {
    for (phase, ending) in [
      ("", "151 in 1 cell, 150 in launch or landing"),
      ("cruise", "301 in 1 cell"),
      ("launch", "0 in 0 cells, 301 in launch or landing"),
      ("landing", "0 in 0 cells, 301 in launch or landing"),
    ] {
      rows = List.filled_by(301, second => {
        "A,1,{fixtures.eight_oclock + 1s * second},-2,30.009,1850,25,0,28,{phase}\n"
      })

      expect printed("{phase_header}{rows.join("")}").lines().last() == "301 samples: {ending}"
    }
  })
}

test "sensors are judged against 3%, and don't bend the wind" with scenarios {
  var log = phase_header
  for aircraft, scale in [1.022, 1.023, 1.038, 1.039, 0.9] {
    circle = Circle { readings: [28.0 * scale], wind: vec2(3.0, 4.0), logged_every: 5s }
    log += hourly(circle.times(20), "A{aircraft}")
  }

  with_tool(() => {
    expect printed(log, "--csv sensors") == """
      aircraft,error_pct,margin_pct,flights,readings_missed,readings_due,verdict
      A0,2.2,0.8,20,0,240,ok
      A1,2.3,0.8,20,0,240,unsure
      A2,3.8,0.8,20,0,240,unsure
      A3,3.9,0.8,20,0,240,reads_high
      A4,-9.9,0.7,20,0,240,reads_low

      """
    winds = csv_rows(log, :winds)
    expect winds.size == 20
    expect winds.all(row => row.ends_with(",turn,5,60,3.0,4.0,5.0,217,,,0.9"))
  })
}

// It's logged every 2 s, and none of its samples is on the edge of a sector.
fn fine_circle() -> Circle { Circle { samples: 24, logged_every: 2s, first_heading: 5.0 } }

test "on a long log, a sound sensor passes and a faulty one is flagged" with scenarios {
  (readings, row): (List<F64>, Str) = each(
    ([27.7, 26.9], "A,-2.5,0.4,100,0,2400,ok"),
    ([29.52, 28.72], "A,4.0,0.4,100,0,2400,reads_high"),
  )
  log = phase_header + hourly(Circle { ..fine_circle(), readings }.times(100))
  with_tool(() => expect csv_rows(log, :sensors) == [row])
}

test "a circle's readings that are high and low by turns show no error" with scenarios {
  (samples, margin) = each((24, "3.1"), (36, "3.0"), (48, "3.0"))
  log = phase_header + hourly([Circle { ..fine_circle(), samples, readings: [28.4, 27.6] }])
  with_tool(() => {
    expect csv_rows(log, :sensors, "--tolerance 4")[0] == "A,0.0,{margin},1,0,{samples},ok"
  })
}

test "a circle's exact readings give back the sensor and the whole wind" with scenarios {
  log = phase_header + hourly([Circle { ..fine_circle(), wind: vec2(6.0, 0.0) }])
  with_tool(() => {
    expect csv_rows(log, :sensors, "--tolerance 4")[0] == "A,0.0,3.1,1,0,24,ok"
    expect csv_rows(log, :winds)[0].ends_with(",turn,1,24,6.0,0.0,6.0,270,,,2.0")
  })
}

test "neither even scatter nor a wild reading moves a tailwind" with scenarios {
  readings: List<F64> = each([28.4, 27.6, 28.4, 27.6], [28.0, 28.0, 45.0, 28.0, 28.0, 28.0])
  var log = phase_header
  for step, reading in readings {
    log += "A,1,{fixtures.eight_oclock + 2s * step},-2,30.009,1850,0,30,{reading},cruise\n"
  }

  with_tool(() => {
    expect csv_rows(log, :winds)[0].ends_with(",one_way,1,{readings.size},,,,,0,2.0,3.6")
  })
}

test "two stray samples don't take a cell from six flights" with scenarios {
  var log = phase_header + cruise("A", 0, [(0, 16.0), (0, 16.0)])
  for name in 1..=6 { log += cruise("A", name, [(90, 25.0)]) }
  with_tool(() => {
    expect csv_rows(log, :winds)[0].contains(",one_way,6,8,,,,,90,3.0,")
  })
}

test "one flight out and back has the same margin to the northeast as to the east" with scenarios {
  line = each(90, 45)
  tracks = List.filled_by(40, i => (line + i / 20 * 180 + i % 2 * 2 - 1, 28.0))
  with_tool(() => {
    expect csv_rows(phase_header + cruise("A", 0, tracks), :winds)[0]
      .ends_with(",both_ways,1,40,,,,,{line},0.0,1.1")
  })
}

test "the order of the files doesn't choose which way a cell was flown" with scenarios {
  with_tool(() => {
    write_file("east", phase_header + cruise("A", 1, [(90, 25.0), (90, 25.0)]))
    write_file("north", phase_header + cruise("B", 2, [(0, 30.0), (0, 30.0)]))
    expect run_command("--routes routes.csv east north")
      == run_command("--routes routes.csv north east")
  })
}

// A flight east with these speeds, a second apart. Only its last `late` samples are after 09:00.
fn across_the_hour(speeds: [Str], late: Int) -> Text {
  var log = phase_header
  for i, own in speeds {
    at = fixtures.eight_oclock + 1h + 1s * (i + late - speeds.size)
    log += "A,1,{at},-2,30.009,1850,{own},cruise\n"
  }

  log
}

test "a glitch that has a cell to itself isn't printed as a wind" with scenarios {
  log = across_the_hour(["30,0,28", "30,0,28", "30,0,28", "30,0,28", "0,45,28"], late: 1)
  with_tool(() => {
    expect csv_rows(log, :winds)[1].ends_with("09:00:00Z,one_way,1,1,,,,,,,")
  })
}

test "a wild reading isn't kept for being nearer the ground speed" with scenarios {
  log = across_the_hour(["18,0,28", "18,0,28", "18,0,28", "18,0,28", "18,0,14"], late: 2)
  with_tool(() => {
    expect csv_rows(log, :winds)[1].ends_with(",one_way,1,2,,,,,90,-10.0,3.7")
  })
}

test "a pair of readings that straddle the truth doesn't weaken the wind" with scenarios {
  with_tool(() => {
    expect csv_rows(across_the_hour(["34,0,26.8", "34,0,29.2"], late: 2), :winds)[0]
      .contains(",90,6.0,")
  })
}

test "a crossing doesn't lose its wind for being busy" with scenarios {
  var log = phase_header
  for name in 0..32 {
    speed = if name % 4 < 2 { 27.2 } else { 28.8 }
    ground = if name % 2 == 0 { "{speed},0" } else { "0,{speed}" }
    for second in 0..3 {
      at = fixtures.eight_oclock + 1m * name + 1s * second
      log += "A,{name},{at},-2,30.009,1850,{ground},28,cruise\n"
    }
  }

  with_tool(() => {
    expect csv_rows(log, :winds)[0].contains(",crossing,32,96,0.0,0.0,0.0,")
  })
}

test "a sound sensor isn't flagged for disagreeing with the only other one" with scenarios {
  var log = phase_header
  for name in 0..3 {
    log += cruise("Sound", name, List.filled(5, (90, 28.0)))
    log += cruise("Worn", 10 + name, List.filled(5, (90, 0.7 * 28.0)))
  }

  with_tool(() => {
    expect csv_rows(log, :sensors)[0].ends_with(",unsure")
    expect csv_rows(log, :winds)[0].ends_with(",one_way,6,30,,,,,,,")
  })
}

// A flight north with no phase. Each stretch is a number of rows, and their ground speed and
// reading.
fn stop_and_go(logged_every: Duration, stretches: [(Int, Int, Int)]) -> Text {
  var log = "{header}\n", at = fixtures.eight_oclock
  for (rows, ground, reading) in stretches {
    for _ in 0..rows {
      log += "A,1,{at},-2,30.009,1950,0,{ground},{reading}\n"
      at += logged_every
    }
  }

  log
}

// The report is that of one flight north at 30 m/s, with `used` samples in its cell.
fn expect_one_pass(log: Str, used: Int, summary: Str) {
  lines = printed(log).lines().map(line => { line.words().list().join(" ") })

  expect lines.last() == summary
  expect lines[1]
    == "East 0-2 km 1900-2000 2027-01-05 08:00 2.0 ±3.6 tailwind flying 000° one way 1 {used}"
  expect lines[4] == "A 0.0 ±10.6 1 0/{used} unsure"
}

test "a wait on the launcher doesn't let the launch into a cell" with scenarios {
  log = stop_and_go(10s, [(12, 0, 0), (31, 30, 28), (12, 0, 0)])
  with_tool(() => expect_one_pass(log, 16, "55 samples: 16 in 1 cell, 39 in launch or landing"))
}

test "two fast samples are no launch, and a slow one is no landing" with scenarios {
  before = [(1, 0, 0), (2, 9, 0), (9, 0, 0)]
  after = [(9, 0, 0), (2, 9, 0), (1, 0, 0)]
  log = stop_and_go(10s, before + [(13, 30, 28), (1, 4, 28), (17, 30, 28)] + after)
  with_tool(() => {
    expect_one_pass(log, 15, "55 samples: 15 in 1 cell, 39 in launch or landing, 1 too slow")
  })
}

test "a stop of over 10 minutes is a landing, even if logging goes on" with scenarios {
  (standing, used, summary) = each(
    (20, 8, "38 samples: 8 in 1 cell, 30 in launch or landing"),
    (19, 13, "37 samples: 13 in 1 cell, 5 in launch or landing, 19 too slow"),
  )

  log = stop_and_go(30s, [(9, 30, 28), (standing, 0, 0), (9, 30, 28)])
  with_tool(() => expect_one_pass(log, used, summary))
}

test "a flight that never moves is all launch or landing" with scenarios {
  log = stop_and_go(30s, [(11, 0, 0)])
  with_tool(() => {
    expect printed(log).lines().last() == "11 samples: 0 in 0 cells, 11 in launch or landing"
    expect csv_rows(log, :sensors) == ["A,,,0,0,0,unsure"]
  })
}

test "a Phase column keeps launches out of cells" with scenarios {
  var log = "{header},Phase\n"
  for i in 0..11 {
    phase = if 5 <= i < 8 { "cruise" } else { "launch" }
    log += "A,1,{fixtures.eight_oclock + 30s * i},-2,30.009,1950,0,30,28,{phase}\n"
  }

  with_tool(() => expect_one_pass(log, 3, "11 samples: 3 in 1 cell, 8 in launch or landing"))
}

test "a log with no rows is refused if its header lacks a column" with scenarios {
  with_tool(() => {
    expect complaint("{header.replace("airspeed_mps", "speed")}\n")
      == "line 1: airspeed_mps: there's no column with this name"
    expect printed("{header.upper_ascii()}\n").lines().last() == "0 samples: 0 in 0 cells"
  })
}

// Every column changes the report, with --indicated. The first nine are required.
const full_header = header + ",phase,up_mps,temp_c"
const full_row = good_row + ",cruise,7,30"

fn in_any_capitals(edit rng: random.Rng, text: Str) -> Text {
  text.char_list().map(c => if rng.below(2) == 0 { "{c}".upper_ascii() } else { "{c}" }).join("")
}

test "no capitals in either file's header change the report" (seed: u64) with scenarios {
  var rng = random.new(seed)
  routes = two_routes.replace("route,lat,lon", in_any_capitals(edit rng, "route,lat,lon"))
  log = "{in_any_capitals(edit rng, full_header)}\n{full_row}\n"
  with_tool(() => {
    write_file("other.csv", routes)
    expected = outcome_of("{full_header}\n{full_row}\n", "--indicated")
    expect expected.exit_code == 0
    expect run_command("--routes other.csv --indicated -", input: log) == expected
  })
}

test "a header is refused for just the columns that are required, with or without rows"
    with scenarios {
  (column, rows) = (each(0..12), each("", "{full_row}\n"))
  var names = full_header.split(',').map(name => "{name}")
  lost = replace(edit names[column], "other")
  with_tool(() => {
    write_file("log", "{names.join(",")}\n{rows}")
    outcome = run_command("--routes routes.csv log")
    if column < 9 {
      expect outcome.exit_code == 1 and outcome.stdout == ""
      expect outcome.stderr.starts_with("winds: log: ") and outcome.stderr.contains(": {lost}: ")
    } else {
      expect outcome.exit_code == 0
    }
  })
}

test "two names for any known column are refused, as a repeated name is" with scenarios {
  name = full_header.split(',').map(own => "{own}")[each(0..12)]
  with_tool(() => {
    repeated = complaint("{full_header},{name}\n")
    expect complaint("{full_header},{name.upper_ascii()}\n") == repeated
    expect complaint("{full_header}, {name}\n{full_row},\n") == repeated
    write_file("other.csv", "route,lat,lon,Lat\nEast,-2,30,-2\nEast,-2,31,-2\n")
    expect run_command("--routes other.csv -")
      == CommandResult { exit_code: 1, stderr: "winds: other.csv: {repeated}\n" }
  })
}

test "other columns may differ only in capitals, and cells keep theirs" with scenarios {
  with_tool(() => {
    log = "\n{header},\"a\nb\",\"A\nB\",PHASE\n{good_row},1,2,cruise\n"
    expect printed(log, "--csv sensors").contains("\nA,0.0,")
    expect complaint(log.replace("-2", "95")) == "line 5: lat: must be from -90 to 90"
    expect complaint("{header},note,note\n") == complaint("{header},lat\n")
  })
}

// A half circle each hour at 28 m/s, which climbs from 1,910 to 1,990 m. A north wind grows from
// nothing at the bottom to 3.2 m/s at the top.
fn climbing_turns(reading: F64) -> Text {
  var log = phase_header
  for flight in 0..100 {
    for step in 0..=12 {
      (air, climbed) = (earth.toward(15.0 * F64(step)).scale(28.0), F64(step) / 12.0)
      at = fixtures.eight_oclock + 1h * flight + 4s * step
      speeds = "{air.x},{air.y - 3.2 * climbed},{reading}"
      log += "A,{flight},{at},-2,30.009,{1910.0 + 80.0 * climbed},{speeds},cruise\n"
    }
  }

  log
}

// The last sensor's margin holds `truth`, and it isn't flagged if that's zero, or else passed.
// Returns its verdict.
fn honest_verdict(log: Str, truth: F64) -> Text {
  some([_, error, margin, _, _, _, verdict]) =
    csv_cells(log, :sensors).last() else panic("there's a sensor")
  expect (error.to_float(), margin.to_float()) is (some(found), some(within))
    and found.is_near(truth, within)
  expect if truth == 0.0 { verdict is "ok" | "unsure" } else { verdict != "ok" }
  verdict
}

test "a climbing turn through wind shear doesn't ground a perfect sensor" with scenarios {
  with_tool(() => expect honest_verdict(climbing_turns(28.0), 0.0) is "ok" | "unsure")
}

test "a sensor that's too far off for any such shear is still flagged" with scenarios {
  with_tool(() => {
    expect honest_verdict(climbing_turns(21.0), -25.0) == "reads_low"
    expect honest_verdict(climbing_turns(35.0), 25.0) == "reads_high"
  })
}

test "standard input can't be both the routes and a log" with scenarios {
  with_tool(() => {
    outcome = run_command("--routes - -", input: two_routes)
    expect outcome.exit_code == 2 and outcome.stdout == ""
    expect outcome.stderr.contains("standard input can be read only once")
  })
}

test "a run is refused just if it names standard input more than once" with scenarios {
  (routes_file, services) = (each("routes.csv", "-"), each("", "--services none", "--services -"))
  log_files = each("none", "-", "none -", "- none", "- -", "- none -")
  args = "--routes {routes_file} {services} {log_files}"
  with_tool(() => {
    write_file("none", "")
    outcome = run_command(args, input: if routes_file == "-" { two_routes } else { "" })
    if args.words().list().count(word => word == "-") > 1 {
      expect outcome.exit_code == 2 and outcome.stdout == ""
      expect outcome.stderr.contains("standard input can be read only once")
    } else {
      expect outcome.exit_code == 0
    }
  })
}

// A route due north from the equator, which is `degrees` long.
fn northward(name: Str, lon: F64, degrees: F64 = 0.018) -> Text {
  "{name},0,{lon}\n{name},{degrees},{lon}\n"
}

fn route_north(degrees: F64 = 0.018) -> Text { "route,lat,lon\n{northward("R", 30.0, degrees)}" }

// A flight north from 06:00, with a row each second. Each row has these speeds east, north, up and
// through the air.
fn rows_north(aircraft: Str, speeds: [Text], lon: F64 = 30.0) -> Text {
  List
    .filled_by(
      speeds.size,
      i => "{aircraft},1,{six_oclock + 1s * i},0.009,{lon},1850,{speeds[i]},cruise\n",
    )
    .join("")
}

const climb_header =
  "aircraft,flight,time,lat,lon,alt_m,east_mps,north_mps,up_mps,airspeed_mps,phase\n"

test "a shared section is listed under the section that has its own wind" with scenarios {
  waypoints = northward("A", 30.0) + northward("B", 30.012) + northward("C", 30.014)
  rows = rows_north("X", List.filled(5, "0,33,0,28"))
    + rows_north("Y", List.filled(5, "0,20,0,28"), 30.012)
  with_routes("route,lat,lon\n{waypoints}", () => {
    expect printed(climb_header + rows) == """
      Section       Height (m)  Hour (UTC)        Wind (m/s)                     Seen     Flights  Samples
      A 0-2.002 km  1800-1900   2027-01-05 06:00  5.0 ±3.6 tailwind flying 000°  one way        1        5
      C 0-2.002 km  1800-1900   2027-01-05 06:00  8.0 ±3.6 headwind flying 000°  one way        1        5

      Aircraft  Sensor error (%)  Flights  Dropouts  Verdict
      X                0.0 ±10.6        1       0/5  unsure
      Y                0.0 ±10.6        1       0/5  unsure

      Shared section  Listed under
      B 0-2.002 km    C 0-2.002 km

      10 samples: 10 in 2 cells

      """
  })
}

test "a shared section may be listed under a later part of its own route" with scenarios {
  waypoints = northward("A", 30.0)
    + northward("B", 30.013, 0.0234)
    + northward("D", 31.0)
    + northward("E", 31.006)
    + northward("F", 31.014)
  with_routes("route,lat,lon\n{waypoints}", () => {
    expect printed(climb_header).contains("""
      Shared section  Listed under
      B 0-2 km        B 2-2.602 km
      E 0-2.002 km    D 0-2.002 km


      """)
  })
}

// The same legs on 28 days, with five samples in each. A leg is its aircraft, its minute, and then
// its lat, lon, speeds east and north, and reading.
fn daily(legs: [(Str, Int, Text)]) -> Text {
  var rows = "aircraft,flight,time,phase,alt_m,lat,lon,east_mps,north_mps,airspeed_mps\n"
  for day in 0..28 {
    for (aircraft, minute, rest) in legs {
      for second in 0..5 {
        at = fixtures.eight_oclock + 24h * day + 1m * minute + 1s * second
        rows += "{aircraft},{day},{at},cruise,1850,{rest}\n"
      }
    }
  }

  rows
}

test "a multirotor that a tailwind slows through the air doesn't drop out" with scenarios {
  square = daily([
    ("M", 5, "0.009,30,0,12,4.5"),
    ("M", 6, "0.009,30,12,0,14.15"),
    ("M", 7, "0.009,30,0,-12,19.5"),
    ("M", 8, "0.009,30,-12,0,14.15"),
  ])
  with_routes(
    route_north(0.036),
    () => expect csv_rows(square, :sensors)[0].ends_with(",28,0,560,unsure"),
  )
}

test "a low reading is too slow if it's above zero and within 10 m/s of the ground speed"
    with scenarios {
  fleet = [
    ("A", "0,12,0,2"),
    ("B", "0,12,0,1.9"),
    ("C", "0,8,0,0"),
    ("D", "0,8,0,"),
    ("E", "0,28,0,4.9"),
    ("F", "0,14,3,5"),
    ("G", "0,14.5,3,5"),
  ]
  rows =
    fleet.map(((aircraft, speeds)) => rows_north(aircraft, List<Text>.filled(12, speeds))).join("")
  with_routes(route_north(), () => {
    expect printed(climb_header + rows_north("M", List.filled(12, "0,12,0,4.5"))).ends_with("""
      M                  unknown        0      0/12  unsure

      12 samples: 0 in 0 cells, 12 too slow

      """)
    expect printed(climb_header + rows) == """
      Section  Height (m)  Hour (UTC)  Wind (m/s)  Seen  Flights  Samples

      Aircraft  Sensor error (%)  Flights  Dropouts  Verdict
      A                  unknown        0      0/12  unsure
      B                  unknown        0     12/12  SERVICE: drops out
      C                  unknown        0     12/12  SERVICE: drops out
      D                  unknown        0     12/12  SERVICE: drops out
      E                  unknown        0     12/12  SERVICE: drops out
      F                  unknown        0      0/12  unsure
      G                  unknown        0     12/12  SERVICE: drops out

      84 samples: 0 in 0 cells, 24 too slow, 60 without airspeed

      """
  })
}

test "a sample that's only slow through the air is still due" with scenarios {
  stretches = [
    (3, "0,4,0,4"),
    (45, "0,12,0,4.5"),
    (10, "0,12,0,"),
    (45, "0,12,0,4.5"),
    (3, "0,4,0,4"),
  ]
  rows = rows_north("M", stretches.flat_map(((count, speeds)) => List<Text>.filled(count, speeds)))
  with_routes(route_north(), () => {
    expect csv_rows(climb_header + rows, :stints)
      == ["M,2027-01-05T06:00:03Z,2027-01-05T06:01:42Z,,,,0,10,100,unsure"]
    expect printed(climb_header + rows)
      .ends_with("106 samples: 0 in 0 cells, 96 too slow, 10 without airspeed\n")
  })
}

// There's a tailwind of 1.5 m/s on both sides of a ridge, and calm air at its end.
fn around_a_ridge(reading: F64) -> Text {
  daily([
    ("A", 5, "0.005,29.9955,0,29.5,{reading}"),
    ("A", 6, "0.013,30,28,0,{reading}"),
    ("A", 7, "0.005,30.0045,0,-29.5,{reading}"),
  ])
}

// Out around a bend in calm air, and back 45 minutes later in 3.5 m/s from the southwest.
fn back_in_a_breeze(reading: F64) -> Text {
  daily([
    ("A", 5, "0.005,30,0,28,{reading}"),
    ("A", 6, "0.009,30.004,28,0,{reading}"),
    ("A", 50, "0.009,30.004,-25.39,0,{reading}"),
    ("A", 51, "0.005,30,0,-25.39,{reading}"),
  ])
}

test "a wind that differs across a cell isn't taken for a sensor's error" with scenarios {
  (reading, truth) = each((28.0, 0.0), (29.4, 5.0))
  with_routes(
    route_north(),
    () => expect honest_verdict(around_a_ridge(reading), truth) == "unsure",
  )
}

test "a wind that rises during the hour isn't taken for a sensor's error" with scenarios {
  (reading, truth) = each((28.0, 0.0), (26.6, -5.0))
  with_routes(
    route_north(),
    () => expect honest_verdict(back_in_a_breeze(reading), truth) == "unsure",
  )
}

test "a sensor that's too far off for any such wind is still flagged" with scenarios {
  (reading, truth, verdict) = each((21.0, -25.0, "reads_low"), (35.0, 25.0, "reads_high"))
  log = each(around_a_ridge(reading), back_in_a_breeze(reading))
  with_routes(route_north(), () => expect honest_verdict(log, truth) == verdict)
}

// In 8 m/s from the west, F turns at 28 m/s and goes on north. S follows it north at 14.
fn in_a_crosswind(reading: F64) -> Text {
  daily([
    ("F", 5, "0.009,30,0,-26.83,28"),
    ("F", 6, "0.009,30,36,0,28"),
    ("F", 7, "0.009,30,0,26.83,28"),
    ("F", 8, "0.027,30,0,26.83,28"),
    ("S", 9, "0.027,30,0,11.49,{reading}"),
  ])
}

test "the speed that a slower aircraft loses to a crosswind isn't blamed on its sensor"
    with scenarios {
  (reading, truth) = each((14.0, 0.0), (13.02, -7.0))
  with_routes(
    route_north(0.036),
    () => expect honest_verdict(in_a_crosswind(reading), truth) == "unsure",
  )
}
