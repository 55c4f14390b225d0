// How the logs and the routes are read, and which files are refused.
import random
import server/scenarios { CommandResult, run_command, write_file }
import ./sample_logs { cruise, header, held, phase_header, route_north, short_flight }
import ./tool { outcome_of, printed, two_routes, with_routes, with_tool }

const good_row = "A,1,2027-01-05T08:00:00Z,-2,30,1850,25,0,28"

fn complaint(log: Str) -> Text {
  outcome = outcome_of(log)
  expect outcome.exit_code == 1 and outcome.stdout == ""
  outcome.stderr.trim_prefix("winds: -: ").trim_end()
}

fn complaint_with(good: Str, bad: Str) -> Text {
  complaint("{header}\n{good_row.replace(good, bad)}\n")
}

test "a mistake in a log is reported with its place" with scenarios {
  with_tool(() => {
    expect complaint_with("-2", "95") == "line 2: lat: must be from -90 to 90"
    expect complaint_with("28", "-9999") == "line 2: airspeed_mps: must be from -340 to 340"
    expect complaint_with("25", "NaN") == "line 2: east_mps: must be from -340 to 340"
    expect complaint_with("A", "") == "line 2: aircraft: can't be blank"
    expect complaint_with("Z", "")
      == "line 2: time: must be a date and time, such as 2026-01-02T03:04:05Z"
    expect complaint_with(",28", "")
      == "line 2: a row has a different number of cells than the header"
    expect complaint_with("A", "\"A") == "line 2: a quote is never closed"
    expect complaint("aircraft,flight\nA,1\n") == "line 2: time: there's no column with this name"
  })
}

test "routes that are missing or go nowhere are refused" with scenarios {
  with_tool(() => {
    expect run_command("--routes lost.csv -")
      == CommandResult { exit_code: 2, stderr: "winds: \"lost.csv\": no such file or folder\n" }
    write_file("dot.csv", "route,lat,lon\nDot,-2,30\n")
    expect run_command("--routes dot.csv -") == CommandResult {
      exit_code: 1,
      stderr: "winds: dot.csv: the route Dot needs two different waypoints\n",
    }
  })
}

test "a log with no rows is refused if its header lacks a column" with scenarios {
  with_tool(() => {
    expect complaint("{header.replace("airspeed_mps", "speed")}\n")
      == "line 1: airspeed_mps: there's no column with this name"
    expect printed("{header.upper_ascii()}\n").lines().last() == "0 samples: 0 in 0 cells"
  })
}

// Every column changes the report, with --indicated. The first nine are required.
const full_header = header + ",phase,up_mps,temp_c"
const full_row = good_row + ",cruise,7,30"

fn in_any_capitals(edit rng: random.Rng, text: Str) -> Text {
  text.char_list().map(c => if rng.below(2) == 0 { "{c}".upper_ascii() } else { "{c}" }).join("")
}

test "no capitals in either file's header change the report" (seed: u64) with scenarios {
  var rng = random.new(seed)
  routes = two_routes.replace("route,lat,lon", in_any_capitals(edit rng, "route,lat,lon"))
  log = "{in_any_capitals(edit rng, full_header)}\n{full_row}\n"
  with_tool(() => {
    write_file("other.csv", routes)
    expected = outcome_of("{full_header}\n{full_row}\n", "--indicated")
    expect expected.exit_code == 0
    expect run_command("--routes other.csv --indicated -", input: log) == expected
  })
}

test "a header is refused for just the columns that are required, with or without rows"
    with scenarios {
  (column, rows) = (each(0..12), each("", "{full_row}\n"))
  var names = full_header.split(',').map(name => "{name}")
  lost = replace(edit names[column], "other")
  with_tool(() => {
    write_file("log", "{names.join(",")}\n{rows}")
    outcome = run_command("--routes routes.csv log")
    if column < 9 {
      expect outcome.exit_code == 1 and outcome.stdout == ""
      expect outcome.stderr.starts_with("winds: log: ") and outcome.stderr.contains(": {lost}: ")
    } else {
      expect outcome.exit_code == 0
    }
  })
}

test "two names for any known column are refused, as a repeated name is" with scenarios {
  name = full_header.split(',').map(own => "{own}")[each(0..12)]
  with_tool(() => {
    repeated = complaint("{full_header},{name}\n")
    expect complaint("{full_header},{name.upper_ascii()}\n") == repeated
    expect complaint("{full_header}, {name}\n{full_row},\n") == repeated
    write_file("other.csv", "route,lat,lon,Lat\nEast,-2,30,-2\nEast,-2,31,-2\n")
    expect run_command("--routes other.csv -")
      == CommandResult { exit_code: 1, stderr: "winds: other.csv: {repeated}\n" }
  })
}

test "other columns may differ only in capitals, and cells keep theirs" with scenarios {
  with_tool(() => {
    log = "\n{header},\"a\nb\",\"A\nB\",PHASE\n{good_row},1,2,cruise\n"
    expect printed(log, "--csv sensors").contains("\nA,0.0,")
    expect complaint(log.replace("-2", "95")) == "line 5: lat: must be from -90 to 90"
    expect complaint("{header},note,note\n") == complaint("{header},lat\n")
  })
}

test "thin air isn't taken for a tailwind, if the airspeed is said to be indicated" with scenarios {
  with_tool(() => {
    log = "{header},temp_c\n" + short_flight("A", "1", "08", "-2,30.009,2000", "30.47,0,25,20")
    expect printed(log).contains("  5.5 ±")
    expect printed(log, "--indicated").contains("  2.0 ±")
  })
}

test "indicated airspeed goes by a row's temperature, or else by the standard atmosphere"
    with scenarios {
  log = "{header},temp_c,phase\n"
    + held("A,1", 0s, "0.009,30,2000,0,30.47,25,20")
    + held("A,2", 1h, "0.009,30,2000,0,30.58,25,")
  with_routes(route_north(0.036), () => {
    expect printed(log, "--indicated") == """
      Section   Height (m)  Hour (UTC)        Wind (m/s)                     Seen     Flights  Samples
      R 0-2 km  2000-2100   2027-01-05 06:00  2.0 ±3.6 tailwind flying 000°  one way        1        3
      R 0-2 km  2000-2100   2027-01-05 07:00  3.0 ±3.6 tailwind flying 000°  one way        1        3

      Aircraft  Sensor error (%)  Flights  Dropouts  Verdict
      A                0.0 ±10.6        2       0/6  unsure

      6 samples: 6 in 2 cells

      """
  })
}

test "of rows that two logs repeat, the first log's go into the cells" with scenarios {
  first = phase_header
    + held("A,1", 0s, "0.004,30,1874.9,0,30,28")
    + held("A,1", 3s, "0.004,30,1875,0,30,28")
  second = phase_header
    + held("A,1", 3s, "0.004,30,1700,0,20,28")
    + held("A,1", 1m, "0.013,30,1875,0,30,28")
    + held("A,1", 2m, "0.1,30,1875,0,30,28")
  with_routes(route_north(0.036), () => {
    write_file("first.csv", first)
    expect printed(second, "--band 25 --section 1000 first.csv") == """
      Section   Height (m)  Hour (UTC)        Wind (m/s)                     Seen     Flights  Samples
      R 0-1 km  1850-1875   2027-01-05 06:00  2.0 ±3.6 tailwind flying 000°  one way        1        3
      R 0-1 km  1875-1900   2027-01-05 06:00  2.0 ±3.6 tailwind flying 000°  one way        1        3
      R 1-2 km  1875-1900   2027-01-05 06:00  2.0 ±3.6 tailwind flying 000°  one way        1        3

      Aircraft  Sensor error (%)  Flights  Dropouts  Verdict
      A                0.0 ±10.6        1      0/12  unsure

      15 samples: 9 in 3 cells, 3 off the routes, 3 repeated

      """
  })
}
