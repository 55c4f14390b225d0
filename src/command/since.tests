// What --since shows, and what it leaves out.
import time
import vectors { vec2 }
import server/scenarios
import ./sample_logs { Circle, high_low_and_sound, off_route, phase_header, six_oclock, small_log }
import ./tool {
  csv_cells, csv_rows, outcome_of, printed, services_option, stints_header, with_routes, with_tool,
}

test "--since takes just a time that a log could have" with scenarios {
  with_tool(() => {
    for bad in [
      "2027-01-05", "2027-01-05T08:00:00", "2027-01-05T08:00Z", "2027-02-30T08:00:00Z", "2h", "",
    ] {
      outcome = outcome_of(morning(), "--since={bad}")
      expect outcome.exit_code == 2 and outcome.stdout == "" and outcome.stderr.contains("--since")
    }
  })
}

test "a mistake from before --since is still refused" with scenarios {
  (log, since) = (phase_header + off_route("A,1", 0s, 4), "--since 2028-01-01T00:00:00Z")
  with_tool(() => {
    options = "{services_option("")} {since}"
    expect outcome_of(log, options).exit_code == 0
    expect outcome_of(log.replace(",1950,", ",-9999,"), options).exit_code == 1
    expect outcome_of(log, "{services_option("A,2027-01-05T06:00:06Z\n")} {since}").exit_code == 1
  })
}

const morning_route = "route,lat,lon\nR,0,0\nR,0,0.02\n"

// It's on that route, and takes 44 s, in a wind of 3 m/s from the west.
const morning_circle = Circle { place: "0,0.01", wind: vec2(3.0, 0.0) }

// A flies at 06:00, 07:00 and 08:00, and B only at 06:10 and 06:20.
fn sound_morning() -> Text {
  phase_header
    + morning_circle.rows("A,1", 0s)
    + morning_circle.rows("B,1", 10m)
    + morning_circle.rows("B,2", 20m)
    + morning_circle.rows("A,2", 1h)
    + morning_circle.rows("A,3", 2h)
}

// C flies at 08:10 too, and reads high.
fn morning() -> Text {
  sound_morning() + Circle { ..morning_circle, readings: [31.4] }.rows("C,1", 2h + 10m)
}

test "--since keeps the winds of the hour that it falls in" with scenarios {
  with_routes(morning_route, () => {
    expect printed(morning(), "--since 2027-01-05T07:30:00Z --csv winds") == """
      section,low_m,high_m,hour,seen,flights,samples,east_mps,north_mps,speed_mps,from_deg,track_deg,tailwind_mps,margin_mps
      R 0-2.224 km,1900,2000,2027-01-05T07:00:00Z,turn,1,12,3.0,0.0,3.0,270,,,2.0
      R 0-2.224 km,1900,2000,2027-01-05T08:00:00Z,turn,2,24,3.0,0.0,3.0,270,,,1.4

      """
  })
}

test "a cell is left out from the moment that its hour ends, but is still counted" with scenarios {
  with_routes(morning_route, () => {
    for (since, shown, ending) in [
      ("0000-01-01T00:00:00Z", 3, ""),
      ("2027-01-05T06:59:59.999999999Z", 3, ""),
      ("2027-01-05T09:00:00+02:00", 2, "; 1 earlier cell not shown"),
      ("2027-01-05T08:59:59Z", 1, "; 2 earlier cells not shown"),
      ("2027-01-05T09:00:00Z", 0, "; 3 earlier cells not shown"),
      ("9999-12-31T23:59:59Z", 0, "; 3 earlier cells not shown"),
    ] {
      report = printed(morning(), "--since {since}")
      expect report.count("from 270°") == shown
      expect report.ends_with("\n72 samples: 72 in 3 cells{ending}\n")
    }
  })
}

test "with no wind left, the header and the shared sections stay" with scenarios {
  with_tool(() => {
    report = printed(small_log(), "--since 2027-01-06T00:00:00Z")
    tables = report.split_text("\n\n").list()
    expect tables.size == 4
    expect tables[0] == "Section  Height (m)  Hour (UTC)  Wind (m/s)  Seen  Flights  Samples"
    expect tables[2] == "Shared section  Listed under\nNear 0-2 km     East 0-2 km"
    expect tables[3].ends_with(", 3 off the routes; 3 earlier cells not shown\n")
  })
}

test "a stint that ends at --since is shown, and one that ends before it isn't" with scenarios {
  with_routes(morning_route, () => {
    expect printed(morning(), "--stint 1 --since 2027-01-05T06:20:44Z --csv stints") == """
      {stints_header}
      A,2027-01-05T07:00:00Z,2027-01-05T07:00:44Z,,0.1,3.3,1,0,12,unsure
      A,2027-01-05T08:00:00Z,2027-01-05T08:00:44Z,,0.1,3.3,1,0,12,unsure
      B,2027-01-05T06:20:00Z,2027-01-05T06:20:44Z,,0.2,3.3,1,0,12,unsure
      C,2027-01-05T08:10:00Z,2027-01-05T08:10:44Z,,10.6,4.6,1,0,12,reads_high

      """
  })
}

test "a stint is shown whole until its latest end, to a fraction of a second" with scenarios {
  // The flight that starts first ends last, at 06:00:16.5.
  log = phase_header + off_route("A,1", 500ms, 5) + off_route("A,2", 4s, 2)
  row = "A,2027-01-05T06:00:00Z,2027-01-05T06:00:16Z,,,,0,0,7,unsure\n"
  with_routes(morning_route, () => {
    for (second, rows) in [("10", row), ("16.4", row), ("16.5", row), ("16.500001", "")] {
      expect printed(log, "--since 2027-01-05T06:00:{second}Z --csv stints")
        == "{stints_header}\n{rows}"
    }
  })
}

test "an aircraft whose stints are all old is unknown, and the others' figures stay"
    with scenarios {
  with_routes(morning_route, () => {
    expect printed(morning(), "--since 2027-01-05T08:00:00Z") == """
      Section       Height (m)  Hour (UTC)        Wind (m/s)          Seen  Flights  Samples
      R 0-2.224 km  1900-2000   2027-01-05 08:00  3.0 ±1.4 from 270°  turn        2       24

      Aircraft  Sensor error (%)  Flights  Dropouts  Verdict
      A                +0.1 ±2.0        3      0/36  ok
      B                  unknown        0       0/0  unsure
      C               +10.6 ±4.6        1      0/12  SERVICE: reads high

      72 samples: 72 in 3 cells; 2 earlier cells not shown

      """
    expect printed(morning(), "--since 2027-01-05T08:59:59+02:00") == """
      Section       Height (m)  Hour (UTC)        Wind (m/s)          Seen  Flights  Samples
      R 0-2.224 km  1900-2000   2027-01-05 06:00  3.0 ±1.1 from 270°  turn        3       36
      R 0-2.224 km  1900-2000   2027-01-05 07:00  3.0 ±2.0 from 270°  turn        1       12
      R 0-2.224 km  1900-2000   2027-01-05 08:00  3.0 ±1.4 from 270°  turn        2       24

      Aircraft  Sensor error (%)  Flights  Dropouts  Verdict
      A                +0.1 ±2.0        3      0/36  ok
      B                  unknown        0       0/0  unsure
      C               +10.6 ±4.6        1      0/12  SERVICE: reads high

      72 samples: 72 in 3 cells

      """
    expect printed(morning(), "--stint 1 --since 2027-01-05T06:20:44.5Z --csv sensors") == """
      aircraft,error_pct,margin_pct,flights,readings_missed,readings_due,verdict
      A,0.1,3.3,1,0,12,unsure
      B,,,0,0,0,unsure
      C,10.6,4.6,1,0,12,reads_high

      """
  })
}

test "--since narrows all three tables, down to their headers" with scenarios {
  with_routes(morning_route, () => {
    services = services_option("A,2027-01-05T07:30:00Z\n")
    expect printed(morning(), "--stint 1 {services} --since 2027-01-05T07:00:00Z") == """
      Section       Height (m)  Hour (UTC)        Wind (m/s)          Seen  Flights  Samples
      R 0-2.224 km  1900-2000   2027-01-05 07:00  3.0 ±2.0 from 270°  turn        1       12
      R 0-2.224 km  1900-2000   2027-01-05 08:00  3.0 ±1.4 from 270°  turn        2       24

      Aircraft  Sensor error (%)  Flights  Dropouts  Verdict
      A                +0.1 ±3.3        1      0/12  unsure
      B                  unknown        0       0/0  unsure
      C               +10.6 ±4.6        1      0/12  SERVICE: reads high

      Aircraft  From (UTC)        To (UTC)          Serviced (UTC)    Sensor error (%)  Flights  Dropouts  Verdict
      A         2027-01-05 07:00  2027-01-05 07:00  none                     +0.1 ±3.3        1      0/12  unsure
      A         2027-01-05 08:00  2027-01-05 08:00  2027-01-05 07:30         +0.1 ±3.3        1      0/12  unsure
      C         2027-01-05 08:10  2027-01-05 08:10  none                    +10.6 ±4.6        1      0/12  SERVICE: reads high

      72 samples: 72 in 3 cells; 1 earlier cell not shown

      """
    expect printed(sound_morning(), "--stint 2 --since 2027-01-06T00:00:00Z") == """
      Section  Height (m)  Hour (UTC)  Wind (m/s)  Seen  Flights  Samples

      Aircraft  Sensor error (%)  Flights  Dropouts  Verdict
      A                  unknown        0       0/0  unsure
      B                  unknown        0       0/0  unsure

      Aircraft  From (UTC)  To (UTC)  Serviced (UTC)  Sensor error (%)  Flights  Dropouts  Verdict

      60 samples: 60 in 3 cells; 3 earlier cells not shown

      """
  })
}

test "a flag from before --since stands until the sensor is serviced" with scenarios {
  // The first two stints are flagged. The third passes, and is the only one on 7 January.
  log = high_low_and_sound()
  with_tool(() => {
    for (services, day, row) in [
      ("", "07", "A,-7.0,0.9,15,0,180,reads_low"),
      ("", "31", "A,-7.0,0.9,15,0,180,reads_low"),
      ("A,2027-01-06T12:00:00Z\n", "07", "A,0.0,0.9,15,0,180,ok"),
      ("A,2027-01-06T12:00:00Z\n", "31", "A,,,0,0,0,unsure"),
    ] {
      options = "{services_option(services)} --stint 15 --since 2027-01-{day}T00:00:00Z"
      expect csv_rows(log, :sensors, options) == [row]
      expect not csv_rows(log, :stints, options).any(stint => stint.contains("reads_"))
    }
  })
}

test "of flights that overlap, one that's still going speaks for the aircraft" with scenarios {
  // The flight that starts later is over by 06:01.
  (missed, verdict) = each((0, "unsure"), (12, "drops_out"))
  log = phase_header + off_route("A,1", 0s, 30, missed) + off_route("A,2", 4s, 12, missed)
  with_routes(morning_route, () => {
    expect csv_rows(log, :sensors, "--stint 1 --since 2027-01-05T06:01:00Z")
      == ["A,,,0,{missed},30,{verdict}"]
  })
}

// A flight circles with a sound or a faulty sensor, or drops out off the routes for six minutes.
type Sortie = sound | faulty | silent
type Slot = Int where 0 <= it <= 5
type Few = Int where 1 <= it <= 3

// Flights start on the half hours, and up to two minutes later, so some overlap.
fn log_of(flights: [(Bool, Slot, Sortie)]) -> Text {
  var log = phase_header
  for i, (is_a, slot, sortie) in flights {
    (names, start) = ("{if is_a { "A" } else { "B" }},{i}", 30m * slot + 1m * (i % 3))
    log += match sortie {
      :sound => morning_circle.rows(names, start)
      :faulty => Circle { ..morning_circle, readings: [33.0] }.rows(names, start)
      :silent => off_route(names, start, 91, missed: 91)
    }
  }

  log
}

fn time_in(cell: Str) -> Moment { time.parse(cell) else panic("it's a time") }

fn is_flagged_row(row: [Text]) -> Bool { row[row.size - 1] is not "ok" | "unsure" }

test "--since picks from the rows that are printed without it, as a plain model does" (
  flights: [(Bool, Slot, Sortie); 6],
  serviced: Slot?,
  length: Few,
  cutoff: (Slot, Few),
) with scenarios {
  log = log_of(flights)
  since = six_oclock + 30m * cutoff.0 + [0s, 44s, 3m][cutoff.1 - 1]
  service = serviced.map(slot => "{time.Timestamp.of(six_oclock + 30m * slot)}")
  with_routes(morning_route, () => {
    options = "{services_option(service.map(at => "A,{at}") else "")} --stint {length}"
    winds = csv_cells(log, :winds, options).filter(row => time_in(row[3]) + 1h > since)
    expect csv_cells(log, :winds, "{options} --since {since}") == winds

    all = csv_cells(log, :stints, options)
    recent = all.filter(row => time_in(row[2]) >= since)
    expect csv_cells(log, :stints, "{options} --since {since}") == recent

    sensors = csv_cells(log, :sensors, options).map(usual => {
      last_service = if usual[0] == "A" { service else "" } else { "" }
      own = recent.filter(row => row[0] == usual[0] and row[3] == last_service)
      if own.last_where(row => is_flagged_row(row)) is some(flag) { return [flag[0]] + flag[4..] }
      if is_flagged_row(usual) { return usual }
      latest = own.last() else return [usual[0], "", "", "0", "0", "0", "unsure"]
      [latest[0]] + latest[4..]
    })

    expect csv_cells(log, :sensors, "{options} --since {since}") == sensors
  })
}
