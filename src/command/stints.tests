// How --services and --stint cut flights, and which stint speaks for an aircraft.
import server/scenarios { CommandResult, run_command, write_file }
import ./sample_logs {
  Circle, high_low_and_sound, hourly, off_route, phase_header, six_oclock, small_log,
}
import ./tool { csv_rows, outcome_of, printed, services_option, stints_header, with_tool }

test "a stint is a whole number of flights, and at least one" with scenarios {
  with_tool(() => {
    for bad in ["0", "-1", "1.5", "many"] {
      outcome = outcome_of("", "--stint={bad}")
      expect outcome.exit_code == 2 and outcome.stderr.contains("--stint")
    }
  })
}

test "the services are read by the logs' rules" with scenarios {
  with_tool(() => {
    write_file("log", "")
    for (services, problem) in [
      ("", ""),
      ("TIME,Aircraft\n", ""),
      ("aircraft,date\n", "line 1: time: there's no column with this name"),
      ("aircraft,time\n,2027-01-05T06:00:00Z\n", "line 2: aircraft: can't be blank"),
      (
        "aircraft,time\nA,2027-01-05\n",
        "line 2: time: must be a date and time, such as 2026-01-02T03:04:05Z",
      ),
    ] {
      outcome = run_command("--routes routes.csv --services - log", input: services)
      expect outcome.exit_code == if problem == "" { 0 } else { 1 }
      expect outcome.stderr.trim_prefix("winds: -: ").trim_end() == problem
    }

    expect run_command("--routes routes.csv --services lost.csv log").exit_code == 2
  })
}

test "a service during a flight is refused" with scenarios {
  log = phase_header + off_route("RW-01,kinazi-7", 0s, 4)
  with_tool(() => {
    expect outcome_of(log, services_option("RW-01,2027-01-05T06:00:06Z\n")) == CommandResult {
      exit_code: 1,
      stderr: "winds: services.csv: RW-01 can't have been serviced at 2027-01-05T06:00:06Z, "
        + "during its flight kinazi-7\n",
    }

    expect outcome_of(log, services_option("RW-01,2027-01-05T06:00:00.001Z\n")).exit_code == 1
    expect outcome_of(log, services_option("RW-02,2027-01-05T06:00:06Z\n")).exit_code == 0
  })
}

test "services may repeat, in any order, and fall on a flight's start or end" with scenarios {
  var rows = on_the_ground("A,4", 2h + 57m) + off_route("A,3", 2h, 4, missed: 1)
  for flight in [1, 2, 4, 5, 6, 7] { rows += off_route("A,{flight}", 1h * (flight - 1), 3) }
  log = "{phase_header}{rows.lines().reversed().join("\n")}"
  services = """
    Time,Work,AIRCRAFT
    2027-01-05T11:00:08Z,new tube,A
    2027-01-05T11:00:00+02:00,cleaned,A
    2027-01-05T07:00:04Z,cleaned,Z
    2027-01-04T06:00:00.9Z,fitted,A
    2027-01-05T08:58:00Z,checked,A
    2027-01-05T09:00:00Z,cleaned,A
    """
  with_tool(() => {
    write_file("work", services)
    expect printed(log, "--services work --stint 2 --csv stints") == """
      {stints_header}
      A,2027-01-05T06:00:00Z,2027-01-05T06:00:08Z,2027-01-04T06:00:00Z,,,0,0,3,unsure
      A,2027-01-05T07:00:00Z,2027-01-05T08:00:12Z,2027-01-04T06:00:00Z,,,0,1,7,unsure
      A,2027-01-05T09:00:00Z,2027-01-05T09:00:08Z,2027-01-05T09:00:00Z,,,0,0,3,unsure
      A,2027-01-05T10:00:00Z,2027-01-05T11:00:08Z,2027-01-05T09:00:00Z,,,0,0,6,unsure
      A,2027-01-05T12:00:00Z,2027-01-05T12:00:08Z,2027-01-05T11:00:08Z,,,0,0,3,unsure

      """
  })
}

// Three rows on the ground, a minute apart, which the log calls cruise.
fn on_the_ground(names: Str, start: Duration) -> Text {
  List.filled_by(3, i => "{names},{six_oclock + start + 1m * i},0,0,1800,0,0,0,cruise\n").join("")
}

test "a sensor that fails halfway is flagged in its second stint" with scenarios {
  log = phase_header + hourly(Circle {}.times(15) + Circle { readings: [26.03] }.times(15))
  with_tool(() => {
    expect printed(log, "--stint 15 --csv stints") == """
      {stints_header}
      A,2027-01-05T06:00:00Z,2027-01-05T20:00:44Z,,0.0,0.9,15,0,180,ok
      A,2027-01-05T21:00:00Z,2027-01-06T11:00:44Z,,-7.0,0.9,15,0,180,reads_low

      """
  })
}

test "the stints follow the sensors, whose rows go by the last service" with scenarios {
  log = phase_header
    + on_the_ground("RW-04,ground-test", 0s)
    + off_route("RW-03,1", 20m, 12, missed: 12)
    + off_route("RW-03,2", 2h + 20m, 5)
    + off_route("RW-01,9", 0s, 4)
    + off_route("RW-01,10", 1h, 6, missed: 6)
    + off_route("RW-01,11", 2h + 50s, 6, missed: 5)
    + off_route("RW-01,12", 3h, 4)
    + on_the_ground("RW-01,ground-test", 3h + 30m)
    + off_route("RW-01,13", 4h, 4, missed: 1)
    + off_route("RW-02,1", 10m, 12, missed: 12)
  services = "RW-03,2027-01-05T07:00:59Z\nRW-02,2027-01-05T09:00:00Z\n"
  with_tool(() => {
    expect printed(log, "{services_option(services)} --stint 2") == """
      Section  Height (m)  Hour (UTC)  Wind (m/s)  Seen  Flights  Samples

      Aircraft  Sensor error (%)  Flights  Dropouts  Verdict
      RW-01              unknown        0     11/12  SERVICE: drops out
      RW-02              unknown        0       0/0  unsure
      RW-03              unknown        0       0/5  unsure
      RW-04              unknown        0       0/0  unsure

      Aircraft  From (UTC)        To (UTC)          Serviced (UTC)    Sensor error (%)  Flights  Dropouts  Verdict
      RW-01     2027-01-05 06:00  2027-01-05 06:00  none                       unknown        0       0/4  unsure
      RW-01     2027-01-05 07:00  2027-01-05 08:01  none                       unknown        0     11/12  SERVICE: drops out
      RW-01     2027-01-05 09:00  2027-01-05 10:00  none                       unknown        0       1/8  unsure
      RW-02     2027-01-05 06:10  2027-01-05 06:10  none                       unknown        0     12/12  SERVICE: drops out
      RW-03     2027-01-05 06:20  2027-01-05 06:20  none                       unknown        0     12/12  SERVICE: drops out
      RW-03     2027-01-05 08:20  2027-01-05 08:20  2027-01-05 07:00           unknown        0       0/5  unsure

      Shared section  Listed under
      Near 0-2 km     East 0-2 km

      59 samples: 0 in 0 cells, 6 too slow, 36 without airspeed, 17 off the routes

      """
  })
}

test "either option alone brings the stints table, even if it cuts nothing" with scenarios {
  with_tool(() => {
    write_file("empty", "")
    plain = printed(small_log()).split_text("\n\n").list()
    for option in ["--services empty", "--stint 3"] {
      found = printed(small_log(), "{option}")
      var tables = found.split_text("\n\n").list()
      expect tables.remove(2).starts_with("Aircraft  From (UTC)")
      expect tables == plain
    }
  })
}

test "without the options, each aircraft that flew has one stint" with scenarios {
  log = phase_header
    + hourly(Circle {}.times(2), "B")
    + off_route("A,1", 1m, 12, missed: 10)
    + on_the_ground("C,1", 0s)
  with_tool(() => {
    expect printed(log, "--csv stints") == """
      {stints_header}
      A,2027-01-05T06:01:00Z,2027-01-05T06:01:44Z,,,,0,10,12,drops_out
      B,2027-01-05T06:00:00Z,2027-01-05T07:00:44Z,,0.0,2.4,2,0,24,ok

      """
  })
}

test "a repaired sensor is judged by the flights since its service" with scenarios {
  log = phase_header + hourly(Circle { readings: [26.03] }.times(15) + Circle {}.times(15))
  with_tool(() => {
    expect csv_rows(log, :sensors, services_option("A,2027-01-05T20:30:00Z\n"))
      == ["A,0.0,0.9,15,0,180,ok"]
  })
}

test "a flag stands through later stints that pass, until the sensor is serviced" with scenarios {
  log = high_low_and_sound()
  with_tool(() => {
    for (services, row) in [
      ("", "A,-7.0,0.9,15,0,180,reads_low"),
      ("A,2027-01-05T21:00:00Z\n", "A,-7.0,0.9,15,0,180,reads_low"),
      ("A,2027-01-06T12:00:00Z\nA,2027-01-05T21:00:00Z\n", "A,0.0,0.9,15,0,180,ok"),
      ("A,2099-01-01T00:00:00Z\n", "A,,,0,0,0,unsure"),
    ] {
      expect csv_rows(log, :sensors, "{services_option(services)} --stint 15") == [row]
    }
  })
}

test "winds are fitted with each stint's own error" with scenarios {
  // The last flight goes straight north in still air, and its sensor still reads 10% low.
  var log = phase_header + hourly(Circle {}.times(30) + Circle { readings: [25.2] }.times(29))
  for step in 0..4 {
    log += "A,60,{six_oclock + 59h + 4s * step},-2,30.009,1950,0,28,25.2,cruise\n"
  }

  with_tool(() => {
    winds = printed(log, "--stint 30 --csv winds")
    expect winds.contains(",one_way,1,4,,,,,0,0.0,")
  })
}

test "a straight flight isn't corrected for a fault from before its service" with scenarios {
  (services, reading) = each(("", 25.2), ("A,2027-01-06T11:30:00Z\n", 28.0))
  var log = phase_header + hourly(Circle { readings: [25.2] }.times(30))
  for step in 0..4 {
    log += "A,31,{six_oclock + 30h + 4s * step},-2,30.009,1950,0,28,{reading},cruise\n"
  }

  // The air is still. Nothing measures the last stint, so its margin is wide.
  with_tool(() => {
    winds = printed(log, "{services_option(services)} --stint 1 --csv winds")
    cells = winds.trim_end().split(',').list().last_items(2).map(cell => cell.to_float())
    expect cells is [some(tailwind), some(margin)] and tailwind.abs() <= 1.1 and margin <= 6.0
  })
}

test "cutting doesn't let 100 flights outvote 10 on one line" with scenarios {
  (high, every_nth) = (each("A", "B"), each(1, 10))
  var log = phase_header, services = ""
  for flight in 0..100 {
    start = six_oclock + 1h * flight
    if flight % 10 == 0 { services += "A,{start}\n" }
    for aircraft in ["A", "B"] {
      if aircraft == "B" and (flight % every_nth != 0 or flight >= 10 * every_nth) { continue }
      reading = if aircraft == high { 31.36 } else { 28.0 }
      for step in 0..5 {
        log += "{aircraft},{flight},{start + 4s * step},-2,30.009,1950,28,0,{reading},cruise\n"
      }
    }
  }

  with_tool(() => {
    for (rows, options) in [("", "--stint 10"), (services, "")] {
      report = printed(log, "{services_option(rows)} {options}")
      expect not report.contains("SERVICE") and not report.contains(" ok\n")
    }
  })
}
