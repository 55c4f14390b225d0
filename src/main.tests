// The command line and the report as a whole. The tests of each subject are in command/.
import server/scenarios { CommandResult, run_command, write_file }
import ./command/sample_logs { small_log }
import ./command/tool { outcome_of, printed, two_routes, with_tool }

test "the report has each kind of cell, and accounts for every sample" with scenarios {
  expected = """
    Section      Height (m)  Hour (UTC)        Wind (m/s)                     Seen       Flights  Samples
    East 0-2 km  1800-1900   2027-01-05 08:00  7.0 ±5.6 from 270°             crossing         2        6
    East 0-2 km  1800-1900   2027-01-05 09:00  7.0 ±3.5 headwind flying 270°  one way          1        3
    East 2-4 km  1800-1900   2027-01-05 08:00  7.0 ±1.9 tailwind flying 090°  both ways        2        6

    Aircraft  Sensor error (%)  Flights  Dropouts  Verdict
    A                0.0 ±10.6        2       0/6  unsure
    B                0.0 ±10.6        3       0/9  unsure
    C                  unknown        0       3/6  unsure

    Shared section  Listed under
    Near 0-2 km     East 0-2 km

    35 samples: 15 in 3 cells, 14 in launch or landing, 3 without airspeed, 3 off the routes

    """
  with_tool(() => {
    expect outcome_of(small_log()) == CommandResult { stdout: expected }
  })
}

test "the options decide what's a cell, and what's launch and landing" with scenarios {
  log = small_log()
  with_tool(() => {
    write_file("again", log)
    expect printed("").lines().last() == "0 samples: 0 in 0 cells"
    expect printed(log, "again").contains("\n70 samples: 15 in 3 cells")
    expect printed(log, "again").ends_with(", 35 repeated\n")
    expect printed(log, "--band 25").contains("\n35 samples: 15 in 4 cells")
    expect printed(log, "--section 4000").contains("\n35 samples: 15 in 2 cells")
    expect printed(log, "--launch 121s").contains("\n35 samples: 10 in 3 cells")
    expect printed(log, "--landing 181s").lines().last()
      == "35 samples: 0 in 0 cells, 35 in launch or landing"
    for bad in ["--band 0", "--section 0", "--tolerance 0", "--launch=-1s"] {
      expect outcome_of(log, bad).exit_code == 2
    }
  })
}

test "as CSV, only a cell that was seen from two directions has a vector" with scenarios {
  with_tool(() => {
    winds = printed(small_log(), "--csv winds")
    expect winds == """
      section,low_m,high_m,hour,seen,flights,samples,east_mps,north_mps,speed_mps,from_deg,track_deg,tailwind_mps,margin_mps
      East 0-2 km,1800,1900,2027-01-05T08:00:00Z,crossing,2,6,7.0,0.0,7.0,270,,,5.6
      East 0-2 km,1800,1900,2027-01-05T09:00:00Z,one_way,1,3,,,,,270,-7.0,3.5
      East 2-4 km,1800,1900,2027-01-05T08:00:00Z,both_ways,2,6,,,,,90,7.0,1.9

      """
    expect printed(small_log(), "--csv sensors") == """
      aircraft,error_pct,margin_pct,flights,readings_missed,readings_due,verdict
      A,0.0,10.6,2,0,6,unsure
      B,0.0,10.6,3,0,9,unsure
      C,,,0,3,6,unsure

      """
  })
}

test "standard input can't be both the routes and a log" with scenarios {
  with_tool(() => {
    outcome = run_command("--routes - -", input: two_routes)
    expect outcome.exit_code == 2 and outcome.stdout == ""
    expect outcome.stderr.contains("standard input can be read only once")
  })
}

test "a run is refused just if it names standard input more than once" with scenarios {
  (routes_file, services) = (each("routes.csv", "-"), each("", "--services none", "--services -"))
  log_files = each("none", "-", "none -", "- none", "- -", "- none -")
  args = "--routes {routes_file} {services} {log_files}"
  with_tool(() => {
    write_file("none", "")
    outcome = run_command(args, input: if routes_file == "-" { two_routes } else { "" })
    if args.words().list().count(word => word == "-") > 1 {
      expect outcome.exit_code == 2 and outcome.stdout == ""
      expect outcome.stderr.contains("standard input can be read only once")
    } else {
      expect outcome.exit_code == 0
    }
  })
}
