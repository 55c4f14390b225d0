// These tests run the real main on a simulated machine.
import server/scenarios { CommandResult, run_command, write_file }

const header = "aircraft,flight,time,lat,lon,alt_m,east_mps,north_mps,airspeed_mps"
const good_row = "A,1,2027-01-05T08:00:00Z,-2,30,1850,25,0,28"
const east_route = "route,lat,lon\nEast,-2,30\nEast,-2,30.036\n"

fn with_tool(scene: fn()) {
  scenarios.run(main, autostart: false, files: [("routes.csv", east_route)], scene)
}

fn complaint(log: Str) -> Text {
  outcome = run_command("--routes routes.csv -", input: log)
  expect outcome.exit_code == 1 and outcome.stdout == ""
  outcome.stderr.trim_prefix("winds: -: ").trim_end()
}

fn complaint_with(good: Str, bad: Str) -> Text {
  complaint("{header}\n{good_row.replace(good, bad)}\n")
}

test "a mistake in a log is reported with its place" with scenarios {
  with_tool(() => {
    expect complaint_with("-2", "95") == "line 2: lat: must be from -90 to 90"
    expect complaint_with("28", "-9999") == "line 2: airspeed_mps: must be from -340 to 340"
    expect complaint_with("25", "NaN") == "line 2: east_mps: must be from -340 to 340"
    expect complaint_with("A", "") == "line 2: aircraft: can't be blank"
    expect complaint_with("Z", "")
      == "line 2: time: must be a date and time, such as 2026-01-02T03:04:05Z"
    expect complaint_with(",28", "")
      == "line 2: a row has a different number of cells than the header"
    expect complaint_with("A", "\"A") == "line 2: a quote is never closed"
    expect complaint("aircraft,flight\nA,1\n") == "line 2: time: there's no column with this name"
  })
}

test "routes that are missing or go nowhere are refused" with scenarios {
  with_tool(() => {
    expect run_command("--routes lost.csv -")
      == CommandResult { exit_code: 2, stderr: "winds: \"lost.csv\": no such file or folder\n" }
    write_file("dot.csv", "route,lat,lon\nDot,-2,30\n")
    expect run_command("--routes dot.csv -") == CommandResult {
      exit_code: 1,
      stderr: "winds: dot.csv: the route Dot needs two different waypoints\n",
    }
  })
}
