// Runs the real main on a simulated machine, for the tests of the whole command.
import server/scenarios { CommandResult, run_command, write_file }
import ../export { Table }
import ../main

// East has two sections, and Near shares the first of them.
pub const two_routes = "route,lat,lon\nEast,-2,30\nEast,-2,30.035995\nNear,-2,30\nNear,-2,30.018\n"

pub const stints_header =
  "aircraft,from,to,serviced,error_pct,margin_pct,flights,readings_missed,readings_due,verdict"

// Plays `scene` on a machine that has `routes` in routes.csv.
pub fn with_routes(routes: Str, scene: fn()) {
  scenarios.run(main.main, autostart: false, files: [("routes.csv", routes)], scene)
}

pub fn with_tool(scene: fn()) { with_routes(two_routes, scene) }

// Runs the command on those routes, with `log` as its standard input.
pub fn outcome_of(log: Str, options: Str = "") -> CommandResult {
  run_command("--routes routes.csv {options} -", input: log)
}

// The output of a run that has to succeed.
pub fn printed(log: Str, options: Str = "") -> Text {
  outcome = outcome_of(log, options)
  expect outcome.exit_code == 0 and outcome.stderr == ""
  outcome.stdout
}

// One table of that output as CSV, without its header.
pub fn csv_rows(log: Str, which: Table, options: Str = "") -> List<Text> {
  printed(log, "{options} --csv {which.name}").lines()[1..].map(row => "{row}")
}

pub fn csv_cells(log: Str, which: Table, options: Str = "") -> List<List<Text>> {
  csv_rows(log, which, options).map(row => row.split(',').map(cell => "{cell}"))
}

// Writes a file of services with these rows, and returns the option that names it.
pub fn services_option(rows: Str) -> Text {
  write_file("services.csv", "aircraft,time\n{rows}")
  "--services services.csv"
}
