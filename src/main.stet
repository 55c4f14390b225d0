// The command line, and all input and output.
import cli
import io
import system
import time
import ./analysis
import ./csv_files { BadInput, bad_input, each_record }
import ./export
import ./flights
import ./logs { Logbook }
import ./report
import ./routes { Meters, Network, Waypoint }
import ./sensors { Tolerance }
import ./stints { Service, ServicedInFlight }
import ./tables

type LogFiles = List<cli.FileOrDash> where it.size > 0

// Recovers winds, and each aircraft's airspeed error, from delivery drones' logs.
data Options {
  logs: LogFiles,              // flight logs as CSV, or - for standard input
  routes: cli.FileOrDash,      // the routes' waypoints as CSV
  services: cli.FileOrDash?,   // when sensors were serviced, as CSV
  stint: stints.Length?,       // judge each sensor in stints of this many flights
  since: time.Timestamp?,      // leave out the winds and stints from before this time
  section: Meters = 2000,      // the length of a route section
  band: Meters = 100,          // the depth of a height band
  tolerance: Tolerance = 3.0,  // how far off a sensor may read
  launch: Duration = 60s,      // how long a launch lasts, where a log gives no phase
  landing: Duration = 90s,     // how long a landing lasts, where a log gives no phase
  indicated: Bool,             // the logs give indicated airspeed, not true airspeed
  csv: export.Table?,          // print just this table, as CSV
}

Options is cli.Cli {
  logs as "LOG",
  routes as "--routes FILE",
  services as "--services FILE",
  stint as "--stint N",
  since as "--since TIME",
  section as "--section METERS",
  band as "--band METERS",
  tolerance as "--tolerance PERCENT",
  csv as "--csv"
}

fn Options.times_input_is_named(self) -> Int {
  var files = @logs + [@routes]
  if @services is some(file) { files.push(file) }
  files.count(file => file.path() is none)
}

fn read_routes(options: Options) -> Network {
  var waypoints = List<Waypoint>()
  each_record<Waypoint>(options.routes, [], waypoint => waypoints.push(waypoint))
  Network(waypoints, options.section) catch e { fail bad_input(options.routes, e.message()) }
}

fn read_services(options: Options) -> List<Service> {
  var services = List<Service>()
  if options.services is some(file) {
    each_record<Service>(file, [], service => services.push(service))
  }

  services
}

fn read_logs(options: Options) -> Logbook {
  var logbook = Logbook(is_indicated: options.indicated)
  for file in options.logs {
    each_record<logs.Row>(file, logs.optional_columns, row => logbook.add(row))
  }

  logbook
}

fn run(options: Options) {
  network = read_routes(options)
  settings = analysis.Settings {
    windows: flights.Windows { launch: options.launch, landing: options.landing },
    band: options.band,
    tolerance: options.tolerance,
    cuts: stints.Cuts { services: read_services(options), length: options.stint },
  }

  logbook = read_logs(options)
  findings = analysis.analyze(logbook, network, settings) catch ServicedInFlight(clash) {
    fail bad_input(options.services else panic("it had a service"), clash.message())
  }

  shown = tables.of(findings, options.since.map(since => since.moment()))
  output = match options.csv {
    some(which) => export.text(shown, which)
    none => report.text(shown, options.services is not none or options.stint is not none)
  }

  io.with_stdout(add => add(output))
}

fn main() -> u8 {
  options = cli.read<Options>("winds") catch e { return cli.report(e) }
  if options.times_input_is_named() > 1 {
    return cli.report(cli.invalid("winds", "standard input can be read only once"))
  }

  run(options) catch e {
    return match e {
      BadInput(bad) => io.report(1, "winds: {system.unquoted_line("{bad.file}: {bad.problem}")}")
      io.Error(reason) => io.report(2, "winds: {reason}")
    }
  }

  0
}
