// Writes one table of the findings as CSV, for another program to read.
import csv
import time
import ./earth
import ./estimates { Estimate, Wind }
import ./sensors { Sensor, Verdict, is_earned }
import ./stints { Stint }
import ./tables { Tables }

pub table Table | header: Str {
  winds         | "section,low_m,high_m,hour,seen,flights,samples,{wind_header}"
  sensors       | "aircraft,{sensor_header}"
  stints        | "aircraft,from,to,serviced,{sensor_header}"
}

const wind_header = "east_mps,north_mps,speed_mps,from_deg,track_deg,tailwind_mps,margin_mps"
const sensor_header = "error_pct,margin_pct,flights,readings_missed,readings_due,verdict"

pub fn text(shown: Tables, which: Table) -> Text {
  var writer = csv.Writer.for_programs(',', line_ending: :lf)
  writer.write_row(which.header.split(',').map(name => "{name}"))
  match which {
    :winds => for estimate in shown.winds { writer.write_row(wind_row(shown, estimate)) }
    :sensors => for sensor in shown.sensors { writer.write_row(sensor_row(sensor)) }
    :stints => for (stint, sensor) in shown.stints { writer.write_row(stint_row(stint, sensor)) }
  }

  writer.take_text()
}

fn wind_row(shown: Tables, estimate: Estimate) -> List<Text> {
  claim result.size == 14
  claim result[0] == shown.network.sections[estimate.key.section].name
  claim result[1] == "{estimate.key.floor}" and result[2] == "{estimate.key.floor + shown.band}"
  claim result[5] == "{estimate.flights.size}" and result[6] == "{estimate.samples}"

  // Only a full wind has an east part, a north part, a speed or a direction.
  claim if estimate.wind is not :full(_, _) {
    every i in 7..11 { result[i] == "" }
  }

  key = estimate.key
  cell: List<Text> = [
    shown.network.sections[key.section].name,
    "{key.floor}",
    "{key.floor + shown.band}",
    to_the_second(key.start()),
    estimate.seen.name,
    "{estimate.flights.size}",
    "{estimate.samples}",
  ]
  cell + wind_columns(estimate.wind)
}

fn to_the_second(moment: Moment) -> Text { time.Timestamp.of(moment).format_fixed(0) }

fn wind_columns(wind: Wind) -> List<Text> {
  match wind {
    :full(velocity, margin) => [
      tenths(velocity.x),
      tenths(velocity.y),
      tenths(velocity.length()),
      "{earth.bearing(-velocity)}",
      "",
      "",
      tenths(margin),
    ]
    :tailwind(track, speed, margin) => ["", "", "", "", "{track}", tenths(speed), tenths(margin)]
    :unresolved => List.filled(7, "")
  }
}

fn tenths(speed: F64) -> Text {
  if speed.abs() < 0.05 { "0.0" } else { speed.to_fixed(1) }
}

expect tenths(-0.01) == "0.0"

fn sensor_row(sensor: Sensor) -> List<Text> {
  claim result.size == 7 and result[0] == sensor.aircraft
  claim result[3] == "{sensor.flights.size}"
  claim result[4] == "{sensor.readings.missed}" and result[5] == "{sensor.readings.due}"
  claim match sensor.bias {
    some(bias) => result[1] == "{bias.error}" and result[2] == "{bias.margin}"
    none => result[1] == "" and result[2] == ""
  }

  // The word beside those figures is the verdict on those figures.
  claim Verdict.from_name(result[6]) is some(verdict)
    and is_earned(verdict, sensor.bias, sensor.readings, sensor.tolerance)

  [
    sensor.aircraft,
    sensor.bias.map(bias => "{bias.error}") else "",
    sensor.bias.map(bias => "{bias.margin}") else "",
    "{sensor.flights.size}",
    "{sensor.readings.missed}",
    "{sensor.readings.due}",
    sensor.verdict.name,
  ]
}

// It's the sensor's row, with the stint's times after the aircraft.
fn stint_row(stint: Stint, sensor: Sensor) -> List<Text> {
  claim result.size == 10 and result[0] == sensor.aircraft
  claim result[4..] == sensor_row(sensor)[1..]

  row = sensor_row(sensor)
  serviced = stint.serviced.map(to_the_second) else ""
  [row[0], to_the_second(stint.from()), to_the_second(stint.to()), serviced] + row[1..]
}
