// Writes the findings for a person to read.
import time
import unicode { format_table }
import ./cells { Unusable }
import ./estimates { Estimate, Wind }
import ./sensors { Sensor, Verdict, is_earned }
import ./stints { Stint }
import ./tables { Tables, Tally }
import ./earth

pub fn text(shown: Tables, with_stints: Bool = false) -> Text {
  var parts: List<Text> = [winds_table(shown), sensors_table(shown.sensors)]
  if with_stints { parts.push(stints_table(shown.stints)) }
  if not shown.network.shared.is_empty() { parts.push(shared_table(shown)) }
  parts.push(summary(shown.tally, shown.winds.size))
  parts.join("\n")
}

fn winds_table(shown: Tables) -> Text {
  var rows: List<List<Text>> = [
    ["Section", "Height (m)", "Hour (UTC)", "Wind (m/s)", "Seen", "Flights", "Samples"],
  ]
  for estimate in shown.winds { rows.push(wind_row(shown, estimate)) }
  format_table(rows, [:left, :left, :left, :left, :left, :right, :right])
}

fn wind_row(shown: Tables, estimate: Estimate) -> List<Text> {
  claim result.size == 7
  claim result[0] == shown.network.sections[estimate.key.section].name
  claim result[1] == "{estimate.key.floor}-{estimate.key.floor + shown.band}"
  claim result[5] == "{estimate.flights.size}" and result[6] == "{estimate.samples}"

  // Only a full wind is said to blow from anywhere.
  claim match estimate.wind {
    :full(_, _) => true
    :tailwind(track, _, _) => result[3].ends_with("wind flying {track.zero_pad(3)}°")
    :unresolved => result[3] == "unresolved"
  }

  key = estimate.key
  [
    shown.network.sections[key.section].name,
    "{key.floor}-{key.floor + shown.band}",
    to_the_minute(key.start()),
    describe(estimate.wind),
    estimate.seen.words,
    "{estimate.flights.size}",
    "{estimate.samples}",
  ]
}

fn to_the_minute(moment: Moment) -> Text {
  clock = time.time_of_day(moment)
  "{time.date(moment)} {clock.hour.zero_pad(2)}:{clock.minute.zero_pad(2)}"
}

fn describe(wind: Wind) -> Text {
  match wind {
    :full(velocity, margin) =>
      "{with_margin(velocity.length(), margin)} from {earth.bearing(-velocity).zero_pad(3)}°"
    :tailwind(track, speed, margin) => {
      kind = if speed < 0.0 { "headwind" } else { "tailwind" }
      "{with_margin(speed.abs(), margin)} {kind} flying {track.zero_pad(3)}°"
    }
    :unresolved => "unresolved"
  }
}

fn with_margin(speed: F64, margin: F64) -> Text { "{speed.to_fixed(1)} ±{margin.to_fixed(1)}" }

fn sensors_table(sensors: [Sensor]) -> Text {
  var rows: List<List<Text>> = [["Aircraft", "Sensor error (%)", "Flights", "Dropouts", "Verdict"]]
  for sensor in sensors { rows.push(sensor_row(sensor)) }
  format_table(rows, [:left, :right, :right, :right])
}

fn sensor_row(sensor: Sensor) -> List<Text> {
  claim result.size == 5 and result[0] == sensor.aircraft
  claim result[2] == "{sensor.flights.size}"
  claim result[3] == "{sensor.readings.missed}/{sensor.readings.due}"
  claim match sensor.bias {
    some(bias) => if bias.error > 0 {
      result[1] == "+{bias.error} ±{bias.margin}"
    } else {
      result[1] == "{bias.error} ±{bias.margin}"
    }
    none => result[1] == "unknown"
  }

  // The words beside those figures are the verdict on those figures.
  claim verdict_meant(result[4]) is some(verdict)
    and is_earned(verdict, sensor.bias, sensor.readings, sensor.tolerance)

  error = match sensor.bias {
    some(bias) => "{if bias.error > 0 { "+" } else { "" }}{bias.error} ±{bias.margin}"
    none => "unknown"
  }

  dropouts = "{sensor.readings.missed}/{sensor.readings.due}"
  [sensor.aircraft, error, "{sensor.flights.size}", dropouts, sensor.verdict.words]
}

spec fn verdict_meant(words: Str) -> Verdict? {
  match words {
    "ok" => :ok
    "unsure" => :unsure
    "SERVICE: reads high" => :reads_high
    "SERVICE: reads low" => :reads_low
    "SERVICE: drops out" => :drops_out
    else => none
  }
}

fn stints_table(stints: [(Stint, Sensor)]) -> Text {
  var rows: List<List<Text>> = [
    [
      "Aircraft",
      "From (UTC)",
      "To (UTC)",
      "Serviced (UTC)",
      "Sensor error (%)",
      "Flights",
      "Dropouts",
      "Verdict",
    ],
  ]
  for (stint, sensor) in stints { rows.push(stint_row(stint, sensor)) }
  format_table(rows, [:left, :left, :left, :left, :right, :right, :right])
}

// It's the sensor's row, with the stint's times after the aircraft.
fn stint_row(stint: Stint, sensor: Sensor) -> List<Text> {
  claim result.size == 8 and result[0] == sensor.aircraft
  claim result[4..] == sensor_row(sensor)[1..]

  row = sensor_row(sensor)
  serviced = stint.serviced.map(to_the_minute) else "none"
  [row[0], to_the_minute(stint.from()), to_the_minute(stint.to()), serviced] + row[1..]
}

fn shared_table(shown: Tables) -> Text {
  var rows: List<List<Text>> = [["Shared section", "Listed under"]]
  for stretch in shown.network.shared {
    rows.push([stretch.name, shown.network.sections[stretch.section].name])
  }

  format_table(rows, [])
}

// Accounts for every row of the logs.
fn summary(tally: Tally, cells_shown: Size) -> Text {
  total = tally.placements.size + tally.repeats
  var line = "{total.with_noun("sample", "samples")}: {tally.in_cells.with_commas()} in "
  line += tally.cells.with_noun("cell", "cells")
  for words, reasons in Unusable.all.group_by(reason => "{reason.words}") {
    count = tally.placements.count(placement => placement is :unusable(own) and reasons.has(own))
    if count > 0 { line += ", {count.with_commas()} {words}" }
  }

  if tally.repeats > 0 { line += ", {tally.repeats.with_commas()} repeated" }
  earlier = tally.cells - cells_shown
  if earlier > 0 {
    line += "; {earlier.with_noun("earlier cell", "earlier cells")} not shown"
  }

  line + "\n"
}
