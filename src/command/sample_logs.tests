// Writes the logs that several of the command's tests share.
import ../earth { Vector }
import ../fixtures

pub const header = "aircraft,flight,time,lat,lon,alt_m,east_mps,north_mps,airspeed_mps"

// The first line of a log whose rows end with their phase.
pub const phase_header = header + ",phase\n"

pub const six_oclock = fixtures.eight_oclock - 2h

// One level circle to the right, at 28 m/s through the air. Its sensor gives the `readings` by
// turns, and all of its rows have the lat and lon of `place`.
pub data Circle {
  readings: List<F64> = [28.0],
  wind: Vector = Vector.zero(),
  samples: Int = 12,
  logged_every: Duration = 4s,
  first_heading: F64 = 0.0,
  place: Text = "-2,30.009",
}

// `names` are its aircraft's and its flight's, and `start` counts from 06:00.
pub fn Circle.rows(self, names: Str, start: Duration) -> Text {
  var rows = ""
  for step in 0..@samples {
    ground = earth.toward(@first_heading + 360.0 * F64(step) / F64(@samples)).scale(28.0) + @wind
    speeds = "{ground.x.to_fixed(2)},{ground.y.to_fixed(2)},{@readings[step % @readings.size]}"
    rows += "{names},{six_oclock + start + @logged_every * step},{@place},1950,{speeds},cruise\n"
  }

  rows
}

pub fn Circle.times(self, count: Int) -> List<Circle> { List.filled(count, self) }

// The rows of one flight each hour from 06:00. The flights are numbered from 1.
pub fn hourly(circles: [Circle], aircraft: Str = "A") -> Text {
  List.filled_by(circles.size, i => circles[i].rows("{aircraft},{i + 1}", 1h * i)).join("")
}

// A sensor reads 9% high for 15 circles, then 7% low for 15, and is then right for 15.
pub fn high_low_and_sound() -> Text {
  phase_header + hourly([30.5, 26.03, 28.0].flat_map(own => Circle { readings: [own] }.times(15)))
}

// Three rows of a flight in a wind of 7 m/s from the west. At a true airspeed of 25 m/s, its ground
// speed is 32 going east, 18 going west and 24 going north. A row at each end is launch and
// landing.
pub fn short_flight(aircraft: Str, name: Str, hour: Str, place: Str, speeds: Str) -> Text {
  times = ["00:00", "02:00", "02:01", "02:02", "05:00"]
  times.map(at => "{aircraft},{name},2027-01-05T{hour}:{at}Z,{place},{speeds}\n").join("")
}

// It has each kind of cell, and samples that are in none.
pub fn small_log() -> Text {
  "{header}\n"
    + short_flight("A", "1", "08", "-2,30.027,1850", "32,0,25")
    + short_flight("A", "2", "08", "-2,30.009,1850", "32,0,25")
    + short_flight("B", "1", "08", "-2,30.009,1875", "0,24,25")
    + short_flight("B", "2", "09", "-2,30.009,1850", "-18,0,25")
    + short_flight("B", "3", "08", "-2,30.027,1850", "-18,0,25")
    + short_flight("C", "1", "08", "-2,30.027,1850", "32,0,")
    + short_flight("C", "2", "08", "-3,30.027,1850", "32,0,25")
}

// A flight off the routes, with a row every 4 s. The first `missed` have no reading.
pub fn off_route(names: Str, start: Duration, rows: Int, missed: Int = 0) -> Text {
  List
    .filled_by(rows, i => {
      "{names},{six_oclock + start + 4s * i},1,0,1950,28,0,{if i < missed { "" } else { "28" }},cruise\n"
    })
    .join("")
}

// A row each second, with the phase given, for each track and airspeed.
pub fn cruise(aircraft: Str, name: Int, tracks: [(Int, F64)]) -> Text {
  var rows = ""
  for second, (track, airspeed) in tracks {
    ground = earth.toward(F64(track)).scale(28.0)
    at = "2027-01-05T08:{name.zero_pad(2)}:{second.zero_pad(2)}Z"
    rows += "{aircraft},{name},{at},-2,30.009,1850,{ground.x},{ground.y},{airspeed},cruise\n"
  }

  rows
}

// Rows a second apart, from `start` after 06:00. `names` are their aircraft's and their flight's,
// and `rest` is their columns from lat on.
pub fn held(names: Str, start: Duration, rest: Str, samples: Int = 3) -> Text {
  List.filled_by(samples, i => "{names},{six_oclock + start + 1s * i},{rest},cruise\n").join("")
}

// The same legs every day, at 1,850 m. A leg is its aircraft, its minute from 06:00, its lat and
// lon, and then its speeds east and north, and its reading.
pub fn daily(legs: [(Str, Int, Str, Text)], days: Int = 28, samples: Int = 5) -> Text {
  var log = phase_header
  for day in 0..days {
    for (aircraft, minute, place, speeds) in legs {
      log += held("{aircraft},{day}", 24h * day + 1m * minute, "{place},1850,{speeds}", samples)
    }
  }

  log
}

// A route due north from the equator, which is `degrees` long.
pub fn northward(name: Str, lon: F64, degrees: F64 = 0.018) -> Text {
  "{name},0,{lon}\n{name},{degrees},{lon}\n"
}

pub fn route_north(degrees: F64 = 0.018) -> Text {
  "route,lat,lon\n{northward("R", 30.0, degrees)}"
}

pub const climb_header =
  "aircraft,flight,time,lat,lon,alt_m,east_mps,north_mps,up_mps,airspeed_mps,phase\n"

// A flight north from 06:00, with a row each second. Each row has these speeds east, north, up and
// through the air.
pub fn rows_north(aircraft: Str, speeds: [Text], lon: F64 = 30.0) -> Text {
  List
    .filled_by(
      speeds.size,
      i => "{aircraft},1,{six_oclock + 1s * i},0.009,{lon},1850,{speeds[i]},cruise\n",
    )
    .join("")
}
