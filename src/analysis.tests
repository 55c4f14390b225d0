// Flies a fleet through a known wind, with gusts and noise, and checks what's recovered.
import random
import time
import vectors { vec2 }
import ./earth { Vector }
import ./fixtures { eight_oclock, route }
import ./report
import ./scoring { expect_19_in_20, holds_error, holds_wind, sensors_in, verdicts_in }
import ./sensors { Percent }
import ./simulator { Air, Craft, Leg, Takeoff, straight }
import ./tables

const true_airspeed = 28.0

// One and a half circles over the delivery.
const circling = Leg { lasts: 90s, turn: 540.0 }

// A flight that steers by its compass in light gusts. It's logged every second from its launch,
// with no phase.
fn by_compass(
  craft: Craft,
  takeoff: Takeoff,
  wind: Vector,
  edit rng: random.Rng,
) -> List<logs.Row> {
  air = Air { usual: wind, gusts: 0.64, gusts_last: 20s }
  var rows = Craft { ..craft, holding: :compass, logged_every: 1s }.fly(
    Takeoff { ..takeoff, is_launch: true },
    air,
    edit rng,
  )
  for edit row in rows { row.phase = none }
  rows
}

// East from a catapult, around the delivery, and back west. There are eight flights in each hour.
fn add_errand(
  edit logbook: Logbook,
  edit rng: random.Rng,
  flight: Int,
  errors: [Percent],
  wind: Vector,
) {
  (aircraft, start) = (flight % errors.size, 1h * (flight / 8) + 5m * (flight % 8))
  craft = Craft {
    legs: [straight(300), circling, straight(300)],
    first_track: 90.0,
    error: errors[aircraft],
  }

  // The catapult adds 32 m/s for 10 s, which would spoil any fit that it got into.
  var rows =
    by_compass(craft, Takeoff { aircraft, flight, start, km: vec2(0.32, 0.0) }, wind, edit rng)
  for edit row in rows[..10] { row.east_mps += 32.0 }
  for row in rows { logbook.add(row) }
}

test "each hour's wind and each sensor's fault are recovered" {
  var rng = random.new(u64(each(0..12))), logbook = Logbook(is_indicated: false)
  winds = List.filled_by(3, _ => earth.toward(360.0 * rng.float()).scale(7.0 * rng.float()))
  errors: List<Percent> = [0.0, 8.0, -30.0, -100.0]
  for flight in 0..24 {
    add_errand(edit logbook, edit rng, flight, errors, winds[flight / 8])
  }

  network = Network(route("East", [(0.0, 0.0), (10.0, 0.0)]), 2000)
  settings = Settings { windows: Windows { launch: 60s, landing: 90s }, band: 100, tolerance: 3.0 }
  findings = analyze(logbook, network, settings)
  expect verdicts_in(findings) == [:ok, :reads_high, :reads_low, :drops_out]
  for i, error in errors[..3] { expect holds_error(sensors_in(findings)[i].bias, error) }

  expect findings.placements.count(placement => placement == :unusable(:launch_or_landing))
    == 24 * 150
  expect findings.estimates.sum(estimate => estimate.samples)
    == findings.placements.count(placement => placement is :cell(_))
  expect findings.estimates.count(estimate => estimate.wind is :full(_, _)) >= 3
  for estimate in findings.estimates {
    wind = winds[time.time_of_day(estimate.key.start()).hour - 8]
    expect 1 <= estimate.flights.size <= 6
    expect holds_wind(estimate.wind, wind)
  }
}

test "a sensor that goes 12% low for the last quarter of 400 flights is flagged" {
  var rng = random.new(u64(each(0..2))), logbook = Logbook(is_indicated: false)
  for flight in 0..400 {
    errors: List<Percent> = [if flight < 300 { 0.0 } else { -12.0 }, 0.0, 0.0, 0.0]
    add_errand(edit logbook, edit rng, flight, errors, vec2(4.0, -3.0))
  }

  network = Network(route("East", [(0.0, 0.0), (10.0, 0.0)]), 2000)
  cuts = Cuts { length: 25 }
  findings =
    analyze(logbook, network, Settings { windows: usual_windows, band: 100, tolerance: 3.0, cuts })
  expect verdicts_in(findings) == [:reads_low, :ok, :ok, :ok]
  expect findings.histories[0].sensors.map(sensor => sensor.verdict) == [:ok, :ok, :ok, :reads_low]
}

const day_errors: List<Percent> = [0.0, 8.0, -6.0, 0.0]

// The heading that holds a track, by crabbing into the wind.
fn heading_for(track: F64, wind: Vector) -> F64 {
  air = fixtures.ground_velocity(track, wind) - wind
  air.x.atan2(air.y).to_degrees()
}

// Out along `track` for 9 km, around the delivery, and back along the same line. On two of the four
// routes it comes back a band higher, which leaves cells that were flown one way.
fn delivery(edit rng: random.Rng, flight: Int, wind: Vector) -> List<logs.Row> {
  (track, aircraft) = (90.0 * F64(flight % 4), flight / 2 % 4)
  (out, back) = (heading_for(track, wind), heading_for(track + 180.0, wind))
  seconds_out =
    (9000.0 / fixtures.ground_velocity(track, wind).length()).to_int() else panic("it moves")
  for_home = Leg {
    turn: back - out - circling.turn,
    climb: if flight % 4 < 2 { 100.0 } else { 0.0 },
  }

  legs: List<Leg> = [straight(seconds_out), circling, for_home, straight(1000)]
  craft = Craft { legs, first_track: out, error: day_errors[aircraft] }
  rows = by_compass(craft, Takeoff { aircraft, flight, start: 8m * flight }, wind, edit rng)

  // The last leg is long enough for any headwind, so the log ends where it passes home.
  along = earth.toward(track)
  last = rows.find_last_where(row => vec2(row.lon - 30.0, row.lat).dot(along) > 0.0)
    else panic("it left home")
  rows[..last + 1]
}

// Twenty deliveries, on routes to the north, east, south and west.
fn day_of_flights(edit rng: random.Rng, wind: Vector) -> List<logs.Row> {
  var rows = List<logs.Row>()
  for flight in 0..20 { rows += delivery(edit rng, flight, wind) }
  rows
}

const usual_windows = Windows { launch: 60s, landing: 90s }

fn analyze_day(
  rows: [logs.Row],
  windows: Windows = usual_windows,
  cuts: Cuts = Cuts {},
) -> Findings {
  var logbook = Logbook(is_indicated: false)
  for row in rows { logbook.add(row) }
  ends = [(0.0, 10.0), (10.0, 0.0), (0.0, -10.0), (-10.0, 0.0)]
  network = Network(ends.flat_map(end => route("To {end}", [(0.0, 0.0), end])), 2000)
  analyze(logbook, network, Settings { windows, band: 100, tolerance: 3.0, cuts })
}

test "a random ground velocity in one sample of 200 changes no finding" {
  var rng = random.new(u64(each(0..4)))
  wind = earth.toward(360.0 * rng.float()).scale(5.0)
  var rows = day_of_flights(edit rng, wind)
  clean = analyze_day(rows)
  for edit row in rows {
    if rng.below(200) > 0 { continue }
    glitch = earth.toward(360.0 * rng.float()).scale(6.0 + 40.0 * rng.float())
    row.east_mps = glitch.x
    row.north_mps = glitch.y
  }

  found = analyze_day(rows)
  expect found.estimates.map(estimate => (estimate.key, estimate.seen))
    == clean.estimates.map(estimate => (estimate.key, estimate.seen))
  expect found.estimates.all(estimate => holds_wind(estimate.wind, wind))
  for i, sensor in sensors_in(found) {
    (some(bias), some(before)) =
      (sensor.bias, sensors_in(clean)[i].bias) else panic("it was measured")
    expect (bias.error - before.error).abs() <= 0.2 and (bias.margin - before.margin).abs() <= 0.1
  }
}

test "in any strength of wind, each kind of margin holds the truth 19 times in 20" {
  strength = each(3.0, 9.0, 13.0, 16.0)
  var rng = random.new(7), stated = Map<estimates.Seen, List<Bool>>(), cells = 0
  for direction in 0..360 by 50 {
    wind = earth.toward(F64(direction)).scale(strength)
    findings = analyze_day(day_of_flights(edit rng, wind))
    cells += findings.estimates.size
    for estimate in findings.estimates {
      if estimate.wind == :unresolved { continue }
      stated.get_or_insert(estimate.seen, []).push(holds_wind(estimate.wind, wind))
    }

    // Nor is the wind mistaken for a faulty sensor.
    expect verdicts_in(findings) == [:ok, :reads_high, :reads_low, :ok]
  }

  for seen in [estimates.Seen.turn, :both_ways, :one_way] { expect stated[seen].size >= 50 }
  for _, held in stated { expect_19_in_20(held) }

  // Margins that are too wide to print would hold anything.
  unresolved = cells - stated.values().sum(held => held.size)
  expect unresolved <= if strength <= 13.0 { cells / 50 } else { cells / 4 }
}

test "no order of the rows changes a finding" {
  var rng = random.new(u64(each(0..6)))
  logged_every = each(5, 50)
  day = day_of_flights(edit rng, earth.toward(360.0 * rng.float()).scale(7.0))
  var rows = List.filled_by(day.size / logged_every, i => day[i * logged_every])
  cuts = Cuts { length: each(none, 2) }
  expected = report.text(tables.of(analyze_day(rows, cuts: cuts)), with_stints: true)
  rng.shuffle(edit rows)
  expect report.text(tables.of(analyze_day(rows, cuts: cuts)), with_stints: true) == expected
}

// A flight at 28 m/s that's logged every 5 seconds, and starts east. It turns by `turn` degrees
// between samples, and is a band higher where `is_high`.
fn flight_in_two_bands(is_high: [Bool], turn: Int, wind: Vector) -> List<logs.Row> {
  List.filled_by(is_high.size, i => {
    ground = earth.toward(F64(90 + turn * i)).scale(true_airspeed) + wind
    logs.Row {
      aircraft: "A",
      flight: "1",
      time: time.Timestamp.of(eight_oclock + 5s * i),
      phase: :cruise,
      lat: 0.0,
      lon: 30.045,
      alt_m: if is_high[i] { 1900.0 } else { 1899.0 },
      east_mps: ground.x,
      north_mps: ground.y,
      up_mps: none,
      airspeed_mps: true_airspeed,
      temp_c: none,
    }
  })
}

// The sensor is exact, and so is every wind but one that had only the `faults` to go by.
fn expect_unharmed(rows: [logs.Row], wind: Vector, faults: Int) {
  found = analyze_day(rows)
  expect sensors_in(found)[0].bias is some(bias) and bias.error == 0.0 and bias.margin <= 10.6
  for estimate in found.estimates {
    match estimate.wind {
      :full(velocity, _) => expect (velocity - wind).length() < 0.01
      :tailwind(track, speed, _) => expect track == 90 and speed.is_near(wind.x, 0.01)
      :unresolved => expect estimate.samples <= faults
    }
  }
}

type Step = Int where 0 <= it < 10
type Jump = Int where 7 <= it <= 14

test "wherever a cell's edge cuts a flight, a glitch moves nothing" (
  is_high: [Bool; 10],
  first: Step,
  way: earth.Bearing,
  size: Jump,
  east: fixtures.WindPart,
) {
  (wind, jump) = (vec2(F64(east), 0.0), earth.toward(F64(way)).scale(F64(size)))
  for faults in 1..=2 {
    var rows = flight_in_two_bands(is_high, 0, wind)
    for edit row in rows[first..min(first + faults, 10)] {
      row.east_mps += jump.x
      row.north_mps += jump.y
    }

    expect_unharmed(rows, wind, faults)
  }
}

test "wherever a cell's edge cuts a flight, a wild reading moves nothing" (
  is_high: [Bool; 10],
  at: Step,
  east: fixtures.WindPart,
) {
  wind = vec2(F64(east), 0.0)
  for reading in [6.0, 21.0, 25.5, 30.5, 35.0, 99.0] {
    var rows = flight_in_two_bands(is_high, 0, wind)
    rows[at].airspeed_mps = reading
    expect_unharmed(rows, wind, faults: 1)
  }
}

type Turn = Int where 30 <= it <= 60

test "a wild reading moves nothing in a circle, however slowly it's logged" (
  turn: Turn,
  at: Step,
  east: fixtures.WindPart,
) {
  wind = vec2(F64(east), 3.0)
  for reading in [6.0, 25.5, 30.5, 99.0] {
    var rows = flight_in_two_bands(List.filled(12, false), turn, wind)
    rows[at].airspeed_mps = reading
    expect_unharmed(rows, wind, faults: 1)
  }
}

type Rows = Int where 0 <= it <= 150
type Length = Int where 1 <= it <= 40

// A flight that turns as it goes, with a glitch or a wild reading in some of its rows.
fn rough_flight(edit rng: random.Rng, length: Length, phase: logs.Phase?) -> List<logs.Row> {
  var rows = flight_in_two_bands(List.filled(length, false), rng.below(90), vec2(3.0, 1.0))
  for edit row in rows {
    row.phase = phase
    if rng.below(5) == 0 { row.east_mps += 9.0 }
    if rng.below(5) == 0 { row.airspeed_mps = 22.0 }
  }

  rows
}

// Rows on the ground, `step` apart from `edge` on. A breeze may give the sensor a reading.
fn standing(edge: logs.Row, rows: Rows, step: Duration, reading: F64) -> List<logs.Row> {
  List.filled_by(rows, i => logs.Row {
    ..edge,
    time: time.Timestamp.of(edge.time.moment() + step * (i + 1)),
    east_mps: 0.3,
    north_mps: 0.0,
    airspeed_mps: reading,
  })
}

// The winds and the sensors, without the line that counts the samples.
fn figures(rows: [logs.Row], windows: Windows) -> Text {
  found = report.text(tables.of(analyze_day(rows, windows)))
  found.trim_end().cut_last('\n').0
}

test "time spent standing before or after a flight changes no wind and no sensor" (
  length: Length,
  before: Rows,
  after: Rows,
  seed: u64,
) {
  var rng = random.new(seed)
  phases: List<(logs.Phase?, logs.Phase?)> = [(none, none), (:cruise, :launch), (:cruise, :cruise)]
  for (flying, waiting) in phases {
    flown = rough_flight(edit rng, length, flying)
    reading = 9.0 * rng.float()
    var waits = standing(flown[0], before, -5s, reading)
    waits += standing(flown[length - 1], after, 5s, reading)
    for edit row in waits { row.phase = waiting }
    for windows in [usual_windows, Windows { launch: 0s, landing: 0s }] {
      expect figures(waits + flown, windows) == figures(flown, windows)
    }
  }
}
