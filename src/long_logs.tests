// Looks for errors that lean to one side, which only show once many flights have narrowed the
// margins.
import random
import vectors { vec2 }
import ./basis
import ./calibration { Fit }
import ./cells
import ./earth { Bearing, Vector }
import ./estimates
import ./fixtures { WindPart, cruising }
import ./logs { Logbook, Row, Sample }
import ./routes { Network }
import ./scoring { expect_19_in_20, holds_error, holds_wind }
import ./sensors { Percent }
import ./simulator { Air, Craft, Holding, Leg, Takeoff }
import ./views

type SampleCount = Int where 8 <= it <= 60
type Degrees = Int where 0 <= it <= 540

// Fits one cell, in which a sound sensor turns steadily from `first` and reads off by `offsets`.
fn fit_turn(first: Bearing, turned: Degrees, wind: Vector, offsets: [F64]) -> Fit {
  samples = List.filled_by(offsets.size, i => {
    heading = F64(first) + F64(turned * i) / F64(offsets.size)
    Sample {
      ..cruising(),
      ground: earth.toward(heading).scale(28.0) + wind,
      airspeed: 28.0 + offsets[i],
    }
  })

  fixtures.fit_surveys([views.survey(samples)], 1)
}

test "any scatter and its mirror image move a sensor and a wind by opposite amounts" (
  first: Bearing,
  count: SampleCount,
  east: WindPart,
  seed: u64,
) {
  var rng = random.new(seed)
  offsets = List.filled_by(count, _ => rng.float() - 0.5)
  for turned in [0, 360, 540] {
    [up, exact, down] = [1.0, 0.0, -1.0].map(
      sign => fit_turn(first, turned, vec2(F64(east), 0.0), offsets.map(offset => sign * offset))
    ) else panic("there are three")
    expect ((up.scales[0] + down.scales[0]) / 2.0).is_near(1.0, 0.0002)
    expect (up.unknowns[0].mix(down.unknowns[0], 0.5) - exact.unknowns[0]).length() < 0.01
  }
}

test "scatter that keeps step with a circle moves neither the sensor nor the wind" (
  first: Bearing,
  east: WindPart,
) {
  wind = vec2(F64(east), 0.0)
  patterns: List<List<F64>> = [[0.4, -0.4], [0.0, 0.4, -0.4], [0.4, -0.4, -0.4, 0.4]]
  for pattern in patterns {
    fitted =
      fit_turn(first, 360, wind, List.filled_by(12 * pattern.size, i => pattern[i % pattern.size]))
    expect fitted.scales[0].is_near(1.0, 0.001)
    expect (fitted.unknowns[0] - wind).length() < 0.1
  }
}

// The errors of the fleet's eight sensors.
const errors: List<Percent> = [0.0, 2.0, -2.0, 4.0, -4.0, 0.0, 2.5, -2.5]

// These aircraft hold their airspeed.
const fixed_wing: List<Holding> = [:heading, :track]

// Flights are at 28 m/s in a wind of 6 m/s. Each flies straight for `leg`, turns
// by `turn` degrees at 7 a second, and flies straight again.
data Traffic {
  flights: Int,
  logged_every: Duration,
  gusts: F64,
  holding: Holding,
  apart: Duration = 6m,
  // Only one hour in this many has those gusts, and the others have 0.5 m/s.
  gusty_every: Int = 1,
  turn: F64 = 540.0,
  leg: Duration = 90s,
  // Each flight sets out on one of these tracks.
  tracks: List<F64> = [0.0],
  // Each hour's flights start together and are logged in one place, so that no drift could part
  // them.
  is_together: Bool = false,
}

fn Traffic.rows(self, edit rng: random.Rng, flight: Size, wind: Vector) -> List<Row> {
  (aircraft, hour) = (flight % errors.size, (@apart * flight).seconds() / 3600)

  // The turn begins anywhere between two rows.
  first_leg = Leg { lasts: @leg + lasting(@logged_every.float_seconds() * rng.float()) }
  craft = Craft {
    legs: [first_leg, Leg { lasts: lasting(@turn / 7.0), turn: @turn }, Leg { lasts: @leg }],
    first_track: @tracks[rng.below(@tracks.size)],
    holding: @holding,
    error: errors[aircraft],
    noise: 0.4,
    logged_every: @logged_every,
  }

  air = Air { usual: wind, gusts: if hour % @gusty_every == 0 { @gusts } else { 0.5 } }
  start = if @is_together { 1h * hour } else { @apart * flight }
  var rows = craft.fly(Takeoff { aircraft, flight, start }, air, edit rng)
  if @is_together {
    for edit row in rows { (row.lat, row.lon) = (0.0, 30.0) }
  }

  rows
}

fn lasting(seconds: F64) -> Duration { 1us * ((1e6 * seconds).to_int() else panic("it's finite")) }

fn Traffic.fly_all(self, edit rng: random.Rng, wind: Vector) -> (List<Sample>, cells.Sorting) {
  network = Network(fixtures.route("North", [(0.0, 0.0), (0.0, 10.0)]), 2000)
  var logbook = Logbook(is_indicated: false)
  for flight in 0..@flights {
    for row in @rows(edit rng, flight, wind) { logbook.add(row) }
  }

  samples = logbook.into_samples()
  sorting = cells.sort_samples(samples, network, 100)
  (samples, sorting)
}

// The cells, and their fit. `of_flights` has each flight's stint, of which there are `count`.
fn fit_log(
  samples: [Sample],
  sorting: cells.Sorting,
  of_flights: [Size?],
  count: Size,
) -> (List<estimates.Cell>, Fit) {
  var observed = estimates.cells_of(samples, sorting)
  for edit cell in observed { cell.assign(of_flights) }
  chosen = basis.choose(samples, sorting, observed, of_flights)
  fit = calibration.fit(observed.map(cell => cell.survey), chosen, count, Map())
  (observed, fit)
}

// Each aircraft has one stint.
fn Traffic.uncut(self) -> List<Size?> {
  List<Size?>.filled_by(@flights, flight => flight % errors.size)
}

fn wind_of(run: Int) -> Vector {
  earth.toward([45.0, 110.0, 225.0, 340.0][run % 4]).scale(6.0)
}

// Over runs in different winds, at least 30 in 32 margins hold, and none is over `widest`.
fn Traffic.expect_margins_hold(self, widest: Percent, runs: Int = 4) {
  var rng = random.new(1), held = 0
  for run in 0..runs {
    (samples, sorting) = @fly_all(edit rng, wind_of(run))
    (observed, fit) = fit_log(samples, sorting, @uncut(), errors.size)
    surveys = observed.map(cell => cell.survey)
    readings = sensors.count_readings(errors.size, @uncut(), samples, sorting.placements)
    names = List.filled_by(errors.size, i => "RW-{i}")
    for i, sensor in sensors.assess(names, readings, surveys, fit, 3.0) {
      bias = sensor.bias else panic("it was measured")
      if holds_error(bias, errors[i]) { held += 1 }
      expect bias.margin <= widest
    }
  }

  expect 32 * held >= 30 * runs * errors.size
}

test "a sensor's margin holds on 800 flights as on 60, however often they're logged" {
  set_time_limit(120s)
  (flights, gusts, widest): (Int, F64, Percent) =
    each((60, 0.8, 1.6), (60, 1.8, 3.2), (800, 0.8, 0.5), (800, 1.8, 1.1))
  traffic = Traffic {
    flights,
    logged_every: each(1s, 2s, 4s, 10s),
    gusts,
    holding: each(fixed_wing),
  }

  // These sensors go by their circles alone, and a slow log has few samples of those.
  is_sparse = flights == 60 and traffic.logged_every == 10s
  traffic.expect_margins_hold(if is_sparse { widest + 0.7 } else { widest })
}

test "a sensor's margin holds on a long log of flights that cross and never turn" {
  set_time_limit(120s)
  traffic = Traffic {
    flights: 4000,
    logged_every: 4s,
    gusts: each(0.8, 1.8),
    holding: each(fixed_wing),
    turn: 0.0,
    leg: 20s,
    tracks: each([0.0, 90.0], [15.0, 75.0], [0.0, 120.0], [0.0, 120.0, 240.0]),
  }

  // It takes a third direction to measure a sensor. Those margins have little to spare, so it takes
  // more runs to tell how often they hold.
  if traffic.tracks.size == 2 {
    traffic.expect_margins_hold(15.0)
  } else {
    traffic.expect_margins_hold(12.0)
    Traffic { ..traffic, is_together: true }.expect_margins_hold(1.1, runs: 32)
  }
}

test "a sensor's margin holds the error that's left when chance has averaged away" {
  set_time_limit(120s)
  (turn, widest): (F64, Percent) = each((540.0, 0.9), (360.0, 0.9), (180.0, 4.5), (90.0, 15.0))
  traffic = Traffic {
    flights: 5000,
    logged_every: if turn >= 360.0 { 10s } else { 4s },
    gusts: 1.8,
    holding: each(fixed_wing),
    turn,
    leg: 20s,
  }

  traffic.expect_margins_hold(widest)
}

test "a full wind's margin holds 19 times in 20 in such fleets too" {
  set_time_limit(120s)
  traffic = Traffic {
    flights: 400,
    logged_every: each(1s, 4s, 10s),
    gusts: each(0.8, 1.8),
    holding: each(fixed_wing),
  }

  var rng = random.new(1), held = List<Bool>()
  for run in 0..8 {
    (samples, sorting) = traffic.fly_all(edit rng, wind_of(run))
    (observed, fit) = fit_log(samples, sorting, traffic.uncut(), errors.size)
    for estimate in estimates.estimate_all(observed, fit) {
      if estimate.wind is :full(_, _) { held.push(holds_wind(estimate.wind, wind_of(run))) }
    }
  }

  expect held.size >= 320
  expect_19_in_20(held)
}

// Each kind of cell that the fleet often has gets a wind, whose margin holds 19 times in 20.
fn Traffic.expect_winds_hold(self) {
  var rng = random.new(1), stated = Map<estimates.Seen, List<Bool>>(), unresolved = 0
  for run in 0..8 {
    wind = wind_of(run)
    (samples, sorting) = @fly_all(edit rng, wind)
    (observed, fit) = fit_log(samples, sorting, @uncut(), errors.size)
    for estimate in estimates.estimate_all(observed, fit) {
      if estimate.wind == :unresolved {
        unresolved += 1
      } else {
        stated.get_or_insert(estimate.seen, []).push(holds_wind(estimate.wind, wind))
      }
    }
  }

  expect 20 * unresolved <= stated.values().sum(held => held.size)
  for _, held in stated {
    if held.size >= 100 { expect_19_in_20(held) }
  }
}

test "winds' margins hold in rough air with one flight an hour" {
  traffic = Traffic {
    flights: 60,
    logged_every: 2s,
    gusts: 1.8,
    holding: :track,
    apart: 1h,
    leg: 200s,
  }

  traffic.expect_winds_hold()
}

test "winds' margins hold however sparse the flights are, and however few hours are rough" {
  set_time_limit(120s)
  traffic = Traffic {
    flights: 120,
    logged_every: each(2s, 10s),
    gusts: each(0.8, 1.8),
    holding: each(fixed_wing),
    apart: each(6m, 30m, 1h),
    gusty_every: each(1, 3),
    turn: each(180.0, 360.0, 540.0),
    leg: 200s,
  }

  traffic.expect_winds_hold()
}

// What's added to a sensor's error, which changes after every ten of its flights.
const changes: List<Percent> = [0.0, 0.0, 0.0, 5.0, -7.0, 10.0, -12.0]

// Over runs in different winds, the margins of stints of `length` flights hold 19 times in 20, and
// so do those of the winds. Half of the stints' are no wider than `usual`.
fn Traffic.expect_stints_hold(self, length: Int, usual: Percent) {
  var rng = random.new(1), margins = List<Percent>(), held = List<Bool>(), winds = List<Bool>()
  of_flights = List<Size?>.filled_by(@flights, flight => flight / (8 * length) * 8 + flight % 8)
  count = @flights / length
  for run in 0..8 {
    wind = wind_of(run)
    added = List.filled_by(@flights / 10, _ => changes[rng.below(changes.size)])
    var (samples, sorting) = @fly_all(edit rng, wind)
    for edit sample in samples {
      change = added[sample.flight / 80 * 8 + sample.aircraft]
      sample.airspeed = sample.airspeed.map(reading => reading + 0.28 * F64(change))
    }

    (observed, fit) = fit_log(samples, sorting, of_flights, count)
    surveys = observed.map(cell => cell.survey)
    readings = sensors.count_readings(count, of_flights, samples, sorting.placements)
    for i, sensor in sensors.assess(List<Text>.filled(count, "RW"), readings, surveys, fit, 3.0) {
      bias = sensor.bias else continue
      truth = errors[i % 8] + added[i / 8 * length / 10 * 8 + i % 8]
      held.push(holds_error(bias, truth))
      margins.push(bias.margin)
    }

    for estimate in estimates.estimate_all(observed, fit) {
      if estimate.wind != :unresolved { winds.push(holds_wind(estimate.wind, wind)) }
    }
  }

  expect margins.size >= 7 * count
  expect_19_in_20(held)
  expect margins.sorted()[margins.size / 2] <= usual
  expect winds.size >= 100
  expect_19_in_20(winds)
}

test "stints' margins hold in a fleet that circles, whose sensors fail and are mended" {
  set_time_limit(120s)
  (length, gusts, usual): (Int, F64, Percent) =
    each((10, 0.8, 1.0), (10, 1.8, 1.8), (5, 1.8, 2.4), (1, 0.8, 3.0), (1, 1.8, 5.0))
  traffic = Traffic { flights: 160, logged_every: 4s, gusts, holding: each(fixed_wing) }
  traffic.expect_stints_hold(length, usual)
}

test "stints' margins hold in rough air, where crossing flights show few of its gusts" {
  set_time_limit(120s)
  (length, usual): (Int, Percent) = each((10, 4.6), (5, 6.5), (2, 10.0), (1, 12.0))
  traffic = Traffic {
    flights: 240,
    logged_every: 4s,
    gusts: 1.8,
    holding: each(fixed_wing),
    turn: 0.0,
    leg: 20s,
    tracks: [0.0, 120.0, 240.0],
  }

  traffic.expect_stints_hold(length, 30.0)
  Traffic { ..traffic, is_together: true }.expect_stints_hold(length, usual)
}
