import random
import vectors { vec2 }
import ./fixtures { WindPart, circle, fit_surveys, flown }
import ./logs { Sample }

type Percent = Int where 40 <= it <= 200

fn fit_cells(cells: [List<Sample>], aircraft: Size) -> Fit {
  fit_surveys(cells.map(cell => views.survey(cell)), aircraft)
}

fn Fit.deviation(self, stint: Size) -> F64 { @covariance.rows[stint][stint].sqrt() }

test "circles give back both the wind and the scale" (
  reads: Percent,
  east: WindPart,
  north: WindPart,
) {
  (wind, scale) = (vec2(F64(east), F64(north)), F64(reads) / 100.0)
  fitted = fit_cells(List.filled(30, flown(circle, wind, scale: scale)), 1)
  expect fitted.scales[0].is_near(scale, 0.001)
  expect (fitted.unknowns[0] - wind).length() < 0.01
}

test "an aircraft that never turns is calibrated by one that does" {
  wind = vec2(4.0, -3.0)
  var cells = List<List<Sample>>()
  for hour in 0..200 {
    cells.push(flown(circle, wind, flight: 2 * hour))
    cells.push(
      flown([90], wind, flight: 2 * hour)
        + flown([90], wind, aircraft: 1, flight: 2 * hour + 1, scale: 0.9)
    )
  }

  fitted = fit_cells(cells, 2)
  expect fitted.scales[0].is_near(1.0, 0.001) and fitted.scales[1].is_near(0.9, 0.001)
}

test "a turn in one cell corrects the wind at a crossing in another" {
  wind = vec2(-2.0, 6.0)
  crossing = flown([0, 90], wind, scale: 1.1)
  fitted = fit_cells([crossing] + List.filled(30, flown(circle, vec2(5.0, 0.0), scale: 1.1)), 1)
  expect (fitted.unknowns[0] - wind).length() < 0.02
}

test "a prevailing wind on one or two tracks says nothing about a sensor" {
  var rng = random.new(1), cells = List<List<Sample>>()
  second_track = each(0, 90, 180)
  for hour in 0..500 {
    var cell = List<Sample>()
    for pass in 0..6 {
      wind = vec2(-5.0 + 0.8 * rng.normal(), -5.0 + 0.8 * rng.normal())
      cell += flown(
        [pass % 2 * second_track],
        wind,
        flight: 6 * hour + pass,
        scale: 1.0 + 0.01 * rng.normal(),
      )
    }

    cells.push(cell)
  }

  fitted = fit_cells(cells, 1)
  expect fitted.scales[0].is_near(1.0, 0.005)
  expect fitted.deviation(0).is_near(0.05, 0.005)
}

test "a wind that changed between two flights isn't blamed on their sensors" {
  tracks: List<Int> = each([90], [90, 30])
  cell = flown(tracks, vec2(3.0, 0.0)) + flown(tracks, vec2(4.5, 0.0), aircraft: 1, flight: 1)
  fitted = fit_cells(List.filled(30, cell) + List.filled(30, flown(circle, vec2(3.0, 0.0))), 2)
  expect fitted.scales[1].is_near(1.0, 2.0 * fitted.deviation(1))
}

// A cell of views by aircraft 1 to 3, with random speeds of up to `fastest`.
fn nonsense(edit rng: random.Rng, fastest: F64) -> List<Sample> {
  var cell = List<Sample>()
  for _ in 0..rng.between(1, 12) {
    flight = rng.between(1, 6)
    ground = earth.toward(360.0 * rng.float()).scale(5.0 + (fastest - 5.0) * rng.float())
    airspeed = 5.0 + (fastest - 5.0) * rng.float()
    cell += List.filled(3, Sample {
      ..fixtures.cruising(),
      aircraft: 1 + flight % 3,
      flight,
      ground,
      airspeed,
    })
  }

  cell
}

test "logs that make no sense don't spoil the fit of an aircraft elsewhere" {
  set_time_limit(120s)
  var rng = random.new(2)
  fastest = each(40.0, 340.0)
  for _ in 0..300 {
    var cells = List.filled(30, flown(circle, vec2(3.0, 0.0), scale: 1.05))
    for _ in 0..rng.between(1, 4) { cells.push(nonsense(edit rng, fastest)) }
    fitted = fit_cells(cells, 4)
    expect fitted.scales[0].is_near(1.05, 0.001) and fitted.deviation(0) < 0.01
    expect fitted.covariance.rows.all(row => row.all(entry => entry.is_finite()))
  }
}

test "a sensor whose readings scatter is less certain than gusts alone would leave it" {
  wind = vec2(3.0, 0.0)
  steady = fit_cells(List.filled(10, flown(circle, wind)), 1)
  erratic =
    circle.flat_map(track => flown([track], wind, scale: if track % 60 == 0 { 0.95 } else { 1.05 }))
  expect fit_cells(List.filled(10, erratic), 1).deviation(0) > 1.5 * steady.deviation(0)
}

test "gusts that push crossing flights off their tracks don't measure a sensor" {
  var rng = random.new(1)
  cells = List.filled_by(80, hour => {
    var cell = List<Sample>()
    for pass in 0..10 {
      gust = vec2(rng.normal(), rng.normal()).scale(1.8)
      steady = flown([pass % 2 * 90], vec2(-4.0, -4.0), flight: 10 * hour + pass)
      cell += steady.map(sample => Sample { ..sample, ground: sample.ground + gust })
    }

    cell
  })

  fitted = fit_cells(cells, 1)
  expect fitted.scales[0].is_near(1.0, 2.0 * fitted.deviation(0))
  expect fitted.deviation(0) > 0.05
}

type Several = Int where 1 <= it <= 3

test "however sensors disagree on one line, their margins hold the truth" (
  reads: Percent,
  sound: Several,
  faulty: Several,
) {
  // Nothing on one line could show that the majority is the one that's wrong.
  scales = List.filled(sound, 1.0) + List.filled(min(faulty, sound), F64(reads) / 100.0)
  var cell = List<Sample>()
  for flight in 0..4 * scales.size {
    aircraft = flight % scales.size
    cell += flown([90], vec2(3.0, 0.0), aircraft, flight, scales[aircraft])
  }

  fitted = fit_cells([cell], scales.size)
  for i, scale in scales {
    expect (fitted.scales[i] / scale).ln().abs() <= 2.0 * fitted.deviation(i)
  }
}

// `stints` has each flight's stint, of which there are `count`.
fn fit_stints(
  cells: [List<Sample>],
  stints: [Size?],
  count: Size,
  serviced: Map<Size, Moment> = Map(),
) -> Fit {
  var surveys = cells.map(cell => views.survey(cell))
  for edit survey in surveys { survey.assign(stints) }
  fit_surveys(surveys, count, serviced)
}

// Each flight is a stint of its own, with the same number.
fn fit_flights(cells: [List<Sample>], flights: Size, serviced: Map<Size, Moment> = Map()) -> Fit {
  fit_stints(cells, List<Size?>.filled_by(flights, flight => flight), flights, serviced)
}

fn Fit.holds(self, stint: Size, scale: F64) -> Bool {
  (@scales[stint] / scale).ln().abs() <= 2.0 * @deviation(stint)
}

type Cuts = Int where 1 <= it <= 12

test "two aircraft on one line split their disagreement as before, however one is cut" (
  reads: Percent,
  cuts: Cuts,
) {
  wind = vec2(3.0, 0.0)
  var cell = List<Sample>()
  for flight in 0..cuts { cell += flown([90], wind, 0, flight, F64(reads) / 100.0) }
  cell += flown([90], wind, 1, cuts)
  (whole, cut) = (fit_cells([cell], 2), fit_flights([cell], cuts + 1))
  for i in 0..cuts { expect cut.scales[i].is_near(whole.scales[0], 0.002) }
  expect cut.scales[cuts].is_near(whole.scales[1], 0.002)
}

test "margins hold on one line, whichever aircraft is wrong, and in however few stints they meet" (
  reads: Percent,
  is_cut_one_wrong: Bool,
  met: Cuts,
  apart: Cuts,
) {
  (wind, wrong) = (vec2(3.0, 0.0), F64(reads) / 100.0)
  (own, other) = if is_cut_one_wrong { (wrong, 1.0) } else { (1.0, wrong) }

  // Stint 0 is the other aircraft's. A stint has four flights, since one would hardly measure it.
  var cells = List<List<Sample>>()
  for stint in 1..=met + apart {
    for _ in 0..4 {
      flight = 2 * cells.size
      beside = if stint <= met { (1, other) } else { (0, own) }
      cells.push(
        flown([90], wind, 0, flight, own) + flown([90], wind, beside.0, flight + 1, beside.1)
      )
    }
  }

  // A stint that doesn't meet the other aircraft flies beside its own aircraft's last stint.
  last = met + apart + 1
  stints = List<Size?>.filled_by(2 * cells.size, flight => {
    stint = 1 + flight / 8
    if flight % 2 == 0 { stint } else if stint <= met { 0 } else { last }
  })

  fitted = fit_stints(cells, stints, last + 1)
  expect fitted.holds(0, other)
  for stint in 1..=met { expect fitted.holds(stint, own) }
}

test "a stint that nothing measures keeps its sensor's fault, unless it's been serviced" {
  wind = vec2(3.0, 0.0)
  var cells = List.filled_by(20, flight => flown(circle, wind, 0, flight, 0.7))
  cells.push(flown([90], wind, 0, 20, 0.7))
  expect fit_flights(cells, 21).holds(20, 0.7)

  // After a service, it's taken for just what an aircraft with no flights is.
  whole = fit_cells(cells[..20], 2)
  cut = fit_flights(cells, 21, Map.of_pairs([(20, fixtures.eight_oclock)]))
  expect cut.scales[20].is_near(whole.scales[1], 0.001)
  expect cut.deviation(20).is_near(whole.deviation(1), 0.001)
}

test "a mended sensor's margin holds, however little has measured it since" (
  reads: Percent,
  before: Cuts,
) {
  wind = vec2(3.0, 0.0)
  var fleet = List.filled_by(4, i => flown(circle, wind, 1 + i, i))
  for flight in 5..5 + before {
    fleet.push(flown(circle, wind, 0, flight, F64(reads) / 100.0))
  }

  plans: List<List<Int>> = [[90], [0, 90], [0, 45, 90], copy circle[..]]
  for tracks in plans {
    expect fit_flights(fleet + [flown(tracks, wind, 0, 4)], 5 + before).holds(4, 1.0)
  }
}

test "stints that make no sense don't spoil the fit of an aircraft elsewhere" {
  set_time_limit(120s)
  var rng = random.new(2)
  fastest = each(40.0, 340.0)
  for _ in 0..100 {
    var cells = List.filled(30, flown(circle, vec2(3.0, 0.0), scale: 1.05))
    for _ in 0..rng.between(1, 4) { cells.push(nonsense(edit rng, fastest)) }
    fitted = fit_flights(cells, 7)
    expect fitted.scales[0].is_near(1.05, 0.001) and fitted.deviation(0) < 0.01
    expect fitted.covariance.rows.all(row => row.all(entry => entry.is_finite()))
  }
}
