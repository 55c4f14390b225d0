import random
import ./fixtures { WindPart, circle, fit_surveys, flown }

fn estimate_alone(take samples: List<Sample>) -> Estimate {
  cell = Cell(CellKey { section: 0, floor: 0, hour: 0 }, samples)
  fit = fit_surveys([cell.survey], 1)
  estimate(cell, fit, fit.unknowns[0])
}

type Wobble = Int where 0 <= it < 45
type Flight = Int where 0 <= it < 4

test "no number of flights along one line gives a full wind" (
  line: Bearing,
  passes: List<(Wobble, Bool)>,
  east: WindPart,
) {
  wind = vec2(F64(east), 3.0)
  var samples = flown([line], wind)
  for flight, (wobble, is_back) in passes {
    samples += flown([line + wobble + if is_back { 180 } else { 0 }], wind, flight: flight)
  }

  found = estimate_alone(samples)
  expect found.wind is not :full(_, _)
  expect found.flights.size == max(passes.size, 1)
}

test "each flight counts once, however often it comes through" (passes: List<(Flight, Bearing)>) {
  if passes.is_empty() { return }
  samples = passes.flat_map(((flight, track)) => flown([track], vec2(3.0, 1.0), flight: flight))
  expect estimate_alone(samples).flights.size
    == [0, 1, 2, 3].count(flight => passes.any(pass => pass.0 == flight))
}

test "out and back gives the tailwind, whatever the crosswind" (north: WindPart) {
  found = estimate_alone(flown([270, 90], vec2(-4.0, F64(north))))
  expect found.seen == :both_ways
  expect found.wind is :tailwind(90, speed, _) and speed.is_near(-4.0, 0.01)
}

test "one way gives a tailwind whose margin allows for the unknown sensor" {
  found = estimate_alone(flown([90], vec2(4.0, 0.0), scale: 1.08))
  expect found.wind is :tailwind(90, speed, margin) and speed.is_near(4.0, margin) and margin < 4.0
}

test "one flight's circle gives a full wind, with the margin of one gust" {
  found = estimate_alone(flown(circle, vec2(4.0, -2.0)))
  expect found.seen == :turn
  :full(velocity, margin) = found.wind else panic("the wind isn't full")
  expect (velocity - vec2(4.0, -2.0)).length() < 0.01 and margin.is_near(2.45 * 0.8, 0.001)
}

test "a lone flight's margin is wider when other cells show that the air is rough" {
  cell = Cell(CellKey { section: 0, floor: 0, hour: 0 }, flown(circle, vec2(4.0, 0.0)))
  rough = flown([90], vec2(3.0, 0.0), flight: 1) + flown([90], vec2(5.0, 0.0), flight: 2)
  fit = fit_surveys([cell.survey, views.survey(rough)], 1)

  // The variance of 3 and 5 is 2. Gusts make up 0.64 of a view's usual 0.69, and noise the rest.
  expect estimate(cell, fit, fit.unknowns[0]).wind is :full(_, margin)
    and margin.is_near(2.45 * (2.0 * 0.64 / 0.69).sqrt(), 0.001)
}

test "flights that disagree widely leave the wind unresolved" {
  samples = flown([0, 90], vec2(8.0, 8.0)) + flown([0, 90], vec2(-8.0, -8.0), flight: 1)
  expect estimate_alone(samples).wind == :unresolved
}

test "a wind that can't be told from its mirror image is unresolved" {
  var samples = List<Sample>()
  for flight in 0..30 { samples += flown([23, 157], vec2(17.0, 0.0), flight: flight) }
  cell = Cell(CellKey { section: 0, floor: 0, hour: 0 }, samples)
  turns = List.filled(50, views.survey(flown(circle, vec2(0.0, 0.0))))
  fit = fit_surveys([cell.survey] + turns, 1)

  // The margin alone wouldn't have stopped it.
  variance = wind_margins.covariance(fit, cell.survey, fit.unknowns[0], 0.0).largest_eigenvalue()
  expect useful_margin(variance, vector_deviations) is not none
  expect estimate(cell, fit, fit.unknowns[0]).wind == :unresolved
}

// What's found for `samples` in hour 0, if flights circled in `wind` elsewhere in another hour.
fn wind_beside_circles(take samples: List<Sample>, wind: Vector, hour: Int) -> Wind {
  line = Cell(CellKey { section: 0, floor: 0, hour: 0 }, samples)
  turn = Cell(CellKey { section: 1, floor: 0, hour }, flown(circle, wind))
  cells = [line] + List.filled(30, turn)
  estimate_all(cells, fit_surveys(cells.map(cell => cell.survey), 1))[0].wind
}

test "a one-way margin holds the loss to a crosswind that was seen within an hour" {
  wind = vec2(2.0, each(-13.0, 13.0))
  loss = 28.0 - (28.0 * 28.0 - 13.0 * 13.0).sqrt()
  for hour in -2..=2 {
    :tailwind(90, speed, margin) =
      wind_beside_circles(flown([90], wind), wind, hour) else panic("it's flown one way")
    expect speed.is_near(2.0 - loss, 0.01)
    expect margin.is_near(if hour.abs() <= 1 { 1.67 + loss } else { 2.28 }, 0.02)
  }
}

test "a strong wind along the track doesn't widen the margin" {
  wind = vec2(13.0, 0.0)
  expect wind_beside_circles(flown([90], wind), wind, 0) is :tailwind(90, _, margin)
    and margin.is_near(2.28, 0.02)
}

test "a gale across a one-way track leaves it unresolved" {
  wind = vec2(0.0, 18.0)
  expect wind_beside_circles(flown([90], wind), wind, 0) == :unresolved
}

test "the margin holds a strong crosswind that leaks into a bent line" {
  wind = vec2(0.0, 17.0)
  samples = flown([80, 80, 80, 80, 280], wind)
  expect wind_beside_circles(samples, wind, 0) is :tailwind(track, speed, margin)
    and speed.is_near(wind.dot(earth.toward(F64(track))), margin)
}

test "the margin allows for the strongest crosswind that was seen, if it's over 7.5 m/s" {
  (crosswind, is_widened) = each((7.4, false), (7.6, true))
  key = CellKey { section: 0, floor: 0, hour: 0 }
  calm = Cell(key, flown(circle, vec2(0.0, 0.0)))
  windy = Cell(key, flown(circle, vec2(0.0, crosswind)))
  cells = [Cell(key, flown([90], vec2(0.0, 0.0))), calm, windy] + List.filled(30, calm)
  found = estimate_all(cells, fit_surveys(cells.map(cell => cell.survey), 1))
  expect found[0].wind is :tailwind(90, _, margin) and (margin > 2.5) == is_widened
}

test "the cells are in order of section, height and hour" {
  keys = [(0, 0, 5), (0, 0, 6), (0, 100, 4), (1, -100, 3)].map(((section, floor, hour)) => CellKey {
    section,
    floor,
    hour,
  })

  var members = Map<CellKey, List<Size>>()
  for key in keys.reversed() { members[key] = [0] }
  found = cells_of([fixtures.cruising()], Sorting { placements: [], members })
  expect found.map(cell => cell.key) == keys
}

// Flights through one cell, on each of `headings` in turn, in a wind from the east. A gust pushes
// each off its track.
fn buffeted(
  edit rng: random.Rng,
  flights: Int,
  headings: [F64],
  airspeed: F64,
  wind: F64,
  gust: F64,
) -> List<Sample> {
  var samples = List<Sample>()
  for flight in 0..flights {
    air = earth.toward(headings[flight % headings.size]).scale(airspeed)
    ground = air + vec2(gust * rng.normal() - wind, gust * rng.normal())
    if ground.length() >= 5.0 {
      samples += List.filled(5, Sample { ..fixtures.cruising(), flight, ground, airspeed })
    }
  }

  samples
}

test "slow flights straight into a gusty wind get no full wind" {
  var rng = random.new(u64(each(0..8)))
  samples = buffeted(edit rng, 60, [90.0], 12.0, 4.0, 1.8)
  expect estimate_alone(samples).wind is not :full(_, _)
}

test "no gusts on one line make a full wind, at any speed or in any traffic" {
  var rng = random.new(1)
  headings: List<F64> = each([90.0], [90.0, 270.0], [70.0])
  (airspeed, share, gust) = (each(12.0, 16.0, 28.0), each(0.3, 0.45, 0.6), each(0.8, 1.8, 3.0))
  for flights in 20..=400 by 20 {
    samples = buffeted(edit rng, flights, headings, airspeed, share * airspeed, gust)
    expect estimate_alone(samples).wind is not :full(_, _)
  }
}

test "flights that really cross get a full wind in those gusts" {
  var rng = random.new(1)
  (airspeed, gust) = each((12.0, 0.8), (20.0, 1.8), (28.0, 3.0))
  for flights in 20..=400 by 20 {
    samples = buffeted(edit rng, flights, [90.0, 0.0], airspeed, 3.0, gust)
    expect wind_beside_circles(samples, vec2(0.0, 0.0), 5) is :full(_, _)
  }
}
