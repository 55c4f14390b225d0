import random
import ./earth { Bearing }
import ./fixtures { WindPart, flown }
import ./logs { Sample }

fn wind_from(survey: Survey, scales: [F64] = [1.0]) -> Vector { best_fit(survey, scales) }

test "two tracks at a right angle give back the wind" (
  track: Bearing,
  east: WindPart,
  north: WindPart,
) {
  wind = vec2(F64(east), F64(north))
  survey = views.survey(flown([track, track + 90], wind))
  expect (wind_from(survey) - wind).length() < 0.01
  expect not has_rival(survey, [1.0], wind_from(survey))
}

test "a sensor's scale is taken out" {
  survey = views.survey(flown([0, 90], vec2(3.0, -4.0), scale: 1.2))
  expect (wind_from(survey, [1.2]) - vec2(3.0, -4.0)).length() < 0.01
}

test "a line gives the tailwind each way" {
  survey = views.survey(flown([90, 270], vec2(3.0, 0.0)))
  expect (wind_from(survey) - vec2(3.0, -3.0)).length() < 0.01
}

test "a strong crosswind on nearly opposite tracks has a mirror image" {
  survey = views.survey(flown([23, 157], vec2(16.0, 0.0)))
  expect survey.geometry == :crossed
  expect (wind_from(survey) - vec2(16.0, 0.0)).length() > 5.0
  expect has_rival(survey, [1.0], wind_from(survey))
}

test "a full circle shows even a gale" {
  survey = views.survey(flown(fixtures.circle, vec2(22.0, 0.0)))
  expect (wind_from(survey) - vec2(22.0, 0.0)).length() < 0.01
  expect not has_rival(survey, [1.0], wind_from(survey))
}

test "one view that's wildly wrong hardly moves the wind" {
  samples = flown(fixtures.circle, vec2(3.0, 4.0)) + flown([0], vec2(0.0, 40.0), flight: 1)
  expect (wind_from(views.survey(samples)) - vec2(3.0, 4.0)).length() < 0.5
}

test "without gusts, the track gives the same heading as the ground velocity" {
  survey = views.survey(flown(fixtures.circle, vec2(3.0, -7.0)))
  steady = steady_equations(survey, [1.0], vec2(3.0, -7.0))
  for i, equation in equations(survey, [1.0], vec2(3.0, -7.0)) {
    expect (equation.slope - steady[i].slope).length() < 1e-9
  }
}

// Flights that hold each of `tracks` in turn, each in a gust of its own.
fn in_gusts(edit rng: random.Rng, flights: Int, tracks: [Int], wind: Vector, size: F64) -> Survey {
  var samples = List<Sample>()
  for flight in 0..flights {
    met = wind + vec2(rng.normal(), rng.normal()).scale(size)
    samples += flown([tracks[flight % tracks.size]], met, flight: flight)
  }

  views.survey(samples)
}

type Apart = Int where 60 <= it <= 120
type Flights = Int where 8 <= it <= 200

test "gusts on two tracks never make a gale the rival of a light wind" (
  track: Bearing,
  apart: Apart,
  flights: Flights,
  seed: u64,
) {
  var rng = random.new(seed)
  for size in [0.8, 1.8] {
    survey = in_gusts(edit rng, flights, [track, track + apart], vec2(2.0, 1.0), size)
    expect not has_rival(survey, [1.0], wind_from(survey))
  }
}

test "gusts on two tracks never rule out a mirror image" (flights: Flights, seed: u64) {
  var rng = random.new(seed)

  // Each gust has its opposite, or their mean could carry one of the two winds over the limit for a
  // gale.
  var samples = List<Sample>()
  for pair in 0..flights / 2 {
    puff = vec2(rng.normal(), rng.normal()).scale(0.8)
    for i, met in [vec2(16.0, 0.0) + puff, vec2(16.0, 0.0) - puff] {
      samples += flown([[23, 157][pair % 2]], met, flight: 2 * pair + i)
    }
  }

  survey = views.survey(samples)
  expect has_rival(survey, [1.0], wind_from(survey))
}

test "gusts on a wide crossing don't carry its fit to the gale" {
  var rng = random.new(11)
  for size in [0.8, 1.8] {
    expect wind_from(in_gusts(edit rng, 9, [0, 120], vec2(2.0, 1.0), size)).length() < 7.0
  }
}
