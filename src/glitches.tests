import vectors { vec2 }
import ./earth { Bearing }
import ./fixtures { WindPart, cruising }

// A sample on each heading, at 28 m/s through the air.
fn headed(headings: [Int], flight: Size = 0, wind: Vector = vec2(0.0, 0.0)) -> List<Sample> {
  headings.map(heading => Sample {
    ..cruising(),
    flight,
    ground: earth.toward(F64(heading)).scale(28.0) + wind,
  })
}

fn kept_tracks(samples: [Sample]) -> List<Int> {
  without_glitches(samples).map(sample => Int(earth.bearing(sample.ground)))
}

test "one or two glitches are left out, wherever they are" {
  (good, stray) = (headed([90, 91, 90]), headed(List.filled(each(1, 2), each(0, 70, 270))))
  expect kept_tracks(stray + good + stray + good + stray) == [90, 91, 90, 90, 91, 90]
}

test "a glitch in speed alone is left out" {
  fast = Sample { ..cruising(), ground: vec2(36.0, 0.0) }
  expect without_glitches(headed([90, 90, 90]) + [fast]) == headed([90, 90, 90])
}

test "a longer burst is left out if no three of it happen to line up" {
  expect kept_tracks(headed([90, 90, 90, 10, 200, 330, 150, 90, 90, 90])) == List.filled(6, 90)
}

type TurnRate = Int where -70 <= it <= 70

test "no part of a steady turn is left out" (first: Bearing, rate: TurnRate, east: WindPart) {
  headings = [0, 0, 0, 1, 2, 3, 4, 4, 4].map(steps => first + steps * rate)
  samples = headed(headings, wind: vec2(F64(east), 3.0))
  expect without_glitches(samples) == samples
}

test "each flight is judged by its own samples" {
  samples = headed([0, 0, 0, 90]) + headed([90, 90], flight: 1) + headed([45], flight: 2)
  expect kept_tracks(samples) == [0, 0, 0, 90, 90, 45]
}
