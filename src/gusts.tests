import vectors { vec2 }
import ./fixtures { cruising, eight_oclock }

// Four samples whose ground speed and reading are high and low by turns.
fn pass(duration: Duration, ground: F64, reading: F64) -> List<Sample> {
  List.filled_by(4, i => {
    sign = if i % 2 == 0 { 1.0 } else { -1.0 }
    Sample {
      ..cruising(),
      time: eight_oclock + duration * i / 3,
      ground: vec2(25.0 + sign * ground, 0.0),
      airspeed: 28.0 + sign * reading,
    }
  })
}

test "a pass of 80 seconds shows half of the gusts, and a short one shows nothing" {
  expect shown_by(pass(80s, 1.0, 0.0)) == 2.0
  expect shown_by(pass(14s, 1.0, 0.0)) is none
}

test "neither the throttle nor a noisy sensor is a gust" {
  expect shown_by(pass(80s, 1.0, 1.0)) == 0.0
  expect shown_by(pass(80s, 0.0, 1.0)) == 0.0
}

test "one pass doesn't make the air rough" {
  expect typical([0.5, 9.0]) == 0.0
  expect typical([0.5, 9.0, 0.25]) == 0.5
}
