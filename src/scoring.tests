// Compares what was found in simulated flights with the truth.
import ./analysis { Findings }
import ./earth { Vector }
import ./estimates { Wind }
import ./sensors { Bias, Percent, Sensor, Verdict }
import ./tables

// The rows of the sensors table.
pub fn sensors_in(findings: Findings) -> List<Sensor> { tables.of(findings).sensors }

pub fn verdicts_in(findings: Findings) -> List<Verdict> {
  sensors_in(findings).map(sensor => sensor.verdict)
}

// A wind that's unresolved has no margin, so it holds nothing.
pub fn holds_wind(found: Wind, truth: Vector) -> Bool {
  match found {
    :full(velocity, margin) => (velocity - truth).length() <= margin
    :tailwind(track, speed, margin) => speed.is_near(truth.dot(earth.toward(F64(track))), margin)
    :unresolved => false
  }
}

pub fn holds_error(found: Bias?, truth: Percent) -> Bool {
  found is some(bias) and (bias.error - truth).abs() <= bias.margin
}

// `held` says of each margin whether it held the truth.
pub fn expect_19_in_20(held: [Bool]) {
  expect 20 * held.count(is_held => is_held) >= 19 * held.size
}
