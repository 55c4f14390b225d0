// Measures gusts by how much the tailwind varies along a straight pass. Unlike the fit's misfits,
// that shows them even if no two flights share a cell.
import ./logs { Sample }
import ./speeds { airspeed_of, middle_of }

// A shorter pass shows little but noise.
const shortest_pass = 15s

// A gust lasts for about half a minute, so a pass only shows part of its variance. One
// that takes this many seconds shows half.
const half_shown_seconds = 80.0

// One pass that varies may only have gone around a bend.
const fewest_passes = 3

// The gusts' variance, going by one pass. `samples` are in order of time.
pub fn shown_by(samples: [Sample]) -> F64? {
  duration = samples[samples.size - 1].time - samples[0].time
  if samples.size < 3 or duration < shortest_pass { return none }

  // A gust moves both the ground speed and the tailwind. The throttle moves only the first, and a
  // noisy sensor only the second, so neither adds to their covariance.
  mean = samples.sum(sample => sample.ground.length()) / F64(samples.size)
  products = samples.sum(sample => {
    speed = sample.ground.length()
    (speed - mean) * (speed - airspeed_of(sample))
  })

  products / F64(samples.size) * (1.0 + half_shown_seconds / duration.float_seconds())
}

// The median of what passes have shown, or zero if there are too few to tell.
pub fn typical(shown: [F64]) -> F64 {
  if shown.size < fewest_passes { return 0.0 }
  (low, high) = middle_of(shown)
  (low + high) / 2.0
}
