// Finds the samples whose ground velocity doesn't follow on from their neighbors'.
import ./earth { Vector }
import ./logs { Sample }

// How far gusts and noise may put a velocity from halfway between its neighbors, in meters per
// second.
const jitter = 1.0

// A turn adds this share of the distance between those neighbors, which allows up to 70 degrees
// from one sample to the next. It has to be under a half, which is what a sudden jump gives.
const bend = 1.0 / 3.0

// Keeps the samples that are among three in a row that change smoothly. A flight with no such three
// has nothing to judge its samples by, so it keeps them all. `samples` are in order of flight and
// time.
pub fn without_glitches(samples: [Sample]) -> List<Sample> {
  claim every kept in result {
    any sample in samples { identical(sample, kept) }
  }

  var is_smooth = List.filled(samples.size, false), smooth_flights = Set<Size>()
  for last in 2..samples.size {
    (before, middle, after) = (samples[last - 2], samples[last - 1], samples[last])
    if before.flight == after.flight and is_between(before.ground, middle.ground, after.ground) {
      for i in last - 2..=last { is_smooth[i] = true }
      smooth_flights.add(middle.flight)
    }
  }

  var kept = List<Sample>()
  for i, sample in samples {
    if is_smooth[i] or not smooth_flights.has(sample.flight) { kept.push(sample) }
  }

  kept
}

fn is_between(before: Vector, middle: Vector, after: Vector) -> Bool {
  (middle - before.mix(after, 0.5)).length() <= jitter + bend * (after - before).length()
}
