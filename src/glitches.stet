// Finds the samples whose ground velocity or airspeed doesn't follow on from their neighbors'.
import ./cells { lowest_speed }
import ./earth { Vector }
import ./flights { is_fast, trips_of }
import ./logs { Sample }
import ./speeds { middle_of, wild_reading }

// How far gusts and noise may put a velocity from halfway between its neighbors, in meters per
// second.
const jitter = 1.0

// A turn adds this share of the distance between those neighbors, which allows up to 70 degrees
// from one sample to the next. It has to be under a half, which is what a sudden jump gives.
const bend = 1.0 / 3.0

// A sample is compared with this many on each side of it.
const neighbors_each_side = 2

// Gusts seldom move a velocity by this many meters per second within this time.
const least_jump = 5.0
const jump_time = 30s

// Marks the samples that their neighbors show to be wrong. This looks at whole flights, since the
// edge of a cell can leave a sample with no neighbors in it. `samples` are in order of flight and
// time.
pub fn mark_faults(take samples: List<Sample>) -> List<Sample> {
  claim result.size == (old samples).size
  claim every i, sample in old samples {
    identical(result[i], Sample { ..sample, is_faulty: result[i].is_faulty })
  }

  faults = samples.chunks_by(sample => sample.flight).flat_map(faults_in)
  for i in 0..samples.size { samples[i].is_faulty = faults[i] }
  samples
}

// Whether each of one flight's samples is wrong. Those that it logged while standing are nobody's
// neighbors, or its first and last in the air would seem to jump away from them.
fn faults_in(flight: [Sample]) -> List<Bool> {
  var positions = List<Size>(), faults = List.filled(flight.size, false)
  for i, trip in trips_of(flight) {
    if trip is not none or (flight[i].phase == :cruise and is_fast(flight[i])) { positions.push(i) }
  }

  flown = positions.map(i => flight[i])
  is_smooth = smoothness(flown)
  for i, at in positions {
    faults[at] = is_jump(flown, is_smooth, i) or is_wild(flown, i)
  }

  faults
}

// The sample has neighbors that change smoothly, and it's far from all of those.
fn is_jump(samples: [Sample], is_smooth: [Bool], at: Int) -> Bool {
  if is_smooth[at] { return false }
  sound = around(samples, at).filter(i => {
    is_smooth[i] and samples[max(i, at)].time - samples[min(i, at)].time <= jump_time
  })

  not sound.is_empty()
    and sound.all(i => (samples[i].ground - samples[at].ground).length() > least_jump)
}

// The reading is far from the median of those around it. One that agrees with the one before or
// after is spared, since an aircraft can really slow down for a moment.
fn is_wild(samples: [Sample], at: Int) -> Bool {
  own = usable_reading(samples[at]) else return false
  for i in [at - 1, at + 1] {
    next = samples.get(i) else continue
    reading = usable_reading(next) else continue
    if (reading - own).abs() <= wild_reading { return false }
  }

  (low, high) = middle_of(around(samples, at).filter_map(i => usable_reading(samples[i])))
  own < low - wild_reading or own > high + wild_reading
}

fn usable_reading(sample: Sample) -> F64? {
  reading = try sample.airspeed
  if reading < lowest_speed { none } else { reading }
}

// The positions of a sample and its neighbors.
fn around(samples: [Sample], at: Int) -> List<Int> {
  first = max(at - neighbors_each_side, 0)
  List.filled_by(min(at + neighbors_each_side + 1, samples.size) - first, i => first + i)
}

// Keeps a cell's samples that are among three in a row that change smoothly. A flight with no such
// three has nothing to judge its samples by, so it keeps them all. `samples` are in order of flight
// and time.
pub fn without_glitches(samples: [Sample]) -> List<Sample> {
  claim every kept in result {
    any sample in samples { identical(sample, kept) }
  }

  is_smooth = smoothness(samples)
  var smooth_flights = Set<Size>(), kept = List<Sample>()
  for i, sample in samples {
    if is_smooth[i] { smooth_flights.add(sample.flight) }
  }

  for i, sample in samples {
    if is_smooth[i] or not smooth_flights.has(sample.flight) { kept.push(sample) }
  }

  kept
}

// Whether each sample is among three in a row of its flight that change smoothly.
fn smoothness(samples: [Sample]) -> List<Bool> {
  var is_smooth = List.filled(samples.size, false)
  for last in 2..samples.size {
    (before, middle, after) = (samples[last - 2], samples[last - 1], samples[last])
    if before.flight == after.flight and is_between(before.ground, middle.ground, after.ground) {
      for i in last - 2..=last { is_smooth[i] = true }
    }
  }

  is_smooth
}

fn is_between(before: Vector, middle: Vector, after: Vector) -> Bool {
  (middle - before.mix(after, 0.5)).length() <= jitter + bend * (after - before).length()
}
