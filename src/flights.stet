// Puts each flight's samples in order, and finds its launch and landing if the log doesn't say.
part proofs/flights

import ./cells { lowest_speed }
import ./logs { Phase, Sample }

// A flight that isn't seen moving for longer than this has landed in between.
const longest_pause = 10m

// How long a launch and a landing are taken to last.
pub data Windows { launch: Duration, landing: Duration }

// The times of a trip's first and last moving samples.
pub data Trip { launched: Moment, landed: Moment }

// Nothing ties the later sample to the earlier: it's of another flight, or over 10 minutes later.
spec fn is_gap(before: Sample, after: Sample) -> Bool {
  after.flight != before.flight or after.time - before.time > 10m
}

// Here and below, `log` is in order of flight and time, with no repeats.
spec fn starts_three_moving(log: [Sample], first: Int) -> Bool {
  0 <= first < log.size - 2
    and log[first].ground.length() >= 5.0
    and log[first + 1].ground.length() >= 5.0
    and log[first + 2].ground.length() >= 5.0
    and not is_gap(log[first], log[first + 1])
    and not is_gap(log[first + 1], log[first + 2])
}

spec fn moves(log: [Sample], at: Int) -> Bool {
  starts_three_moving(log, at)
    or starts_three_moving(log, at - 1)
    or starts_three_moving(log, at - 2)
}

// The sample is moving, or is in a stop of no more than 10 minutes.
spec fn is_on_trip(log: [Sample], at: Int) -> Bool {
  any before in 0..log.size {
    any after in 0..log.size {
      before <= at <= after
        and moves(log, before)
        and moves(log, after)
        and not is_gap(log[before], log[after])
    }
  }
}

// The sample is moving, and its flight didn't move in the 10 minutes before it.
spec fn is_first(log: [Sample], edge: Int) -> Bool {
  moves(log, edge) and every other in 0..edge {
    if moves(log, other) { is_gap(log[other], log[edge]) }
  }
}

// The sample is moving, and its flight didn't move in the 10 minutes after it.
spec fn is_last(log: [Sample], edge: Int) -> Bool {
  moves(log, edge) and every other in edge + 1..log.size {
    if moves(log, other) { is_gap(log[edge], log[other]) }
  }
}

spec fn is_launching(log: [Sample], sample: Sample, launch: Duration) -> Bool {
  any at, edge in log {
    edge.flight == sample.flight
      and edge.time <= sample.time
      and sample.time - edge.time < launch
      and is_first(log, at)
  }
}

spec fn is_landing(log: [Sample], sample: Sample, landing: Duration) -> Bool {
  any at, edge in log {
    edge.flight == sample.flight
      and edge.time >= sample.time
      and edge.time - sample.time < landing
      and is_last(log, at)
  }
}

// The log says that the sample was in cruise, or it doesn't say, and the sample is on a trip, and
// in neither its first nor its last seconds.
pub spec fn is_cruising(log: [Sample], at: Int, windows: Windows) -> Bool {
  sample = log.get(at) else return false
  if sample.phase is not none { return sample.phase == :cruise }
  is_on_trip(log, at)
    and not is_launching(log, sample, windows.launch)
    and not is_landing(log, sample, windows.landing)
}

// `marked` is that sample of the log, with a phase that's cruise just if it should be.
pub spec fn is_marked(marked: Sample, log: [Sample], at: Int, windows: Windows) -> Bool {
  0 <= at < log.size
    and identical(marked, Sample { ..log[at], phase: marked.phase })
    and (marked.phase == :cruise) == is_cruising(log, at, windows)
}

// In order of flight and time, with no repeats.
pub spec fn is_in_order(samples: [Sample]) -> Bool {
  every i in 0..samples.size {
    every j in 0..i {
      samples[j].flight < samples[i].flight
        or (samples[j].flight == samples[i].flight and samples[j].time < samples[i].time)
    }
  }
}

// Each moment of each flight in `part` is in `all` too.
pub spec fn covers(all: [Sample], part: [Sample]) -> Bool {
  every sample in part {
    any other in all { other.flight == sample.flight and other.time == sample.time }
  }
}

// Drops any sample that repeats an earlier one's flight and time, and gives the rest a phase.
pub fn arrange(take samples: List<Sample>, windows: Windows) -> List<Sample> {
  spec log = in_order(old samples)
  claim is_in_order(result)
  claim covers(result, old samples)
  claim result.size == log.size
  claim every i, sample in result { is_marked(sample, log, i, windows) }

  var ordered = in_order(samples)
  mark_trips(edit ordered, windows)
  ordered
}

pub fn in_order(take samples: List<Sample>) -> List<Sample> {
  claim is_in_order(result)
  claim covers(result, old samples)
  claim every sample in result {
    any logged in old samples { identical(sample, logged) }
  }

  samples.sort_by(sample => (sample.flight, sample.time))
  samples.dedup_by(sample => (sample.flight, sample.time))
  samples
}

fn mark_trips(edit samples: [Sample], windows: Windows) {
  proved require is_in_order(samples)
  claim every i, sample in samples { is_marked(sample, old samples, i, windows) }
  claim every i, logged in old samples {
    if logged.phase is not none { samples[i].phase == logged.phase }
  }

  spec log = samples
  trips = trips_of(samples)
  for i in 0..samples.size {
    if samples[i].phase is none {
      proof trip_decides(log, i, trips[i], windows)
      samples[i].phase = phase_at(samples[i].time, trips[i], windows)
    }
  }
}

// Standing between trips counts as launch.
fn phase_at(time: Moment, trip: Trip?, windows: Windows) -> Phase {
  Trip { launched, landed } = trip else return :launch
  if time - launched < windows.launch { return :launch }
  if landed - time < windows.landing { :landing } else { :cruise }
}

// The trip that each sample is on, if any. `samples` are in order of flight and time.
pub fn trips_of(samples: [Sample]) -> List<Trip?> {
  claim result.size == samples.size
  claim if is_in_order(samples) {
    every i, trip in result { is_trip_of(samples, i, trip) }
  }

  var trips = List<Trip?>()
  while trips.size < samples.size {
    invariant if is_in_order(samples) { is_cut(samples, trips.size) }

    first = trips.size
    if is_moving(samples, first) {
      last = last_of_trip(samples, first)
      trips.grow_to(last + 1, Trip { launched: samples[first].time, landed: samples[last].time })
    } else {
      trips.push(none)
    }
  }

  trips
}

fn last_of_trip(samples: [Sample], first: Size) -> Size {
  proved require moves(samples, first)
  claim first <= result < samples.size and moves(samples, result)
  claim is_unbroken(samples, first, result)
  claim if is_in_order(samples) { is_cut(samples, result + 1) }

  var last = first
  for i in first + 1..samples.size {
    invariant first <= last < i and moves(samples, last)
    invariant every j in last + 1..i { not moves(samples, j) }

    if is_break(samples[last], samples[i]) { break }
    if is_moving(samples, i) { last = i }
  }

  last
}

// One or two fast samples could be a glitch in the navigation, so it takes three in a row.
fn is_moving(samples: [Sample], at: Size) -> Bool {
  claim result == moves(samples, at)

  for first in max(at - 2, 0)..min(at + 1, samples.size - 2) {
    (a, b, c) = (samples[first], samples[first + 1], samples[first + 2])
    if is_fast(a) and is_fast(b) and is_fast(c) and not is_break(a, b) and not is_break(b, c) {
      return true
    }
  }

  false
}

pub fn is_fast(sample: Sample) -> Bool { sample.ground.length() >= lowest_speed }

fn is_break(before: Sample, after: Sample) -> Bool {
  after.flight != before.flight or after.time - before.time > longest_pause
}
