// Puts each flight's samples in order, and finds its launch and landing if the log doesn't say.
import ./logs { Sample }

// A log that stops for longer than this may have been on the ground in between.
const longest_pause = 10m

// How long a launch and a landing are taken to last.
pub data Windows { launch: Duration, landing: Duration }

// Nothing ties the later sample to the earlier: it's of another flight, or over 10 minutes later.
spec fn is_gap(before: Sample, after: Sample) -> Bool {
  after.flight != before.flight or after.time - before.time > 10m
}

// Here and below, `log` is in order of flight and time, with no repeats.
spec fn starts_three_moving(log: [Sample], first: Int) -> Bool {
  0 <= first < log.size - 2
    and log[first].ground.length() >= 5.0
    and log[first + 1].ground.length() >= 5.0
    and log[first + 2].ground.length() >= 5.0
    and not is_gap(log[first], log[first + 1])
    and not is_gap(log[first + 1], log[first + 2])
}

spec fn moves(log: [Sample], at: Int) -> Bool {
  starts_three_moving(log, at)
    or starts_three_moving(log, at - 1)
    or starts_three_moving(log, at - 2)
}

// The sample is moving, or is in a stop of no more than 10 minutes.
spec fn is_under_way(log: [Sample], at: Int) -> Bool {
  any before in 0..log.size {
    any after in 0..log.size {
      before <= at <= after
        and moves(log, before)
        and moves(log, after)
        and not is_gap(log[before], log[after])
    }
  }
}

// The sample is moving, and its flight didn't move in the 10 minutes before it.
spec fn is_first(log: [Sample], edge: Int) -> Bool {
  moves(log, edge) and every other in 0..edge {
    if moves(log, other) { is_gap(log[other], log[edge]) }
  }
}

// The sample is moving, and its flight didn't move in the 10 minutes after it.
spec fn is_last(log: [Sample], edge: Int) -> Bool {
  moves(log, edge) and every other in edge + 1..log.size {
    if moves(log, other) { is_gap(log[edge], log[other]) }
  }
}

spec fn is_launching(log: [Sample], sample: Sample, launch: Duration) -> Bool {
  any at, edge in log {
    edge.flight == sample.flight
      and edge.time <= sample.time
      and sample.time - edge.time < launch
      and is_first(log, at)
  }
}

spec fn is_landing(log: [Sample], sample: Sample, landing: Duration) -> Bool {
  any at, edge in log {
    edge.flight == sample.flight
      and edge.time >= sample.time
      and edge.time - sample.time < landing
      and is_last(log, at)
  }
}

// The log says that the sample was in cruise, or it doesn't say, and the sample is on a trip, and
// in neither its first nor its last seconds.
pub spec fn is_cruising(log: [Sample], at: Int, windows: Windows) -> Bool {
  sample = log.get(at) else return false
  if sample.phase is not none { return sample.phase == :cruise }
  is_under_way(log, at)
    and not is_launching(log, sample, windows.launch)
    and not is_landing(log, sample, windows.landing)
}

// `marked` is that sample of the log, with a phase that's cruise just if it should be.
pub spec fn is_marked(marked: Sample, log: [Sample], at: Int, windows: Windows) -> Bool {
  0 <= at < log.size
    and identical(marked, Sample { ..log[at], phase: marked.phase })
    and (marked.phase == :cruise) == is_cruising(log, at, windows)
}

// In order of flight and time, with no repeats.
pub spec fn is_in_order(samples: [Sample]) -> Bool {
  every i in 0..samples.size {
    every j in 0..i {
      samples[j].flight < samples[i].flight
        or (samples[j].flight == samples[i].flight and samples[j].time < samples[i].time)
    }
  }
}

// Each moment of each flight in `part` is in `all` too.
pub spec fn covers(all: [Sample], part: [Sample]) -> Bool {
  every sample in part {
    any other in all { other.flight == sample.flight and other.time == sample.time }
  }
}

// Drops any sample that repeats an earlier one's flight and time, and gives the rest a phase.
pub fn arrange(take samples: List<Sample>, windows: Windows) -> List<Sample> {
  spec log = in_order(old samples)
  claim is_in_order(result)
  claim covers(result, old samples)
  claim result.size == log.size
  claim every i, sample in result { is_marked(sample, log, i, windows) }

  var ordered = in_order(samples)
  mark_trips(edit ordered, windows)
  ordered
}

pub fn in_order(take samples: List<Sample>) -> List<Sample> {
  claim is_in_order(result)
  claim covers(result, old samples)
  claim every sample in result {
    any logged in old samples { identical(sample, logged) }
  }

  samples.sort_by(sample => (sample.flight, sample.time))
  samples.dedup_by(sample => (sample.flight, sample.time))
  samples
}

fn mark_trips(edit samples: [Sample], windows: Windows) {
  proved require is_in_order(samples)
  claim every i, sample in samples { is_marked(sample, old samples, i, windows) }

  var start = 0
  for end in 1..samples.size + 1 {
    if end == samples.size or is_break(samples[end - 1], samples[end]) {
      mark_phases(edit samples[start..end], windows)
      start = end
    }
  }
}

fn is_break(before: Sample, after: Sample) -> Bool {
  after.flight != before.flight or after.time - before.time > longest_pause
}

// `trip` holds the samples from one launch to the next landing.
fn mark_phases(edit trip: [Sample], windows: Windows) {
  require trip.size > 0
  claim every i, sample in old trip {
    identical(trip[i], Sample { ..sample, phase: trip[i].phase })
  }

  claim every i, sample in old trip {
    if sample.phase is not none { trip[i].phase == sample.phase }
  }

  // Only the log itself can say that a sample near either end was cruising.
  claim every i, sample in old trip {
    if sample.phase is none {
      (trip[i].phase == :cruise)
        == (sample.time - (old trip)[0].time >= windows.launch
          and (old trip)[trip.size - 1].time - sample.time >= windows.landing)
    }
  }

  (first, last) = (trip[0].time, trip[trip.size - 1].time)
  for edit sample in trip {
    if sample.phase is not none { continue }
    sample.phase = if sample.time - first < windows.launch {
      :launch
    } else if last - sample.time < windows.landing {
      :landing
    } else {
      :cruise
    }
  }
}
