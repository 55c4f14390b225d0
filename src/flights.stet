// Puts each flight's samples in order, and finds its launch and landing if the log doesn't say.
part proofs/flights

import ./logs { Sample }

// A log that stops for longer than this may have been on the ground in between.
const longest_pause = 10m

// How long a launch and a landing are taken to last.
pub data Windows { launch: Duration, landing: Duration }

// Nothing of this sample's flight was logged in the 10 minutes before it.
spec fn is_first(log: [Sample], edge: Sample) -> Bool {
  every other in log {
    if other.flight == edge.flight and other.time < edge.time { edge.time - other.time > 10m }
  }
}

// Nothing of this sample's flight was logged in the 10 minutes after it.
spec fn is_last(log: [Sample], edge: Sample) -> Bool {
  every other in log {
    if other.flight == edge.flight and other.time > edge.time { other.time - edge.time > 10m }
  }
}

spec fn is_launching(log: [Sample], sample: Sample, launch: Duration) -> Bool {
  any edge in log {
    edge.flight == sample.flight
      and edge.time <= sample.time
      and sample.time - edge.time < launch
      and is_first(log, edge)
  }
}

spec fn is_landing(log: [Sample], sample: Sample, landing: Duration) -> Bool {
  any edge in log {
    edge.flight == sample.flight
      and edge.time >= sample.time
      and edge.time - sample.time < landing
      and is_last(log, edge)
  }
}

// The log says that the sample was in cruise, or it doesn't say, and the sample is in neither the
// first nor the last seconds of its flight. The log may be in any order.
pub spec fn is_cruising(log: [Sample], sample: Sample, windows: Windows) -> Bool {
  if sample.phase is not none { return sample.phase == :cruise }
  not is_launching(log, sample, windows.launch) and not is_landing(log, sample, windows.landing)
}

// `marked` is a sample of the log, with a phase that's cruise just if it should be.
pub spec fn is_marked(marked: Sample, logged: Sample, log: [Sample], windows: Windows) -> Bool {
  identical(marked, Sample { ..logged, phase: marked.phase })
    and (marked.phase == :cruise) == is_cruising(log, logged, windows)
}

// In order of flight and time, with no repeats.
pub spec fn is_in_order(samples: [Sample]) -> Bool {
  every i in 0..samples.size {
    every j in 0..i {
      samples[j].flight < samples[i].flight
        or (samples[j].flight == samples[i].flight and samples[j].time < samples[i].time)
    }
  }
}

// Each moment of each flight in `part` is in `all` too.
pub spec fn covers(all: [Sample], part: [Sample]) -> Bool {
  every sample in part {
    any other in all { other.flight == sample.flight and other.time == sample.time }
  }
}

// Drops any sample that repeats an earlier one's flight and time, and gives the rest a phase.
pub fn arrange(take samples: List<Sample>, windows: Windows) -> List<Sample> {
  claim is_in_order(result)
  claim covers(result, old samples)
  claim every sample in result {
    any logged in old samples { is_marked(sample, logged, old samples, windows) }
  }

  spec log = samples
  put_in_order(edit samples)
  spec ordered = samples
  mark_trips(edit samples, windows)
  prove every sample in ordered {
    is_cruising(ordered, sample, windows) == is_cruising(log, sample, windows)
  }

  samples
}

fn put_in_order(edit samples: List<Sample>) {
  claim is_in_order(samples)
  claim covers(samples, old samples)
  claim every sample in samples {
    any logged in old samples { identical(sample, logged) }
  }

  samples.sort_by(sample => (sample.flight, sample.time))
  samples.dedup_by(sample => (sample.flight, sample.time))
}

fn mark_trips(edit samples: [Sample], windows: Windows) {
  proved require is_in_order(samples)
  claim every i, logged in old samples { is_marked(samples[i], logged, old samples, windows) }

  spec log = samples
  var start = 0
  for end in 1..samples.size + 1 {
    invariant every i in 0..start { is_marked(samples[i], log[i], log, windows) }
    invariant every i in start..samples.size { identical(samples[i], log[i]) }
    invariant start == 0 or start == log.size or is_gap(log[start - 1], log[start])

    // So the samples from `start` on are all of one trip.
    invariant every i in start + 1..min(end, log.size) { not is_gap(log[i - 1], log[i]) }

    if end == samples.size or is_break(samples[end - 1], samples[end]) {
      mark_phases(edit samples[start..end], windows)
      prove every i in start..end { is_marked(samples[i], log[i], log, windows) } by {
        trip_has_the_edges(log, start, end, i, windows)
      }

      start = end
    }
  }
}

fn is_break(before: Sample, after: Sample) -> Bool {
  after.flight != before.flight or after.time - before.time > longest_pause
}

// `trip` holds the samples from one launch to the next landing.
fn mark_phases(edit trip: [Sample], windows: Windows) {
  require trip.size > 0
  claim every i, sample in old trip {
    identical(trip[i], Sample { ..sample, phase: trip[i].phase })
  }

  claim every i, sample in old trip {
    if sample.phase is not none { trip[i].phase == sample.phase }
  }

  // Only the log itself can say that a sample near either end was cruising.
  claim every i, sample in old trip {
    if sample.phase is none {
      (trip[i].phase == :cruise)
        == (sample.time - (old trip)[0].time >= windows.launch
          and (old trip)[trip.size - 1].time - sample.time >= windows.landing)
    }
  }

  (first, last) = (trip[0].time, trip[trip.size - 1].time)
  for edit sample in trip {
    if sample.phase is not none { continue }
    sample.phase = if sample.time - first < windows.launch {
      :launch
    } else if last - sample.time < windows.landing {
      :landing
    } else {
      :cruise
    }
  }
}
