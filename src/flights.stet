// Puts each flight's samples in order, and finds its launch and landing if the log doesn't say.
import ./logs { Sample }

// A log that stops for longer than this may have been on the ground in between.
const longest_pause = 10m

// How long a launch and a landing are taken to last.
pub data Windows { launch: Duration, landing: Duration }

// Drops any sample that repeats an earlier one's flight and time, and gives the rest a phase.
pub fn arrange(take samples: List<Sample>, windows: Windows) -> List<Sample> {
  samples.sort_by(sample => (sample.flight, sample.time))
  samples.dedup_by(sample => (sample.flight, sample.time))
  var start = 0
  for end in 1..=samples.size {
    if end == samples.size or is_break(samples[end - 1], samples[end]) {
      mark_phases(edit samples[start..end], windows)
      start = end
    }
  }

  samples
}

fn is_break(before: Sample, after: Sample) -> Bool {
  after.flight != before.flight or after.time - before.time > longest_pause
}

// `trip` holds the samples from one launch to the next landing.
fn mark_phases(edit trip: [Sample], windows: Windows) {
  require trip.size > 0
  claim every i, sample in old trip {
    if sample.phase is not none { trip[i].phase == sample.phase }
  }

  // Only the log itself can say that a sample near either end was cruising.
  claim every i, sample in old trip {
    if sample.phase is none {
      (trip[i].phase == :cruise)
        == (sample.time - (old trip)[0].time >= windows.launch
          and (old trip)[trip.size - 1].time - sample.time >= windows.landing)
    }
  }

  (first, last) = (trip[0].time, trip[trip.size - 1].time)
  for edit sample in trip {
    if sample.phase is not none { continue }
    sample.phase = if sample.time - first < windows.launch {
      :launch
    } else if last - sample.time < windows.landing {
      :landing
    } else {
      :cruise
    }
  }
}
