// Finds a flight's unbroken turns, which basis.stet measures sensors by.
//
// A turn here is a stretch of time, which may pass through several cells. views.stet has three
// tests that a turn often meets too. They look at one cell, and only ask which ways a flight was
// headed there, so separate legs can meet them just as well:
// - `is_crossed_by_one_flight`: its tracks aren't along one line. The report calls that a turn.
// - `level_sweep_floor`: it was headed into five sectors at one height.
// - `has_wide_sweep`: it was headed into six, at any heights.
import ./logs { Sample }

// A track that changes by fewer degrees than this in a second is straight.
const slowest_turn = 1.0

// In a fast log, noise can hide a turn between two samples. So it's judged from this long before
// them to this long after.
const smoothing = 2s

// Nothing shows that a turn went on through a longer gap, or through a leap of this many meters
// more than the aircraft could have flown.
const longest_gap = 30s
const longest_leap = 100.0

// The positions of a first sample, and of the one after a last.
pub data Stretch { start: Int, end: Int }

// A turn's ends are blurred. All of it is `within` one stretch, and all of its `core` is in it.
pub data Turn { within: Stretch, core: Stretch, degrees: F64 }

// `samples` are one flight's, in order of time.
pub fn unbroken_turns(samples: [Sample]) -> List<Turn> {
  trail = Trail(samples)
  var found = List<Turn>(), start = 0
  for run in trail.senses().chunks_by(sense => sense) {
    if run[0] != 0 and trail.turn_within(start, start + run.size) is some(turn) { found.push(turn) }
    start += run.size
  }

  found
}

// For each sample, how many degrees to the left its flight has turned since the first.
data Trail { samples: [Sample], turned: List<F64> }

fn Trail.new(samples: [Sample]) -> Trail {
  var turned = List.filled(samples.size, 0.0)
  for i in 1..samples.size {
    (before, after) = (samples[i - 1].ground, samples[i].ground)
    turned[i] = turned[i - 1] + before.cross(after).atan2(before.dot(after)).to_degrees()
  }

  Trail { samples, turned }
}

fn Trail.time(self, first: Int, last: Int) -> Duration {
  @samples[last].time - @samples[first].time
}

// In degrees a second.
fn Trail.rate(self, first: Int, last: Int) -> F64 {
  (@turned[last] - @turned[first]) / @time(first, last).float_seconds()
}

// Step i is from sample i to the next.
fn Trail.is_break(self, step: Int) -> Bool {
  (before, after, gap) = (@samples[step], @samples[step + 1], @time(step, step + 1))
  flown = max(before.ground.length(), after.ground.length()) * gap.float_seconds()
  gap > longest_gap or (after.point - before.point).length() > flown + longest_leap
}

// For each step, 1 if it turns left, -1 if it turns right, and otherwise 0.
fn Trail.senses(self) -> List<Int> {
  var early = 0, late = 0
  List.filled_by(max(@samples.size - 1, 0), step => {
    while @time(early, step) > smoothing { early += 1 }
    while late + 1 < @samples.size and @time(step + 1, late + 1) <= smoothing { late += 1 }
    rate = @rate(early, late)
    if rate.abs() < slowest_turn or @is_break(step) { 0 } else if rate > 0.0 { 1 } else { -1 }
  })
}

// The core is what's left without the steps at each end that turn at under half the mean rate.
fn Trail.turn_within(self, first: Int, last: Int) -> Turn? {
  mean = @rate(first, last)
  is_brisk = List.filled_by(last - first, i => @rate(first + i, first + i + 1) / mean >= 0.5)
  start = first + try is_brisk.find(true)
  end = first + 2 + try is_brisk.find_last_where(brisk => brisk)
  Turn {
    within: Stretch { start: first, end: last + 1 },
    core: Stretch { start, end },
    degrees: (@turned[end - 1] - @turned[start]).abs(),
  }
}
