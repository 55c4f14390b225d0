import vectors { vec2 }
import ./fixtures { cruising, eight_oclock }

fn unmarked(flight: Size, seconds: [Int]) -> List<Sample> {
  seconds.map(second => Sample {
    ..cruising(),
    flight,
    time: eight_oclock + 1s * second,
    phase: none,
  })
}

fn phases(take samples: List<Sample>) -> Text {
  arranged = arrange(samples, Windows { launch: 60s, landing: 90s })
  arranged.map(sample => sample.phase?.name else "none").join(" ")
}

test "a flight's first and last seconds are its launch and landing, in any order of rows" {
  expect phases(unmarked(0, [300, 60, 0, 211, 59, 210]))
    == "launch launch cruise cruise landing landing"
}

test "a short flight never cruises" {
  expect phases([]) == ""
  expect phases(unmarked(0, [0])) == "launch"
  expect phases(unmarked(0, [0, 70, 140])) == "launch landing landing"
}

test "each flight has its own launch and landing" {
  expect phases(unmarked(0, [0, 100, 200]) + unmarked(1, [100, 200, 300]))
    == "launch cruise landing launch cruise landing"
}

test "a flight's name that's used again after a pause has another launch and landing" {
  expect phases(unmarked(0, [0, 100, 200, 801, 900, 1000]))
    == "launch cruise landing launch cruise landing"
}

test "a phase in the log overrides the windows" {
  var samples = unmarked(0, [0, 100, 200])
  samples[0].phase = :cruise
  samples[1].phase = :landing
  expect phases(samples) == "cruise landing landing"
}

test "a log that's given twice counts once" {
  expect phases(unmarked(0, [0, 100, 200, 0, 100, 200])) == "launch cruise landing"
}

test "a pause of just 10 minutes is no landing" {
  expect phases(unmarked(0, [0, 100, 700, 800])) == "launch cruise cruise landing"
}

test "of the rows with the same flight and time, the first counts" {
  rows = List.filled_by(90, i => Sample { ..cruising(), flight: i % 3, altitude: F64(i) })
  arranged = arrange(rows, Windows { launch: 60s, landing: 90s })
  expect arranged.map(sample => F64(sample.altitude)) == [0.0, 1.0, 2.0]
}

// A sample at each of these seconds, with this ground speed.
fn at_speeds(speeds: [(Int, F64)]) -> List<Sample> {
  speeds.map(((second, speed)) => Sample { ..unmarked(0, [second])[0], ground: vec2(0.0, speed) })
}

fn cruise_seconds(take samples: List<Sample>) -> List<Int> {
  arrange(samples, Windows { launch: 0s, landing: 0s })
    .filter(sample => sample.phase == :cruise)
    .map(sample => (sample.time - eight_oclock).seconds())
}

test "moving takes three in a row at 5 m/s, each within 10 minutes of the next" {
  expect cruise_seconds(at_speeds([(0, 4.9), (1, 5.0), (601, 5.0), (1201, 5.0), (1202, 4.9)]))
    == [1, 601, 1201]
  expect cruise_seconds(at_speeds([(0, 30.0), (1, 30.0), (602, 30.0), (603, 30.0)])).is_empty()
  expect cruise_seconds(unmarked(0, [0, 1]) + unmarked(1, [2, 3])).is_empty()
}

test "a sample moves whatever its phase and airspeed" {
  var samples = unmarked(0, [0, 100, 200])
  samples[0].phase = :launch
  samples[2].airspeed = none
  expect phases(samples) == "launch cruise landing"
}
