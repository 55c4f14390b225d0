import ./fixtures { cruising, eight_oclock }

fn unmarked(flight: Size, seconds: [Int]) -> List<Sample> {
  seconds.map(second => Sample {
    ..cruising(),
    flight,
    time: eight_oclock + 1s * second,
    phase: none,
  })
}

fn phases(take samples: List<Sample>) -> Text {
  arranged = arrange(samples, Windows { launch: 60s, landing: 90s })
  arranged.map(sample => sample.phase?.name else "none").join(" ")
}

test "a flight's first and last seconds are its launch and landing, in any order of rows" {
  expect phases(unmarked(0, [300, 60, 0, 211, 59, 210]))
    == "launch launch cruise cruise landing landing"
}

test "a short flight never cruises" {
  expect phases([]) == ""
  expect phases(unmarked(0, [0])) == "launch"
  expect phases(unmarked(0, [0, 70, 140])) == "launch landing landing"
}

test "each flight has its own launch and landing" {
  expect phases(unmarked(0, [0, 100, 200]) + unmarked(1, [100, 200, 300]))
    == "launch cruise landing launch cruise landing"
}

test "a flight's name that's used again after a pause has another launch and landing" {
  expect phases(unmarked(0, [0, 100, 200, 801, 900, 1000]))
    == "launch cruise landing launch cruise landing"
}

test "a phase in the log overrides the windows" {
  var samples = unmarked(0, [0, 100, 200])
  samples[0].phase = :cruise
  samples[1].phase = :landing
  expect phases(samples) == "cruise landing landing"
}

test "a log that's given twice counts once" {
  expect phases(unmarked(0, [0, 100, 200, 0, 100, 200])) == "launch cruise landing"
}

test "a pause of just 10 minutes is no landing" {
  expect phases(unmarked(0, [0, 100, 700, 800])) == "launch cruise cruise landing"
}

test "of the rows with the same flight and time, the first counts" {
  rows = List.filled_by(90, i => Sample { ..cruising(), flight: i % 3, altitude: F64(i) })
  arranged = arrange(rows, Windows { launch: 60s, landing: 90s })
  expect arranged.map(sample => F64(sample.altitude)) == [0.0, 1.0, 2.0]
}
