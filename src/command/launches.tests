// Which samples are taken for a launch or a landing.
import server/scenarios
import ../fixtures
import ./sample_logs { cruise, header, phase_header }
import ./tool { csv_rows, printed, with_tool }

test "a flight's first 60 s and last 90 s are left out, unless the log gives a phase"
    with scenarios {
  with_tool(() => {
    for (phase, ending) in [
      ("", "151 in 1 cell, 150 in launch or landing"),
      ("cruise", "301 in 1 cell"),
      ("launch", "0 in 0 cells, 301 in launch or landing"),
      ("landing", "0 in 0 cells, 301 in launch or landing"),
    ] {
      rows = List.filled_by(301, second => {
        "A,1,{fixtures.eight_oclock + 1s * second},-2,30.009,1850,25,0,28,{phase}\n"
      })

      expect printed("{phase_header}{rows.join("")}").lines().last() == "301 samples: {ending}"
    }
  })
}

// A flight north with no phase. Each stretch is a number of rows, and their ground speed and
// reading.
fn stop_and_go(logged_every: Duration, stretches: [(Int, Int, Int)]) -> Text {
  var log = "{header}\n", at = fixtures.eight_oclock
  for (rows, ground, reading) in stretches {
    for _ in 0..rows {
      log += "A,1,{at},-2,30.009,1950,0,{ground},{reading}\n"
      at += logged_every
    }
  }

  log
}

// The report is that of one flight north at 30 m/s, with `used` samples in its cell.
fn expect_one_pass(log: Str, used: Int, summary: Str) {
  lines = printed(log).lines().map(line => { line.words().list().join(" ") })

  expect lines.last() == summary
  expect lines[1]
    == "East 0-2 km 1900-2000 2027-01-05 08:00 2.0 ±3.6 tailwind flying 000° one way 1 {used}"
  expect lines[4] == "A 0.0 ±10.6 1 0/{used} unsure"
}

test "a wait on the launcher doesn't let the launch into a cell" with scenarios {
  log = stop_and_go(10s, [(12, 0, 0), (31, 30, 28), (12, 0, 0)])
  with_tool(() => expect_one_pass(log, 16, "55 samples: 16 in 1 cell, 39 in launch or landing"))
}

test "two fast samples are no launch, and a slow one is no landing" with scenarios {
  before = [(1, 0, 0), (2, 9, 0), (9, 0, 0)]
  after = [(9, 0, 0), (2, 9, 0), (1, 0, 0)]
  log = stop_and_go(10s, before + [(13, 30, 28), (1, 4, 28), (17, 30, 28)] + after)
  with_tool(() => {
    expect_one_pass(log, 15, "55 samples: 15 in 1 cell, 39 in launch or landing, 1 too slow")
  })
}

test "a stop of over 10 minutes is a landing, even if logging goes on" with scenarios {
  (standing, used, summary) = each(
    (20, 8, "38 samples: 8 in 1 cell, 30 in launch or landing"),
    (19, 13, "37 samples: 13 in 1 cell, 5 in launch or landing, 19 too slow"),
  )

  log = stop_and_go(30s, [(9, 30, 28), (standing, 0, 0), (9, 30, 28)])
  with_tool(() => expect_one_pass(log, used, summary))
}

test "a flight that never moves is all launch or landing" with scenarios {
  log = stop_and_go(30s, [(11, 0, 0)])
  with_tool(() => {
    expect printed(log).lines().last() == "11 samples: 0 in 0 cells, 11 in launch or landing"
    expect csv_rows(log, :sensors) == ["A,,,0,0,0,unsure"]
  })
}

test "a Phase column keeps launches out of cells" with scenarios {
  var log = "{header},Phase\n"
  for i in 0..11 {
    phase = if 5 <= i < 8 { "cruise" } else { "launch" }
    log += "A,1,{fixtures.eight_oclock + 30s * i},-2,30.009,1950,0,30,28,{phase}\n"
  }

  with_tool(() => expect_one_pass(log, 3, "11 samples: 3 in 1 cell, 8 in launch or landing"))
}
