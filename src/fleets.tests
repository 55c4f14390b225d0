// Flies the same flights every day, through a wind that may vary within a cell.
import random
import vectors { vec2 }
import ./analysis { Findings, Settings }
import ./fixtures { route }
import ./flights { Windows }
import ./logs { Logbook }
import ./routes { Network }
import ./scoring { expect_19_in_20, holds_error, verdicts_in }
import ./sensors { Percent }
import ./simulator { Air, Craft, Takeoff }
import ./stints

// Each craft flies once a day, `apart` after the one before, from `start_km` up a route north.
pub data Fleet {
  crafts: List<Craft>,
  days: Int = 28,
  apart: Duration = 8m,
  start_km: F64 = 0.0,
  stint: stints.Length? = none,
}

pub fn Fleet.logbook(self, air: Air, edit rng: random.Rng) -> Logbook {
  var logbook = Logbook(is_indicated: false)
  for day in 0..@days {
    for aircraft, craft in @crafts {
      takeoff = Takeoff {
        aircraft,
        flight: day,
        start: 24h * day + @apart * aircraft,
        km: vec2(0.0, @start_km),
      }

      for row in craft.fly(takeoff, air, edit rng) { logbook.add(row) }
    }
  }

  logbook
}

pub fn network() -> Network { Network(route("North", [(0.0, 0.0), (0.0, 8.0)]), 2000) }

pub fn Fleet.findings(self, air: Air, edit rng: random.Rng) -> Findings {
  analysis.analyze(@logbook(air, edit rng), network(), Settings {
    windows: Windows { launch: 60s, landing: 90s },
    band: 100,
    tolerance: 3.0,
    cuts: stints.Cuts { length: @stint },
  })
}

// In those airs, margins hold 19 times in 20, and none is over `widest`. No sensor that's exact is
// flagged, and none that's out of tolerance passes.
pub fn Fleet.expect_honest(self, airs: [Air], widest: Percent) {
  var rng = random.new(1), held = List<Bool>()
  for air in airs {
    for i, own in @findings(air, edit rng).histories {
      truth = @crafts[i].error
      for sensor in own.sensors {
        bias = sensor.bias else panic("it flew in a cell")
        held.push(holds_error(bias, truth))
        expect bias.margin <= widest

        // Where gusts take a tailwind past 10 m/s, true readings are dropouts by the rule.
        if sensor.verdict == :drops_out and air.usual.length() + air.gusts > 10.0 { continue }
        expect if truth.abs() > 3.0 { sensor.verdict != :ok } else { not sensor.verdict.is_flag }
      }
    }
  }

  expect_19_in_20(held)
}

// In each of those airs, every sensor gets the verdict that its error deserves.
pub fn Fleet.expect_decided(self, airs: [Air]) {
  var rng = random.new(1)
  deserved = @crafts.map(craft => deserved_by(craft.error))
  for air in airs { expect verdicts_in(@findings(air, edit rng)) == deserved }
}

fn deserved_by(error: Percent) -> sensors.Verdict {
  if error > 3.0 { :reads_high } else if error < -3.0 { :reads_low } else { :ok }
}
