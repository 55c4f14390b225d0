// Flies fleets through winds that change within a cell as fast as the margins are meant to allow
// for.
import random
import vectors { vec2 }
import ./fleets { Fleet }
import ./scoring { sensors_in }
import ./sensors { Percent }
import ./simulator { Air, Craft, Holding, Leg, straight, turning }

table Plan          | circles: Bool {
  circles_at_drop   | true
  // The circle is cut in two by the edge of a section.
  circles_on_edge   | true
  circles_slowly    | true
  bends_and_circles | true
  turns_back        | false
  bends             | false
  // The way back is 25 minutes later.
  bends_both_ways   | false
  rounds_a_ridge    | false
  // Each aircraft leaves on its own track.
  fans_out          | false
  flies_one_line    | false
}

fn Plan.legs(self) -> List<Leg> {
  match self {
    :circles_at_drop => [straight(110), turning(540), straight(110)]
    :circles_on_edge => [straight(72), turning(540), straight(72)]
    :circles_slowly => [straight(110), Leg { lasts: 120s, turn: 360.0 }, straight(60)]
    :bends_and_circles => [
      straight(30),
      turning(90),
      straight(20),
      turning(-90),
      straight(50),
      turning(450),
      straight(30),
    ]
    :turns_back => [straight(110), turning(180), straight(110)]
    :bends => [straight(110), turning(90), straight(30)]
    :bends_both_ways => [
      straight(100),
      turning(90),
      straight(30),
      Leg { wait: 25m, turn: 180.0 },
      straight(30),
      turning(-90),
      straight(100),
    ]
    :rounds_a_ridge => [straight(44), turning(90), straight(24), turning(90), straight(40)]
    :fans_out => [straight(30)]
    :flies_one_line => [straight(140)]
  }
}

const errors: List<Percent> = [0.0, 6.0, 0.0, -6.0, 0.0, 0.0]

fn Plan.fleet(self, holding: Holding) -> Fleet {
  crafts = List.filled_by(errors.size, i => Craft {
    legs: @legs(),
    error: errors[i],
    holding,
    first_track: if self == :fans_out { 120.0 * F64(i) } else { 0.0 },
  })

  Fleet { crafts, start_km: if self == :fans_out { 1.0 } else { 0.0 } }
}

fn drifting_airs(count: Int) -> List<Air> {
  var rng = random.new(5)
  List.filled_by(count, _ => Air.drifting(edit rng))
}

test "however a fleet flies, a wind that drifts within a cell leaves its margins true" {
  set_time_limit(120s)
  each(Plan.all).fleet(each(:heading, :track)).expect_honest(drifting_airs(10), widest: 25.0)
}

test "those margins hold on a long log, in short stints, and for an aircraft by itself" {
  set_time_limit(120s)
  usual = each(Plan.all).fleet(:track)
  fleet = each(
    Fleet { ..usual, days: 130 },
    Fleet { ..usual, days: 20, stint: 5 },
    Fleet { ..usual, days: 100, crafts: [usual.crafts[1]] },
  )

  fleet.expect_honest(drifting_airs(4), widest: 30.0)
}

test "a fleet that circles level still gets its passes and flags in such winds" {
  set_time_limit(120s)
  plan = each(Plan.all.filter(own => own.circles))
  plan.fleet(each(:heading, :track)).expect_decided(drifting_airs(10))
}

test "an aircraft that never turns is still measured by one that it follows closely" {
  crafts = [
    Craft { legs: Plan.circles_at_drop.legs() },
    Craft { legs: [straight(110)], error: 10.0 },
  ]
  Fleet { crafts, apart: 1m }.expect_decided(drifting_airs(10))
}

// Three aircraft fly nothing but a circle, which a section's edge cuts in two.
fn only_circles(days: Int) -> Fleet {
  crafts = errors[..3].map(error => Craft { legs: [turning(360)], error })
  Fleet { crafts, days, apart: 25m, start_km: 2.0 }
}

test "a log of whole circles has the figures that one wind in each cell gives" {
  var rng = random.new(1)
  found = only_circles(10).findings(Air { usual: vec2(3.0, -4.0) }, edit rng)
  expect sensors_in(found)
      .filter_map(sensor => sensor.bias)
      .map(bias => "{bias.error} ±{bias.margin}")
    == ["-0.7 ±1.5", "5.6 ±1.6", "-0.4 ±1.5"]
}

test "that gives way where drift would put a sensor outside its margin" {
  set_time_limit(120s)
  only_circles(200).expect_honest(drifting_airs(10), widest: 3.0)
}
