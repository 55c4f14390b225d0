// Flies fleets that a wind slows until some of their samples are too slow to use.
import vectors { vec2 }
import ./fleets { Fleet }
import ./sensors { Percent }
import ./simulator { Air, Craft, Leg, straight, turning }
import ./earth

fn multirotors(legs: List<Leg>, errors: [Percent], speed: F64 = 12.0) -> Fleet {
  crafts = errors.map(error => Craft { legs, error, speed, holding: :ground_speed })
  Fleet { crafts, days: 60, start_km: 0.5 }
}

fn circling_at_drop() -> List<Leg> {
  [straight(40), Leg { lasts: 54s, turn: 540.0 }, straight(40)]
}

test "multirotors that circle in 8 m/s with gusts don't seem to read high" {
  multirotors(circling_at_drop(), [0.0, 0.0, 0.0])
    .expect_honest(List.filled(4, Air { usual: vec2(0.0, 8.0) }), widest: 5.0)
}

type Plan = circles_at_drop | circles_slowly | turns_back | flies_a_square | flies_one_line

fn Plan.legs(self) -> List<Leg> {
  corner = Leg { turn: 90.0 }
  match self {
    :circles_at_drop => circling_at_drop()
    :circles_slowly => [Leg { lasts: 120s, turn: 360.0 }]
    :turns_back => [straight(40), turning(180), straight(40)]
    :flies_a_square => [
      straight(10),
      corner,
      straight(10),
      corner,
      straight(10),
      corner,
      straight(10),
    ]
    :flies_one_line => [straight(40), Leg { turn: 180.0 }, straight(40)]
  }
}

fn winds_up_to_the_limit(gusts: F64) -> List<Air> {
  [5.0, 7.0, 8.0, 10.0].flat_map(strength => {
    [0.0, 135.0].map(way => Air { usual: earth.toward(way).scale(strength), gusts })
  })
}

test "margins hold for aircraft that hold their ground speed, in winds of up to 10 m/s" {
  set_time_limit(120s)
  fleet = multirotors(each(Plan.all).legs(), [0.0, 0.0, 5.0, -5.0], speed: each(12.0, 15.0))
  fleet.expect_honest(winds_up_to_the_limit(each(0.8, 1.8)), widest: 60.0)
}

test "they hold for aircraft that a headwind almost stops" {
  set_time_limit(120s)
  craft = Craft { legs: each(Plan.all).legs(), speed: 14.0, holding: each(:heading, :track) }
  fleet = Fleet { crafts: List.filled(4, craft), days: 60, start_km: 0.5 }
  fleet.expect_honest(winds_up_to_the_limit(0.8), widest: 60.0)
}

test "multirotors that circle get their passes and flags in a wind that hardly slows them" {
  multirotors(circling_at_drop(), [0.0, 7.0, -7.0])
    .expect_decided(winds_up_to_the_limit(0.8).filter(air => air.usual.length() < 6.0))
}

test "one that's far off is still flagged in a wind of 8 m/s" {
  multirotors(circling_at_drop(), [12.0, -12.0]).expect_decided([Air { usual: vec2(0.0, 8.0) }])
}
