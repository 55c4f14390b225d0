// Flies fleets that a wind slows until some of their samples are too slow to use.
import vectors { vec2 }
import ./fleets { Air, Craft, Fleet, Leg, straight, turning }
import ./sensors { Percent }

fn multirotors(legs: List<Leg>, errors: [Percent], speed: F64 = 12.0) -> Fleet {
  crafts = errors.map(error => Craft { legs, error, speed, holding: :ground_speed })
  Fleet { crafts, days: 60, start_km: 0.5 }
}

fn circling_at_drop() -> List<Leg> {
  [straight(40), Leg { seconds: 54, turn: 540.0 }, straight(40)]
}

test "multirotors that circle in 8 m/s with gusts don't seem to read high" {
  multirotors(circling_at_drop(), [0.0, 0.0, 0.0])
    .expect_honest(List.filled(4, Air { usual: vec2(0.0, 8.0) }), widest: 5.0)
}
