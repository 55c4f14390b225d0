// Flies aircraft of different speeds together, in steady winds of up to 10 m/s.
import random
import ./fleets { Fleet }
import ./scoring { sensors_in }
import ./sensors { Percent }
import ./simulator { Air, Craft, Leg, straight, turning }

fn winds_around(strength: F64) -> List<Air> {
  List.filled_by(8, i => Air { usual: earth.toward(45.0 * F64(i)).scale(strength) })
}

// What the other aircraft do, while one circles and flies on at 28 m/s.
type Company = follows | follows_askew | goes_and_returns | crosses | circles_too

fn Company.craft(self, speed: F64, error: Percent) -> Craft {
  // In a crosswind, that's about as far as the leader flies in the first section.
  leg = straight(2 * (750.0 / speed).to_int_clamped(1, 100))
  legs: List<Leg> = match self {
    :follows | :follows_askew => [leg]
    :goes_and_returns => [leg, Leg { turn: 180.0 }, leg]
    :crosses => [leg, Leg { turn: 90.0 }, straight(20)]
    :circles_too => [straight(30), turning(540), straight(30)]
  }

  Craft { legs, speed, error, first_track: if self == :follows_askew { 15.0 } else { 0.0 } }
}

fn Company.fleet(self, speed: F64, error: Percent) -> Fleet {
  leader = Craft { legs: [straight(90), turning(360)] }
  Fleet { crafts: [leader, @craft(speed, 0.0), @craft(speed, error)], apart: 10s, start_km: 0.5 }
}

test "margins hold for any mix of airspeeds, in crosswinds of up to 10 m/s" {
  set_time_limit(120s)
  fleet = each(Company.all).fleet(each(14.0, 18.0, 24.0, 28.0), -6.0)
  fleet.expect_honest(winds_around(each(6.0, 10.0)), widest: 50.0)
}

test "a fleet of mixed airspeeds that circles still gets its passes and flags" {
  Company.circles_too.fleet(each(14.0, 20.0), -8.0).expect_decided(winds_around(7.0))
}

test "an aircraft that's a little slower is still measured by one that it follows" {
  var rng = random.new(1)
  for air in winds_around(10.0) {
    found = Company.follows.fleet(24.0, -15.0).findings(air, edit rng)
    expect sensors_in(found)[2].verdict == :reads_low
  }
}
