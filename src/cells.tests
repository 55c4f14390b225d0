import vectors { vec2 }
import ./fixtures { at_km, cruising, eight_oclock, route }
import ./earth

fn key_of(sample: Sample) -> CellKey {
  :cell(key) = place(sample, 0, 100) else panic("the sample is usable")
  key
}

test "a sample on a boundary goes in the higher band and the later hour" {
  expect key_of(Sample { ..cruising(), altitude: 1800.0 }).floor == 1800
  expect key_of(Sample { ..cruising(), altitude: 1799.99 }).floor == 1700
  expect key_of(Sample { ..cruising(), altitude: -0.5 }).floor == -100
  expect key_of(Sample { ..cruising(), altitude: -100.0 }).floor == -100
  expect key_of(Sample { ..cruising(), altitude: -100.5 }).floor == -200
  expect key_of(cruising()).start() == eight_oclock
  expect key_of(Sample { ..cruising(), time: eight_oclock - 1ms }).start() == eight_oclock - 1h
}

test "only usable samples are in cells" {
  samples = [
    Sample { ..cruising(), phase: :launch },
    cruising(),
    Sample { ..cruising(), point: at_km(3.0, 0.0) },
    Sample { ..cruising(), flight: 1, time: eight_oclock + 59m },
    Sample { ..cruising(), ground: vec2(3.0, 3.0) },
    Sample { ..cruising(), ground: vec2(12.0, 0.0), airspeed: 4.5 },
    Sample { ..cruising(), airspeed: none },
    Sample { ..cruising(), airspeed: 0.3 },
    Sample { ..cruising(), point: at_km(1.0, 9.0) },
    Sample { ..cruising(), phase: :landing },
  ]
  sorting = sort_samples(samples, Network(route("East", [(0.0, 0.0), (4.0, 0.0)]), 2000), 100)
  expect "{sorting.members.values()}" == "[[1, 3], [2]]"
  expect Unusable.all.map(reason => sorting.placements.count(each => each == :unusable(reason)))
    == [2, 1, 1, 2, 1]
}

type GroundSpeed = Int where 6 <= it <= 20
type WindSpeed = Int where 0 <= it <= 10

test "no wind of up to 10 m/s makes a true reading a dropout, at any ground speed" (
  speed: GroundSpeed,
  strength: WindSpeed,
) {
  for degrees in 1..360 {
    (ground, wind) = (vec2(0.0, F64(speed)), earth.toward(F64(degrees)).scale(F64(strength)))
    found = place(Sample { ..cruising(), ground, airspeed: (ground - wind).length() }, 0, 100)
    expect found.is_due() and found != :unusable(:dropout)
  }
}
