import ./fixtures { cruising }

fn leg(flight: Size, track: Int, samples: Size = 10) -> List<Sample> {
  List.filled(samples, Sample {
    ..cruising(),
    flight,
    ground: earth.toward(F64(track)).scale(25.0),
  })
}

test "flights in one direction are one way, even on both sides of north" {
  expect survey(leg(0, 340) + leg(1, 20) + leg(2, 0)).geometry == :one_way(0)
}

test "out and back is still one line" {
  expect survey(leg(0, 280) + leg(0, 100)).geometry == :both_ways(100)
}

test "two tracks cross if they're from 45 to 135 degrees apart" (first: Bearing) {
  for apart in [0, 44, 45, 90, 135, 136, 180] {
    geometry = survey(leg(0, first) + leg(1, first + apart)).geometry
    expect (geometry == :crossed) == (45 <= apart <= 135)
  }
}

test "two stray samples are no direction, and their flight is no support" {
  strayed = survey(leg(0, 90) + leg(1, each(0, 270), samples: 2))
  expect strayed.geometry == :one_way(90)
  expect strayed.flights().size == 1
  expect survey(leg(0, 90) + leg(1, 0, samples: 3)).geometry == :crossed
}

test "a turn is one flight in two directions" {
  turn = survey(leg(7, 90) + leg(7, 0))
  expect turn.is_crossed_by_one_flight and turn.flights().size == 1
  crossing = survey(leg(7, 90) + leg(8, 0))
  expect not crossing.is_crossed_by_one_flight and crossing.flights().size == 2
}

test "one wild reading doesn't move a view" {
  var samples = leg(0, 90)
  samples[each(0..10)].airspeed = each(6.0, 99.0)
  expect survey(samples).views.map(view => view.speeds.airspeed) == [28.0]
}

test "one wild reading doesn't move a circle that has two samples in each view" {
  var samples = List<Sample>()
  for track in 5..360 by 15 { samples += leg(0, track, samples: 1) }
  samples[each(0..24)].airspeed = each(6.0, 25.0, 31.0, 99.0)
  expect survey(samples).views.map(view => view.speeds.airspeed) == List.filled(12, 28.0)
}

test "a line is named by the mean of its tracks, as its tailwind is their mean" {
  expect survey(leg(0, 80) + leg(0, 100)).geometry == :one_way(90)
}

// Three samples of one flight, of which the middle one has the median tailwind.
fn twitch(flight: Size) -> List<Sample> {
  [(30.0, 28.2), (40.0, 28.0), (30.0, 27.8)].map(((track, airspeed)) => Sample {
    ..cruising(),
    flight,
    ground: earth.toward(track).scale(28.0),
    airspeed,
  })
}

test "one stray doesn't make a crossing or a turn by speaking for its neighbors" {
  expect survey(leg(0, 350) + twitch(each(0, 1))).geometry is :one_way(_)
  crossing = survey(leg(0, 350) + twitch(0) + leg(1, 80))
  expect crossing.geometry == :crossed and not crossing.is_crossed_by_one_flight
}

test "scattered glitches add up to no direction" (glitches: List<(Bool, Bearing, Bearing)>) {
  var samples = leg(0, 90), flight = 0
  for (is_new_flight, first, second) in glitches {
    if is_new_flight { flight += 1 }
    samples += leg(flight, 90, samples: 3) + leg(flight, first, 1) + leg(flight, second, 1)
  }

  expect survey(samples).geometry is :one_way(_)
}

test "strays that end one flight and begin the next aren't in a row" {
  stray = each(0, 270)
  samples = leg(0, 90) + leg(0, stray, samples: 2) + leg(1, stray, samples: 2) + leg(1, 90)
  expect survey(samples).geometry == :one_way(90)
}

test "two strays aren't the way out, even if no view is longer" {
  samples = leg(0, 285, samples: 2) + leg(1, 104, samples: 2) + leg(1, 107, samples: 1)
  expect survey(samples).geometry == :one_way(105)
}

test "a circle is a turn even if it's logged only every 60 degrees" (first: Bearing) {
  circle = [60, 120, 180, 240, 300].flat_map(turned => leg(0, first + turned, samples: 1))
  expect survey(leg(0, first) + circle + leg(0, first)).is_crossed_by_one_flight
}

test "a glitch isn't a view of the wind" {
  samples = leg(0, 90) + leg(0, 200, samples: 1) + leg(0, 90) + leg(1, 0) + leg(1, 30, samples: 2)
  expect survey(samples).views.map(view => Int(view.track)) == [90, 0]
}

test "a wild burst doesn't make a direction of another flight's two strays" {
  (stray, burst) = each((0, [10, 160, 340]), (270, [240, 300, 250]))
  wild = burst.flat_map(track => leg(0, track, samples: 1))
  expect survey(leg(0, 90) + wild + leg(1, stray, samples: 2)).geometry == :one_way(90)
}

type Off = Int where 50 <= it <= 310
type Few = Int where 1 <= it <= 3

test "the flights along a line all count, however few samples each has beside two strays" (
  line: Bearing,
  off: Off,
  passes: [Few; 3],
) {
  var samples = leg(0, line + off, samples: 2)
  for i, count in passes {
    for step in 0..count { samples += leg(1 + i, line + step, samples: 1) }
  }

  found = survey(samples)
  expect found.geometry is :one_way(track) and earth.angle_between(track, line) <= 2
  expect found.flights().keys().sorted() == [1, 2, 3]
}

type Wobble = Int where -7 <= it <= 7

test "a straight pass is one view, whichever way it's flown" (wobbles: List<Wobble>) {
  for line in 0..360 {
    samples =
      leg(0, line, samples: 1) + wobbles.flat_map(wobble => leg(0, line + wobble, samples: 3))
    expect survey(samples).views.size == 1
  }
}

fn flown_at(altitude: logs.Altitude, tracks: [Int]) -> List<Sample> {
  fixtures.flown(tracks, vec2(0.0, 0.0)).map(sample => Sample { ..sample, altitude })
}

// The altitudes that were averaged on the way south.
fn altitudes_south(samples: [Sample]) -> List<F64> {
  south = survey(samples).views.first_where(view => view.track == 180) else panic("it flew south")
  var altitudes = south.speeds.altitudes.sorted_by(altitude => altitude)
  altitudes.dedup()
  altitudes
}

test "a level turn isn't averaged with its flight's samples at other heights" {
  home = flown_at(1920.0, [180]) + flown_at(1990.0, [180, 180, 180])
  expect altitudes_south(flown_at(1910.0, [60, 90, 120, 150, 180]) + home) == [1910.0, 1920.0]
  expect altitudes_south(flown_at(1910.0, [90, 120, 150, 180]) + home) == [1910.0, 1920.0, 1990.0]
  expect altitudes_south(flown_at(1900.0, [0, 30, 60, 90, 120]) + home) == [1920.0, 1990.0]
}
