// Works out which directions a cell's wind was seen from, and by which flights.
import vectors { vec2 }
import ./earth { Bearing, Vector, bearing }
import ./glitches { without_glitches }
import ./logs { Sample }
import ./speeds { Purpose, Speeds, airspeed_of }

// Tracks that all fit in a fan of this many degrees, or in the fan opposite, are along one line.
const fan_degrees = 45

// This many samples could be a glitch in the navigation, so they don't make a direction.
const stray_samples = 2

const sector_degrees = 30

// A sweep is the sectors that one flight was headed into in a cell, in any order. It's level if
// this many are within this many meters of height. A circle that's logged slowly has no more than
// that.
const level_sectors = 5
const level_depth = 10.0

// What one flight saw of a cell while it was headed into one sector of the compass. Its samples
// share the same gusts, so they count as one observation however fast they were logged.
pub data View {
  aircraft: Size,
  flight: Size,
  // The stint whose sensor error it shares. Until flights are cut, that's its aircraft's number.
  stint: Size,
  samples: Size,
  // The track of a typical sample, which decides how the cell was seen. The fit goes by `speeds`.
  track: Bearing,
  speeds: Speeds,
  // Gusts may have made some of its samples too slow to use, so it doesn't measure a sensor.
  is_cut_off: Bool = false,
}

pub type Geometry =
  | one_way(Bearing)
  | both_ways(Bearing)
  | crossed  // by a turn, or by flights on different lines

// A survey isn't sound if it had only faulty samples to go by, and then it says nothing about a
// wind or a sensor.
pub data Survey {
  views: List<View>,
  geometry: Geometry,
  is_crossed_by_one_flight: Bool = false,
  is_sound: Bool = true,
}

// The tracks of three samples among four in a row of one flight, which is the least that makes a
// direction. Glitches that are scattered over a cell don't make a run, however many there are. One
// sample may be skipped, since a circle that's logged slowly lands on any line at every third.
data Run { flight: Size, tracks: [Bearing; 3] }

// The positions of three samples.
spec data Three { first: Int, middle: Int, last: Int }

spec fn is_run(samples: [Sample], at: Three, flight: Int) -> Bool {
  0 <= at.first < at.middle < at.last < samples.size
    and at.last <= at.first + 3
    and samples[at.first].flight == flight
    and samples[at.middle].flight == flight
    and samples[at.last].flight == flight
}

// The sample is neither in the fan of 45 degrees that starts at `left`, nor in the one opposite.
spec fn is_outside(sample: Sample, left: Int) -> Bool {
  (bearing(sample.ground) - left).floor_mod(180) >= 45
}

spec fn leaves_fan(samples: [Sample], flight: Int, left: Int) -> Bool {
  any at: Three {
    is_run(samples, at, flight)
      and is_outside(samples[at.first], left)
      and is_outside(samples[at.middle], left)
      and is_outside(samples[at.last], left)
  }
}

// The samples were flown within 45 degrees of each other, or on the way back along those tracks.
// Any number of them may be glitches, as long as no flight has three of those among four in a row.
pub spec fn is_along_one_line(samples: [Sample]) -> Bool {
  any left in 0..180 {
    every sample in samples { not leaves_fan(samples, sample.flight, left) }
  }
}

// That includes every cell with no more than two strays, wherever they are.
pub proof fn two_strays_are_no_direction(samples: [Sample], left: Int) {
  require 0 <= left < 180, samples.count(sample => is_outside(sample, left)) <= 2
  claim is_along_one_line(samples)

  prove every at: Three {
    if 0 <= at.first < at.middle < at.last < samples.size {
      not (is_outside(samples[at.first], left)
        and is_outside(samples[at.middle], left)
        and is_outside(samples[at.last], left))
    }
  } by {
    count_three(samples, at, sample => is_outside(sample, left))
  }
}

proof fn count_three(samples: [Sample], at: Three, test: fn(Sample) -> Bool) {
  require 0 <= at.first < at.middle < at.last < samples.size
  claim if test(samples[at.first]) and test(samples[at.middle]) and test(samples[at.last]) {
    samples.count(test) >= 3
  }
}

// Some flight had a run whose samples were each from `least` to `most` degrees off `track`.
spec fn is_flown(samples: [Sample], track: Bearing, least: Int, most: Int) -> Bool {
  any at: Three {
    0 <= at.last < samples.size
      and is_run(samples, at, samples[at.last].flight)
      and least <= earth.angle_between(bearing(samples[at.first].ground), track) <= most
      and least <= earth.angle_between(bearing(samples[at.middle].ground), track) <= most
      and least <= earth.angle_between(bearing(samples[at.last].ground), track) <= most
  }
}

spec fn is_run_of(run: Run, samples: [Sample]) -> Bool {
  any at: Three {
    is_run(samples, at, run.flight)
      and run.tracks[0] == bearing(samples[at.first].ground)
      and run.tracks[1] == bearing(samples[at.middle].ground)
      and run.tracks[2] == bearing(samples[at.last].ground)
  }
}

spec fn comes_from(view: View, samples: [Sample]) -> Bool {
  any sample in samples {
    sample.flight == view.flight and bearing(sample.ground) == view.track
  }
}

// `samples` are those of one cell, in order of flight and time.
pub fn survey(samples: [Sample], purpose: Purpose = :wind) -> Survey {
  claim if is_along_one_line(samples) { result.geometry != :crossed }
  claim if result.is_crossed_by_one_flight {
    any sample in samples {
      every left in 0..180 { leaves_fan(samples, sample.flight, left) }
    }
  }

  claim if result.geometry is :both_ways(_) {
    any track: Bearing {
      is_flown(samples, track, 0, 44) and is_flown(samples, track, 136, 180)
    }
  }

  claim result.views.size > 0
  claim every view in result.views {
    any sample in samples { sample.flight == view.flight }
  }

  // Each view that's fitted has a sample behind it that isn't faulty.
  claim if result.is_sound {
    every view in result.views {
      any sample in samples { sample.flight == view.flight and not sample.is_faulty }
    }
  }

  sound = without_glitches(samples).filter(sample => not sample.is_faulty)
  runs = runs_of(samples)
  if sound.is_empty() {
    return Survey { ..survey_line(views_of(samples, purpose), runs), is_sound: false }
  }

  views = views_of(sound, purpose)
  prove every view in views {
    any sample in samples { sample.flight == view.flight }
  }

  if not is_crossed(views, runs) { return survey_line(views, runs) }
  Survey {
    geometry: :crossed,
    is_crossed_by_one_flight: is_crossed_by_one_flight(views, runs),
    views,
  }
}

fn is_crossed_by_one_flight(views: [View], runs: [Run]) -> Bool {
  claim if result {
    any view in views {
      every left in 0..180 {
        any run in runs { run.flight == view.flight and is_off_line(run, left) }
      }
    }
  }

  runs_by_flight = runs.group_by(run => run.flight)
  for flight, own_views in views.group_by(view => view.flight) {
    own_runs = runs_by_flight.get(flight) else continue
    if is_crossed(own_views, own_runs) { return true }
  }

  false
}

fn runs_of(samples: [Sample]) -> List<Run> {
  claim every run in result { is_run_of(run, samples) }

  tracks = samples.map(sample => bearing(sample.ground))
  var runs = List<Run>()
  for last in 2..samples.size {
    flight = samples[last].flight
    for first in max(last - 3, 0)..last - 1 {
      for middle in first + 1..last {
        if samples[first].flight == flight and samples[middle].flight == flight {
          prove is_run(samples, Three { first, middle, last }, flight)
          runs.push(Run { flight, tracks: [tracks[first], tracks[middle], tracks[last]] })
        }
      }
    }
  }

  runs
}

fn views_of(samples: [Sample], purpose: Purpose) -> List<View> {
  claim every view in result { comes_from(view, samples) }

  var usual = Map<Size, F64?>(), floors = Map<Size, F64?>()
  for flight, own in samples.group_by(sample => sample.flight) {
    usual[flight] = speeds.usual_reading(own, purpose)
    floors[flight] = level_sweep_floor(own)
  }

  groups_of(samples).map(group => view_of(group, usual[group[0].flight], floors[group[0].flight]))
}

// The lowest altitude of one flight's level sweep. Of several, it's the one with the most sectors,
// and then the most samples.
fn level_sweep_floor(samples: [Sample]) -> F64? {
  // A flight that's level throughout has no samples to leave out.
  if samples.all(sample => (sample.altitude - samples[0].altitude).abs() <= level_depth / 2.0) {
    return none
  }

  ordered = samples.sorted_by(sample => F64(sample.altitude))
  sectors = ordered.map(sample => sector_of(sample).middle / sector_degrees)

  // `counts` has each sector's samples from `bottom` up to `top`.
  var counts = [0; 360 / sector_degrees], top = 0
  var best = (level_sectors, 0), found: F64? = none
  for bottom, lowest in ordered {
    while top < ordered.size and ordered[top].altitude <= lowest.altitude + level_depth {
      counts[sectors[top]] += 1
      top += 1
    }

    size = (counts.count(count => count > 0), top - bottom)
    if size > best { (best, found) = (size, lowest.altitude) }
    counts[sectors[bottom]] -= 1
  }

  found
}

// Just those of a view's samples that are at the height of its flight's level sweep, if any are.
// With the others, shear would bend that sweep.
fn at_level(samples: [Sample], floor: F64?) -> List<Sample> {
  low = floor else return samples
  level = samples.filter(sample => low <= sample.altitude <= low + level_depth)
  if level.is_empty() { samples } else { level }
}

// The samples of each view.
fn groups_of(samples: [Sample]) -> List<List<Sample>> {
  claim every group in result {
    every member in group {
      any sample in samples { identical(sample, member) }
    }
  }

  joined = joined_sectors(samples)
  var groups = samples.group_by(sample => joined[sector_of(sample)]).values()

  // The views' order breaks ties, so it can't be that of the flights, which the files decide.
  groups.sort_by(group => {
    first = group[0]
    (first.time, -group.size, first.ground.x, first.ground.y, airspeed_of(first))
  })

  groups
}

// One flight's sector of the compass. They're centered on north, east and so on.
data Sector { flight: Size, middle: Int }

fn sector_of(sample: Sample) -> Sector {
  index = (bearing(sample.ground) + sector_degrees / 2) % 360 / sector_degrees
  Sector { flight: sample.flight, middle: index * sector_degrees }
}

// The sector that each one's samples count toward. A straight pass along the edge of a sector
// wobbles into the next, and would count twice. So neighbors are joined if their mean tracks are
// under half a sector apart, which can't be true on both sides of one.
fn joined_sectors(samples: [Sample]) -> Map<Sector, Sector> {
  var totals = Map<Sector, Vector>(), joined = Map<Sector, Sector>()
  for sample in samples {
    totals.get_or_insert(sector_of(sample), Vector.zero()) += sample.ground
  }

  for own, total in totals {
    next = Sector { ..own, middle: (own.middle + sector_degrees) % 360 }
    is_one_pass = totals.get(next) is some(other)
      and earth.angle_between(bearing(total), bearing(other)) < sector_degrees / 2
    joined[own] = if is_one_pass { next } else { own }
  }

  joined
}

fn view_of(samples: [Sample], usual_reading: F64?, floor: F64?) -> View {
  claim comes_from(result, samples)

  ordered = samples.sorted_by(sample => sample.ground.length() - airspeed_of(sample))
  typical = ordered[ordered.size / 2]
  View {
    aircraft: typical.aircraft,
    flight: typical.flight,
    stint: typical.aircraft,
    samples: samples.size,
    track: bearing(typical.ground),
    speeds: speeds.average(at_level(samples, floor), usual_reading),
  }
}

// The runs show that no one fan was flown, and the views that the fit will have that to go on.
fn is_crossed(views: [View], runs: [Run]) -> Bool {
  claim if result {
    every left in 0..180 {
      any view in views { (view.track - left).floor_mod(180) >= 45 }
    }
  }

  claim if result {
    every left in 0..180 {
      any run in runs { is_off_line(run, left) }
    }
  }

  for left in 0..180 {
    outside = views.sum(view => if is_in_fan(view.track, left) { 0 } else { view.samples })
    if outside <= stray_samples { return false }
  }

  for left in 0..180 {
    if not runs.any(run => is_off_line(run, left)) { return false }
  }

  true
}

fn is_off_line(run: Run, left: Int) -> Bool { run.tracks.all(track => not is_in_fan(track, left)) }

fn is_in_fan(track: Bearing, left: Int) -> Bool { (track - left).floor_mod(180) < fan_degrees }

// Finds the line that the views lie along, and leaves out the strays.
fn survey_line(views: [View], runs: [Run]) -> Survey {
  claim result.geometry != :crossed
    and not result.is_crossed_by_one_flight
    and result.views.size > 0
  claim if result.geometry is :both_ways(_) {
    any view in views {
      runs.any(run => run.tracks.all(track => is_same_way(track, view.track)))
        and runs.any(run => run.tracks.all(track => is_way_back(track, view.track)))
    }
  }

  claim every kept in result.views {
    any view in views { view.flight == kept.flight }
  }

  // If any view's direction was really flown, then all the views in such a direction are kept.
  claim if views.any(view => has_run_along(runs, view.track)) {
    any flown in views {
      has_run_along(runs, flown.track) and every view in views {
        if is_same_way(view.track, flown.track) {
          any kept in result.views { identical(kept, view) }
        }
      }
    }
  }

  way = main_way(views, runs)
  out = views.filter(view => is_same_way(view.track, way))
  back = views.filter(view => is_way_back(view.track, way))
  is_flown_out = has_run_along(runs, way)
  is_flown_back = runs.any(run => run.tracks.all(track => is_way_back(track, way)))
  if not is_flown_back or back.sum(view => view.samples) <= stray_samples { return one_way(out) }
  if not is_flown_out { return one_way(back) }

  // Either end would name the line. Taking the eastern one lets the hours be compared.
  line = bearing(total_direction(out) - total_direction(back)) % 180
  Survey { geometry: :both_ways(line), views: out + back }
}

// The track of the longest view whose direction has a run. A log that's too slow to have one goes
// by the direction with the most samples.
fn main_way(views: [View], runs: [Run]) -> Bearing {
  claim any view in views { view.track == result }
  claim if views.any(view => has_run_along(runs, view.track)) { has_run_along(runs, result) }

  flown = views.filter(view => has_run_along(runs, view.track))
  if flown.max_by(view => view.samples) is some(longest) { return longest.track }
  busiest = views.max_by(view => samples_along(views, view.track)) else panic("a cell has a sample")
  busiest.track
}

fn samples_along(views: [View], way: Bearing) -> Int {
  views.sum(view => if is_same_way(view.track, way) { view.samples } else { 0 })
}

fn has_run_along(runs: [Run], way: Bearing) -> Bool {
  runs.any(run => run.tracks.all(track => is_same_way(track, way)))
}

fn is_same_way(a: Bearing, b: Bearing) -> Bool { earth.angle_between(a, b) < fan_degrees }

fn is_way_back(a: Bearing, b: Bearing) -> Bool { earth.angle_between(a, b) > 180 - fan_degrees }

fn one_way(take views: List<View>) -> Survey {
  Survey { geometry: :one_way(bearing(total_direction(views))), views }
}

fn total_direction(views: [View]) -> Vector {
  var total: Vector = vec2(0.0, 0.0)
  for view in views {
    total += view.speeds.ground.normalize_or_zero().scale(F64(view.samples))
  }

  total
}

// `stints` has each flight's stint.
pub fn Survey.assign(edit self, stints: [Size?]) {
  for edit view in @views {
    view.stint = stints[view.flight] else panic("a flight that's in a cell has a start")
  }
}

pub fn Survey.positions(self) -> List<Size> { List<Size>.filled_by(@views.size, i => i) }

pub fn Survey.flights(self) -> Set<Size> {
  claim every flight: Size {
    result.has(flight) == @views.any(view => view.flight == flight)
  }

  Set.of(@views.map(view => view.flight))
}

// Whether there's a line that no view moved across at more than `speed`.
pub fn Survey.is_near_one_line(self, speed: F64) -> Bool {
  for degrees in 0..180 {
    line = earth.toward(F64(degrees))
    if @views.all(view => view.speeds.ground.cross(line).abs() <= speed) { return true }
  }

  false
}

// Whether one flight was headed into half of the compass, which is enough to measure its sensor.
pub fn Survey.has_wide_sweep(self) -> Bool {
  @views.group_by(view => view.flight).any((_, own) => own.size * sector_degrees >= 180)
}
