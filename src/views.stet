// Works out which directions a cell's wind was seen from, and by which flights.
import vectors { vec2 }
import ./earth { Bearing, Vector, bearing }
import ./logs { Sample }

// Tracks that all fit in a fan of this many degrees, or in the fan opposite, are along one line.
const fan_degrees = 45

// This many samples could be a glitch in the navigation, so they don't make a direction.
const stray_samples = 2

const sector_degrees = 30

// What one flight saw of a cell while it was headed into one sector of the compass. Its samples
// share the same gusts, so they count as one observation however fast they were logged.
pub data View {
  aircraft: Size,
  flight: Size,
  samples: Size,
  track: Bearing,
  ground: Vector,
  airspeed: F64,
}

pub type Geometry =
  | one_way(Bearing)
  | both_ways(Bearing)
  | crossed  // by a turn, or by flights on different lines

pub data Survey { views: List<View>, geometry: Geometry }

// The samples were all flown within 45 degrees of each other, or on the way back along those
// tracks.
pub spec fn is_along_one_line(samples: [Sample]) -> Bool {
  any left in 0..180 {
    every sample in samples { (bearing(sample.ground) - left).floor_mod(180) < 45 }
  }
}

spec fn comes_from(view: View, samples: [Sample]) -> Bool {
  any sample in samples {
    sample.flight == view.flight and bearing(sample.ground) == view.track
  }
}

// `samples` are those of one cell.
pub fn survey(samples: [Sample]) -> Survey {
  claim if is_along_one_line(samples) { result.geometry != :crossed }
  claim every view in result.views {
    any sample in samples { sample.flight == view.flight }
  }

  views = views_of(samples)
  if is_crossed(views) { Survey { views, geometry: :crossed } } else { survey_line(views) }
}

fn views_of(samples: [Sample]) -> List<View> {
  claim every view in result { comes_from(view, samples) }

  groups = samples.group_by(sample => (sample.flight, sector(bearing(sample.ground))))
  groups.values().map(group => median_view(group))
}

// Sectors are centered on north, east and so on, so that a wobble doesn't split those tracks.
fn sector(track: Bearing) -> Int { (track + sector_degrees / 2) % 360 / sector_degrees }

// Uses the sample with the median tailwind. A mean would be moved by one wild reading, and in a
// turn it would shorten the ground velocity, which looks like a sensor that reads high.
fn median_view(samples: [Sample]) -> View {
  claim comes_from(result, samples)

  ordered = samples.sorted_by(sample => sample.ground.length() - airspeed_of(sample))
  median = ordered[ordered.size / 2]
  View {
    aircraft: median.aircraft,
    flight: median.flight,
    samples: samples.size,
    track: bearing(median.ground),
    ground: median.ground,
    airspeed: airspeed_of(median),
  }
}

fn airspeed_of(sample: Sample) -> F64 { sample.airspeed else panic("a cell's samples are usable") }

fn is_crossed(views: [View]) -> Bool {
  claim if result {
    every left in 0..180 {
      any view in views { (view.track - left).floor_mod(180) >= 45 }
    }
  }

  for left in 0..180 {
    outside = views.sum(view => if is_in_fan(view.track, left) { 0 } else { view.samples })
    if outside <= stray_samples { return false }
  }

  true
}

fn is_in_fan(track: Bearing, left: Int) -> Bool { (track - left).floor_mod(180) < fan_degrees }

// Finds the line that the views lie along, and leaves out the strays.
fn survey_line(views: [View]) -> Survey {
  claim result.geometry != :crossed
  claim every kept in result.views {
    any view in views { view.flight == kept.flight }
  }

  longest = views.max_by(view => view.samples) else panic("a cell has a sample")
  out = views.filter(view => earth.angle_between(view.track, longest.track) < fan_degrees)
  back = views.filter(view => earth.angle_between(view.track, longest.track) > 180 - fan_degrees)
  if back.sum(view => view.samples) <= stray_samples {
    return Survey { geometry: :one_way(bearing(total_direction(out))), views: out }
  }

  // Either end would name the line. Taking the eastern one lets the hours be compared.
  line = bearing(total_direction(out) - total_direction(back)) % 180
  Survey { geometry: :both_ways(line), views: out + back }
}

fn total_direction(views: [View]) -> Vector {
  var total: Vector = vec2(0.0, 0.0)
  for view in views {
    total += earth.toward(F64(view.track)).scale(F64(view.samples))
  }

  total
}

pub fn Survey.flights(self) -> Set<Size> {
  claim every flight: Size {
    result.has(flight) == @views.any(view => view.flight == flight)
  }

  Set.of(@views.map(view => view.flight))
}

// Whether one flight alone saw the wind from different directions.
pub fn Survey.has_turn(self) -> Bool {
  @views.group_by(view => view.flight).any((_, own) => is_crossed(own))
}

// Whether one flight was headed into half of the compass, which is enough to measure its sensor.
pub fn Survey.has_half_circle(self) -> Bool {
  @views.group_by(view => view.flight).any((_, own) => own.size * sector_degrees >= 180)
}
