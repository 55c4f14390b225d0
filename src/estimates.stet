// Decides what can be said about the wind in each cell.
import vectors { vec2 }
import ./calibration { Fit }
import ./cells { CellKey, Sorting, lowest_speed }
import ./earth { Bearing, Vector }
import ./gusts
import ./logs { Sample }
import ./misfits
import ./triangle
import ./views { Survey, is_along_one_line }
import ./wind_margins { Part }

// A wind with a wider margin than this, in meters per second, tells a pilot nothing.
const widest_margin = 6.0

// The usual margin of a headwind or a tailwind already allows for a crosswind up to this.
const allowed_crosswind = 1.5 * triangle.usual_crosswind

// How many standard deviations hold 95% of the errors in a number, and in a vector.
const number_deviations = 2.0
const vector_deviations = 2.45

// Gusts don't push a velocity this many of their standard deviations off its line.
const wobble_deviations = 5.0

pub type Cell {
  pub readonly key: CellKey,
  pub readonly samples: List<Sample>,
  pub readonly survey: Survey,
}
  claim if is_along_one_line(@samples) { @survey.geometry != :crossed }
  claim @survey.views.size > 0
  claim every view in @survey.views {
    any sample in @samples { sample.flight == view.flight }
  }
  claim if @survey.is_sound {
    every view in @survey.views {
      any sample in @samples { sample.flight == view.flight and not sample.is_faulty }
    }
  }

pub fn Cell.new(key: CellKey, take samples: List<Sample>) -> Cell {
  Cell { key, survey: views.survey(samples), samples }
}

// `stints` has each flight's stint.
pub fn Cell.assign(edit self, stints: [Size?]) { @survey.assign(stints) }

fn Cell.altitudes(self) -> List<F64> { @samples.map(sample => F64(sample.altitude)) }

// The cells in order of section, height and hour.
pub fn cells_of(samples: [Sample], sorting: Sorting) -> List<Cell> {
  // Each list makes one cell, which is handed just the samples that are listed, in their order.
  claim result.size == sorting.members.size
  claim every key, _ in sorting.members {
    any cell in result { cell.key == key }
  }

  claim every i in 0..result.size {
    every j in 0..i { result[i].key != result[j].key }
  }

  claim every cell in result {
    sorting.members.get(cell.key) is some(indexes)
      and cell.samples.size == indexes.size
      and every i, index in indexes {
        index < samples.size and identical(cell.samples[i], samples[index])
      }
  }

  var found = sorting.members.map((key, indexes) => Cell(key, indexes.map(index => samples[index])))
  found.sort_by(cell => (cell.key.section, cell.key.floor, cell.key.hour))
  found
}

// A margin is meant to hold the truth 19 times in 20.
pub type Wind =
  | full(velocity: Vector, margin: F64)
  | tailwind(track: Bearing, speed: F64, margin: F64)
  | unresolved

pub table Seen | words: Str {
  turn         | "turn"
  crossing     | "crossing"
  both_ways    | "both ways"
  one_way      | "one way"
}

pub data Estimate { key: CellKey, wind: Wind, seen: Seen, flights: Set<Size>, samples: Size }

// What has to be true of an estimate that was made from `samples`.
pub spec fn is_supported(estimate: Estimate, samples: [Sample]) -> Bool {
  estimate.samples == samples.size
    and (if is_along_one_line(samples) { estimate.wind is not :full(_, _) })
    and estimate.flights.size > 0
    and every flight: Size {
      if estimate.flights.has(flight) {
        any sample in samples {
          sample.flight == flight and (estimate.wind is :unresolved or not sample.is_faulty)
        }
      }
    }
}

// What other cells show of the air around one: the gusts' variance, and the full winds.
data Weather { gusts: F64 = 0.0, winds: [Vector] = [] }

// An estimate for each cell. The full winds come first, since they show what crosswind the other
// cells may have had.
pub fn estimate_all(cells: [Cell], fit: Fit) -> List<Estimate> {
  claim result.size == cells.size
  claim every i, cell in cells {
    result[i].key == cell.key and is_supported(result[i], cell.samples)
  }

  claim every i, cell in cells {
    every flight: Size {
      result[i].flights.has(flight) == cell.survey.views.any(view => view.flight == flight)
    }
  }

  shown = gusts_around(cells)
  alone = List.filled_by(cells.size, i => estimate(cells[i], fit, fit.unknowns[i], Weather {
    gusts: shown[i],
  }))

  by_hour = full_winds_around(alone)
  List.filled_by(cells.size, i => {
    if cells[i].survey.geometry == :crossed { return alone[i] }
    nearby = by_hour.get(cells[i].key.hour) else return alone[i]
    estimate(cells[i], fit, fit.unknowns[i], Weather { gusts: shown[i], winds: nearby })
  })
}

// For each cell, the gusts' variance on the straight passes of its hour, or of all the logs if
// that's more.
fn gusts_around(cells: [Cell]) -> List<F64> {
  var passes = Map<Int, List<F64>>()
  for cell in cells {
    edit shown = passes.get_or_insert(cell.key.hour, [])
    if cell.survey.geometry != :crossed {
      shown += cell.survey.views.filter_map(view => view.speeds.gusts)
    }
  }

  overall = gusts.typical(passes.values().flat_map(shown => shown))
  by_hour = Map.of_pairs(passes.map((hour, shown) => (hour, max(gusts.typical(shown), overall))))
  cells.map(cell => by_hour[cell.key.hour])
}

// For each hour, the full winds that were found anywhere in it, or in the hour before or after.
fn full_winds_around(found: [Estimate]) -> Map<Int, List<Vector>> {
  var by_hour = Map<Int, List<Vector>>()
  for each in found {
    :full(velocity, _) = each.wind else continue
    for hour in each.key.hour - 1..=each.key.hour + 1 {
      by_hour.get_or_insert(hour, []).push(velocity)
    }
  }

  by_hour
}

// `unknowns` are those that the fit found for this cell.
fn estimate(cell: Cell, fit: Fit, unknowns: Vector, weather: Weather = Weather {}) -> Estimate {
  claim result.key == cell.key and is_supported(result, cell.samples)
  claim if is_along_one_line(cell.samples) { result.wind is not :full(_, _) }
  claim if not cell.survey.is_sound { result.wind is :unresolved }

  // The flights that are counted are those that the fit used, and each of them was really there.
  claim every flight: Size {
    result.flights.has(flight) == cell.survey.views.any(view => view.flight == flight)
  }

  claim every flight: Size {
    if result.flights.has(flight) {
      any sample in cell.samples { sample.flight == flight }
    }
  }

  survey = cell.survey
  wind = match survey.geometry {
    _ if not survey.is_sound => Wind.unresolved
    :crossed => full_wind(cell, fit, unknowns, weather)
    :one_way(track) => {
      crabbing = crab_variance(triangle.mean_airspeed(survey, fit.scales))
      tailwind(cell, fit, unknowns, Line { track, blend: vec2(1.0, 0.0), crabbing }, weather)
    }

    // The loss to crabbing is the same both ways, so it cancels.
    :both_ways(track) =>
      tailwind(cell, fit, unknowns, Line { track, blend: vec2(0.5, -0.5), crabbing: 0.0 }, weather)
  }

  Estimate {
    key: cell.key,
    wind,
    seen: how_seen(survey),
    flights: survey.flights(),
    samples: cell.samples.size,
  }
}

fn full_wind(cell: Cell, fit: Fit, velocity: Vector, weather: Weather) -> Wind {
  survey = cell.survey
  if may_be_wobble(survey, fit, velocity, weather.gusts) { return :unresolved }

  // A flight's views of a turn share one gust, and so agree better than they should. The usual
  // margin has room for that with the usual gusts, and what's beyond those is added.
  by_misfits =
    full_variance(survey, fit, velocity, 0.0) + fit.excess_gusts / F64(survey.flights().size)
  by_passes = full_variance(survey, fit, velocity, weather.gusts)
  by_chance = useful_margin(max(by_misfits, by_passes), vector_deviations) else return :unresolved

  // Shear is no matter of chance, so all of its error is added, in whichever direction that's most.
  parts =
    List.filled_by(12, i => earth.toward(15.0 * F64(i))).map(along => Part { blend: along, along })
  margin = by_chance + wind_margins.shear_error(fit, survey, velocity, cell.altitudes(), parts)
  if margin > widest_margin or triangle.has_rival(survey, fit.scales, velocity) {
    :unresolved
  } else {
    :full(velocity, margin)
  }
}

// At a low ground speed, gusts alone can swing a track far enough to pass for a turn.
fn may_be_wobble(survey: Survey, fit: Fit, velocity: Vector, shown_gusts: F64) -> Bool {
  seen = max(gust_variance(fit, shown_gusts), misfits.variance(survey, fit.scales, velocity)).sqrt()

  // Where flights were almost too slow to be usable, the gusts against them left no samples.
  is_half_seen = survey.views.any(view => view.speeds.ground.length() < lowest_speed + seen)
  survey.is_near_one_line(wobble_deviations * if is_half_seen { 2.0 * seen } else { seen })
}

fn full_variance(survey: Survey, fit: Fit, velocity: Vector, shown_gusts: F64) -> F64 {
  // However long one flight circles, it only sees a few minutes of the hour.
  least = gust_variance(fit, shown_gusts) / F64(survey.flights().size)
  max(wind_margins.covariance(fit, survey, velocity, shown_gusts).largest_eigenvalue(), least)
}

fn gust_variance(fit: Fit, shown_gusts: F64) -> F64 {
  max(fit.roughness * triangle.gust.powi(2), shown_gusts)
}

// Crabbing into a crosswind c costs about c² / (2 * airspeed) of ground speed, which on a one-way
// track looks like a headwind. This is the mean square of that loss, for a normally distributed c.
fn crab_variance(airspeed: F64) -> F64 {
  3.0 * (triangle.usual_crosswind.powi(2) / (2.0 * airspeed)).powi(2)
}

// The tailwind on `track` is `blend.dot(unknowns)`, and a usual crosswind adds `crabbing` to its
// variance.
data Line { track: Bearing, blend: Vector, crabbing: F64 }

fn tailwind(cell: Cell, fit: Fit, unknowns: Vector, line: Line, weather: Weather) -> Wind {
  survey = cell.survey
  variance =
    line.blend.dot(wind_margins.covariance(fit, survey, unknowns, weather.gusts).times(line.blend))
  usual = useful_margin(variance + line.crabbing, number_deviations) else return :unresolved

  // A strong crosswind that other cells have shown is no matter of chance, so all of its error is
  // added, and so is that of shear.
  along = earth.toward(F64(line.track))
  worst = weather.winds.max_by(wind => along.cross(wind).abs()) else Vector.zero()
  shown = number_deviations * variance.sqrt() + crosswind_error(survey, fit, line, worst)
  crosswind = max(along.cross(worst).abs(), allowed_crosswind)
  parts = [Part { blend: line.blend, along }]
  margin = max(usual, shown)
    + wind_margins.shear_error(fit, survey, unknowns, cell.altitudes(), parts, crosswind)
  if margin <= widest_margin {
    :tailwind(line.track, line.blend.dot(unknowns), margin)
  } else {
    :unresolved
  }
}

// How far off the tailwind would be if the cell had `wind`.
fn crosswind_error(survey: Survey, fit: Fit, line: Line, wind: Vector) -> F64 {
  along = earth.toward(F64(line.track))
  if along.cross(wind).abs() <= allowed_crosswind { return 0.0 }
  unknowns = triangle.best_fit(triangle.flown_in(survey, fit.scales, wind), fit.scales)
  (line.blend.dot(unknowns) - along.dot(wind)).abs()
}

fn useful_margin(variance: F64, deviations: F64) -> F64? {
  claim if result is some(margin) { margin <= 6.0 }

  margin = deviations * variance.sqrt()
  if margin <= widest_margin { margin } else { none }
}

fn how_seen(survey: Survey) -> Seen {
  match survey.geometry {
    :crossed => if survey.is_crossed_by_one_flight { :turn } else { :crossing }
    :both_ways(_) => :both_ways
    :one_way(_) => :one_way
  }
}
