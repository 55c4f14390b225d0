// Decides how much each cell counts in measuring sensors, and how far its wind may drift.
import ./drift { Change }
import ./triangle
import ./views { Survey }

// The two ways of measuring sensors. calibration.fit chooses between them.
pub type Method =
  | one_wind_per_cell   // by the cells as they are, each in one wind for all of its hour
  | allowing_for_drift  // by the basis, in winds that may differ from one view to the next

// A gust lasts for about three views of a sweep, so they're worth one.
const sweep_share = 1.0 / 3.0

// A sweep that has a wind of its own only feels how a gust changes. However long gusts last, a
// circle's twelve views are then worth six.
const lone_sweep_share = 0.5

// Drift can be the same on every flight, so it mustn't seem to average away. Its variance in a cell
// is this much of its limit's square for each flight. Then any number of such cells together
// measure a sensor to about a quarter of their worst error, and no better.
const drift_per_flight = 0.07

// How a cell counts in measuring sensors.
pub data Role { share: F64, wind: CellWind }

// A uniform wind changes only with height. Where one drifts, the cell's views are told apart by
// their places and speeds, those that gusts cut off are set aside, and the margins take in the
// worst that the drift could do.
pub type CellWind = uniform | drifting(Variances)

// Those that the fit gives a cell's drift, as multiples of its limit's square.
pub data Variances { by_place: F64, other: F64 }

pub fn Variances.of(self, change: Change) -> F64 {
  if change is :east | :north { @by_place } else { @other }
}

pub fn roles_of(surveys: [Survey], method: Method) -> List<Role> {
  shares = evidence_shares(surveys)
  match method {
    :one_wind_per_cell => shares.map(share => Role { share, wind: :uniform })
    :allowing_for_drift => {
      flown = FlightsFlown(surveys)
      List.filled_by(surveys.size, i => role_in_drift(surveys[i], shares[i], flown))
    }
  }
}

// Drift can't mislead the fit through a cell that measures no sensor.
fn role_in_drift(survey: Survey, usual_share: F64, flown: FlightsFlown) -> Role {
  is_lone_sweep = survey.flights().size == 1 and survey.has_wide_sweep()
  Role {
    share: if is_lone_sweep { lone_sweep_share } else { usual_share },
    wind: if triangle.can_measure(survey) { :drifting(flown.variances(survey)) } else { :uniform },
  }
}

data FlightsFlown {
  by_aircraft: Map<Size, Set<Size>> = Map(),
  by_stint: Map<Size, Set<Size>> = Map(),
}

fn FlightsFlown.new(surveys: [Survey]) -> FlightsFlown {
  var flown = FlightsFlown {}
  for survey in surveys {
    for view in survey.views {
      flown.by_aircraft.get_or_insert(view.aircraft, Set()).add(view.flight)
      flown.by_stint.get_or_insert(view.stint, Set()).add(view.flight)
    }
  }

  flown
}

// Drift across a cell bends its tracks, which misleads all of an aircraft's stints alike. Drift in
// time, like a crosswind, mostly sets one stint against another.
fn FlightsFlown.variances(self, survey: Survey) -> Variances {
  var most = Variances { by_place: 0.0, other: 0.0 }
  for view in survey.views {
    most.by_place = max(most.by_place, drift_per_flight * F64(@by_aircraft[view.aircraft].size))
    most.other = max(most.other, drift_per_flight * F64(@by_stint[view.stint].size))
  }

  most
}

// How much of each cell's evidence about the scales counts. A wide sweep measures a sensor within
// seconds, but elsewhere it's compared across flights, and the wind may have changed between them.
// That error repeats all along a route, so all of a flight's cells of that kind together count as
// one at most.
fn evidence_shares(surveys: [Survey]) -> List<F64> {
  var comparisons = Map<Size, Int>()
  for survey in surveys {
    if survey.has_wide_sweep() { continue }
    for flight in survey.flights() { comparisons.increment(flight) }
  }

  surveys.map(survey => {
    if survey.has_wide_sweep() { return sweep_share }
    most =
      survey.flights().map(flight => comparisons[flight]).max() else panic("a cell has a flight")
    1.0 / F64(most)
  })
}
