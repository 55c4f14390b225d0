// Decides how much each cell counts in measuring sensors, and how far its wind may drift.
import ./basis { Basis }
import ./drift { Change }
import ./triangle
import ./views { Survey }

// A gust lasts for about three views of a turn, so they're worth one.
const turn_share = 1.0 / 3.0

// A turn that has a wind of its own only feels how a gust changes. However long gusts last, a
// circle's twelve views are then worth six.
const lone_turn_share = 0.5

// Drift can be the same on every flight, so it mustn't seem to average away. Its variance in a cell
// is this much of its limit's square for each flight. Then any number of such cells together
// measure a sensor to about a quarter of their worst error, and no better.
const drift_per_flight = 0.07

// How a cell counts in measuring sensors. With no `drift`, it's taken to have one wind throughout.
pub data Role { share: F64, drift: Variances? }

// Those that the fit gives a cell's drift, as multiples of its limit's square.
pub data Variances { by_place: F64, other: F64 }

pub fn Variances.of(self, change: Change) -> F64 {
  if change is :east | :north { @by_place } else { @other }
}

// Drift across a cell bends its tracks, which misleads all of an aircraft's stints alike. Drift in
// time, like a crosswind, mostly sets one stint against another.
pub fn roles_of(surveys: [Survey], basis: Basis) -> List<Role> {
  var by_aircraft = Map<Size, Set<Size>>(), by_stint = Map<Size, Set<Size>>()
  for survey in surveys {
    for view in survey.views {
      by_aircraft.get_or_insert(view.aircraft, Set()).add(view.flight)
      by_stint.get_or_insert(view.stint, Set()).add(view.flight)
    }
  }

  shares = evidence_shares(surveys)
  List.filled_by(surveys.size, i => {
    survey = surveys[i]
    is_lone_turn =
      not basis.is_circles_only and survey.flights().size == 1 and survey.has_half_circle()
    share = if is_lone_turn { lone_turn_share } else { shares[i] }
    if basis.is_circles_only or not triangle.can_measure(survey) {
      return Role { share, drift: none }
    }

    var most = Variances { by_place: 0.0, other: 0.0 }
    for view in survey.views {
      most.by_place = max(most.by_place, drift_per_flight * F64(by_aircraft[view.aircraft].size))
      most.other = max(most.other, drift_per_flight * F64(by_stint[view.stint].size))
    }

    Role { share, drift: most }
  })
}

// How much of each cell's evidence about the scales counts. A turn measures a sensor within
// seconds, but elsewhere it's compared across flights, and the wind may have changed between them.
// That error repeats all along a route, so all of a flight's cells of that kind together count as
// one at most.
fn evidence_shares(surveys: [Survey]) -> List<F64> {
  var comparisons = Map<Size, Int>()
  for survey in surveys {
    if survey.has_half_circle() { continue }
    for flight in survey.flights() { comparisons.increment(flight) }
  }

  surveys.map(survey => {
    if survey.has_half_circle() { return turn_share }
    most =
      survey.flights().map(flight => comparisons[flight]).max() else panic("a cell has a flight")
    1.0 / F64(most)
  })
}
