// What's assumed of sensors before the logs are weighed, and how an aircraft's stints share one
// vote.
import ./normal_equations { System }
import ./triangle
import ./views { Survey }

// What's assumed of sensors where the logs say nothing, as standard deviations: how far one is from
// the rest of its fleet, and how far the fleet is from the truth.
const sensor_spread = 0.04
const fleet_spread = 0.03

// How hard a sensor is pulled toward its fleet. It's robust, so that one broken sensor doesn't drag
// the others with it.
pub fn fitting_weight(offset: F64) -> F64 { triangle.robust_weight(offset, sensor_spread.powi(2)) }

// The margins can't rest on a sensor's being near its fleet, once it's been found further off. The
// fit splits a disagreement that it can't settle, so the truth may be twice as far.
pub fn doubting_weight(offset: F64) -> F64 {
  1.0 / (sensor_spread + 2.0 * max(offset.abs() - sensor_spread, 0.0)).powi(2)
}

// For each aircraft that has several, the stints that share its one vote. If nothing measured a
// sensor from one service to the next, those stints have no say, and stand by themselves. So they
// aren't blamed for a fault that the service may have mended.
pub fn pools_of(surveys: [Survey], serviced: Map<Size, Moment>) -> List<List<Size>> {
  var measured = Set<(Size, Moment?)>(), pools = Map<Size, Set<Size>>()
  for survey in surveys {
    is_alone = survey.views.all(view => view.stint == survey.views[0].stint)
    if is_alone and survey.geometry != :crossed { continue }
    for view in survey.views { measured.add((view.aircraft, serviced.get(view.stint))) }
  }

  for survey in surveys {
    for view in survey.views {
      if measured.has((view.aircraft, serviced.get(view.stint))) {
        pools.get_or_insert(view.aircraft, Set()).add(view.stint)
      }
    }
  }

  pools.values().filter(own => own.size > 1).map(own => own.keys())
}

// Each stint is pulled with one sensor's weight. In a pool, only its share of that is toward the
// fleet, and the rest is toward the pool's middle. So an aircraft holds out against another as hard
// as it would uncut, whether they're compared in all of its stints or in one.
//
// `weight_at` takes a stint's offset from what it's pulled toward, and its offset from the fleet.
pub fn prior(logarithms: [F64], pools: [List<Size>], weight_at: fn(F64, F64) -> F64) -> System {
  fleet = logarithms.size - 1
  stints = fleet - pools.size
  var system = System(logarithms.size, fleet_spread)
  var votes = List.filled(stints, 1.0)
  for at, pool in pools {
    middle = stints + at
    for i in pool {
      votes[i] = 1.0 / F64(pool.size)
      offset = logarithms[i] - logarithms[middle]
      weight = (1.0 - votes[i]) * weight_at(offset, logarithms[i] - logarithms[fleet])
      system.tie(i, middle, offset, weight)
    }
  }

  for i, vote in votes {
    offset = logarithms[i] - logarithms[fleet]
    system.tie(i, fleet, offset, vote * weight_at(offset, offset))
  }

  system.anchor(fleet, logarithms[fleet], fleet_spread)
  system
}
