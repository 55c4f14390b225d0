import random
import vectors { vec2 }
import ./fleets { Fleet }
import ./simulator { Air, Craft, Leg, straight, turning }

// Each aircraft flies its legs on one day, in still air.
fn basis_of(plans: [List<Leg>], start_km: F64 = 1.0) -> Basis {
  var rng = random.new(1)
  fleet = Fleet { crafts: plans.map(legs => Craft { legs }), days: 1, start_km }
  samples = fleet.logbook(Air { usual: vec2(0.0, 0.0), gusts: 0.0 }, edit rng).into_samples()
  sorting = cells.sort_samples(samples, fleets.network(), 100)
  choose(samples, sorting, estimates.cells_of(samples, sorting), [0, 1])
}

fn both_flying(legs: List<Leg>, start_km: F64 = 1.0) -> Basis { basis_of([legs, legs], start_km) }

fn Basis.samples(self) -> List<Int> {
  @surveys.map(survey => survey.views.sum(view => view.samples))
}

test "a circle is kept whole where a section's edge cuts it" {
  found = both_flying([turning(360)], start_km: each(1.0, 1.9, 2.0))
  expect found.samples() == [25, 25] and found.surveys.all(survey => survey.views.size == 12)
  expect found.is_circles_only
}

test "sensors that circle are only compared with those that don't" {
  circling: List<Leg> = [straight(50), turning(360)]
  expect both_flying(circling).surveys.map(survey => survey.flights().size) == [1, 1]
  expect basis_of([circling, [straight(50)]]).surveys.map(survey => survey.flights().size) == [2, 2]
}

test "a long turn is kept apart from its legs, which still count in other cells" {
  found = both_flying([straight(50), turning(180), straight(50)])
  expect found.surveys.map(survey => survey.geometry) == [:both_ways(0), :crossed]
  expect found.samples()[1] == 2 * 11
  expect not found.is_circles_only
}

test "a bend is left out if it has a leg" {
  between_legs = both_flying([straight(10), turning(90), straight(10)])
  expect between_legs.surveys[0].views.map(view => view.track) == [0, 90, 0, 90]
  expect both_flying([Leg { lasts: 40s, turn: 110.0 }]).samples() == [2 * 20]
}

test "circles aren't all that measures aircraft which share a line" {
  expect not both_flying([straight(50), turning(360)]).is_circles_only
  expect not both_flying([turning(180)]).is_circles_only
}
