import random
import vectors { vec2 }
import ./fleets { Air, Craft, Fleet, Leg, straight, turning }

// Two aircraft fly these legs on one day, in still air.
fn basis_of(legs: List<Leg>, start_km: F64 = 1.0) -> Basis {
  var rng = random.new(1)
  fleet = Fleet { crafts: List.filled(2, Craft { legs }), days: 1, start_km }
  samples = fleet.logbook(Air { usual: vec2(0.0, 0.0), gusts: 0.0 }, edit rng).into_samples()
  sorting = cells.sort_samples(samples, fleets.network(), 100)
  choose(samples, sorting, estimates.cells_of(samples, sorting), [0, 1])
}

fn Basis.samples(self) -> List<Int> {
  @surveys.map(survey => survey.views.sum(view => view.samples))
}

test "a circle is kept whole where a section's edge cuts it" {
  found = basis_of([turning(360)], start_km: each(1.0, 1.9, 2.0))
  expect found.samples() == [2 * 25] and found.surveys[0].views.size == 2 * 12
  expect found.is_circles_only and found.turning == Set.of([0, 1])
}

test "a long turn is kept apart from its legs, which still count in other cells" {
  found = basis_of([straight(50), turning(180), straight(50)])
  expect found.surveys.map(survey => survey.geometry) == [:both_ways(0), :crossed]
  expect found.samples()[1] == 2 * 13
  expect not found.is_circles_only
}

test "a bend is left out if it has a leg" {
  between_legs = basis_of([straight(10), turning(90), straight(10)])
  expect between_legs.surveys[0].views.map(view => view.track) == [0, 90, 0, 90]
  expect between_legs.turning.is_empty()
  expect basis_of([Leg { seconds: 40, turn: 110.0 }]).samples() == [2 * 20]
}

test "circles aren't all that measures aircraft which share a line" {
  expect not basis_of([straight(50), turning(360)]).is_circles_only
  expect not basis_of([turning(180)]).is_circles_only
}
