// Flies fleets through winds that change with height as fast as the margins are meant to allow for.
import random
import vectors { vec2 }
import ./analysis { Findings, Settings }
import ./cells { CellKey }
import ./earth { Vector }
import ./fixtures { route }
import ./flights { Windows }
import ./logs { Logbook }
import ./routes { Network }
import ./scoring { expect_19_in_20, holds_error, holds_wind, sensors_in, verdicts_in }
import ./sensors { Percent }
import ./simulator { Air, Craft, Leg, Shape, Shear, Takeoff }
import ./stints

table Plan                | is_level_in_turns: Bool {
  turns_back_climbing     | false
  circles_level_first     | true
  circles_at_both_heights | true
  climbs_after_turning    | false
  spirals_up              | false
  // Every other aircraft flies at 1,990 m, and the rest at 1,910 m. None comes back.
  keeps_own_height        | true
  // Flights cross on three tracks, each of which has its own height.
  crosses                 | false
}

// Where a flight starts, as a track and an altitude, and what it does from there.
fn Plan.legs(self, flight: Int) -> (F64, F64, List<Leg>) {
  (straight, circle) = (Leg { lasts: 100s }, Leg { lasts: 52s, turn: 360.0 })
  (turn, climbing_turn) =
    (Leg { lasts: 26s, turn: 180.0 }, Leg { lasts: 26s, turn: 180.0, climb: 80.0 })
  match self {
    :turns_back_climbing => (0.0, 1910.0, [straight, climbing_turn, straight])
    :circles_level_first => (0.0, 1910.0, [straight, circle, climbing_turn, straight])
    :circles_at_both_heights => (0.0, 1910.0, [straight, circle, climbing_turn, circle, straight])
    :climbs_after_turning =>
      (0.0, 1910.0, [straight, turn, Leg { lasts: 20s, climb: 80.0 }, straight])
    :spirals_up => (0.0, 1910.0, [straight, Leg { lasts: 78s, turn: 540.0, climb: 80.0 }, straight])
    :keeps_own_height => (0.0, 1910.0 + 80.0 * F64(flight % 2), [straight, circle, straight])
    :crosses => (120.0 * F64(flight % 3), 1910.0 + 40.0 * F64(flight % 3), [Leg { lasts: 30s }])
  }
}

const usual_wind: Vector = vec2(3.0, -2.0)

// Eight aircraft share 200 flights, six minutes apart, at 28 m/s in gusts of 0.8 m/s.
fn Plan.logbook(self, shear: Shear, errors: [Percent], edit rng: random.Rng) -> Logbook {
  var logbook = Logbook(is_indicated: false)
  for flight in 0..200 {
    (first_track, altitude, legs) = @legs(flight)
    craft = Craft { legs, first_track, holding: :heading, error: errors[flight % 8], noise: 0.4 }
    takeoff = Takeoff { aircraft: flight % 8, flight, start: 6m * flight, altitude }
    for row in craft.fly(takeoff, Air { usual: usual_wind, shear }, edit rng) { logbook.add(row) }
  }

  logbook
}

// What was found, and each cell's true wind, which is the mean over its samples.
fn survey_fleet(
  plan: Plan,
  shear: Shear,
  errors: [Percent],
  seed: u64,
  length: stints.Length? = none,
) -> (Findings, Map<CellKey, Vector>) {
  var rng = random.new(seed), truths = Map<CellKey, Vector>()
  logbook = plan.logbook(shear, errors, edit rng)
  network = Network(route("North", [(0.0, 0.0), (0.0, 6.0)]), 2000)
  for key, indexes in cells.sort_samples(logbook.samples, network, 100).members {
    var total = Vector.zero()
    for i in indexes { total += usual_wind + shear.at(logbook.samples[i].altitude) }
    truths[key] = total.scale(1.0 / F64(indexes.size))
  }

  settings = Settings {
    windows: Windows { launch: 60s, landing: 90s },
    band: 100,
    tolerance: 3.0,
    cuts: stints.Cuts { length },
  }

  (analysis.analyze(logbook, network, settings), truths)
}

const sound: List<Percent> = List.filled(8, 0.0)
const two_faulty: List<Percent> = [8.0, 0.0, 0.0, -7.0, 0.0, 0.0, 0.0, 0.0]

test "however a fleet changes height, margins hold and no sound sensor is flagged" {
  set_time_limit(120s)
  (plan, shape) = (each(Plan.all), each(Shape.all))
  var sensors_held = List<Bool>()
  var full_held = List<Bool>()
  var along_held = List<Bool>()
  var unresolved = 0
  for way in 0..360 by 45 {
    (found, truths) = survey_fleet(plan, Shear { shape, way }, sound, u64(way))
    for sensor in sensors_in(found) {
      expect sensor.verdict is :ok | :unsure
      sensors_held.push(holds_error(sensor.bias, 0.0))
    }

    for estimate in found.estimates {
      is_held = holds_wind(estimate.wind, truths[estimate.key])
      match estimate.wind {
        :full(_, _) => full_held.push(is_held)
        :tailwind(_, _, _) => along_held.push(is_held)
        :unresolved => unresolved += 1
      }
    }
  }

  for held in [sensors_held, full_held, along_held] { expect_19_in_20(held) }

  // Margins that are too wide to print would hold anything.
  expect 20 * unresolved <= full_held.size
}

test "level turns still find the faulty sensors, and pass the rest" {
  set_time_limit(120s)
  (plan, shape) = (each(Plan.all.filter(plan => plan.is_level_in_turns)), each(Shape.all))
  for way in 0..360 by 45 {
    (found, _) = survey_fleet(plan, Shear { shape, way }, two_faulty, u64(way))
    expect verdicts_in(found) == [:reads_high, :ok, :ok, :reads_low, :ok, :ok, :ok, :ok]
  }
}

test "each stint's margin allows for shear too" {
  set_time_limit(120s)
  (plan, shape) = (each(Plan.all), each(Shape.all))
  var held = List<Bool>()
  for way in [0, 90] {
    (found, _) = survey_fleet(plan, Shear { shape, way }, sound, u64(way), length: 5)
    for sensor in found.histories.flat_map(own => own.sensors) {
      expect sensor.verdict is :ok | :unsure
      held.push(holds_error(sensor.bias, 0.0))
    }
  }

  expect held.size == 80
  expect_19_in_20(held)
}

test "the worst error is that of the wind that changes fastest, in the direction that does most" {
  // One group is 80 m above the other.
  apart = Column([[1910.0, 1910.0], [1990.0]])
  expect apart.worst_error([vec2(0.6, 0.8), vec2(-0.6, -0.8)]).is_near(1.1 * 3.2, 1e-9)

  // These two have the same mean height, but a wind could peak there.
  around = Column([[1950.0], [1910.0, 1990.0]])
  expect around.worst_error([vec2(1.0, 0.0), vec2(-1.0, 0.0)]).is_near(1.1 * 1.6, 1e-9)
  expect Column([[1950.0], [1950.0]]).worst_error([vec2(1.0, 0.0), vec2(0.0, 1.0)]) == 0.0
}

type Groups = Int where 1 <= it <= 6

test "many figures at once get just the worst errors that each gets alone" (
  groups: Groups,
  seed: u64,
) {
  var rng = random.new(seed)
  column = Column(List.filled_by(groups, _ => List.filled_by(3, _ => F64(1900 + rng.below(9)))))
  directions = List.filled_by(groups, _ => vec2(rng.normal(), rng.normal()))
  sizes = List.filled_by(groups, _ => List.filled_by(20, _ => rng.normal()))
  expect column.worst_errors(directions, sizes) == List.filled_by(20, j => {
    column.worst_error(List.filled_by(groups, i => directions[i].scale(sizes[i][j])))
  })
}
