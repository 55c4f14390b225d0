// Chooses the views that sensors are measured by.
//
// A turn is flown in one wind, which makes it the best measure there is. So it's kept whole where
// a cell's edge cuts it, and apart from the legs on either side, which met other winds.
import ./cells { CellKey, Placement, Sorting }
import ./earth
import ./estimates { Cell }
import ./logs { Sample }
import ./triangle
import ./turns { Turn }
import ./views { Survey }

// These three are in degrees. Less than a bend may be only gusts. A whole circle falls short of 360
// by the step between two samples.
const least_bend = 20.0
const long_turn = 120.0
const whole_circle = 270.0

// `is_circles_only` says that whole circles are all that could measure a sensor, if anything could.
pub data Basis { surveys: List<Survey>, is_circles_only: Bool }

// A turn's samples, which have all been given the place and time of its middle.
data Arc { samples: List<Sample>, is_circle: Bool }

// The lists have an item for each of the log's samples.
data Turning {
  by_cell: Map<CellKey, List<Arc>> = Map(),
  circling_flights: Set<Size> = Set(),
  is_turned: List<Bool>,
  is_circled: List<Bool>,
}

// `of_flights` has each flight's stint.
pub fn choose(samples: [Sample], sorting: Sorting, observed: [Cell], of_flights: [Size?]) -> Basis {
  turning = Turning(samples, sorting.placements)
  circling = Set.of(turning.circling_flights.keys().filter_map(flight => of_flights[flight]))
  var surveys = List<Survey>(), is_circles_only = true
  for cell in observed {
    members = sorting.members[cell.key]
    is_circles_only = is_circles_only
      and (members.all(i => turning.is_circled[i] or samples[i].is_faulty)
        or not triangle.can_measure(cell.survey))

    // Comparing sensors that have measured themselves would only let the wind's drift in.
    if cell.survey.views.all(view => circling.has(view.stint)) {
      for arc in turning.arcs_in(cell.key) {
        if arc.is_circle { surveys.push(views.survey(arc.samples, purpose: :sensors)) }
      }
    } else if not members.any(i => turning.is_turned[i]) {
      surveys.push(cell.survey)
    } else if turning.survey(cell.key, members, samples) is some(survey) {
      surveys.push(survey)
    }
  }

  for edit survey in surveys { survey.assign(of_flights) }
  Basis { surveys, is_circles_only }
}

fn Turning.new(samples: [Sample], placements: [Placement]) -> Turning {
  unmarked = List.filled(samples.size, false)
  var turning = Turning { is_turned: unmarked, is_circled: unmarked }, fitted = List<Size>()
  for i, sample in samples {
    if placements[i] is :cell(_) and not sample.is_faulty { fitted.push(i) }
  }

  for flight in fitted.chunks_by(i => samples[i].flight) {
    for turn in turns.unbroken_turns(flight.map(i => samples[i])) {
      if turn.degrees >= least_bend { turning.add(turn, flight, samples, placements) }
    }
  }

  turning
}

// `flight` has the indexes of the samples that the turn was found among.
fn Turning.add(edit self, turn: Turn, flight: [Size], samples: [Sample], placements: [Placement]) {
  core = flight[turn.core.start..turn.core.end]
  (middle, is_circle) = (core[core.size / 2], turn.degrees >= whole_circle)
  for i in core { @is_turned[i] = true }
  if is_circle {
    @circling_flights.add(samples[middle].flight)

    // One that was too slow to use for part of the way isn't whole.
    within = flight[turn.within.start..turn.within.end]
    is_whole = placements[within[0]..within[within.size - 1]].all(
      placement => placement is not :unusable(:slow_over_ground | :slow_through_air)
    )
    for i in within { @is_circled[i] = is_whole }
  }

  // A bend says so little that the slightest change of wind around it would say more. So it's left
  // out, unless it's all that its flight has there.
  has_leg = [turn.within.start - 1, turn.within.end].any(
    beside => flight.get(beside) is some(i) and placements[i] == placements[middle]
  )
  if has_leg and turn.degrees < long_turn { return }

  // The samples at a turn's ends belong to its legs too, and short of a circle, they count most.
  ends = if has_leg and not is_circle and core.size > 2 { 1 } else { 0 }
  kept = core[ends..core.size - ends]
  :cell(key) = placements[middle] else panic("a turn's samples are in cells")
  (point, time) = (earth.mean(kept.map(i => samples[i].point)), samples[middle].time)
  arc = Arc { samples: kept.map(i => Sample { ..samples[i], point, time }), is_circle }
  @by_cell.get_or_insert(key, []).push(arc)
}

// The turns whose middle is in a cell.
fn Turning.arcs_in(self, key: CellKey) -> [Arc] {
  if @by_cell.get(key) is some(found) { found } else { [] }
}

// A cell's turns, and the straight legs of its other flights, if there are any.
fn Turning.survey(self, key: CellKey, members: [Size], samples: [Sample]) -> Survey? {
  var kept = @arcs_in(key).flat_map(arc => arc.samples)
  flights = Set.of(kept.map(sample => sample.flight))
  for i in members {
    if not @is_turned[i] and not flights.has(samples[i].flight) { kept.push(samples[i]) }
  }

  if kept.is_empty() { return none }
  kept.sort_by(sample => sample.flight)
  views.survey(kept, purpose: :sensors)
}
