import ./fixtures { cruising, eight_oclock }

fn minute(count: Int) -> Moment { eight_oclock + 1m * count }

fn flight_at(name: Str, start: Int, end: Int) -> Flight {
  Flight { number: 0, name, span: Span { start: minute(start), end: minute(end) } }
}

// Flights a to e take five minutes each, and start ten minutes apart.
fn five_flights() -> List<Flight> {
  List.filled_by(5, i => flight_at(["a", "b", "c", "d", "e"][i], 10 * i, 10 * i + 5))
}

fn names_in(stints: [Stint]) -> Text {
  stints.map(stint => stint.flights.map(flight => flight.name).join("")).join(" ")
}

fn cut_five(services: [Int], length: Length?) -> Text {
  names_in(cut("A", five_flights(), services.map(minute), length).stints)
}

test "a flight starts and ends with the samples in which a reading was due" {
  reasons: List<cells.Unusable> = [
    :launch_or_landing,
    :dropout,
    :slow_over_ground,
    :off_route,
    :slow_over_ground,
    :launch_or_landing,
  ]
  samples = List.filled_by(6, i => Sample { ..cruising(), flight: i / 5, time: minute(i) })
  expect spans_of(2, samples, reasons.map(reason => Placement.unusable(reason)))
    == [Span { start: minute(1), end: minute(3) }, none]
}

test "stints are counted back from the latest flight, and again from each service" {
  expect cut_five([], none) == "abcde"
  expect cut_five([], 2) == "a bc de"
  expect cut_five([], Int.max_value()) == "abcde"
  expect cut_five([27], none) == "abc de"
  expect cut_five([37, 99, -5, 37], 3) == "a bcd e"
}

test "a service may be at a flight's very start or end, but not between them" {
  expect cut_five([10], none) == "a bcde"
  expect cut_five([15], none) == "ab cde"
  expect cut_five([33, 14, 11], none) fails ServicedInFlight { aircraft: "A", flight: "b", .. }
}

test "flights that start together go by name, and a stint lasts until its latest end" {
  flights = [flight_at("c", 1, 2), flight_at("b", 0, 9), flight_at("a", 0, 3)]
  stints = cut("A", flights, [], 2).stints
  expect names_in(stints) == "a bc"
  expect stints[1].from() == minute(0) and stints[1].to() == minute(9)
}

type Minute = Int where 0 <= it <= 40
type Few = Int where 1 <= it <= 4

// The ticket's words, one by one: services cut the flights, and then the length cuts those runs.
fn plain_cut(flights: [Flight], services: [Moment], length: Few?) -> List<Stint> {
  var stints = List<Stint>()
  ordered = flights.sorted_by(flight => flight.name[..]).sorted_by(flight => flight.span.start)
  for run in ordered.chunks_by(flight => services.count(at => at <= flight.span.start)) {
    serviced = services.sorted().last_where(at => at <= run[0].span.start)
    backward = run.reversed()
    for part in backward.chunks(length else run.size).map(part => part.reversed()).reversed() {
      stints.push(Stint { flights: part, serviced })
    }
  }

  stints
}

test "any flights and services are cut as a plain model cuts them" (
  times: List<(Minute, Few)>,
  minutes: List<Minute>,
  length: Few?,
) {
  flights =
    List.filled_by(times.size, i => flight_at("{i}", times[i].0, times[i].0 + times[i].1 - 1))
  services = minutes.map(minute)
  allowed = services.filter(at => not flights.any(own => own.span.start < at < own.span.end))
  expect cut("A", flights, allowed, length).stints == plain_cut(flights, allowed, length)
  if allowed != services {
    expect cut("A", flights, services, length) fails ServicedInFlight { .. }
  }
}
