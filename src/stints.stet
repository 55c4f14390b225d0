// Cuts each aircraft's flights into stints, which are runs of flights that share one sensor error.
import csv
import time
import ./cells { Placement }
import ./logs { Name, Sample }

// The most flights that a stint may have.
pub type Length = Int where it >= 1

// A row of the file that says when sensors were serviced.
pub data Service { aircraft: Name, time: time.Timestamp }

pub Service is csv.Csv

// Where the user has asked for cuts.
pub data Cuts { services: List<Service> = [], length: Length? = none }

// The times of a flight's first and last samples in which a reading was due.
pub data Span { start: Moment, end: Moment }

pub data Flight { number: Size, name: Text, span: Span }

// `serviced` is the aircraft's latest service before these flights, which are in order.
pub data Stint { flights: List<Flight>, serviced: Moment? }

pub fn Stint.from(self) -> Moment { @flights[0].span.start }

// Flights can overlap, so the one that starts last may not be the one that ends last.
pub fn Stint.to(self) -> Moment {
  @flights.map(flight => flight.span.end).max() else panic("a stint has a flight")
}

// Whether all of the stint's flights ended before `since`.
pub fn Stint.is_old(self, since: Moment?) -> Bool {
  since is some(at) and @flights.all(flight => flight.span.end < at)
}

// The service came before all of the stint's flights, or after them all.
pub spec fn is_clear_of(stint: Stint, service: Moment) -> Bool {
  (every flight in stint.flights { service <= flight.span.start })
    or every flight in stint.flights { flight.span.start < service and flight.span.end <= service }
}

// `serviced` is the latest of the services that are no later than `start`.
pub spec fn is_latest(serviced: Moment?, services: [Moment], start: Moment) -> Bool {
  latest = serviced else return every at in services { start < at }
  latest <= start and services.has(latest) and every at in services { at <= latest or start < at }
}

// One aircraft's services, and its stints in order of time.
pub type Schedule {
  pub readonly aircraft: Text,
  pub readonly services: List<Moment>,
  pub readonly stints: List<Stint>,
}
  claim every stint in @stints { stint.flights.size > 0 }
  claim every stint in @stints {
    every service in @services { is_clear_of(stint, service) }
  }
  claim every stint in @stints {
    every flight in stint.flights { is_latest(stint.serviced, @services, flight.span.start) }
  }
  claim is_in_order(@stints)

pub spec fn is_in_order(stints: [Stint]) -> Bool {
  every i in 1..stints.size {
    every earlier in stints[i - 1].flights {
      every later in stints[i].flights { earlier.span.start <= later.span.start }
    }
  }
}

// No stint is too long, and one is only short if it's the first of all, or the first after a
// service.
pub spec fn has_right_sizes(stints: [Stint], length: Length?) -> Bool {
  every i, stint in stints {
    (if length is some(most) { stint.flights.size <= most })
      and (i == 0 or stint.flights.size == length or stints[i - 1].serviced != stint.serviced)
  }
}

spec fn is_by_start(flights: [Flight]) -> Bool {
  every i in 0..flights.size {
    every j in 0..i { flights[j].span.start <= flights[i].span.start }
  }
}

// The stint has some of the flights, which all follow the same service.
spec fn is_run_of(stint: Stint, flights: [Flight], services: [Moment]) -> Bool {
  stint.flights.size > 0 and every flight in stint.flights {
    flights.has(flight) and is_latest(stint.serviced, services, flight.span.start)
  }
}

// How many times a flight's number is found in the stints.
pub spec fn times_cut(stints: [Stint], number: Int) -> Int {
  stints.sum(stint => stint.flights.count(flight => flight.number == number))
}

pub data ServicedInFlight { aircraft: Text, flight: Text, time: Moment }

pub fn ServicedInFlight.message(self) -> Text {
  "{@aircraft} can't have been serviced at {time.Timestamp.of(@time)}, during its flight {@flight}"
}

spec fn is_due_at(samples: [Sample], placements: [Placement], flight: Int, at: Moment) -> Bool {
  any i, sample in samples {
    sample.flight == flight and sample.time == at and placements.get(i)?.is_due() == true
  }
}

// The span of each flight that has one. `placements` has an item for each sample.
pub fn spans_of(flights: Size, samples: [Sample], placements: [Placement]) -> List<Span?> {
  claim result.size == flights
  claim every i, sample in samples {
    if placements[i].is_due() {
      result[sample.flight] is some(span) and span.start <= sample.time <= span.end
    }
  }

  claim every flight, found in result {
    if found is some(span) {
      is_due_at(samples, placements, flight, span.start)
        and is_due_at(samples, placements, flight, span.end)
    }
  }

  var spans = List<Span?>.filled(flights, none)
  for i, sample in samples {
    if not placements[i].is_due() { continue }
    so_far = spans[sample.flight] else Span { start: sample.time, end: sample.time }
    spans[sample.flight] = Span {
      start: min(so_far.start, sample.time),
      end: max(so_far.end, sample.time),
    }
  }

  spans
}

// The schedule has just those of the services that are its aircraft's.
pub spec fn has_services(schedule: Schedule, services: [Service]) -> Bool {
  every at: Moment {
    schedule.services.has(at) == any service in services {
      service.aircraft == schedule.aircraft and service.time.moment() == at
    }
  }
}

// Each aircraft's schedule. `flights` has each flight's aircraft and name.
pub fn cut_fleet(
  aircraft: [Text],
  flights: [(Size, Text)],
  spans: [Span?],
  cuts: Cuts,
) -> List<Schedule> {
  // Each flight that has a span is in exactly one stint, which is its own aircraft's.
  claim if succeeds {
    result.size == aircraft.size and every i, own in result {
      every number, flight in flights {
        times_cut(own.stints, number)
          == if flight.0 == i and spans.get(number) is some(some(_)) { 1 } else { 0 }
      }
    }
  }

  claim if succeeds {
    every i, own in result {
      own.aircraft == aircraft[i] and has_services(own, cuts.services)
    }
  }

  claim if succeeds {
    every own in result {
      every stint in own.stints {
        every flight in stint.flights { spans.get(flight.number) == some(some(flight.span)) }
      }
    }
  }

  // Only a service during one of its own aircraft's flights is refused.
  claim if fails {
    any number, flight in flights {
      any service in cuts.services {
        aircraft.get(flight.0) == service.aircraft
          and spans.get(number) is some(some(span))
          and span.start < service.time.moment() < span.end
      }
    }
  }

  var schedules = List<Schedule>()
  for own, name in aircraft {
    invariant schedules.size == own

    services = cuts.services.filter(service => service.aircraft == name)
    times = services.map(service => service.time.moment())
    schedules.push(cut(name, flights_of(own, flights, spans), times, cuts.length))
  }

  schedules
}

// Those of an aircraft's flights that have a span.
fn flights_of(aircraft: Size, flights: [(Size, Text)], spans: [Span?]) -> List<Flight> {
  claim every number: Int {
    result.count(flight => flight.number == number)
      == if flights.get(number)?.0 == aircraft and spans.get(number) is some(some(_)) {
        1
      } else {
        0
      }
  }

  claim every flight in result {
    flights.get(flight.number)?.0 == aircraft
      and spans.get(flight.number) == some(some(flight.span))
  }

  var found = List<Flight>()
  for number, (own, name) in flights {
    if own == aircraft and spans[number] is some(span) { found.push(Flight { number, name, span }) }
  }

  found
}

// The aircraft's flights and its services may be in any order.
pub fn cut(
  aircraft: Str,
  take flights: List<Flight>,
  services: [Moment],
  length: Length?,
) -> Schedule {
  claim fails == any flight in old flights {
    any at in services { flight.span.start < at < flight.span.end }
  }

  claim if succeeds { result.aircraft == aircraft and result.services == services }
  claim if succeeds {
    every number: Int {
      times_cut(result.stints, number) == (old flights).count(flight => flight.number == number)
    }
  }

  claim if succeeds {
    every stint in result.stints {
      every flight in stint.flights { (old flights).has(flight) }
    }
  }

  claim if succeeds { has_right_sizes(result.stints, length) }

  flights.sort_by(flight => (flight.span.start, flight.name[..]))
  for flight in flights {
    during = services.filter(at => flight.span.start < at < flight.span.end)
    if during.min() is some(at) {
      fail ServicedInFlight { aircraft, flight: flight.name, time: at }
    }
  }

  Schedule { aircraft, services, stints: split(flights, services, length) }
}

// Stints are counted back from the latest flight, so that only the earliest can be short.
fn split(flights: [Flight], services: [Moment], length: Length?) -> List<Stint> {
  proved require is_by_start(flights)
  claim every number: Int {
    times_cut(result, number) == flights.count(flight => flight.number == number)
  }

  claim every stint in result { is_run_of(stint, flights, services) }
  claim is_in_order(result) and has_right_sizes(result, length)

  var stints = List<Stint>(), end = flights.size
  for first in reverse 0..flights.size {
    invariant first <= end <= flights.size and (first > 0 or end == 0)
    invariant if length is some(most) { end - first < most }
    invariant every i in first..end {
      service_before(flights[i], services) == service_before(flights[first - 1], services)
    }

    invariant every number: Int {
      times_cut(stints, number) == flights[end..].count(flight => flight.number == number)
    }

    invariant every stint in stints { is_run_of(stint, flights, services) }
    invariant is_in_order(stints) and has_right_sizes(stints, length)
    invariant if stints.size > 0 and end > 0 {
      (stints[0].flights.size == length
          or stints[0].serviced != service_before(flights[end - 1], services))
        and every later in stints[0].flights { flights[end - 1].span.start <= later.span.start }
    }

    serviced = service_before(flights[first], services)
    if first == 0
        or end - first == length
        or service_before(flights[first - 1], services) != serviced {
      stints.insert(0, Stint { flights: flights[first..end], serviced })
      end = first
    }
  }

  stints
}

fn service_before(flight: Flight, services: [Moment]) -> Moment? {
  claim is_latest(result, services, flight.span.start)

  services.filter(at => at <= flight.span.start).max()
}

// How the fit knows the stints: each one's aircraft and any service before it, and each flight's
// stint.
pub data Numbering {
  aircraft: List<Text> = [],
  serviced: Map<Size, Moment> = Map(),
  of_flights: List<Size?>,
}

// The stints go in the order that they end, which keeps those that share a cell close together.
// Each aircraft's latest comes after all of those, and has a number even if the aircraft never
// flew. So where nothing is cut, a stint has its aircraft's number.
pub fn number_stints(schedules: [Schedule], flights: Size) -> Numbering {
  var earlier = List<(Text, Stint)>()
  for own in schedules {
    for i in 1..own.stints.size { earlier.push((own.aircraft, own.stints[i - 1])) }
  }

  earlier.sort_by(((_, stint)) => stint.to())
  var numbering = Numbering { of_flights: List.filled(flights, none) }
  for (aircraft, stint) in earlier { numbering.add(aircraft, stint) }
  for own in schedules { numbering.add(own.aircraft, own.stints.last()) }
  numbering
}

fn Numbering.add(edit self, aircraft: Str, stint: Stint?) {
  number = @aircraft.size
  @aircraft.push(aircraft)
  Stint { flights, serviced } = stint else return
  for flight in flights { @of_flights[flight.number] = number }
  if serviced is some(at) { @serviced[number] = at }
}

pub fn Numbering.of(self, stint: Stint) -> Size {
  @of_flights[stint.flights[0].number] else panic("each stint has a number")
}
