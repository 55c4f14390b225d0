// Cuts each aircraft's flights into stints, which are runs of flights that share one sensor error.
import csv
import time
import ./cells { Placement }
import ./logs { Name, Sample }

// The most flights that a stint may have.
pub type Length = Int where it >= 1

// A row of the file that says when sensors were serviced.
pub data Service { aircraft: Name, time: time.Timestamp }

pub Service is csv.Csv

// Where the user has asked for cuts.
pub data Cuts { services: List<Service> = [], length: Length? = none }

// The times of a flight's first and last samples in which a reading was due.
pub data Span { start: Moment, end: Moment }

pub data Flight { number: Size, name: Text, span: Span }

// `serviced` is the aircraft's latest service before these flights, which are in order.
pub data Stint { flights: List<Flight>, serviced: Moment? }

pub fn Stint.from(self) -> Moment { @flights[0].span.start }

// Flights can overlap, so the one that starts last may not be the one that ends last.
pub fn Stint.to(self) -> Moment {
  @flights.map(flight => flight.span.end).max() else panic("a stint has a flight")
}

// One aircraft's services, and its stints in order of time.
pub type Schedule {
  pub readonly aircraft: Text,
  pub readonly services: List<Moment>,
  pub readonly stints: List<Stint>,
}

pub data ServicedInFlight { aircraft: Text, flight: Text, time: Moment }

pub fn ServicedInFlight.message(self) -> Text {
  "{@aircraft} can't have been serviced at {time.Timestamp.of(@time)}, during its flight {@flight}"
}

// The span of each flight that has one. `placements` has an item for each sample.
pub fn spans_of(flights: Size, samples: [Sample], placements: [Placement]) -> List<Span?> {
  var spans = List<Span?>.filled(flights, none)
  for i, sample in samples {
    if not placements[i].is_due() { continue }
    so_far = spans[sample.flight] else Span { start: sample.time, end: sample.time }
    spans[sample.flight] = Span {
      start: min(so_far.start, sample.time),
      end: max(so_far.end, sample.time),
    }
  }

  spans
}

// Each aircraft's schedule. `flights` has each flight's aircraft and name.
pub fn cut_fleet(
  aircraft: [Text],
  flights: [(Size, Text)],
  spans: [Span?],
  cuts: Cuts,
) -> List<Schedule> {
  var flown = List.filled(aircraft.size, List<Flight>())
  for number, (own, name) in flights {
    if spans[number] is some(span) { flown[own].push(Flight { number, name, span }) }
  }

  List.filled_by(aircraft.size, i => {
    services = cuts.services.filter(service => service.aircraft == aircraft[i])
    cut(aircraft[i], flown[i], services.map(service => service.time.moment()), cuts.length)
  })
}

// The aircraft's flights and its services may be in any order.
pub fn cut(
  aircraft: Str,
  take flights: List<Flight>,
  services: [Moment],
  length: Length?,
) -> Schedule {
  flights.sort_by(flight => (flight.span.start, flight.name[..]))
  for flight in flights {
    during = services.filter(at => flight.span.start < at < flight.span.end)
    if during.min() is some(at) {
      fail ServicedInFlight { aircraft, flight: flight.name, time: at }
    }
  }

  // Stints are counted back from the latest flight, so that only the earliest can be short.
  var stints = List<Stint>(), end = flights.size
  for first in reverse 0..flights.size {
    serviced = service_before(flights[first], services)
    if first == 0
        or end - first == length
        or service_before(flights[first - 1], services) != serviced {
      stints.push(Stint { flights: flights[first..end], serviced })
      end = first
    }
  }

  Schedule { aircraft, services, stints: stints.reversed() }
}

fn service_before(flight: Flight, services: [Moment]) -> Moment? {
  services.filter(at => at <= flight.span.start).max()
}

// How the fit knows the stints: each one's aircraft and any service before it, and each flight's
// stint.
pub data Numbering {
  aircraft: List<Text> = [],
  serviced: Map<Size, Moment> = Map(),
  of_flights: List<Size?>,
}

// The stints go in the order that they end, which keeps those that share a cell close together.
// Each aircraft's latest comes after all of those, and has a number even if the aircraft never
// flew. So where nothing is cut, a stint has its aircraft's number.
pub fn number_stints(schedules: [Schedule], flights: Size) -> Numbering {
  var earlier = List<(Text, Stint)>()
  for own in schedules {
    for i in 1..own.stints.size { earlier.push((own.aircraft, own.stints[i - 1])) }
  }

  earlier.sort_by(((_, stint)) => stint.to())
  var numbering = Numbering { of_flights: List.filled(flights, none) }
  for (aircraft, stint) in earlier { numbering.add(aircraft, stint) }
  for own in schedules { numbering.add(own.aircraft, own.stints.last()) }
  numbering
}

fn Numbering.add(edit self, aircraft: Str, stint: Stint?) {
  number = @aircraft.size
  @aircraft.push(aircraft)
  Stint { flights, serviced } = stint else return
  for flight in flights { @of_flights[flight.number] = number }
  if serviced is some(at) { @serviced[number] = at }
}

pub fn Numbering.of(self, stint: Stint) -> Size {
  @of_flights[stint.flights[0].number] else panic("each stint has a number")
}
