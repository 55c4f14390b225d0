// Cuts each aircraft's flights into stints, which are runs of flights that share one sensor error.
import ./cells { Placement }
import ./logs { Sample }

// The most flights that a stint may have.
pub type Length = Int where it >= 1

// The times of a flight's first and last samples in which a reading was due.
pub data Span { start: Moment, end: Moment }

pub data Flight { number: Size, name: Text, span: Span }

// `serviced` is the aircraft's latest service before these flights, which are in order.
pub data Stint { flights: List<Flight>, serviced: Moment? }

pub fn Stint.from(self) -> Moment { @flights[0].span.start }

// Flights can overlap, so the one that starts last may not be the one that ends last.
pub fn Stint.to(self) -> Moment {
  @flights.map(flight => flight.span.end).max() else panic("a stint has a flight")
}

pub data ServicedInFlight { aircraft: Text, flight: Text, time: Moment }

// The span of each flight that has one. `placements` has an item for each sample.
pub fn spans_of(flights: Size, samples: [Sample], placements: [Placement]) -> List<Span?> {
  var spans = List<Span?>.filled(flights, none)
  for i, sample in samples {
    if not placements[i].is_due() { continue }
    so_far = spans[sample.flight] else Span { start: sample.time, end: sample.time }
    spans[sample.flight] = Span {
      start: min(so_far.start, sample.time),
      end: max(so_far.end, sample.time),
    }
  }

  spans
}

// One aircraft's stints, in order of time. Its flights and its services may be in any order.
pub fn cut(
  aircraft: Str,
  take flights: List<Flight>,
  services: [Moment],
  length: Length?,
) -> List<Stint> {
  flights.sort_by(flight => (flight.span.start, flight.name[..]))
  for flight in flights {
    during = services.filter(time => flight.span.start < time < flight.span.end)
    if during.min() is some(time) {
      fail ServicedInFlight { aircraft, flight: flight.name, time }
    }
  }

  // Stints are counted back from the latest flight, so that only the earliest can be short.
  var stints = List<Stint>(), end = flights.size
  for first in reverse 0..flights.size {
    serviced = service_before(flights[first], services)
    if first == 0
        or end - first == length
        or service_before(flights[first - 1], services) != serviced {
      stints.push(Stint { flights: flights[first..end], serviced })
      end = first
    }
  }

  stints.reversed()
}

fn service_before(flight: Flight, services: [Moment]) -> Moment? {
  services.filter(time => time <= flight.span.start).max()
}
