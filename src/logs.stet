// Turns the rows of flight logs into samples.
import csv
import time
import vectors { vec2 }
import ./air
import ./earth { Latitude, Longitude, Point, Vector }

pub type Phase = launch | cruise | landing

// These ranges only catch what no drone can log, such as -9999 for a missing value.
type Speed = F64 where -340.0 <= it <= 340.0, "must be from -340 to 340"
pub type Altitude = F64 where -1000.0 <= it <= 11_000.0, "must be from -1000 to 11000"
type Celsius = F64 where -100.0 <= it <= 100.0, "must be from -100 to 100"
pub type Name = Text where not it.is_blank(), "can't be blank"

pub data Row {
  aircraft: Name,
  flight: Name,
  time: time.Timestamp,
  phase: Phase?,
  lat: Latitude,
  lon: Longitude,
  alt_m: Altitude,
  east_mps: Speed,
  north_mps: Speed,
  up_mps: Speed?,
  airspeed_mps: Speed?,
  temp_c: Celsius?,
}

pub Row is csv.Csv

pub const optional_columns: [Str; 3] = ["phase", "up_mps", "temp_c"]

pub data Sample {
  aircraft: Size,
  flight: Size,
  time: Moment,
  phase: Phase?,
  point: Point,
  altitude: Altitude,
  ground: Vector,
  // The horizontal part of the true airspeed by its sensor, or none if it gave no reading.
  airspeed: F64?,
  // Its flight's other samples show that it's wrong, so it's counted in its cell, but isn't fitted.
  is_faulty: Bool = false,
}

// Gathers samples, and numbers the aircraft and the flights in the order that they first appear.
pub type Logbook {
  is_indicated: Bool,
  pub readonly samples: List<Sample> = [],
  aircraft: Map<Text, Size> = Map(),
  flights: Map<(Size, Text), Size> = Map(),
}
  // No two aircraft share a number, and nor do two flights.
  claim every i, entry in @aircraft.entry_list() { entry.value == i }
  claim every i, entry in @flights.entry_list() { entry.value == i }

pub fn Logbook.new(is_indicated: Bool) -> Logbook { Logbook { is_indicated } }

pub fn Logbook.aircraft_names(self) -> List<Text> { @aircraft.keys() }

// Each flight's aircraft and name.
pub fn Logbook.flight_names(self) -> List<(Size, Text)> { @flights.keys() }

pub fn Logbook.into_samples(take self) -> List<Sample> { @samples }

pub fn Logbook.add(edit self, row: Row) {
  spec count = (old @samples).size
  claim @samples.size == count + 1 and identical(@samples[..count], (old @samples)[..])
  claim @samples[count].phase == row.phase and @samples[count].time == row.time.moment()
  claim identical(@samples[count].altitude, row.alt_m)

  // The sample has the numbers of its row's names, and no name ever gets another.
  claim @aircraft.get(row.aircraft) == @samples[count].aircraft
  claim @flights.get((@samples[count].aircraft, row.flight)) == @samples[count].flight
  claim every name, number in old @aircraft { @aircraft.get(name) == number }
  claim every name, number in old @flights { @flights.get(name) == number }

  (next_aircraft, next_flight) = (@aircraft.size, @flights.size)
  aircraft = @aircraft.get_or_insert(row.aircraft, next_aircraft)
  flight = @flights.get_or_insert((aircraft, row.flight), next_flight)
  to_true = if @is_indicated { air.true_per_indicated(row.alt_m, row.temp_c) } else { 1.0 }
  @samples.push(Sample {
    aircraft,
    flight,
    time: row.time.moment(),
    phase: row.phase,
    point: earth.point(row.lat, row.lon),
    altitude: row.alt_m,
    ground: vec2(row.east_mps, row.north_mps),
    airspeed: row.airspeed_mps.map(speed => horizontal_part(speed * to_true, row.up_mps else 0.0)),
  })
}

// A reading that's less than the climb alone, or is negative, shows no forward speed at all.
fn horizontal_part(airspeed: F64, climb: F64) -> F64 {
  if airspeed <= climb.abs() { 0.0 } else { (airspeed * airspeed - climb * climb).sqrt() }
}
