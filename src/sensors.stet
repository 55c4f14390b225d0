// Decides which airspeed sensors need servicing.
import ./calibration { Fit }
import ./cells { Placement }
import ./logs { Sample }
import ./views { Survey }

pub type Percent = Decimal(1)
pub type Tolerance = Percent where it > 0, "must be above 0"

// What's assumed of sensors gives a margin of 6% or more by itself. A pass needs a narrower one, so
// that it rests on the logs.
const widest_passing_margin: Percent = 5.0

// A sensor drops out if it misses at least this many readings, and more than one in this many.
const fewest_dropouts = 10
const dropout_ratio = 10

// How much too high a sensor reads, give or take two standard deviations and the worst that a wind
// within the limits could do.
pub data Bias { error: Percent, margin: Percent } where margin >= 0

pub table Verdict | words: Str            | is_flag: Bool {
  ok              | "ok"                  | false
  unsure          | "unsure"              | false
  reads_high      | "SERVICE: reads high" | true
  reads_low       | "SERVICE: reads low"  | true
  drops_out       | "SERVICE: drops out"  | true
}

// The samples in which an aircraft was cruising, and those of them in which its sensor dropped out.
pub data Readings { due: Size = 0, missed: Size = 0 }

// `verdict` is the one that the error and the readings call for. So it's also wrong to be unsure of
// a sensor that should pass or be flagged.
pub spec fn is_earned(
  verdict: Verdict,
  bias: Bias?,
  readings: Readings,
  tolerance: Percent,
) -> Bool {
  if readings.missed >= 10 and 10 * readings.missed > readings.due { return verdict == :drops_out }
  Bias { error, margin } = bias else return verdict == :unsure
  if error - margin > tolerance { return verdict == :reads_high }
  if error + margin < -tolerance { return verdict == :reads_low }
  if -tolerance <= error - margin and error + margin <= tolerance and margin <= 5.0 {
    verdict == :ok
  } else {
    verdict == :unsure
  }
}

pub type Sensor {
  pub readonly aircraft: Text,
  pub readonly bias: Bias?,
  pub readonly readings: Readings,
  pub readonly flights: Set<Size>,
  pub readonly tolerance: Tolerance,
  pub readonly verdict: Verdict,
}
  claim is_earned(@verdict, @bias, @readings, @tolerance)

// A sensor that the logs say nothing about.
pub fn Sensor.unknown(aircraft: Str, tolerance: Tolerance) -> Sensor {
  Sensor {
    aircraft,
    bias: none,
    readings: Readings {},
    flights: Set(),
    tolerance,
    verdict: :unsure,
  }
}

fn judge(bias: Bias?, readings: Readings, tolerance: Tolerance) -> Verdict {
  claim is_earned(result, bias, readings, tolerance)
  claim (result == :drops_out) == (readings.missed >= 10 and 10 * readings.missed > readings.due)
  claim if bias is none { result is :unsure | :drops_out }
  claim if bias is some(found) and result != :drops_out {
    (result == :reads_high) == (found.error - found.margin > tolerance)
      and (result == :reads_low) == (found.error + found.margin < -tolerance)
  }

  // No sensor passes if an error that's within its margin would be out of tolerance.
  claim if bias is some(found) and result == :ok {
    every truth: Percent {
      if found.error - found.margin <= truth <= found.error + found.margin {
        -tolerance <= truth <= tolerance
      }
    }
  }

  if readings.missed >= fewest_dropouts and readings.missed * dropout_ratio > readings.due {
    return :drops_out
  }

  Bias { error, margin } = bias else return :unsure
  if error.abs() - margin > tolerance {
    return if error > 0 { :reads_high } else { :reads_low }
  }

  if error.abs() + margin <= tolerance and margin <= widest_passing_margin { :ok } else { :unsure }
}

spec fn is_in_stint(sample: Sample?, of_flights: [Size?], stint: Int) -> Bool {
  sample is some(own) and of_flights.get(own.flight) is some(some(number)) and number == stint
}

// Counts each stint's readings. `of_flights` has each flight's stint, and `placements` has an item
// for each sample.
pub fn count_readings(
  stints: Size,
  of_flights: [Size?],
  samples: [Sample],
  placements: [Placement],
) -> List<Readings> {
  claim result.size == stints
  claim every own, count in result {
    count.missed == range_list(0, samples.size).count(
      i => is_in_stint(samples.get(i), of_flights, own) and placements.get(i) == :unusable(:dropout)
    )
      and count.due == range_list(0, samples.size).count(
        i => is_in_stint(samples.get(i), of_flights, own)
          and placements.get(i)
            is some(:cell(_) | :unusable(:slow_through_air | :dropout | :off_route))
      )
  }

  var counts = List.filled(stints, Readings {})
  for i, sample in samples {
    if not placements[i].is_due() { continue }
    stint = of_flights[sample.flight] else panic("a flight that's due a reading has a start")
    edit count = counts[stint]
    count.due += 1
    if placements[i] == :unusable(:dropout) { count.missed += 1 }
  }

  counts
}

// These are just the flights in which the stint had a view of some cell.
spec fn are_flights_of(flights: Set<Size>, stint: Int, surveys: [Survey]) -> Bool {
  every flight: Size {
    flights.has(flight) == any survey in surveys {
      any view in survey.views { view.stint == stint and view.flight == flight }
    }
  }
}

// Each stint's sensor. `names` has each stint's aircraft.
pub fn assess(
  names: [Text],
  readings: [Readings],
  surveys: [Survey],
  fit: Fit,
  tolerance: Tolerance,
) -> List<Sensor> {
  claim result.size == names.size
  claim every sensor in result { sensor.tolerance == tolerance }

  // Every stint has its own readings and flights, and its own error if it has a flight.
  claim every i, sensor in result {
    sensor.aircraft == names[i]
      and readings.get(i) == sensor.readings
      and are_flights_of(sensor.flights, i, surveys)
      and if sensor.flights.is_empty() {
        sensor.bias is none
      } else {
        sensor.bias == bias_of(fit, i)
      }
  }

  flights = flights_by_stint(names.size, surveys)
  List.filled_by(names.size, i => {
    bias = if flights[i].is_empty() { none } else { bias_of(fit, i) }
    verdict = judge(bias, readings[i], tolerance)
    Sensor {
      aircraft: names[i],
      bias,
      readings: readings[i],
      flights: flights[i],
      tolerance,
      verdict,
    }
  })
}

fn flights_by_stint(stints: Size, surveys: [Survey]) -> List<Set<Size>> {
  claim result.size == stints
  claim every i, own in result { are_flights_of(own, i, surveys) }

  var flights = List.filled(stints, Set<Size>())
  for done, survey in surveys {
    invariant every i, own in flights { are_flights_of(own, i, surveys[..done]) }

    spec before = flights
    for seen, view in survey.views {
      invariant every i, own in flights {
        every flight: Size {
          own.has(flight)
            == (before[i].has(flight)
              or any other in survey.views[..seen] { other.stint == i and other.flight == flight })
        }
      }

      flights[view.stint].add(view.flight)
    }
  }

  flights
}

// This is none if the margin is too large to write down.
fn bias_of(fit: Fit, stint: Size) -> Bias? {
  scale = fit.scales[stint]

  // The fit's margin is a factor, which reaches further up than down.
  margin = scale * fit.margin(stint).expm1()
  Bias {
    error: try Percent.from_float(100.0 * (scale - 1.0), :half_even),
    margin: try Percent.from_float(100.0 * margin, :up),
  }
}
