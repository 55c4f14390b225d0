// The whole job, from samples to findings.
import ./basis
import ./calibration

part proofs/analysis

import ./cells { CellKey, Placement, placement_of }
import ./estimates { Estimate, is_supported }
import ./flights { Windows, is_cruising }
import ./glitches
import ./history { History }
import ./logs { Logbook, Sample }
import ./routes { Meters, Network }
import ./sensors { Tolerance }
import ./stints { Cuts }

pub data Settings { windows: Windows, band: Meters, tolerance: Tolerance, cuts: Cuts = Cuts {} }

pub data Findings {
  network: Network,
  band: Meters,
  tolerance: Tolerance,
  estimates: List<Estimate>,
  // One for each aircraft, in order of name.
  histories: List<History>,
  // What became of each sample, apart from the repeats.
  placements: List<Placement>,
  repeats: Int,
}

// The samples that belong to a cell, in their order.
spec fn samples_in(key: CellKey, samples: [Sample], network: Network, band: Meters) -> [Sample] {
  samples.filter(sample => placement_of(sample, network, band) == :cell(key))
}

pub fn analyze(take logbook: Logbook, take network: Network, settings: Settings) -> Findings {
  spec log = (old logbook).samples
  spec kept = flights.in_order(log)
  spec arranged = glitches.mark_faults(flights.arrange(log, settings.windows))
  claim if succeeds {
    identical(result.network, network)
      and result.band == settings.band
      and result.tolerance == settings.tolerance
  }

  // Each usable sample's cell has one estimate, which was made from just that cell's samples.
  claim if succeeds {
    every sample in arranged {
      if placement_of(sample, network, settings.band) is :cell(key) {
        any estimate in result.estimates { estimate.key == key }
      }
    }
  }

  claim if succeeds {
    every i in 0..result.estimates.size {
      every j in 0..i { result.estimates[i].key != result.estimates[j].key }
    }
  }

  claim if succeeds {
    every estimate in result.estimates {
      is_supported(estimate, samples_in(estimate.key, arranged, network, settings.band))
    }
  }

  // No launch or landing is among those, whether or not the log gives a phase.
  claim if succeeds {
    every estimate in result.estimates {
      every sample in samples_in(estimate.key, arranged, network, settings.band) {
        any at, logged in kept {
          identical(sample, Sample { ..logged, phase: :cruise, is_faulty: sample.is_faulty })
            and is_cruising(kept, at, settings.windows)
        }
      }
    }
  }

  claim if succeeds { result.histories.size == logbook.aircraft_names().size }
  claim if succeeds {
    every own in result.histories {
      own.sensors.all(sensor => sensor.tolerance == settings.tolerance)
    }
  }

  // Each aircraft's stints were cut at just its own services.
  claim if succeeds {
    every own in result.histories { stints.has_services(own.schedule, settings.cuts.services) }
  }

  claim if settings.cuts.services.is_empty() { succeeds }

  (names, flown, rows) = (logbook.aircraft_names(), logbook.flight_names(), logbook.samples.size)
  samples = glitches.mark_faults(flights.arrange(logbook.into_samples(), settings.windows))
  sorting = cells.sort_samples(samples, network, settings.band)
  spans = stints.spans_of(flown.size, samples, sorting.placements)
  schedules = stints.cut_fleet(names, flown, spans, settings.cuts)
  numbering = stints.number_stints(schedules, flown.size)
  var observed = estimates.cells_of(samples, sorting)
  for edit cell in observed { cell.assign(numbering.of_flights) }
  prove every cell in observed {
    identical(cell.samples[..], samples_in(cell.key, samples, network, settings.band))
  } by {
    listed_are_placed(cell.key, samples, sorting.placements, samples.size, network, settings.band)
  }

  surveys = observed.map(cell => cell.survey)
  chosen = basis.choose(samples, sorting, observed, numbering.of_flights)
  fit = calibration.fit(surveys, chosen, numbering.aircraft.size, numbering.serviced)
  fitted = surveys.filter(survey => survey.is_sound)
  readings = sensors.count_readings(
    numbering.aircraft.size, numbering.of_flights, samples, sorting.placements,
  )
  assessed = sensors.assess(numbering.aircraft, readings, fitted, fit, settings.tolerance)
  histories = schedules.sorted_by(schedule => schedule.aircraft[..]).map(schedule => History {
    schedule,
    sensors: schedule.stints.map(stint => assessed[numbering.of(stint)]),
  })

  Findings {
    network,
    band: settings.band,
    tolerance: settings.tolerance,
    estimates: estimates.estimate_all(observed, fit),
    histories,
    placements: sorting.placements,
    repeats: rows - samples.size,
  }
}
