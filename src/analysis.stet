// The whole job, from samples to findings.
import ./calibration

part proofs/analysis

import ./cells { CellKey, Placement, placement_of }
import ./estimates { Estimate, is_supported }
import ./flights { Windows, is_cruising }
import ./glitches
import ./logs { Logbook, Sample }
import ./routes { Meters, Network }
import ./sensors { Sensor, Tolerance }

pub data Settings { windows: Windows, band: Meters, tolerance: Tolerance }

pub data Findings {
  network: Network,
  band: Meters,
  estimates: List<Estimate>,
  sensors: List<Sensor>,
  // What became of each sample, apart from the repeats.
  placements: List<Placement>,
  repeats: Int,
}

// The samples that belong to a cell, in their order.
spec fn samples_in(key: CellKey, samples: [Sample], network: Network, band: Meters) -> [Sample] {
  samples.filter(sample => placement_of(sample, network, band) == :cell(key))
}

pub fn analyze(take logbook: Logbook, take network: Network, settings: Settings) -> Findings {
  spec log = (old logbook).samples
  spec kept = flights.in_order(log)
  spec arranged = glitches.mark_faults(flights.arrange(log, settings.windows))
  claim identical(result.network, network) and result.band == settings.band

  // Each usable sample's cell has one estimate, which was made from just that cell's samples.
  claim every sample in arranged {
    if placement_of(sample, network, settings.band) is :cell(key) {
      any estimate in result.estimates { estimate.key == key }
    }
  }

  claim every i in 0..result.estimates.size {
    every j in 0..i { result.estimates[i].key != result.estimates[j].key }
  }

  claim every estimate in result.estimates {
    is_supported(estimate, samples_in(estimate.key, arranged, network, settings.band))
  }

  // No launch or landing is among those, whether or not the log gives a phase.
  claim every estimate in result.estimates {
    every sample in samples_in(estimate.key, arranged, network, settings.band) {
      any at, logged in kept {
        identical(sample, Sample { ..logged, phase: :cruise, is_faulty: sample.is_faulty })
          and is_cruising(kept, at, settings.windows)
      }
    }
  }

  claim result.sensors.size == logbook.aircraft_names().size
  claim every sensor in result.sensors { sensor.tolerance == settings.tolerance }

  (names, rows) = (logbook.aircraft_names(), logbook.samples.size)
  samples = glitches.mark_faults(flights.arrange(logbook.into_samples(), settings.windows))
  sorting = cells.sort_samples(samples, network, settings.band)
  observed = estimates.cells_of(samples, sorting)
  prove every cell in observed {
    identical(cell.samples[..], samples_in(cell.key, samples, network, settings.band))
  } by {
    listed_are_placed(cell.key, samples, sorting.placements, samples.size, network, settings.band)
  }

  surveys = observed.map(cell => cell.survey)
  fit = calibration.fit(surveys, names.size)
  fitted = surveys.filter(survey => survey.is_sound)
  readings = sensors.count_readings(names.size, samples, sorting.placements)
  Findings {
    network,
    band: settings.band,
    estimates: estimates.estimate_all(observed, fit),
    sensors: sensors.assess(names, readings, fitted, fit, settings.tolerance),
    placements: sorting.placements,
    repeats: rows - samples.size,
  }
}
