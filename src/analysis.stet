// The whole job, from samples to findings.
import ./calibration
import ./cells { Placement }
import ./estimates { Estimate }
import ./flights { Windows }
import ./logs { Logbook }
import ./routes { Meters, Network }
import ./sensors { Sensor, Tolerance }

pub data Settings { windows: Windows, band: Meters, tolerance: Tolerance }

pub data Findings {
  network: Network,
  band: Meters,
  estimates: List<Estimate>,
  sensors: List<Sensor>,
  // What became of each sample, apart from the repeats.
  placements: List<Placement>,
  repeats: Int,
}

pub fn analyze(take logbook: Logbook, take network: Network, settings: Settings) -> Findings {
  claim result.sensors.size == logbook.aircraft_names().size
  claim every sensor in result.sensors { sensor.tolerance == settings.tolerance }

  (names, rows) = (logbook.aircraft_names(), logbook.samples.size)
  samples = flights.arrange(logbook.into_samples(), settings.windows)
  sorting = cells.sort_samples(samples, network, settings.band)
  observed = estimates.cells_of(samples, sorting)
  surveys = observed.map(cell => cell.survey)
  fit = calibration.fit(surveys, names.size)
  readings = sensors.count_readings(names.size, samples, sorting.placements)
  Findings {
    network,
    band: settings.band,
    estimates: estimates.estimate_all(observed, fit),
    sensors: sensors.assess(names, readings, surveys, fit, settings.tolerance),
    placements: sorting.placements,
    repeats: rows - samples.size,
  }
}
