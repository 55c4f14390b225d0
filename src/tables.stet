// Chooses the rows that are shown. This is the only step that `--since` reaches, and it comes after
// the fit, so it can't change a figure.
import ./analysis { Findings }
import ./cells { Placement }
import ./estimates { Estimate }
import ./history
import ./routes { Meters, Network }
import ./sensors { Sensor }
import ./stints { Stint }

// All that the report and the CSV are written from.
pub data Tables {
  network: Network,
  band: Meters,
  winds: List<Estimate>,
  sensors: List<Sensor>,
  stints: List<(Stint, Sensor)>,
  tally: Tally,
}

// What became of every row of the logs, whether or not its cell is shown.
pub data Tally { placements: List<Placement>, repeats: Int, cells: Size, in_cells: Int }

// Leaves out the cells and the stints that were over before `since`.
pub fn of(take findings: Findings, since: Moment? = none) -> Tables {
  spec all = old findings
  claim identical(result.network, all.network) and result.band == all.band
  claim result.tally.placements == all.placements and result.tally.repeats == all.repeats
  claim result.tally.cells == all.estimates.size

  // Just the cells whose hour ended at or before `since` are left out, and no figure changes.
  claim identical(result.winds, all.estimates.filter(estimate => {
    not (since is some(at) and (estimate.key.hour + 1) * 3_600_000_000 <= at.micros())
  }))

  // Each aircraft's row is chosen from its own stints, and is judged by the same tolerance.
  claim result.sensors.size == all.histories.size
    and every i, own in all.histories { history.is_shown(result.sensors[i], own, since) }
  claim every i, own in all.histories {
    if own.sensors.all(sensor => sensor.tolerance == all.tolerance) {
      result.sensors[i].tolerance == all.tolerance
    }
  }

  claim identical(result.stints, all.histories.flat_map(own => own.recent_stints(since)))

  Findings { network, band, tolerance, estimates, histories, placements, repeats } = take findings
  in_cells = estimates.sum(estimate => estimate.samples)
  tally = Tally { placements, repeats, cells: estimates.size, in_cells }
  var winds = estimates
  winds.retain(estimate => not estimate.key.is_old(since))
  Tables {
    network,
    band,
    winds,
    sensors: histories.map(own => own.current(tolerance, since)),
    stints: histories.flat_map(own => own.recent_stints(since)),
    tally,
  }
}
