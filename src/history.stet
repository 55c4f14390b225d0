// Follows an aircraft's sensor through its stints, and chooses the one that speaks for it now.
import ./sensors { Sensor, Tolerance }
import ./stints { Schedule, Stint }

// `sensors` has what was found in each of the schedule's stints.
pub data History { schedule: Schedule, sensors: List<Sensor> }

// There's no `since`, or one of the stint's flights ended at it or later.
spec fn is_recent(history: History, at: Int, since: Moment?) -> Bool {
  stint = history.schedule.stints.get(at) else return false
  from = since else return true
  any flight in stint.flights { flight.span.end >= from }
}

spec fn are_rows(rows: [(Stint, Sensor)], history: History, kept: [Int]) -> Bool {
  rows.size == kept.size and every i, at in kept {
    history.schedule.stints.get(at) == rows[i].0
      and history.sensors.get(at) is some(sensor)
      and identical(sensor, rows[i].1)
  }
}

// The aircraft's rows in the stints table.
pub fn History.recent_stints(self, since: Moment?) -> List<(Stint, Sensor)> {
  // Just the recent stints are listed, in order, and each is whole and has its own figures.
  spec kept = range_list(0, @schedule.stints.size).filter(at => is_recent(self, at, since))
  claim are_rows(result, self, kept)

  var rows = List<(Stint, Sensor)>()
  for i, stint in @schedule.stints {
    if not stint.is_old(since) { rows.push((stint, @sensors[i])) }
  }

  rows
}

// No service came after the stint began.
spec fn counts(history: History, at: Int) -> Bool {
  stint = history.schedule.stints.get(at) else return false
  every flight in stint.flights {
    every service in history.schedule.services { service <= flight.span.start }
  }
}

spec fn is_flagged(history: History, at: Int) -> Bool {
  counts(history, at)
    and history.sensors.get(at)?.verdict is some(:reads_high | :reads_low | :drops_out)
}

// Of the stints that count, `row` is the latest recent one that's flagged, or else the latest old
// one that's flagged, or else the latest recent one.
pub spec fn is_shown(row: Sensor, history: History, since: Moment?) -> Bool {
  size = history.schedule.stints.size
  if every at in 0..size {
    not is_flagged(history, at) and not (counts(history, at) and is_recent(history, at, since))
  } {
    return row.aircraft == history.schedule.aircraft
      and row.bias is none
      and row.flights.size == 0
      and row.readings.due == 0
      and row.readings.missed == 0
      and row.verdict == :unsure
  }

  any at, sensor in history.sensors {
    identical(row, sensor)
      and counts(history, at)
      and if not is_flagged(history, at) {
        is_recent(history, at, since) and every other in 0..size {
          not is_flagged(history, other) and (other <= at or not is_recent(history, other, since))
        }
      } else if is_recent(history, at, since) {
        every later in at + 1..size {
          not (is_flagged(history, later) and is_recent(history, later, since))
        }
      } else {
        every other in 0..size {
          if is_flagged(history, other) { other <= at and not is_recent(history, other, since) }
        }
      }
  }
}

// The aircraft's row in the sensors table. A flag stands until the next service, since a later
// stint that's unsure, or even one that passes, doesn't show that the fault is gone. Nor does the
// flag's age, so that's the one case in which an old stint is shown.
pub fn History.current(self, tolerance: Tolerance, since: Moment?) -> Sensor {
  claim is_shown(result, self, since)
  claim if @sensors.all(sensor => sensor.tolerance == tolerance) { result.tolerance == tolerance }

  // An aircraft is grounded if, and only if, it's been flagged since its last service.
  claim (result.verdict is :reads_high | :reads_low | :drops_out)
    == any at in 0..@schedule.stints.size { is_flagged(self, at) }

  // No aircraft passes on the strength of an old stint.
  claim if result.verdict == :ok {
    any at, sensor in @sensors { identical(result, sensor) and is_recent(self, at, since) }
  }

  last_service = @schedule.services.max()
  var shown = Sensor.unknown(@schedule.aircraft, tolerance)
  var old_flag: Sensor? = none
  for i, stint in @schedule.stints {
    // Once a stint counts, all the later ones do.
    invariant every at in 0..i {
      if counts(self, at) {
        every later in at..i { counts(self, later) }
      }
    }

    // `shown` is the choice among the recent stints so far, and `old_flag` among the old ones.
    invariant if every at in 0..i { not (counts(self, at) and is_recent(self, at, since)) } {
      identical(shown, Sensor.unknown(@schedule.aircraft, tolerance))
    } else {
      any at in 0..i {
        at < @sensors.size
          and identical(shown, @sensors[at])
          and counts(self, at)
          and is_recent(self, at, since)
          and every other in 0..i {
            if counts(self, other) and is_recent(self, other, since) {
              if is_flagged(self, at) {
                other <= at or not is_flagged(self, other)
              } else {
                other <= at and not is_flagged(self, other)
              }
            }
          }
      }
    }

    invariant match old_flag {
      none => every at in 0..i { not is_flagged(self, at) or is_recent(self, at, since) }
      some(flag) => any at in 0..i {
        at < @sensors.size
          and identical(flag, @sensors[at])
          and is_flagged(self, at)
          and not is_recent(self, at, since)
          and every later in at + 1..i {
            not is_flagged(self, later) or is_recent(self, later, since)
          }
      }
    }

    if stint.serviced != last_service { continue }
    if stint.is_old(since) {
      if @sensors[i].verdict.is_flag { old_flag = @sensors[i] }
    } else if @sensors[i].verdict.is_flag or not shown.verdict.is_flag {
      shown = @sensors[i]
    }
  }

  if shown.verdict.is_flag { shown } else { old_flag else shown }
}
