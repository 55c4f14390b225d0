// Follows an aircraft's sensor through its stints, and chooses the one that speaks for it now.
import ./sensors { Sensor, Tolerance }
import ./stints { Schedule }

// `sensors` has what was found in each of the schedule's stints.
pub data History { schedule: Schedule, sensors: List<Sensor> }

// The aircraft's row in the sensors table. A flag stands until the next service, since a later
// stint that's unsure, or even one that passes, doesn't show that the fault is gone.
pub fn History.current(self, tolerance: Tolerance) -> Sensor {
  last_service = @schedule.services.max()
  var shown = Sensor.unknown(@schedule.aircraft, tolerance)
  for i, stint in @schedule.stints {
    if stint.serviced != last_service { continue }
    if @sensors[i].verdict.is_flag or not shown.verdict.is_flag { shown = @sensors[i] }
  }

  shown
}
