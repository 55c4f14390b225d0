// Finds the views that gusts may have taken below the lowest usable speed.
//
// Only the samples that a gust sped up are left of such a view. Those aren't a fair sample of the
// wind, and over many flights they would pass for a sensor's error.
import ./cells { lowest_speed }
import ./triangle
import ./views { Survey }

// A view whose mean speed is under this shows that its aircraft comes down to the limit.
const near_limit = lowest_speed + 1.0

// Gusts seldom slow an aircraft by more than this many of their standard deviations.
const gust_deviations = 3.0

// The aircraft that come down to the limit through the air, and over the ground.
pub type Slowed { in_air: Set<Size> = Set(), over_ground: Set<Size> = Set() }

pub fn Slowed.new(surveys: [Survey]) -> Slowed {
  var found = Slowed {}
  for survey in surveys {
    for view in survey.views {
      if view.speeds.airspeed < near_limit { found.in_air.add(view.aircraft) }
      if view.speeds.ground.length() < near_limit { found.over_ground.add(view.aircraft) }
    }
  }

  found
}

pub fn Slowed.is_empty(self) -> Bool { @in_air.is_empty() and @over_ground.is_empty() }

// This goes by the speeds that the cell's wind calls for, since going by a view's own would only
// move the limit up. `gusts` has their standard deviation for each stint.
pub fn Slowed.mark(self, edit survey: Survey, scales: [F64], gusts: [F64]) {
  equations = triangle.equations(survey, scales, triangle.best_fit(survey, scales))
  for i, edit view in survey.views {
    (misfit, safe) = (equations[i].misfit, lowest_speed + gust_deviations * gusts[view.stint])
    view.is_cut_off = (@in_air.has(view.aircraft) and view.speeds.airspeed + misfit < safe)
      or (@over_ground.has(view.aircraft) and view.speeds.ground.length() - misfit < safe)
  }
}
