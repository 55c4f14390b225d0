// Allows for a wind that changes with height within a cell.
import ./earth { Vector }
import ./matrix { Symmetric2 }
import ./triangle { Equation }
import ./views { Survey }

// The most that a wind is taken to change, in meters per second for each meter of height.
const limit = 0.04

// An error is worked out as if the fit were linear, so it's given room for the rest.
const allowance = 1.1

// Shear can explain nearly all that a climbing turn says of a sensor. What's left is mostly the
// work of gusts, and would steer the fit of a fleet that has no level turns.
const most_explained = 0.9

// The altitudes of some groups of samples, from the lowest up.
pub type Column { levels: List<Level> }

// `share` is the part of its group that's at this altitude.
data Level { altitude: F64, group: Size, share: F64 }

pub fn Column.new(groups: [List<F64>]) -> Column {
  var levels = List<Level>()
  for group, altitudes in groups {
    for same in altitudes.chunks_by(altitude => altitude.bits()) {
      levels.push(Level { altitude: same[0], group, share: F64(same.size) / F64(altitudes.size) })
    }
  }

  levels.sort_by(level => level.altitude)
  Column { levels }
}

pub fn Column.is_level(self) -> Bool { @levels.all(level => level.altitude == @levels[0].altitude) }

// The most that shear can move a figure, which moves by `effects[i].dot(d)` if group i's mean wind
// moves by d. Between any two altitudes, the wind may change in just the direction that does most.
pub fn Column.worst_error(self, effects: [Vector]) -> F64 {
  var below = Vector.zero(), total = 0.0
  for i in 1..@levels.size {
    level = @levels[i - 1]
    below += effects[level.group].scale(level.share)
    total += below.length_squared().sqrt() * (@levels[i].altitude - level.altitude)
  }

  allowance * limit * total
}

// The same for many figures at once, which is several times as fast. Group i's effect on figure j
// is `directions[i].scale(sizes[i][j])`.
pub fn Column.worst_errors(self, directions: [Vector], sizes: [List<F64>]) -> List<F64> {
  count = sizes[0].size
  var east = List.filled(count, 0.0), north = List.filled(count, 0.0)
  var totals = List.filled(count, 0.0)
  for i in 1..@levels.size {
    level = @levels[i - 1]
    (way, depth) = (directions[level.group], @levels[i].altitude - level.altitude)
    for j, size in sizes[level.group][..count] {
      east[j] += way.x * size * level.share
      north[j] += way.y * size * level.share
      totals[j] += (east[j] * east[j] + north[j] * north[j]).sqrt() * depth
    }
  }

  totals.map(total => allowance * limit * total)
}

// The same equations, for two more unknowns: how much the cell's own two change with each meter of
// height. The slopes leave out the part that a different wind would also explain.
pub fn equations(survey: Survey, of_wind: [Equation]) -> List<Equation> {
  base = survey.views[0].speeds.altitudes[0]
  heights = survey.views.map(view => {
    view.speeds.altitudes.sum(altitude => altitude - base) / F64(view.speeds.altitudes.size)
  })

  var shared = Symmetric2.diagonal(0.0)
  for i, own in of_wind {
    shared.add_outer(own.slope, own.slope, own.weight() * heights[i])
  }

  inverse = triangle.information(of_wind).inverse()
  List.filled_by(of_wind.size, i => {
    slope = of_wind[i].slope
    Equation { ..of_wind[i], slope: slope.scale(heights[i]) - shared.times(inverse.times(slope)) }
  })
}

// The covariance of those two. It's cut short, so that they never explain all of a misfit.
pub fn covariance(of_shear: [Equation]) -> Symmetric2 {
  assumed = Symmetric2.diagonal(1.0 / limit.powi(2))
  triangle.information(of_shear).plus(assumed).inverse().scale(most_explained)
}
