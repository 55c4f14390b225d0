// Cuts routes into sections, and finds the section that a point belongs to.
import csv
import ./earth { Latitude, Longitude, Point }
import ./logs { Name }

// These three are in section lengths. The end of a route that's shorter than this joins the section
// before it.
const shortest_section = 0.25

// A section shares the cells of an earlier one whose middle is this near its own, so that flights
// on routes that cross or run together are fitted together.
const sharing_distance = 0.75

// How far from its middle a section takes samples. That covers all of a section that shares it.
const reach = 1.5

pub type Meters = Int where it >= 1

pub data Waypoint { route: Name, lat: Latitude, lon: Longitude }

pub Waypoint is csv.Csv

pub data Section { name: Text, middle: Point }

// A stretch of a route that has no cells of its own. A sample at its middle goes to `section`.
pub data Shared { name: Text, middle: Point, section: Size }

pub type BadRoutes = no_routes | no_length(Text)

pub fn BadRoutes.message(self) -> Text {
  match self {
    :no_routes => "there are no routes"
    :no_length(route) => "the route {route} needs two different waypoints"
  }
}

// Space is divided into cubes whose side is a section's reach.
type Cube = (Int, Int, Int)

pub type Network {
  pub readonly sections: List<Section> = [],
  pub readonly shared: List<Shared> = [],
  section_length: F64,
  // The sections that may reach into each cube, earliest first.
  nearby: Map<Cube, List<Size>> = Map(),
}

pub fn Network.new(waypoints: [Waypoint], section_length: Meters) -> Network {
  // A sample at a shared section's middle is in the section that it's listed under.
  claim if succeeds {
    every stretch in result.shared { result.section_at(stretch.middle) == stretch.section }
  }

  if waypoints.is_empty() { fail BadRoutes.no_routes }
  var network = Network { section_length: F64(section_length) }
  for route, stops in waypoints.group_by(waypoint => waypoint.route) {
    network.add_route(route, stops.map(stop => earth.point(stop.lat, stop.lon)))
  }

  // A section that came later may be nearer than the one that a stretch was first found to share.
  network.shared = network.shared.map(stretch => Shared {
    ..stretch,
    section: network.section_at(stretch.middle) else panic("it's within reach of a section"),
  })

  network
}

// The section whose middle is nearest, or the earliest of those that tie.
pub fn Network.section_at(self, point: Point) -> Size? { @nearest_within(point, reach) }

fn Network.nearest_within(self, point: Point, section_lengths: F64) -> Size? {
  candidates = try @nearby.get(@cube_at(point))
  nearest = try candidates.min_by(index => (@sections[index].middle - point).length_squared())
  distance = (@sections[nearest].middle - point).length()
  if distance <= section_lengths * @section_length { nearest } else { none }
}

fn Network.cube_at(self, point: Point) -> Cube {
  corner = point.scale(1.0 / (reach * @section_length))
  (floor(corner.x), floor(corner.y), floor(corner.z))
}

fn floor(x: F64) -> Int {
  x.floor().to_int() else panic("distances on the earth fit an Int")
}

fn Network.add_route(edit self, route: Str, path: [Point]) {
  length = length_of(path).round()
  if length == 0.0 { fail BadRoutes.no_length(route) }
  var start = 0.0
  while start < length {
    full_end = start + @section_length
    end = if length - full_end < shortest_section * @section_length { length } else { full_end }
    name = "{route} {(start / 1000.0).round_to(3)}-{(end / 1000.0).round_to(3)} km"
    middle = point_along(path, (start + end) / 2.0)
    match @nearest_within(middle, sharing_distance) {
      some(section) => @shared.push(Shared { name, middle, section })
      none => @add_section(Section { name, middle })
    }

    start = end
  }
}

fn Network.add_section(edit self, take section: Section) {
  (x, y, z) = @cube_at(section.middle)
  index = @sections.size
  for dx in -1..=1 {
    for dy in -1..=1 {
      for dz in -1..=1 {
        @nearby.get_or_insert((x + dx, y + dy, z + dz), []).push(index)
      }
    }
  }

  @sections.push(section)
}

fn length_of(path: [Point]) -> F64 {
  var length = 0.0
  for i in 1..path.size { length += (path[i] - path[i - 1]).length() }
  length
}

fn point_along(path: [Point], distance: F64) -> Point {
  var left = distance
  for i in 1..path.size {
    leg = (path[i] - path[i - 1]).length()
    if left < leg { return earth.between(path[i - 1], path[i], left / leg) }
    left -= leg
  }

  path[path.size - 1]
}
