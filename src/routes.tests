import ./fixtures { at_km, route }

fn name_at(network: Network, east: F64, north: F64) -> Text? {
  network.section_at(at_km(east, north)).map(index => network.sections[index].name)
}

test "sections follow a route around its bends" {
  network = Network(route("Hill", [(0.0, 0.0), (3.0, 0.0), (3.0, 2.5)]), 2000)
  expect network.sections.map(section => section.name)
    == ["Hill 0-2 km", "Hill 2-4 km", "Hill 4-5.5 km"]
  expect name_at(network, 1.9, 0.0) == "Hill 0-2 km"
  expect name_at(network, 2.1, 0.0) == "Hill 2-4 km"
  expect name_at(network, 3.0, 2.5) == "Hill 4-5.5 km"
  expect name_at(network, 1.0, -2.9) == "Hill 0-2 km"
  expect name_at(network, 1.0, -3.1) is none
}

test "a route doesn't end in a sliver" {
  network = Network(route("East", [(0.0, 0.0), (4.1, 0.0)]), 2000)
  expect network.sections.map(section => section.name) == ["East 0-2 km", "East 2-4.1 km"]
  expect network.shared.is_empty()
}

test "routes share a section where they cross" {
  waypoints = route("East", [(0.0, 0.0), (6.0, 0.0)]) + route("North", [(3.0, -3.0), (3.0, 3.0)])
  network = Network(waypoints, 2000)
  expect network.shared is [Shared { name: "North 2-4 km", section: 1, .. }]
  expect name_at(network, 3.0, 0.9) == "East 2-4 km"
  expect name_at(network, 3.0, 1.1) == "North 4-6 km"
}

test "a route has to go somewhere" {
  expect Network([], 2000) fails :no_routes
  expect Network(route("Dot", [(1.0, 1.0)]), 2000) fails :no_length("Dot")
  expect Network(route("Dot", [(1.0, 1.0), (1.0, 1.0)]), 2000) fails :no_length("Dot")
}

// In tenths of a kilometer.
type Coordinate = Int where -80 <= it <= 80
type Spot = (Coordinate, Coordinate)

fn in_km(spot: Spot) -> (F64, F64) { (F64(spot.0) / 10.0, F64(spot.1) / 10.0) }

test "the cubes find what a search of every section does" (stops: [Spot; 4], spot: Spot) {
  network = Network(route("Any", [(9.0, 9.0)]) + route("Any", stops.map(in_km)), 2000)
  point = at_km(in_km(spot).0, in_km(spot).1)
  distances = network.sections.map(section => (section.middle - point).length_squared())
  expect network.section_at(point) == distances.find_where(
    distance => distance <= 9e6 and distances.all(other => distance <= other)
  )
}

test "sharing leaves no waypoint without a section" (stops: [Spot; 6]) {
  network = Network(route("Any", [(9.0, 9.0)]) + route("Any", stops.map(in_km)), 2000)
  for (east, north) in stops.map(in_km) { expect name_at(network, east, north) is not none }
}

test "a section is shared if its middle is within three quarters of a length of another's" {
  (apart, shared) = each((1.49, 1), (1.51, 0))
  waypoints = route("A", [(0.0, 0.0), (2.0, 0.0)]) + route("B", [(0.0, apart), (2.0, apart)])
  expect Network(waypoints, 2000).shared.size == shared
}

test "of any routes from a hub, a shared section's middle is in the one that it's listed under" (
  ends: [Spot; 8],
) {
  var waypoints = List<Waypoint>(), middles = Map<Text, earth.Point>()
  for i, end in ends {
    own = route("R{i}", [(8.1, 0.0), in_km(end)])
    waypoints += own

    // A straight route by itself shares nothing, apart from a short end.
    for section in Network(own, 2000).sections { middles[section.name] = section.middle }
  }

  network = Network(waypoints, 2000)
  for stretch in network.shared {
    if middles.get(stretch.name) is some(middle) { expect stretch.middle == middle }
    expect network.section_at(stretch.middle) == stretch.section
  }
}
