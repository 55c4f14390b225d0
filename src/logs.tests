const header = "aircraft,flight,time,phase,lat,lon,alt_m,east_mps,north_mps,up_mps,airspeed_mps"

fn samples_of(lines: [Str]) -> List<Sample> {
  var logbook = Logbook(is_indicated: false)
  options = csv.RecordOptions { allow_missing: optional_columns }
  for row in csv.decode<Row>("{header}\n{lines.join("\n")}", ',', options) { logbook.add(row) }
  logbook.samples
}

test "two aircraft's flights are separate, even if they have the same name" {
  samples = samples_of([
    "A,1,2027-01-05T08:00:00Z,,-2,30,1800,25,0,,28",
    "B,1,2027-01-05T08:00:00Z,,-2,30,1800,25,0,,28",
    "A,2,2027-01-05T09:00:00Z,,-2,30,1800,25,0,,28",
    "A,1,2027-01-05T08:00:01Z,,-2,30,1800,25,0,,28",
  ])
  expect samples.map(sample => (sample.aircraft, sample.flight)) == [(0, 0), (1, 1), (0, 2), (0, 0)]
}

test "a climb or a descent is taken out of the airspeed" {
  samples = samples_of([
    "A,1,2027-01-05T08:00:00Z,,-2,30,1800,25,0,7,25",
    "A,1,2027-01-05T08:00:01Z,,-2,30,1800,25,0,-7,25",
    "A,1,2027-01-05T08:00:02Z,,-2,30,1800,25,0,,25",
    "A,1,2027-01-05T08:00:03Z,,-2,30,1800,25,0,0,-25",
    "A,1,2027-01-05T08:00:04Z,,-2,30,1800,25,0,0,",
  ])
  expect samples.map(sample => sample.airspeed) == [24.0, 24.0, 25.0, 0.0, none]
}
