// Which section a shared one is listed under.
import server/scenarios
import ./sample_logs { climb_header, northward, rows_north }
import ./tool { printed, with_routes }

test "a shared section is listed under the section that has its own wind" with scenarios {
  waypoints = northward("A", 30.0) + northward("B", 30.012) + northward("C", 30.014)
  rows = rows_north("X", List.filled(5, "0,33,0,28"))
    + rows_north("Y", List.filled(5, "0,20,0,28"), 30.012)
  with_routes("route,lat,lon\n{waypoints}", () => {
    expect printed(climb_header + rows) == """
      Section       Height (m)  Hour (UTC)        Wind (m/s)                     Seen     Flights  Samples
      A 0-2.002 km  1800-1900   2027-01-05 06:00  5.0 ±3.6 tailwind flying 000°  one way        1        5
      C 0-2.002 km  1800-1900   2027-01-05 06:00  8.0 ±3.6 headwind flying 000°  one way        1        5

      Aircraft  Sensor error (%)  Flights  Dropouts  Verdict
      X                0.0 ±10.6        1       0/5  unsure
      Y                0.0 ±10.6        1       0/5  unsure

      Shared section  Listed under
      B 0-2.002 km    C 0-2.002 km

      10 samples: 10 in 2 cells

      """
  })
}

test "a shared section may be listed under a later part of its own route" with scenarios {
  waypoints = northward("A", 30.0)
    + northward("B", 30.013, 0.0234)
    + northward("D", 31.0)
    + northward("E", 31.006)
    + northward("F", 31.014)
  with_routes("route,lat,lon\n{waypoints}", () => {
    expect printed(climb_header).contains("""
      Shared section  Listed under
      B 0-2 km        B 2-2.602 km
      E 0-2.002 km    D 0-2.002 km


      """)
  })
}
