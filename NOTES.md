# Notes

## Open questions
None.

## Rules that must always hold
1. A cell that was flown in only one direction never gets a full wind. Nor does one that was only
   flown out and back along one line, which can't tell a wind from the left from one from the right.
2. Each usable sample belongs to exactly one cell, and launch and landing samples belong to none.
3. Every estimate says how many separate flights support it, and no flight is counted twice.
4. A faulty sensor isn't mistaken for wind, and wind isn't mistaken for a faulty sensor. In particular,
   beyond the 1 in 20 that margins allow, no sound sensor is flagged and no faulty one passes in a wind that:
   - changes with height, by up to 4 m/s per 100 m;
   - changes evenly within a cell, by up to 3 m/s per km and 5 m/s per hour, even the same way every day;
   - is up to 10 m/s across aircraft of different airspeeds, or around ones that hold their ground speed.
5. A sensor is flagged as reading high or low, or passed, only when its whole margin of error is on
   that side of the tolerance. When it is, the sensor gets that verdict, unless it drops out, or it
   would pass with a margin of over 5%.
6. A sensor's margin holds the truth about 19 times in 20, on 800 flights as on 60. Readings that scatter
   evenly around the truth push neither a sensor's error nor a wind to one side.
7. Time spent standing before or after a flight changes no wind and no sensor's figures.
8. Each flight that has a start is in exactly one stint, and no stint spans a service. Rules 4 to 7 hold
   for each stint, and cutting an aircraft's flights into stints doesn't let it outvote another aircraft.
9. A flag stands until the sensor is serviced, and no stint from before that service is shown as the
   aircraft's row. That holds with `--since` too.
10. `--since` only chooses what's shown. Each wind and each stint has the figures that it has without it.
11. A sample at a shared section's middle is in the section that it's listed under.

## Other rules

### Files
- Rows may be in any order, and in any of the logs. Of those with the same aircraft, flight and time,
  only the first counts.
- A log that's wholly empty, or has just a right header, gives an empty report.
- Two columns that the program doesn't use may have names that differ only in capitals.
- Times count to the microsecond, in the files and in `--since`. Further digits are dropped.

### Cells
- A sample is usable if it's in cruise, its ground speed and horizontal airspeed are at least 5 m/s,
  and it's within 1.5 section lengths of a section's middle. It goes to the nearest middle.
- A sample on a boundary goes to the higher band, the later hour and the section that's listed first.
- A section is shared if its middle is within 0.75 lengths of an earlier one's.
- The end of a route joins the section before it, if it's under a quarter of a section long.

### Glitches and wild readings
A sample that's left out by these rules stays in its cell, and is counted there.
- Samples in another direction are taken for glitches, however many a cell has, unless one flight has
  three among four in a row there. They don't make a turn, a crossing or a way back, and they add no
  supporting flight to a headwind or a tailwind. If no direction has such a three, the cell goes by
  the one with the most samples.
- A sample is left out if its ground velocity jumps away from its neighbors'. If no three of a flight's
  samples in a cell change smoothly, all are fitted but those that jump by over 5 m/s from smooth
  neighbors in other cells, within two samples and 30 s.
- A reading is left out if it's over 2 m/s from the ones before and after it in its flight, and from the
  median of the five around it.
- Samples outside a trip aren't anyone's neighbors, unless the log calls them cruise and their ground
  speed is at least 5 m/s.
- A flight's samples in a cell are averaged within each 30° of the compass, and a straight pass counts
  once, even if it wobbles from one 30° into the next. Those whose reading is over 2 m/s from the median
  there, or whose ground speed is over 5 m/s from it, are left out.
- Of just two readings there, one is left out if it's over 2 m/s further than the other from the flight's
  usual reading in the cell. If it has no others there, both count. In measuring sensors by a cell with a
  turn, they also do if the middle half of its readings are over 2 m/s apart.
- If a flight heads into five of those 30° within 10 m of height, its samples in the same directions at
  other heights of the cell are left out.

### Winds
- The air is taken to move horizontally.
- Margins assume gusts of 0.8 m/s. If the log's turns show more, every full wind's margin is widened. If
  straight passes do, all winds' margins are. That goes by the median of three or more passes of at least
  15 s, in the cell's hour or in all the logs, whichever is rougher.
- Margins assume crosswinds of about 5 m/s. If a full wind anywhere, in the same hour or the one before or
  after, is over 7.5 m/s across a cell's line, the margin of its headwind or tailwind takes in the error
  that such a wind would cause.
- A one-way tailwind is what the aircraft gained over the ground, so it includes the speed that was
  lost to crabbing.
- Winds' margins take in the doubt about the sensors, including what drift adds to it, but not the drift itself.
- A wind whose margin is over 6 m/s is unresolved.
- A turn or a crossing is unresolved if no flight moved across one line at over five times the gusts, which
  is 4 m/s in the usual ones. That limit doubles if a ground speed in the cell is within one gust of being
  too slow to use.
- If two winds fit equally well and just one is over two thirds of the airspeed, the other is chosen.
  That goes by the mean speeds in each direction, and not by how flights on one track differ.

### Measuring sensors
A sample that these rules leave out is still used for its cell's wind.
- It takes three directions in a cell to tell a sensor's error from the wind. Tracks within 20° of each
  other count as one direction, since gusts can push them that far apart. So a fleet that never turns past
  a right angle may stay `unsure`.
- A turn is unbroken while the track changes the same way by at least 1° a second, with no gap of over 30 s,
  and no leap of 100 m more than was flown. One of 270° is a whole circle.
- A turn belongs to the cell of its middle, and its flight's legs there are left out. But if it's under
  120° and has a leg there, it's the turn that's left out.
- A stint that has flown a whole circle goes by its circles alone, but for cells that it shares with a
  stint that hasn't.
- A log whose sensors are measured only by whole circles, or not at all, is fitted with one wind in each
  cell, and no allowance for drift or crosswinds. That gives way if the circles, each in its own wind, put a
  sensor outside its margin. A circle that lost samples for being too slow doesn't count as whole there.
- If an aircraft's mean airspeed or ground speed in some direction is under 6 m/s, its sensor isn't measured
  in directions where the wind leaves that speed within three gusts of 5 m/s.

### Sensors' margins
- Margins add the worst error that shear, drift and an unseen crosswind could cause within rule 4, and a
  tenth more. It's taken to be the worst in every cell and at every height at once, so it doesn't narrow
  with more flights. Winds' margins add that of shear too, including what it does to crabbing.
- What shear could explain counts for as little as a tenth. What drift and a crosswind could explain counts
  for less, the more flights there are.
- The error from gusts that no number of flights removes is zero for logs that fit exactly. That from shear
  is zero for logs that are flown at one height.
- Where the logs don't measure sensors, they're assumed right to within a standard deviation of 5%.
  Margins assume less of a sensor that seems over 4% from its fleet.

### Stints
- Flights go in order of start, and then of name. Names go in order of their bytes, so `10` is before `9`.
- A flight that has no sample in which a reading was due is in no stint.
- A service at a flight's very start comes before that flight.
- An aircraft's stints are assumed to be within a standard deviation of 4% of their middle. Margins assume
  less of a stint that's over 4% from that, or from the fleet. If two aircraft on one line only meet in a few
  of one's stints, those take up to two thirds of the difference.
- If a sensor had no turn, crossing or shared cell from one service to the next, those stints go by the
  fleet alone, as an aircraft does that nothing measures.
- A stint's margin is widened for the gusts that its aircraft's other stints show, the more so the
  shorter it is.
