# Notes

## Open questions
- **Should a log of nothing but circles keep its figures when drift has moved them?** The ticket says
  that such logs keep theirs, but those take each cell to have one wind all hour, which can break rule 7.
  So they stand unless the circles, each in its own wind, put a sensor outside its margin. A circle that
  lost samples for being too slow isn't whole, so that log's figures may move too.
- **Should a gust be able to ground a multirotor?** A true reading that's over 10 m/s under the ground
  speed is a dropout, as the ticket says. In a mean tailwind of 10 m/s, gusts cause enough of those for a flag.
- **Is one turn really in one wind?** The ticket says to take it so. If the wind does change by 3 m/s per km
  across a turn, a sensor can seem up to about 2.5% off after circles at 28 m/s, and more after half circles.

## Rules that must always hold
1. A cell that was flown in only one direction never gets a full wind. Nor does one that was only
   flown out and back along one line, which can't tell a wind from the left from one from the right.
2. Each usable sample belongs to exactly one cell.
3. Launch and landing samples belong to no cell.
4. Every estimate says how many separate flights support it, and no flight is counted twice.
5. A faulty sensor isn't mistaken for wind, and wind isn't mistaken for a faulty sensor.
6. A sensor is flagged as reading high or low, or passed, only when its whole margin of error is on
   that side of the tolerance. When it is, the sensor gets that verdict, unless it drops out, or it
   would pass with a margin of over 5%.
7. A sensor's margin holds the truth about 19 times in 20, on 800 flights as on 60.
8. Readings that scatter evenly around the truth push neither a sensor's error nor a wind to one side.
9. Time spent standing before or after a flight changes no wind and no sensor's figures.
10. Wind that changes with height, by up to 4 m/s per 100 m, isn't mistaken for a faulty sensor.
11. Each flight that has a start is in exactly one stint, and no stint spans a service.
12. A flag stands until the sensor is serviced, and no stint from before that service is shown as the
    aircraft's row. That holds with `--since` too.
13. Cutting an aircraft's flights into stints doesn't let it outvote another aircraft.
14. `--since` only chooses what's shown. Each wind and each stint has the figures that it has without it.
15. A sample at a shared section's middle is in the section that it's listed under.
16. Wind gets no sound sensor flagged and no faulty one passed, beyond the 1 in 20 that margins allow, if:
    - it changes evenly within a cell, by up to 3 m/s per km and 5 m/s per hour, even the same way every day;
    - it's up to 10 m/s across aircraft of different airspeeds;
    - it's up to 10 m/s around aircraft that hold their ground speed.

Rules 5 to 10, and 16, hold for each stint's sensor figures.

## Other rules
The owner has decided these:
- Logs are CSV.
- The logged airspeed is true, unless the user says that it's indicated.
- Height is above the sea.
- An hour is one hour of one day, in UTC.
- A sensor needs servicing if it's over 3% off, unless the user says otherwise.
- Margins assume gusts of 0.8 m/s, or more if the logs show more, and crosswinds of about 5 m/s, or
  more if a full wind shows more.
- A navigation glitch is taken to last one or two samples. A longer one can look like a turn.
- A sensor that the logs hardly measure is assumed to be roughly right.
- A fleet that never turns past a right angle may stay `unsure`.
- Sensors' and full winds' margins allow for a wind that changes by up to 4 m/s per 100 m of height, in
  any direction. A cell's true wind is the mean over its samples.
- A flight starts and ends at the first and last of its samples that Dropouts counts as due. A flight
  with none is in no stint. Flights go in order of start, then of name.
- A service at a flight's very start comes before that flight. One after its start and before its end
  is refused. Services of aircraft that aren't in the logs are ignored.
- `--since` leaves out each cell whose hour ended at or before its time, and each stint whose latest
  end is before it. An aircraft's row is chosen from the stints that are left, apart from rule 12.
- With `--since`, an old flag stays until a service.
- One unbroken turn is taken to be in one wind.
- Logs whose sensors are measured only by whole circles, or not at all, are fitted with one wind in each
  cell, and no allowance for rule 16.

The rest:
- A sample is usable if it's in cruise, its ground speed and horizontal airspeed are at least 5 m/s,
  and it's within 1.5 section lengths of a section's middle. It goes to the nearest middle.
- A sample on a boundary goes to the higher band, the later hour and the section that's listed first.
- A section whose middle is within 0.75 lengths of an earlier one's is shared, and has no cells of its own.
- The end of a route joins the section before it, if it's under a quarter of a section long.
- Rows may be in any order, and in any of the files. Of those with the same aircraft, flight and
  time, only the first counts.
- A log that's wholly empty, or has just a right header, gives an empty report.
- Two columns that the program doesn't use may have names that differ only in capitals.
- Samples in another direction are taken for glitches, however many a cell has, unless one flight has
  three among four in a row there. They don't make a turn, a crossing or a way back, and they add no
  supporting flight to a headwind or a tailwind. If no direction has such a three, the cell goes by
  the one with the most samples.
- A sample whose ground velocity jumps away from its neighbors' stays in its cell, and is counted
  there, but isn't fitted. If no three of a flight's samples in a cell change smoothly, all are fitted
  but those that jump by over 5 m/s from smooth neighbors in other cells, within two samples and 30 s.
- Samples outside a trip aren't anyone's neighbors in finding glitches and wild readings, unless the
  log calls them cruise and their ground speed is at least 5 m/s.
- A cell that has no sample left to fit is unresolved.
- A flight's samples in a cell are averaged within each 30° of the compass. Those whose reading is over
  2 m/s from the median there, or whose ground speed is over 5 m/s from it, are counted but not
  averaged. Of just two readings, one is left out if it's over 2 m/s further than the other from the
  flight's usual reading in the cell. If it has no others there, both count. In measuring sensors by a
  cell with a turn, they also do if the middle half of its readings are over 2 m/s apart.
- If a flight heads into five of those 30° within 10 m of height, that's a level turn. Its samples in
  the same directions at other heights of the cell are counted but not averaged.
- A reading is counted but not fitted if it's over 2 m/s from the ones before and after it in its
  flight, and from the median of the five around it.
- A straight pass counts once, even if its track wobbles from one 30° into the next.
- If the log's turns show stronger gusts than usual, every full wind's margin is widened for them.
- If the tailwind varies along straight passes by more than the usual gusts explain, winds' margins are
  widened for that. It goes by the median of three or more passes of at least 15 s, in the cell's hour
  or in all the logs, whichever is rougher.
- A wind whose margin is over 6 m/s is unresolved.
- A turn or a crossing is unresolved if gusts could have made it out of one line: if no flight moved
  across that line at over five times the gusts, which is 4 m/s in the usual ones. That limit doubles
  if a ground speed in the cell is within one gust of being too slow to use.
- If two winds fit equally well and just one is over two thirds of the airspeed, the other is chosen.
  That goes by the mean speeds in each direction, and not by how flights on one track differ.
- A one-way tailwind is what the aircraft gained over the ground, so it includes the speed that was
  lost to crabbing.
- If a full wind anywhere, in the same hour or the one before or after, is over 7.5 m/s across a
  cell's line, the margin of its headwind or tailwind takes in the error that such a wind would cause.
- The air is taken to move horizontally.
- A sensor has one scale for each stint. Without `--services` and `--stint`, an aircraft has one stint.
- An aircraft's stints share its one vote, and are assumed to be within a standard deviation of 4% of
  their middle. Margins assume less of a stint that's over 4% from that, or from the fleet. If two
  aircraft on one line only meet in a few of one's stints, those take up to two thirds of the difference.
- If a sensor had no turn, crossing or shared cell from one service to the next, those stints go by the
  fleet alone, as an aircraft does that nothing measures.
- A stint's margin is widened for the gusts that its aircraft's other stints show, the more so the
  shorter it is.
- Names go in order of their bytes, so of two flights that start together, `10` is before `9`.
- An aircraft's last service is the latest in the file, even if that's after all the logs.
- Times count to the microsecond, in the files and in `--since`. Further digits are dropped.
- It takes three directions in a cell to tell a sensor's error from the wind. Tracks within 20° of each
  other count as one direction, since gusts can push them that far apart.
- A sensor's margin includes an error from gusts that no number of flights removes, so it stops
  narrowing. That carries into the winds' margins. It's zero for logs that fit exactly.
- Margins add the worst error that shear within the limit could cause, and a tenth more. It's taken to
  be the worst in every cell and at every height at once, so it doesn't narrow with more flights. It's
  zero for logs that are flown at one height.
- Headwinds' and tailwinds' margins allow for shear too, including what it does to crabbing.
- In measuring sensors, what shear could explain counts for as little as a tenth.
- A turn is unbroken while the track changes the same way by at least 1° a second, with no gap of over 30 s,
  and no leap of 100 m more than was flown. One of 270° is a whole circle.
- In measuring sensors, a turn belongs to the cell of its middle, and its flight's legs there are left out.
  But if it's under 120° and has a leg there, it's the turn that's left out. Winds use all the samples.
- A stint that has flown a whole circle goes by its circles alone, but for cells that it shares with a
  stint that hasn't.
- Sensors' margins add the worst error that drift and an unseen crosswind could cause within rule 16, and
  a tenth more. It's taken to be the worst in every cell at once. What they could explain counts for less,
  the more flights there are. Winds' margins take in that doubt about the sensors, but not the drift itself.
- If an aircraft's mean airspeed or ground speed in some direction is under 6 m/s, its sensor isn't measured
  in directions where the wind leaves that speed within three gusts of 5 m/s. Winds still use those samples.
- Where the logs don't measure sensors, they're assumed right to within a standard deviation of 5%,
  which widens the winds' margins. Margins assume less of a sensor that seems over 4% from its fleet.
- A sensor drops out if it misses its reading in at least 10, and over a tenth, of the samples in which
  its aircraft was cruising at 5 m/s or more over the ground.
- With `--indicated` and no temperature, the standard atmosphere is used. Air that's 15 °C warmer
  than that makes sensors seem 2.5% low.
- A flagged sensor doesn't change the exit code.
