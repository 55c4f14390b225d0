# Reviews

## 2027-01-08, of 36cb94c

Two bugs. In both, wind passes for a sensor's error, so a sound sensor is flagged and a faulty one passes.

### What was tried
- **Files:** each kind of line ending, a byte-order mark, blank lines, quotes, the same rows twice, a log
  cut short, odd names, the years 0 to 9999, and the edges of each option, including `--since`. No bug.
- **20,000 random logs that make no sense,** with and without `--stint`. No crash, and no NaN.
- **Fleets from a separate simulator:** sensors from 70% low to 260% high, logs at 10 Hz to once a minute,
  airspeeds of 12 to 28 m/s, winds of up to 21 m/s, gusts of up to 3 m/s, and stints of 1 and 5 flights.
  Margins held where the wind was the same across each cell and hour. Where it wasn't, see below.
- **Size:** 2,000 flights in 860,000 rows take 2.5 s, or 9 s as 2,000 stints. 4,000 stints take 83 s.

### Bugs
Each log below is 28 daily flights at one height and a true airspeed of 28 m/s, with no gusts.

```sh
printf 'route,lat,lon\nR,0,30\nR,0.018,30\n' > tmp/routes.csv
try() {  # try READING LEG..., where a leg is MINUTE,LAT,LON,EAST_MPS,NORTH_MPS
  reading=$1; shift
  {
    echo aircraft,flight,time,phase,alt_m,airspeed_mps,lat,lon,east_mps,north_mps
    for day in $(seq -w 28); do for leg; do for s in 0 1 2 3 4; do
      echo "A,$day,2027-01-${day}T08:${leg%%,*}:0${s}Z,cruise,1850,$reading,${leg#*,}"
    done; done; done
  } | tmp/main --routes tmp/routes.csv - | grep '^A  '
}
```

**1. A wind that differs across a cell is taken for a faulty sensor.** The flight goes north with a
tailwind of 1.5 m/s, east through calm air, and south, 1 km from the first leg, with a tailwind of
1.5 m/s again. That could be the two sides of a ridge.

```sh
legs='05,0.005,29.9955,0,29.5 06,0.013,30,28,0 07,0.005,30.0045,0,-29.5'
try 28 $legs    # A perfect sensor gets   -5.2 ±0.8  SERVICE: reads low
try 29.4 $legs  # One that's 5% high gets -0.5 ±0.8  ok
```

The right answer is a margin that holds 0% and +5%, with `unsure` if the logs can't tell. NOTES.md's
rules 5 and 7 say so, and SPEC.md puts the flights among hills. Neither those nor README.md made an
exception for this. More flights make it worse: 800 give -5.2 ±0.2.

It shows in 90 simulated flights with gusts and smooth turns too. With legs 1 km apart whose winds differ
by 2 m/s, perfect sensors get about -3.9 ±0.8, and one of three is flagged. With the same wind on both,
they get -0.3 to +0.1. A level circle on each flight only cuts the error to -1.3 ±0.5.

**2. A wind that rises during the hour is taken for a faulty sensor.** Each morning the flight goes out
around a bend at 08:05, in calm air. It comes back around it at 08:50, in 3.5 m/s from the southwest.

```sh
legs='05,0.005,30,0,28 06,0.009,30.004,28,0 50,0.009,30.004,-25.39,0 51,0.005,30,0,-25.39'
try 28 $legs    # A perfect sensor gets  +4.7 ±0.7  SERVICE: reads high
try 26.6 $legs  # One that's 5% low gets -0.5 ±0.6  ok
```

The right answer is a margin that holds 0% and -5%, by the same rules. A breeze that gets up at about
the same time each day is ordinary weather. 800 flights give +4.8 ±0.2.

It shows in 60 simulated daily flights with gusts too, out and back on a 47 km route with three bends. If
the wind rises by 4 m/s an hour, perfect sensors get about +4.5 ±0.6, and all are flagged. With a level
circle on each flight they get +3.5 ±0.6, and at 2 m/s an hour, +1.7 ±0.5. A wind that just kept veering,
or changed at a front, flagged none of 400 flights that were spread around the clock.

### For the owner to decide
These follow README.md or NOTES.md, or neither rules them out. Each could hurt a user.

1. **With `--since` alone, a sensor that has just failed still passes.** Of 60 flights, the last 5 have no
   airspeed at all, and TIME is the start of those. The row is `ok`, with 2109/25211 dropouts. If those 5
   read 12% high instead, it's `+0.4 ±0.6 ok`, and all 5 one-way winds that are shown miss their margins.
   Should `--since` need `--stint`, or warn without it?
2. **A service in the future clears a flag.** In the example, `RW-02,2072-01-05T12:00:00Z`, a slip for
   2027, turns `SERVICE: reads high` into `unsure`. So would a service that's only booked, and every later
   flag is hidden until that date. Should a service that's later than the present be refused?
3. **`--indicated` with no `temp_c` can flag a sound fleet.** At 1,850 m, a perfect sensor gets -2.8 ±0.4
   at 20 °C, and `-3.7 ±0.4 SERVICE: reads low` at 25 °C. Those are ordinary days in Rwanda, and only
   NOTES.md warns of it. Should the margin allow for that?
4. **In a fast log, a brief glitch gives a one-way cell a full wind.** One flight goes north in calm air
   for 70 s, logged at 10 Hz. Three samples in a row, or 0.3 s, have 20 m/s east and 10 north. The cell
   gets `6.5 ±4.2 from 097°`, by a `turn`. Should a glitch's length be a time?
5. **A gale can be printed as a much lighter wind.** Flights at 28 m/s cross on 000° and
   120°, in 20 m/s from 240°. The cell gets `12.0 ±5.9 from 240°`, by the rule that prefers the wind that's
   under two thirds of the airspeed. Only NOTES.md has that rule.
6. **Flight names that are used again are merged with no warning.** 60 flights over three days, named 0
   and 1 by turns, count as 2. So `--stint 5` cuts nothing, and a fault of 12% in the last 5 gets `ok`.
7. **`--since` keeps an old flag in the sensors table, against its ticket.** That's NOTES.md's open
   question. It works as README.md says.
