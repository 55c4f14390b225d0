# Reviews

## 2027-01-08, of 36cb94c

Two bugs. In both, wind passes for a sensor's error, so a sound sensor is flagged and a faulty one passes.

### What was tried
- **Files:** each kind of line ending, a byte-order mark, blank lines, quotes, the same rows twice, a log
  cut short, odd names, the years 0 to 9999, and the edges of each option, including `--since`. No bug.
- **20,000 random logs that make no sense,** with and without `--stint`. No crash, and no NaN.
- **Fleets from a separate simulator:** sensors from 70% low to 260% high, logs at 10 Hz to once a minute,
  airspeeds of 12 to 28 m/s, winds of up to 21 m/s, gusts of up to 3 m/s, and stints of 1 and 5 flights.
  Margins held where the wind was the same across each cell and hour. Where it wasn't, see below.
- **Size:** 2,000 flights in 860,000 rows take 2.5 s, or 9 s as 2,000 stints. 4,000 stints take 83 s.

### Bugs
Each log below is 28 daily flights at one height and a true airspeed of 28 m/s, with no gusts.

```sh
printf 'route,lat,lon\nR,0,30\nR,0.018,30\n' > tmp/routes.csv
try() {  # try READING LEG..., where a leg is MINUTE,LAT,LON,EAST_MPS,NORTH_MPS
  reading=$1; shift
  {
    echo aircraft,flight,time,phase,alt_m,airspeed_mps,lat,lon,east_mps,north_mps
    for day in $(seq -w 28); do for leg; do for s in 0 1 2 3 4; do
      echo "A,$day,2027-01-${day}T08:${leg%%,*}:0${s}Z,cruise,1850,$reading,${leg#*,}"
    done; done; done
  } | tmp/main --routes tmp/routes.csv - | grep '^A  '
}
```

**1. A wind that differs across a cell is taken for a faulty sensor.** The flight goes north with a
tailwind of 1.5 m/s, east through calm air, and south, 1 km from the first leg, with a tailwind of
1.5 m/s again. That could be the two sides of a ridge.

```sh
legs='05,0.005,29.9955,0,29.5 06,0.013,30,28,0 07,0.005,30.0045,0,-29.5'
try 28 $legs    # A perfect sensor gets   -5.2 ±0.8  SERVICE: reads low
try 29.4 $legs  # One that's 5% high gets -0.5 ±0.8  ok
```

The right answer is a margin that holds 0% and +5%, with `unsure` if the logs can't tell. NOTES.md's
rules 5 and 7 say so, and SPEC.md puts the flights among hills. Neither those nor README.md made an
exception for this. More flights make it worse: 800 give -5.2 ±0.2.

It shows in 90 simulated flights with gusts and smooth turns too. With legs 1 km apart whose winds differ
by 2 m/s, perfect sensors get about -3.9 ±0.8, and one of three is flagged. With the same wind on both,
they get -0.3 to +0.1. A level circle on each flight only cuts the error to -1.3 ±0.5.

**2. A wind that rises during the hour is taken for a faulty sensor.** Each morning the flight goes out
around a bend at 08:05, in calm air. It comes back around it at 08:50, in 3.5 m/s from the southwest.

```sh
legs='05,0.005,30,0,28 06,0.009,30.004,28,0 50,0.009,30.004,-25.39,0 51,0.005,30,0,-25.39'
try 28 $legs    # A perfect sensor gets  +4.7 ±0.7  SERVICE: reads high
try 26.6 $legs  # One that's 5% low gets -0.5 ±0.6  ok
```

The right answer is a margin that holds 0% and -5%, by the same rules. A breeze that gets up at about
the same time each day is ordinary weather. 800 flights give +4.8 ±0.2.

It shows in 60 simulated daily flights with gusts too, out and back on a 47 km route with three bends. If
the wind rises by 4 m/s an hour, perfect sensors get about +4.5 ±0.6, and all are flagged. With a level
circle on each flight they get +3.5 ±0.6, and at 2 m/s an hour, +1.7 ±0.5. A wind that just kept veering,
or changed at a front, flagged none of 400 flights that were spread around the clock.

### For the owner to decide
These follow README.md or NOTES.md, or neither rules them out. Each could hurt a user.

1. **With `--since` alone, a sensor that has just failed still passes.** Of 60 flights, the last 5 have no
   airspeed at all, and TIME is the start of those. The row is `ok`, with 2109/25211 dropouts. If those 5
   read 12% high instead, it's `+0.4 ±0.6 ok`, and all 5 one-way winds that are shown miss their margins.
   Should `--since` need `--stint`, or warn without it?
2. **A service in the future clears a flag.** In the example, `RW-02,2072-01-05T12:00:00Z`, a slip for
   2027, turns `SERVICE: reads high` into `unsure`. So would a service that's only booked, and every later
   flag is hidden until that date. Should a service that's later than the present be refused?
3. **`--indicated` with no `temp_c` can flag a sound fleet.** At 1,850 m, a perfect sensor gets -2.8 ±0.4
   at 20 °C, and `-3.7 ±0.4 SERVICE: reads low` at 25 °C. Those are ordinary days in Rwanda, and only
   NOTES.md warns of it. Should the margin allow for that?
4. **In a fast log, a brief glitch gives a one-way cell a full wind.** One flight goes north in calm air
   for 70 s, logged at 10 Hz. Three samples in a row, or 0.3 s, have 20 m/s east and 10 north. The cell
   gets `6.5 ±4.2 from 097°`, by a `turn`. Should a glitch's length be a time?
5. **A gale can be printed as a much lighter wind.** Flights at 28 m/s cross on 000° and
   120°, in 20 m/s from 240°. The cell gets `12.0 ±5.9 from 240°`, by the rule that prefers the wind that's
   under two thirds of the airspeed. Only NOTES.md has that rule.
6. **Flight names that are used again are merged with no warning.** 60 flights over three days, named 0
   and 1 by turns, count as 2. So `--stint 5` cuts nothing, and a fault of 12% in the last 5 gets `ok`.
7. **`--since` keeps an old flag in the sensors table, against its ticket.** That's NOTES.md's open
   question. It works as README.md says.

## 2027-01-08, of 0f425c4

Three more bugs. The code is the same as in the review above, so its two still stand. This one looked at
other kinds of aircraft, other kinds of fault, and networks of many routes.

### What was tried
- **Simulated fleets in one steady wind, with gusts:** mixed airspeeds, a slower leg out than back, aircraft
  that hold their ground speed, cruise along a band's edge, sections of 200 m to 30 km, and bands of 1 to
  1,000 m. See bugs 1 and 3.
- **Networks** of 6 to 24 routes from one hub. See bug 2.
- **10,000 single cells,** with two to four random tracks, no gusts, and winds of up to 10 m/s. Every wind
  that was given held its margin.
- **A bad aircraft among good ones:** a sensor that's stuck, blocked, noisy or wrong for part of a flight, and
  ground velocities that are frozen, swapped or in knots. No sound aircraft was flagged. Nor was a sensor
  that had just been mended, and none that had just been broken at a service passed.
- **Files:** shuffled rows, a link, UTF-16, a folder, two logs joined, a full disk, and the program's own
  output as input. No bug.
- **Size:** 2,000 flights in 2.7 million rows take under 8 s, even as 2,000 stints or nearly a million cells.

### Bugs
Each log below has one height, no gusts, and the same flights every day.

```sh
fly() {  # fly DAYS LEG..., where a leg is AIRCRAFT,MINUTE,LAT,LON,EAST_MPS,NORTH_MPS,READING
  days=$1; shift
  {
    echo flight,phase,alt_m,aircraft,time,lat,lon,east_mps,north_mps,airspeed_mps
    for day in $(seq -f %02g "$days"); do for leg; do for s in 0 1 2 3 4; do
      rest=${leg#*,}
      echo "$day,cruise,1850,${leg%%,*},2027-01-${day}T08:${rest%%,*}:0${s}Z,${rest#*,}"
    done; done; done
  } | tmp/main --routes tmp/routes.csv -
}
```

**1. In a steady crosswind, a slower aircraft's sensor seems to read high.** The wind is 8 m/s from the west,
everywhere. F flies a turn at 28 m/s and goes on north. S follows it north at 14 m/s.

```sh
printf '%s\n' route,lat,lon R,0,30 R,0.036,30 > tmp/routes.csv
fast='F,05,0.009,30,0,-26.83,28 F,06,0.009,30,36,0,28 F,07,0.009,30,0,26.83,28 F,08,0.027,30,0,26.83,28'
fly 28 $fast S,09,0.027,30,0,11.49,14 | grep '^S '  # A perfect sensor gets  +8.8 ±3.9  SERVICE: reads high
fly 28 $fast S,09,0.027,30,0,11.49,13 | grep '^S '  # One that's 7% low gets +2.3 ±3.2  unsure
```

The right answer is a margin that holds 0% and -7%, by NOTES.md's rules 5 and 7. Nothing says that a fleet
has to fly at one speed, and F's turn shows the crosswind. At 28 m/s, S gets `0.0 ±2.4 ok`.

It shows in 60 simulated flights each with gusts too. At 16 m/s in that wind, a perfect sensor gets +3.1 ±1.0,
and **one that's 5% low gets `-1.8 ±1.0 ok`.** It doesn't average away: over 120 days of random winds under
10 m/s, from all sides, a perfect one gets +1.0 ±0.7. If the slow aircraft turn too, it's about 1% at 9 m/s.

**2. The table of shared sections can point to a section that has none of the stretch's samples.** Routes A,
B and C run north, with B 1.3 km east of A, and C 0.2 km east of B. One flight on A has a tailwind of 5 m/s,
and one on B has a headwind of 8.

```sh
printf '%s\n' route,lat,lon A,0,30 A,0.018,30 B,0,30.012 B,0.018,30.012 C,0,30.014 C,0.018,30.014 > tmp/routes.csv
fly 1 X,05,0.009,30,0,33,28 Y,05,0.009,30.012,0,20,28
# A 0-2.002 km  ...  5.0 ±3.6 tailwind flying 000°
# C 0-2.002 km  ...  8.0 ±3.6 headwind flying 000°
# Shared section  Listed under
# B 0-2.002 km    A 0-2.002 km
```

A dispatcher who looks up B is sent to A's tailwind. B's own headwind is under C, which nobody flew. The
right answer is that B's winds are in the section that it's listed under, as NOTES.md's "shares that one's
cells" says. Ordinary networks have this: of 12 with random straight routes from one hub, 8 had such a
stretch, and there were 19 among their 607 shared stretches.

**3. A tailwind gets a perfect sensor flagged for dropping out, if the aircraft holds its ground speed.** A
multirotor flies a square at 12 m/s over the ground, in 7.5 m/s from the south. Going north, its sensor
rightly reads 4.5 m/s. No reading is blank or wrong.

```sh
printf '%s\n' route,lat,lon R,0,30 R,0.036,30 > tmp/routes.csv
fly 28 M,05,0.009,30,0,12,4.5 M,06,0.009,30,12,0,14.15 M,07,0.009,30,0,-12,19.5 M,08,0.009,30,-12,0,14.15 |
  grep '^M '  # 0.0 ±3.1  28  140/560  SERVICE: drops out
```

The right answer is no flag. NOTES.md's line on dropouts does count a reading under 5 m/s, but here that
breaks rule 5, which must always hold, and the report itself gives the wind that explains the readings.

In simulated flights with gusts, a wind of 7 m/s flags the whole fleet. With `--stint 5`, one such day in 20
leaves a flag that stands until a service. At 8 m/s, perfect sensors also get +3.6 ±1.3, and 98 of 140
`both ways` winds miss their margins.

### For the owner to decide
These follow README.md or NOTES.md, or neither rules them out. Each could hurt a user.

1. **A sensor that's badly wrong for part of every flight passes.** One reads 40% low in the last fifth of
   each flight, as if water got in. It gets `0.0 ±0.6 ok`, and passes with `--stint 1` too. A tailwind of
   3 m/s is printed as `2.5 ±1.1 headwind`. One whose readings are random 40% of the time gets
   `+0.1 ±0.7 ok`, with no dropouts. Should wild readings and sudden steps count against a sensor?
2. **With no `phase`, a delivery's landing and launch go into cells.** A five-minute stop 200 m below cruise
   adds two winds, at heights that were only flown in landing and launch. README.md warns of it, but SPEC.md
   rules it out, and a short stop is how a drone delivers. Should the report warn of such stops?
3. **A lone one-way flight can print a wind that isn't there.** In calm air, a sensor that's 25% low gives
   `7.0 ±3.4 tailwind`. A sound one in a pure crosswind of 15 m/s gives `4.3 ±3.6 headwind`. README.md names
   both gaps, but nothing marks those rows.
4. **One wrong altitude makes a wind of its own.** Setting line 30 of the example to 0 m adds
   `0.8 ±2.5 headwind` at 0-100 m, far under the ground. Should a jump in altitude be a glitch?
5. **One row with no satellite fix refuses the whole run.** A blank `lat` gives exit code 1 and no report.
   Should such a row just be counted as unusable?
6. **A flight that's exported again under another name counts twice,** as `101` and `0101` do. The same
   aircraft, times and places then double each cell's flights, and RW-01's margin goes from ±1.8 to ±1.3.
7. **`--csv` has no table of shared sections.** So a program that reads the example's winds finds nothing for
   Kinazi's first 8 km, and no sign of where to look.
