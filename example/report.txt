Section             Height (m)  Hour (UTC)        Wind (m/s)                     Seen       Flights  Samples
Ruhango 0-2 km      1900-2000   2027-01-05 08:00  1.1 ±2.5 tailwind flying 219°  one way          4       12
Ruhango 2-4 km      1900-2000   2027-01-05 08:00  5.9 ±1.0 from 110°             turn             4      213
Ruhango 4-6 km      1900-2000   2027-01-05 08:00  6.1 ±1.7 from 106°             turn             2       61
Ruhango 6-8 km      1900-2000   2027-01-05 08:00  3.7 ±0.9 headwind flying 161°  both ways        2       54
Ruhango 8-9.352 km  1900-2000   2027-01-05 08:00  5.6 ±1.4 from 112°             turn             2       73
Kamonyi 0-2 km      1900-2000   2027-01-05 08:00  4.1 ±2.0 headwind flying 059°  one way          2       11
Kamonyi 2-4 km      1900-2000   2027-01-05 08:00  3.6 ±0.8 headwind flying 059°  both ways        2       46
Kamonyi 4-6 km      1900-2000   2027-01-05 08:00  5.9 ±1.4 from 110°             turn             2       61
Kamonyi 6-8 km      1900-2000   2027-01-05 08:00  5.6 ±0.9 headwind flying 131°  both ways        2       56
Kamonyi 8-9.698 km  1900-2000   2027-01-05 08:00  6.1 ±1.4 from 109°             turn             2       79
Kinazi 8-10.418 km  1900-2000   2027-01-05 08:00  5.9 ±1.4 from 112°             turn             2      106

Aircraft  Sensor error (%)  Flights  Dropouts  Verdict
RW-01            -0.7 ±2.0        2     0/248  ok
RW-02            +7.6 ±2.2        2     0/264  SERVICE: reads high
RW-03            -1.6 ±1.9        2     0/260  unsure

Shared section  Listed under
Kinazi 0-2 km   Ruhango 0-2 km
Kinazi 2-4 km   Ruhango 2-4 km
Kinazi 4-6 km   Ruhango 2-4 km
Kinazi 6-8 km   Ruhango 2-4 km

952 samples: 772 in 11 cells, 180 in launch or landing
