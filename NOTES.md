# Notes

## Open questions
- **What do the real logs look like?** The spec gives no format, so the command reads CSV.
- **Is the logged airspeed true or indicated?** They differ by about a tenth at Rwanda's altitudes.
  It's taken as true unless the user says otherwise.
- **Is height above the sea or the ground?** It's above the sea, as there's no terrain to go by.
- **Is an hour one hour of one day, or that hour of every day?** It's one hour of one day, in UTC,
  since flights on different days don't see the same wind.
- **How wrong may a sensor be before it needs servicing?** 3%, unless the user says otherwise.

## Rules that must always hold
1. A cell that was flown in only one direction never gets a full wind. Nor does one that was only
   flown out and back along one line, which can't tell a wind from the left from one from the right.
2. Each usable sample belongs to exactly one cell.
3. Launch and landing samples belong to no cell.
4. Every estimate says how many separate flights support it, and no flight is counted twice.
5. A faulty sensor isn't mistaken for wind, and wind isn't mistaken for a faulty sensor.
6. A sensor is flagged, or passed, only when its whole margin of error is on that side of the limit.
