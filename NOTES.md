# Notes

## Open questions
None.

## Rules that must always hold
1. I never arrive before I leave, or on the same day.
2. No departure day is in two windows.
3. I'm never told to fly a transfer that passes too near the sun, that didn't converge, or that's
   over my limit on C3 or arrival speed.
4. A departure day is in a window if, and only if, it has a trip within my limits whose burns I can
   afford.
5. The trip listed for a window is one that I can afford, and none in that window is more than
   10⁻⁹ km/s cheaper, by its burns. Of the affordable trips that tie with the cheapest, it leaves
   first, and then arrives first.
6. A probe that flies a listed trip really meets the planet on the arrival day.
7. I'm warned that a window reaches the edge of the arrival dates if, and only if, I could afford to
   leave in it and arrive on the first or the last arrival day, within my limits.
8. With no window, I'm warned of the arrival dates if, and only if, the cheapest trip, with ties
   settled as in rule 5, arrives on the first or the last of them.
9. A late trip arrives on the same day as its window's listed trip, and is called within budget if,
   and only if, I can afford it. Asking for it never changes which windows and trips are listed.

## Other rules
These are the ones that neither SPEC.md nor README.md gives.

### What's accepted
- A date means the start of that day, and lies in the years 0000 to 9999.
- Dates that leave no arrival after a departure are refused as a mistake.
- The sun limit can't be less than the sun's radius.
- A `gm` or `radius` that isn't above 0 is refused, even if no orbit needs it.
- An orbit may touch the edge of the planet's sphere of influence. The refusal of a higher one names
  the greatest height rounded down to 1 m, or says that no orbit fits if the planet's surface is
  itself beyond the sphere.
- A slip of 2⁶³ days or more is refused.

### Transfers
- If the two planets are exactly in line with the sun, the transfer is in the first planet's plane.
- A transfer at right angles to the first planet's plane goes the short way round.
- Only the part of the orbit that the probe flies is held to the sun limit.
- A transfer whose closest approach is under 10⁻¹⁴ of its farther end counts as hitting the sun,
  since rounding can't tell it from one that does.
- A transfer whose speeds or burns overflow counts as one that didn't converge, even on a flyby.
- The budget and every limit are judged before figures are rounded for printing, and a trip that's
  exactly at one is allowed. The sun limit's allowance of one part in 10¹⁰ may not grow.
- A tie is always measured from the very cheapest trip, so a chain of near ties doesn't stretch it.
- Two planets have the same orbit and place if `a` and `e` are equal, and their angles and epochs
  come to the same thing, to 15 digits. So whole turns don't count, nor how an angle is split between
  `node` and `peri` with no tilt, or between `peri` and `anomaly` on a circle. Nor do `gm` and `radius`.
- A late trip stays with the planet if its own, shorter flight is under a year. A stay needs no
  solving, and its closest approach is the planet's own on those days.

### The report
- The map has at most 66 columns and 30 rows, and a label is the first day that it covers. A
  character is blank if none of its arrivals is after its departure.
- The map's key, and the report of a search with no trip, mention the limits on C3 and arrival speed
  only if one is given.
- The needed budget is rounded up to 1 m/s.
- Below the columns' key come the late trips, in the windows' order, and then the warnings, window by
  window. A window gets each warning at most once, in the order of README.md's table.
- A slip of 1,000 days or more is printed with commas.
