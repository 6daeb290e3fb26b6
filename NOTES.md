# Notes

## Open questions
None.

## Rules that must always hold
1. I never arrive before I leave, or on the same day.
2. No departure day is in two windows.
3. I'm never told to fly a transfer that passes too near the sun, or that didn't converge.
4. Whichever day of a window I leave on, there's a trip within my limits whose burns I can afford.
5. No day that has such a trip is left out of the windows.
6. The trip listed for a window is one that I can afford, and none in that window is more than
   10⁻⁹ km/s cheaper, by its burns.
7. A probe that flies a listed trip really meets the planet on the arrival day.
8. I'm warned that a window reaches the edge of the arrival dates if, and only if, I could afford to
   leave in it and arrive on the first or the last arrival day, within my limits.
9. A warning never changes which windows and trips are listed.
10. I'm never told to fly a trip that's over my limit on C3 or arrival speed.
11. A late trip arrives on the same day as its window's listed trip.
12. A late trip is called within budget if, and only if, I can afford it.
13. `--slip` never changes which windows and trips are listed.
14. Of the affordable trips that tie with a window's cheapest, none leaves before the listed one, or
    leaves with it and arrives earlier.
15. With no window, I'm warned of the arrival dates if, and only if, the cheapest trip, with ties
    settled that way, arrives on the first or the last of them.

## Other rules
- A trip's cost is Leave plus Stop. Each is the burn from or into the orbit that's given for that
  end, or 0 for a flyby, or else the probe's speed relative to the planet. The budget, the map, the
  windows, their trips, the warnings and the needed budget all go by that sum.
- The limits on C3 and arrival speed go by the speeds relative to the planets, and not by the burns.
  A transfer over either isn't a trip, but that day's other transfers still count. One exactly at a
  limit is allowed. That's judged before rounding, and with no allowance.
- An orbit needs its planet's `gm` and `radius`, and may reach to the edge of the planet's sphere of
  influence but not beyond. The refusal names the greatest height, rounded down to 1 m, or says that
  no orbit fits if the planet's surface is itself beyond the sphere.
- A `gm` or `radius` that isn't above 0 is refused, even if no orbit needs it.
- A transfer whose speeds or burns overflow counts as one that didn't converge, even on a flyby.
- The list has the columns C3 and Speed if an orbit, a flyby or either of those limits is given. The
  map's key, and the report of a search with no trip, mention those limits only if one is given.
- Too near the sun means under 0.25 AU, unless the user chooses another limit. Only the part of the
  orbit that the probe flies counts.
- A transfer goes round the sun the same way as the first planet, and less than once.
- One range of dates serves for both departures and arrivals, unless the user gives a second for
  arrivals.
- A window is a run of consecutive departure days that each have a trip within budget. A single day
  without one ends it.
- Two planets have the same orbit and place if `a` and `e` are equal, and their angles and epochs
  come to the same thing, to 15 digits. So whole turns don't count, nor how an angle is split between
  `node` and `peri` with no tilt, or between `peri` and `anomaly` on a circle. Nor do `gm` and `radius`.
- A late trip stays with the planet if its own, shorter flight is under a year. A stay needs no
  solving, and its closest approach is the planet's own on those days.
- A trip that costs exactly the budget is affordable, and one exactly at the sun limit is allowed.
  Both are judged before they're rounded for printing. A trip within one part in 10¹⁰ of the sun
  limit counts as being at it. That allowance may not grow.
- A tie is always measured from the very cheapest trip, so a chain of near ties doesn't stretch it.
- A date means the start of that day, and lies in the years 0000 to 9999.
- If the two planets are exactly in line with the sun, the transfer is in the first planet's plane.
- A transfer at right angles to the first planet's plane goes the short way round.
- A transfer whose closest approach is under 10⁻¹⁴ of its farther end counts as hitting the sun,
  since rounding can't tell it from one that does.
- The sun limit can't be less than the sun's radius.
- Dates that leave no arrival after a departure are refused as a mistake.
- With no window, the report names the least budget that would open one, rounded up to 1 m/s.
- The warnings go window by window. A window gets each at most once, whenever its own condition is
  met, and in this order: it reaches the edge of the departure dates, it reaches the edge of the
  arrival dates, and its listed trip is at the edge of the arrival dates.
- A late trip leaves `--slip` days after its window's listed trip, even if that's after the window or
  the dates. It's costed and judged like any other trip, but is shown even if it's over budget.
- If the late day is on or after the arrival day, or the late transfer is too near the sun, unsolved
  or over a limit, the window's line says `no trip, since` and why. It gives no cost, and says nothing
  about the budget.
- With `--slip`, each window gets one line, in order, between the columns' key and the warnings. A
  late transfer has no effect on the map, the warnings or the count of unsolved transfers.
- A slip of 1,000 days or more is printed with commas. One of 2⁶³ or more is refused.
- The map has at most 66 columns and 30 rows, and a label is the first day that it covers. A
  character is `?`, `x` or `!` only if none of its pairs of days has a trip, and they come in that
  order. A transfer that's both over a limit and too near the sun is `!`. A character is blank if
  none of its arrivals is after its departure.
