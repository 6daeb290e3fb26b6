# Reviews

## 2027-01-07, of commit e733827

No bug was found.

### What was tried
- 4,000 random searches, against a separate solver that used universal variables. They mixed named
  planets, comets and retrograde orbits, dates across the calendar, sun limits, missions and slips.
  3,929 agreed on every window, figure, warning, late trip and character of the map, and on the report
  being otherwise the same without `--slip`. In the other 71, the cheapest trip stays with the planet,
  and only rounding picks its days, so they weren't compared.
- All 64 pairs of named planets, with flights of up to 100 years. Every transfer converged.
- Planets in line with the sun, and just either side of that. A planet back at the very same point.
- The edges: slips around the arrival day and at 2⁶³, a late day past the dates, budgets just either
  side of a cost, each planet's greatest height and 1 m more, and the years 0000 and 9999.
- Odd numbers, dates and elements, repeated options, control characters, and a full disk.
- Fifty years of pairs (22 s), and 10,000 years against one day, either way round (3 s and 0.6 GB at
  most).
- The 24 given cases and README.md's two reports, which all match.

### Known gaps, for the owner to decide
README.md or NOTES.md names each of these, so they aren't counted as bugs.

1. A whole window can be missed with no warning, even in the middle of `--dates`.
   `earth mars --dates 2028-08-01..2031-04-30 --budget 7.5` lists one window, and warns of nothing.
   With `--arrive 2028-08-01..2032-04-30` there's a second, from 2030-11-29 to 2031-01-30. You accepted
   this limit, but it's easy to meet without `--arrive`, and the report never mentions it.
2. `--slip` gives no cost when the late transfer is over a limit or too near the sun, though the ticket
   has every line say `fly`. README.md's mission with `--slip 21` says `no trip, since the transfer is
   over a limit.` That's the safe reading, and it's the open question in NOTES.md.
3. The named planets' elements still haven't been checked against JPL's table. This review had no copy
   either, so its solver used the same figures, and couldn't have caught a wrong one.
4. An `e` with too many nines gives a wrong cost with no warning. For a comet that comes to 1 AU,
   `earth a=1e16,e=0.9999999999999999,peri=200,epoch=2029-04-10 --dates 2028-10-01 --arrive 2029-04-10
   --flyby --budget 10` gives 2.051 km/s. With `a=1e6,e=0.999999`, nearly the same path costs 0.029.
   Few students would type so many.
