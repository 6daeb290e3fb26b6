# Reviews

## 2027-01-07, of commit e733827

No bug was found.

### What was tried
- 4,000 random searches, against a separate solver that used universal variables. They mixed named
  planets, comets and retrograde orbits, dates across the calendar, sun limits, missions and slips.
  3,929 agreed on every window, figure, warning, late trip and character of the map, and on the report
  being otherwise the same without `--slip`. In the other 71, the cheapest trip stays with the planet,
  and only rounding picks its days, so they weren't compared.
- All 64 pairs of named planets, with flights of up to 100 years. Every transfer converged.
- Planets in line with the sun, and just either side of that. A planet back at the very same point.
- The edges: slips around the arrival day and at 2⁶³, a late day past the dates, budgets just either
  side of a cost, each planet's greatest height and 1 m more, and the years 0000 and 9999.
- Odd numbers, dates and elements, repeated options, control characters, and a full disk.
- Fifty years of pairs (22 s), and 10,000 years against one day, either way round (3 s and 0.6 GB at
  most).
- The 24 given cases and README.md's two reports, which all match.

### Known gaps, for the owner to decide
README.md or NOTES.md names each of these, so they aren't counted as bugs.

1. A whole window can be missed with no warning, even in the middle of `--dates`.
   `earth mars --dates 2028-08-01..2031-04-30 --budget 7.5` lists one window, and warns of nothing.
   With `--arrive 2028-08-01..2032-04-30` there's a second, from 2030-11-29 to 2031-01-30. You accepted
   this limit, but it's easy to meet without `--arrive`, and the report never mentions it.
2. `--slip` gives no cost when the late transfer is over a limit or too near the sun, though the ticket
   has every line say `fly`. README.md's mission with `--slip 21` says `no trip, since the transfer is
   over a limit.` That's the safe reading, and it's the open question in NOTES.md.
3. The named planets' elements still haven't been checked against JPL's table. This review had no copy
   either, so its solver used the same figures, and couldn't have caught a wrong one.
4. An `e` with too many nines gives a wrong cost with no warning. For a comet that comes to 1 AU,
   `earth a=1e16,e=0.9999999999999999,peri=200,epoch=2029-04-10 --dates 2028-10-01 --arrive 2029-04-10
   --flyby --budget 10` gives 2.051 km/s. With `a=1e6,e=0.999999`, nearly the same path costs 0.029.
   Few students would type so many.

## 2027-01-07, of commit c4876e0

This review looked where the first didn't. It found two small bugs. Neither gives a wrong cost or
window.

### Bugs
1. Of trips that cost exactly the same, the earliest isn't the one listed.
   - Input: `a=1 a=1,anomaly=60 --dates 2028-01-01..2028-12-31 --arrive 2028-06-01..2029-12-31
     --budget 6`, a trip to the point 60° ahead on Earth's orbit (L4).
   - Right answer: 2028-01-01 to 2028-10-27. Both bodies are on one circle, so each day's trips are the
     day before's, turned about the sun. Every day's best is 300 days and 3.971 km/s, and
     `--dates 2028-01-01` alone lists that one. NOTES.md says that the earliest departure wins a tie,
     and README.md calls that proved.
   - What it did: it listed 2028-06-15 to 2029-04-11, which is 166 days later and saves nothing. With
     `--dates` ending on 2028-01-10, 2028-01-31 or 2028-03-31, it leaves on 01-07, 01-31 or 02-27.
   - It can also give a false warning. With `--dates 2028-01-01..2028-01-31 --arrive
     2028-06-01..2028-11-26`, it lists 2028-01-31 and says `may have a cheaper trip just outside the
     arrival dates.` The right trip arrives a month inside them. The same pair turned by 10°,
     `a=1,anomaly=10 a=1,anomaly=70`, lists 2028-01-07 and doesn't say that.
2. `--help > /dev/full` exits with 101. README.md says 1 if the output can't be written, which is what
   a search gives.

### What was tried
- Ties, which the first review left out: one planet twice, and two bodies on one orbit.
- 20,188 transfers built from a known answer, to 50 digits and with no Lambert solver. They were
  ellipses, near-circles, near-parabolas and hyperbolas, in any plane, and took from a day to centuries.
  Some turned to within 10⁻⁷ radians of 0°, 180° or 360°. Each had the right Leave, Stop and Sun, or was
  rightly too near the sun.
- 512 searches, each with one thing changed. The report was the same with the planets turned, mirrored
  or upside down, with 10¹² more turns of anomaly, and on one core in another time zone and locale.
  Splitting `--dates` in two gave the same days in windows.
- The program's own advice, given back to it. The needed budget always opened a window, and 1 m/s less
  never did. Each named planet's greatest height was accepted, at both ends.
- 15,000 mixes of extreme figures, from 5e-324 to 1.8e308, in the elements and options. There was no
  panic, and no NaN, infinity or negative figure was printed.
- Misspelt options, other forms of dates and numbers, bytes that aren't UTF-8, and closed output.
- A million windows with `--slip` (4 s, 1.9 GB), 6.7 million unsolved transfers (4 s), and ten years of
  departures to Neptune (8 s).

### Known gaps, for the owner to decide
The first review's four stand. README.md names the causes of these two, so they aren't counted as bugs.

1. A search with no window never warns that the arrival dates set its answer.
   `earth jupiter --dates 2028-01-01..2029-12-31 --budget 15` says only `These dates need 21.739 km/s.`
   With `--arrive 2028-01-01..2034-12-31`, the same departures have a window at 14.386. A student who
   gives just the launch dates could decide that Jupiter is out of reach.
2. With the same planet twice and a budget or limit of 0, rounding picks the windows.
   `earth earth --dates 2028-01-01..2028-12-31 --budget 0 --flyby` lists 27 of them, though staying
   with the planet is free on any day.
