# Launch Window Finder

This command is for students who are planning a space probe. You give it two planets, some dates and
a budget for changes in speed, and it tells you on which days the probe can afford to leave.

For every pair of departure and arrival days, it finds the *transfer*, which is the orbit round the
sun that joins the two planets in that time. (That's known as Lambert's problem.) A transfer counts
as a *trip* if the solver converged on it, it keeps clear of the sun, and it's within any limits that
you set. A *launch window* is a run of consecutive departure days that each have a trip within
budget, so a single day without one ends it.

## Finding a window

Build the command with `stet build -o tmp/launch-windows`. This search looks for trips from Earth to
Mars that cost at most 7.5 km/s:

```
$ tmp/launch-windows earth mars --dates 2028-08-01..2029-04-30 --arrive 2029-03-01..2030-04-30 --budget 7.5
Arrival
2030-04-25 |.....................!!..........-------:::::::::::::--
2030-04-10 |....................!..........-------:::::::::::::::--
2030-03-26 |.............................------::::::::::::::::----
2030-03-11 |.................!.........------:::::::::::::::::-----
2030-02-24 |...............!........------::::::::::::::::::-------
2030-02-09 |.............!........-----:::::::::::::::::::---------
2030-01-25 |...........!........-----:::::::::::::::::::-----------
2030-01-10 |..................----:::::::+++++++:::::::-----------.
2029-12-26 |...............-----::::::++++++++++:::::-----------...
2029-12-11 |.............----::::::+++++++++++++:::-------------...
2029-11-26 |...........----:::::++++++####+++++::---:::--------....
2029-11-11 |.........----:::::++++########++++::--:::::-------.....
2029-10-27 |.......----:::::++++###@@@@@##+++:-::::::::------......
2029-10-12 |.....----:::::++++##@@@@@@@@##+:::::::::::------.......
2029-09-27 |....----::::++++###@@@@@@@@@#+:::+++::::::------.......
2029-09-12 |..----:::::++++###@@@@@O@@@#+:++++++::::::-----........
2029-08-28 |-----:::::+++++###@@@@@@@@#:++++++++::::::-----........
2029-08-13 |---:::::::+++++###@@@@@@#+++##++++++:::::-----.........
2029-07-29 |--::::::::++++++########+++###+++++::::::-----.........
2029-07-14 |-:::::::::++++++++++++++++++++++++::::::-----..........
2029-06-29 |-::::::::::::+++++++++++++++++++::::::------...........
2029-06-14 |-::::::::::::::::::::::::::::::::::::------............
2029-05-30 |-:::::::::::::::::::::::::::::::::-------..............
2029-05-15 |-----::::::----------------------------...............!
2029-04-30 |-----------------------------------.................!!!
2029-04-15 |--------------..-------............................!!!!
2029-03-31 |---------.........................................!!
2029-03-16 |--..............................................!
2029-03-01 |..............................................
           ++-------------+-------------+-------------+------------
Departure   2028-08-01    2028-10-10    2028-12-19    2029-02-27

Each character shows the cheapest trip in 5 days of departure by 15 of arrival.
Within budget, up to km/s:  @ 6.74   # 7.50
Over budget, up to km/s:    + 9.38   : 13.13   - 18.75   . more
O a window's cheapest trip   ! too near the sun   ? didn't converge

1 launch window within 7.5 km/s, with the cheapest trip in each:

#  Opens       Closes      Depart      Arrive      Days  Leave   Stop  Total    Sun
1  2028-10-17  2028-12-27  2028-11-24  2029-09-21   301  3.013  2.972  5.985  0.984

Leave and Stop are the changes in speed, in km/s. Sun is the closest approach, in AU.
```

**The map** has departure days across and arrival days up. Each character covers a block of days, and
shows the cost of the cheapest trip among them, by the key below it. Here the patch of `@` and `#` is
what you can afford, and the `O` inside it is the best trip. A `!` marks transfers that pass too near
the sun, and the blank corner is where the probe would arrive before it left. To see more detail,
narrow the dates.

**The list** has a row for each window. This one opens on 2028-10-17 and closes on 2028-12-27, so you
can afford to leave on any of those days, if you choose the right arrival. The rest of the row is the
window's cheapest trip, which departs on 2028-11-24 and takes 301 days. Leave is the probe's speed
relative to Earth as it sets out, and Stop is its speed relative to Mars as it arrives. Their Total is
the cost that has to fit your budget. Sun is the nearest that the probe comes to the sun, in
astronomical units (1 AU is about Earth's distance from it).

If there's no window, the report names the least budget that would open one, or says that these
dates have no trip at any price.

## Planning a whole mission

A real probe starts in an orbit round one planet, and ends in an orbit round the other or flies past
it. Its launcher has a limit too, which is quoted as *C3*. That's the square of the speed that the
probe still has, relative to the planet, once it has escaped the planet's pull. So a launcher with a
C3 of 12 km²/s² can send it off at up to 3.46 km/s.

This probe starts 200 km above Earth, on such a launcher. It has to reach Mars at no more than
3.5 km/s, and stops in an orbit that's 400 to 33,000 km high. The `tail` leaves out the map.

```
$ tmp/launch-windows earth mars --dates 2028-10-25..2028-12-25 --arrive 2029-08-01..2029-10-29 \
    --leave-from 200 --stop-in 400..33000 --max-c3 12 --max-arrival-speed 3.5 --budget 4.9 | tail -n 7
1 launch window within 4.9 km/s, with the cheapest trip in each:

#  Opens       Closes      Depart      Arrive      Days  Leave   Stop  Total    Sun     C3  Speed
1  2028-11-05  2028-12-10  2028-11-24  2029-09-20   300  3.630  1.082  4.712  0.984  9.088  2.971

Leave and Stop are the changes in speed, in km/s. Sun is the closest approach, in AU.
C3 is in km^2/s^2. Speed is on arrival, relative to the planet, in km/s.
```

Leave and Stop are now the engine's two *burns*, out of the first orbit and into the second.
Everything that goes by cost goes by their sum. A transfer that's over either limit isn't a trip,
however cheap it is, and the map shows it as `x`. That day's other transfers still count.

Each of those four options works alone too, as does `--flyby`, and any of the five adds the columns C3
and Speed.

## What to give it

| Argument | Meaning |
|-|-|
| `FROM TO` | The two planets. Each is a name, from `mercury` to `neptune`, or a list of elements |
| `--dates FIRST..LAST` | The days to try, including both ends. A single date will do |
| `--arrive FIRST..LAST` | The days to try for arrival, if they differ from `--dates` |
| `--budget KM_PER_S` | The most that leaving and stopping may cost together |
| `--sun-limit AU` | The nearest that the probe may come to the sun's center, 0.25 by default |
| `--leave-from KM` | Start in a circular orbit this high above FROM's surface |
| `--stop-in LOW..HIGH` | End in an orbit with these least and greatest heights above TO's surface, in km. One number means a circle |
| `--flyby` | Fly past TO, or enter directly, so that stopping costs nothing. It can't be used with `--stop-in` |
| `--max-c3 KM2_PER_S2` | The launcher's limit on C3, the square of the departure speed |
| `--max-arrival-speed KM_PER_S` | The limit on the arrival speed |
| `--slip DAYS` | Also say what to fly if the launch is this many days late. It's a whole number, at least 1 |

To describe a planet of your own, list its orbital elements. They are `a` (semi-major axis, in AU),
`e` (eccentricity, at most 0.9999999999, which is ten nines), `i` (inclination), `node` (longitude of
the ascending node), `peri` (argument of perihelion) and `anomaly` (mean anomaly on the date `epoch`).
Angles are in degrees. Only `a` is needed: `epoch` defaults to 2000-01-01, and the rest to 0. For an
orbit round the planet, add its `gm` (in km³/s²) and `radius` (in km). These two circles give the
textbook's Hohmann transfer, of 259 days and 5.596 km/s:

```
$ tmp/launch-windows a=1 a=1.524,anomaly=44 --dates 2027-01-01..2028-12-31 --budget 6
```

The time grows with the number of pairs of days. On four cores, ten years take a second or two, and
fifty take about half a minute. The command exits with 0 after any search, even one that finds no
window, with 2 for a mistake in the arguments, and with 1 if the report or the help can't be written.

## Warnings

Below the list, the report warns where your dates, and not the planets, may have set the answer. A
warning never changes the list.

| Window 2… | When |
|-|-|
| `reaches the edge of the departure dates, and may be longer.` | It includes the first or the last departure day |
| `reaches the edge of the arrival dates, and may be longer.` | Any of its days has a trip within budget that arrives on the first or the last arrival day, even if that isn't the day's cheapest |
| `may have a cheaper trip just outside the arrival dates.` | Its listed trip arrives on the first or the last arrival day |

With no window, if the cheapest trip of all arrives on the first or the last arrival day, the report
adds `There may be a cheaper trip just outside the arrival dates.` A search with no trip gets no such
line.

Days outside the dates aren't searched. So a warned window may turn out no longer. And a window, or
part of one, whose affordable trips all arrive outside the dates can be missed with no warning. To
find out, widen the dates.

## If the launch slips

The arrival day is booked by then, so a late trip leaves DAYS days after a window's listed trip, and
arrives on the same day as that one. With `--slip 7`, the mission above gets this line below its list:

```
Window 1, 7 days late: fly 2028-12-01 to 2029-09-20 for 4.753 km/s, within budget.
```

Each window gets one, and the rest of the report stays the same. The figure is the late trip's Total.
If that's more than the budget, judged before rounding, the line ends with `over budget.` The late
day may be after the window closes, or after the last of `--dates`.

There's nothing to fly if the late day is on or after the arrival day, or if the late transfer passes
too near the sun, is over a limit or didn't converge. The line then says which, and gives no cost, as
with `--slip 21`:

```
Window 1, 21 days late: no trip, since the transfer is over a limit.
```

## Fine points

**What it assumes.** Between the planets only the sun pulls, and the planets keep to fixed ellipses.
The named ones have their orbits of the year 2000, and drift from the real planets over the centuries.
A transfer goes round the sun the same way as the first planet, and less than once. Numbers are kept
to 16 digits, so an `e` with more than ten nines wouldn't fix the perihelion well, and is refused.

**Burns.** Each burn is instant, at the low point of its orbit, with no change of plane. For a speed v
relative to the planet, and an orbit from p to q km from its center, the burn is

    sqrt(v² + 2·GM/p) − sqrt(2·GM·q / (p·(p + q)))

A flyby costs 0, and an end with no orbit and no flyby costs v. An orbit has to stay within the
planet's sphere of influence, which reaches a × (GM / 1.327e11)^0.4 from its center, with a in km. If
yours doesn't, the command says how high it may be.

**Limits.** The limits on C3 and arrival speed are on v, before any burn is worked out. So the arrival
speed is that of the approach from afar, and a lander meets the air faster. A transfer that's exactly
at a limit is allowed.

**The map.** Within one character, any trip hides everything else. Next comes `?`, then `x`, then `!`.
A transfer that's both over a limit and too near the sun is a `!`.

**Ties.** A trip ties with the cheapest if it costs at most 10⁻⁹ km/s more. Of a window's affordable
trips that tie with its cheapest, the one listed leaves first, and then arrives first. The map's `O`,
the late trip and the warning of a cheaper trip all follow that one, and a search with no window
settles ties in the same way for its warning. The budget, the limits and the needed budget get no such
allowance.

**The same planet twice.** A probe can loop out and meet Earth again two years later, so both planets
may be the same. But if they have the same orbit and the same place on it, a flight shorter than their
year *stays* with the planet. Both of its speeds are exactly 0, so it meets a limit of 0. Burns from
and into orbits still cost what they do at that speed, and the sun limit still applies. To see the
loops, use `--arrive` to leave those flights out.

## What's proved, and what's tested

`stet prove` checks the proofs, and `stet test --scripts` runs the tests.

These things are **proved** of the list of windows:

- It's for the planets, dates, budget, sun limit and mission that were read from the command line,
  and `--slip` has no part in it.
- A departure day is in a window exactly when it has a trip within budget. Windows never share a day,
  and there's at least a day between any two.
- A listed trip leaves in its window, and arrives later, on a day that you asked for. It's within
  budget, no trip in its window is more than 10⁻⁹ km/s cheaper, and it wins any tie.
- A trip is a stay where the rule above calls for one, and otherwise a transfer that converged. It
  keeps to your limits on C3 and arrival speed, and to the sun limit within one part in 10¹⁰ (15 m at
  1 AU). It costs its two burns. Any stay or solved transfer that keeps to those limits is a trip,
  unless its figures overflow.

Some smaller steps are proved too, but giving them the right figures and printing their answers are
only tested:

- Dates count as leaving no time to fly exactly when no arrival is after a departure.
- The warning that a window reaches the edge of the arrival dates, and the one for a search with no
  window, are called for exactly as described above.
- A late trip has the right days, is judged and costed like any other, and is called `within budget`
  exactly when it is. The advice says `fly` exactly when there is one.
- The needed budget is enough for the cheapest trip of all.
- Within a character of the map, a trip comes first, then `?`, then `x`, then `!`.

All of the proofs have the same limits:

- They take the physics as given. That's the formulas for a planet's position, velocity, year and
  closest approach, for a transfer's flight time, velocities and closest approach, and for an orbit's
  burn, and the conversion of speeds to km/s.
- They cover only stays and the transfers that the solver finds, and a window takes in only those that
  arrive within your dates. It isn't proved that the solver finds any.
- They stop before the report is printed, and they don't rule out a crash.

Convergence is **checked on every solve**. A transfer's flight time, by the solver's own formula, has
to be right to one part in 10¹¹. If it isn't, the transfer is left out, and counted below the map.

The rest is **only tested**:

- A probe on a listed trip meets the planet, goes the right way round the sun, and comes no nearer to
  it than we say. Positions, transfers and costs are compared with a simulated flight under gravity,
  textbook cases and two real missions. The tests include comets with any `e` that's allowed, and
  orbits of any size.
- An orbit's burn is compared with figures that were worked out separately, and with a simulated
  flight.
- The solver converges for flights of a day to some 9,000 years from Earth's orbit. It doesn't always:
  between planets that skim the sun, about half of the flights that long are left out.
- Telling whether two planets are the same is tried on random orbits that are written in other ways,
  and on ones that differ by a hair.
- The named planets' elements are compared with JPL's table, almanac dates and transits. Those figures
  were written down from memory, and haven't been checked against a copy.
- Tests cover reading the planets and the other arguments, the named planets' GM and radius, the
  default sun limit, and refusing an orbit that's too high, with the greatest height.
- Tests cover drawing the map, printing the list and counting unsolved transfers. On random missions,
  they compare the warnings with a plain search, and the rest of each late trip's line with a second
  search, and see that `--slip` leaves the rest of the report alone.
