# Launch Window Finder

Finds the days on which a space probe can afford to leave one planet for another. It solves
Lambert's problem for every pair of departure and arrival days, draws a map of the cost, and lists
the launch windows with the cheapest trip in each.

Build it with `stet build -o tmp/launch-windows`, and then:

```
$ tmp/launch-windows earth mars --dates 2028-08-01..2029-04-30 --arrive 2029-03-01..2030-04-30 --budget 7.5
Arrival
2030-04-25 |.....................!!..........-------:::::::::::::--
2030-04-10 |....................!..........-------:::::::::::::::--
2030-03-26 |.............................------::::::::::::::::----
2030-03-11 |.................!.........------:::::::::::::::::-----
2030-02-24 |...............!........------::::::::::::::::::-------
2030-02-09 |.............!........-----:::::::::::::::::::---------
2030-01-25 |...........!........-----:::::::::::::::::::-----------
2030-01-10 |..................----:::::::+++++++:::::::-----------.
2029-12-26 |...............-----::::::++++++++++:::::-----------...
2029-12-11 |.............----::::::+++++++++++++:::-------------...
2029-11-26 |...........----:::::++++++####+++++::---:::--------....
2029-11-11 |.........----:::::++++########++++::--:::::-------.....
2029-10-27 |.......----:::::++++###@@@@@##+++:-::::::::------......
2029-10-12 |.....----:::::++++##@@@@@@@@##+:::::::::::------.......
2029-09-27 |....----::::++++###@@@@@@@@@#+:::+++::::::------.......
2029-09-12 |..----:::::++++###@@@@@O@@@#+:++++++::::::-----........
2029-08-28 |-----:::::+++++###@@@@@@@@#:++++++++::::::-----........
2029-08-13 |---:::::::+++++###@@@@@@#+++##++++++:::::-----.........
2029-07-29 |--::::::::++++++########+++###+++++::::::-----.........
2029-07-14 |-:::::::::++++++++++++++++++++++++::::::-----..........
2029-06-29 |-::::::::::::+++++++++++++++++++::::::------...........
2029-06-14 |-::::::::::::::::::::::::::::::::::::------............
2029-05-30 |-:::::::::::::::::::::::::::::::::-------..............
2029-05-15 |-----::::::----------------------------...............!
2029-04-30 |-----------------------------------.................!!!
2029-04-15 |--------------..-------............................!!!!
2029-03-31 |---------.........................................!!
2029-03-16 |--..............................................!
2029-03-01 |..............................................
           ++-------------+-------------+-------------+------------
Departure   2028-08-01    2028-10-10    2028-12-19    2029-02-27

Each character shows the cheapest trip in 5 days of departure by 15 of arrival.
Within budget, up to km/s:  @ 6.74   # 7.50
Over budget, up to km/s:    + 9.38   : 13.13   - 18.75   . more
O a window's cheapest trip   ! too near the sun   ? didn't converge

1 launch window within 7.5 km/s, with the cheapest trip in each:

#  Opens       Closes      Depart      Arrive      Days  Leave   Stop  Total    Sun
1  2028-10-17  2028-12-27  2028-11-24  2029-09-21   301  3.013  2.972  5.985  0.984

Leave and Stop are the changes in speed, in km/s. Sun is the closest approach, in AU.
```

## What to give it

| Argument | Meaning |
|-|-|
| `FROM TO` | The two planets. Each is a name, from `mercury` to `neptune`, or a list of elements |
| `--dates FIRST..LAST` | The days to try, including both ends. A single date will do |
| `--arrive FIRST..LAST` | The days to try for arrival, if they differ from `--dates` |
| `--budget KM_PER_S` | The most that leaving and stopping may cost together |
| `--sun-limit AU` | The nearest that the probe may come to the sun's center, 0.25 by default |
| `--leave-from KM` | Start in a circular orbit this high above FROM's surface |
| `--stop-in LOW..HIGH` | End in an orbit with these least and greatest heights above TO's surface, in km. One number means a circle |
| `--flyby` | Fly past TO, or enter directly, so that stopping costs nothing. It can't be used with `--stop-in` |
| `--max-c3 KM2_PER_S2` | The launcher's limit on C3, the square of the departure speed |
| `--max-arrival-speed KM_PER_S` | The limit on the arrival speed |
| `--slip DAYS` | Also say what to fly if the launch is this many days late. It's a whole number, at least 1 |

The elements are `a` (semi-major axis, in AU), `e` (eccentricity, at most 0.9999999999, which is ten
nines), `i` (inclination), `node` (longitude of the ascending node), `peri` (argument of perihelion)
and `anomaly` (mean anomaly on the date `epoch`). Angles are in degrees. Only `a` is needed: `epoch`
defaults to 2000-01-01, and the rest to 0. For an orbit round the planet, add its `gm` (in km³/s²)
and `radius` (in km). These two circles give the textbook's Hohmann transfer, of 259 days and
5.596 km/s:

```
$ tmp/launch-windows a=1 a=1.524,anomaly=44 --dates 2027-01-01..2028-12-31 --budget 6
```

A trip ties with the cheapest if it costs at most 10⁻⁹ km/s more. Of a window's affordable trips that
tie with its cheapest, the one listed leaves first, and then arrives first. The map's `O`, the late
trip and the warning of a cheaper trip all follow that one. The budget, the limits and the needed
budget get no such allowance.

Both planets may be the same, since a probe can loop out and meet Earth again two years later. But
if they have the same orbit and the same place on it, a flight shorter than their year stays with
the planet. Both of its speeds are exactly 0, so it meets a limit of 0. Burns from and into orbits
still cost what they do at that speed, and the sun limit still applies. To see the loops, use
`--arrive` to leave those flights out.

To see more of the map's detail, narrow the dates. The time grows with the number of pairs: on four
cores, ten years take about a second, and fifty about half a minute. It exits with 0 after any
search, even one that finds no window, with 2 for a mistake in the arguments, and with 1 if the
report or the help can't be written.

## A whole mission

This probe starts 200 km above Earth, on a launcher that can give it a C3 of 12. It has to reach Mars
at no more than 3.5 km/s, and stops in an orbit that's 400 to 33,000 km high.

```
$ tmp/launch-windows earth mars --dates 2028-10-25..2028-12-25 --arrive 2029-08-01..2029-10-29 \
    --leave-from 200 --stop-in 400..33000 --max-c3 12 --max-arrival-speed 3.5 --budget 4.9
Arrival
2029-10-27 |xxxxxxxxxxxxxxxxxxxxxxxxxxxxxxxxxxxxxxxxxxxxxxxxxxxxxxxxxxxxxx
2029-10-24 |xxxxxxxxxxxxxxxxxxxxxxxxxxxx++++++++++++++++++++++++xxxxxxxxxx
2029-10-21 |xxxxxxxxxxxxxxxxxxxxx++++++++++++++++++++++++++++++++++xxxxxxx
2029-10-18 |xxxxxxxxxxxxxxxxxxx+++++++++++++++#########+++++++++++++xxxxxx
2029-10-15 |xxxxxxxxxxxxxxxxxx+++++++++++#################++++++++xxxxxxxx
2029-10-12 |xxxxxxxxxxxxxxxxx++++++++######################++++++xxxxxxxxx
2029-10-09 |xxxxxxxxxxxxxxxx++++++##########@@@@@@@@#######+++++xxxxxxxxxx
2029-10-06 |xxxxxxxxxxxxxxxx++++#######@@@@@@@@@@@@@@@#####++++xxxxxxxxxxx
2029-10-03 |xxxxxxxxxxxxxxx++#######@@@@@@@@@@@@@@@@@@#####+++xxxxxxxxxxxx
2029-09-30 |xxxxxxxxxxxxxx+#######@@@@@@@@@@@@@@@@@@@@@####++xxxxxxxxxxxxx
2029-09-27 |xxxxxxxxxxxxxx######@@@@@@@@@@@@@@@@@@@@@@####++xxxxxxxxxxxxxx
2029-09-24 |xxxxxxxxxxxxx#####@@@@@@@@@@@@@@@@@@@@@@@@###++xxxxxxxxxxxxxxx
2029-09-21 |xxxxxxxxxxxxx####@@@@@@@@@@@@@@@@@@@@@@@@####+xxxxxxxxxxxxxxxx
2029-09-18 |xxxxxxxxxxxx####@@@@@@@@@@@@@@O@@@@@@@@@@###+xxxxxxxxxxxxxxxxx
2029-09-15 |xxxxxxxxxxxx####@@@@@@@@@@@@@@@@@@@@@@@####xxxxxxxxxxxxxxxxxxx
2029-09-12 |xxxxxxxxxxx####@@@@@@@@@@@@@@@@@@@@@@@###+xxxxxxxxxxxxxxxxxxxx
2029-09-09 |xxxxxxxxxxx####@@@@@@@@@@@@@@@@@@@@@@###+xxxxxxxxxxxxxxxxxxxxx
2029-09-06 |xxxxxxxxxxx#####@@@@@@@@@@@@@@@@@@@####+xxxxxxxxxxxxxxxxxxxxxx
2029-09-03 |xxxxxxxxxxx######@@@@@@@@@@@@@@@@####++xxxxxxxxxxxxxxxxxxxxxxx
2029-08-31 |xxxxxxxxxxx#########@@@@@@@@@@#####+++xxxxxxxxxxxxxxxxxxxxxxxx
2029-08-28 |xxxxxxxxxxx######################++++xxxxxxxxxxxxxxxxxxxxxxxxx
2029-08-25 |xxxxxxxxxxx+++#################+++++xxxxxxxxxxxxxxxxxxxxxxxxxx
2029-08-22 |xxxxxxxxxxx+++++++++######+++++++++xxxxxxxxxxxxxxxxxxxxxxxxxxx
2029-08-19 |xxxxxxxxxxx++++++++++++++++++++++xxxxxxxxxxxxxxxxxxxxxxxxxxxxx
2029-08-16 |xxxxxxxxxxxx+++++++++++++++++++xxxxxxxxxxxxxxxxxxxxxxxxxxxxxxx
2029-08-13 |xxxxxxxxxxxx+++++++++++++xxxxxxxxxxxxxxxxxxxxxxxxxxxxxxxxxxxxx
2029-08-10 |xxxxxxxxxxxx+xxxxxxxxxxxxxxxxxxxxxxxxxxxxxxxxxxxxxxxxxxxxxxxxx
2029-08-07 |xxxxxxxxxxxxxxxxxxxxxxxxxxxxxxxxxxxxxxxxxxxxxxxxxxxxxxxxxxxxxx
2029-08-04 |xxxxxxxxxxxxxxxxxxxxxxxxxxxxxxxxxxxxxxxxxxxxxxxxxxxxxxxxxxxxxx
2029-08-01 |xxxxxxxxxxxxxxxxxxxxxxxxxxxxxxxxxxxxxxxxxxxxxxxxxxxxxxxxxxxxxx
           ++-------------+-------------+-------------+-------------+-----
Departure   2028-10-25    2028-11-08    2028-11-22    2028-12-06    2028-12-20

Each character shows the cheapest trip in 1 day of departure by 3 of arrival.
Within budget, up to km/s:  @ 4.81   # 4.90
Over budget, up to km/s:    + 5.13   . more
O a window's cheapest trip   ! too near the sun   ? didn't converge
x over a limit

1 launch window within 4.9 km/s, with the cheapest trip in each:

#  Opens       Closes      Depart      Arrive      Days  Leave   Stop  Total    Sun     C3  Speed
1  2028-11-05  2028-12-10  2028-11-24  2029-09-20   300  3.630  1.082  4.712  0.984  9.088  2.971

Leave and Stop are the changes in speed, in km/s. Sun is the closest approach, in AU.
C3 is in km^2/s^2. Speed is on arrival, relative to the planet, in km/s.
```

Each of the five mission options also works alone, and adds the columns C3 and Speed.

Leave and Stop are now the two burns, and everything that goes by cost goes by their sum. For a speed
v relative to the planet, and an orbit from p to q km from its center, the burn is

    sqrt(v² + 2·GM/p) − sqrt(2·GM·q / (p·(p + q)))

An end with no orbit and no flyby costs v. An orbit has to stay within the planet's sphere of
influence, which reaches a × (GM / 1.327e11)^0.4 from its center, with a in km. If yours doesn't,
the command says how high it may be.

The limits are on v, before any burn is worked out. So the arrival speed is that of the approach
from afar, and a lander meets the air faster. A transfer over either limit isn't a trip, however
cheap, but one exactly at a limit is. The map shows it as `x`, or as `!` if it's also too near the
sun. Within one character, a trip comes first, then `?`, then `x`, then `!`.

## If the launch slips

The arrival day is booked by then, so a late trip leaves DAYS days after a window's listed trip, and
arrives on the same day as that one. With `--slip 7`, the mission above gets this line below its list:

```
Window 1, 7 days late: fly 2028-12-01 to 2029-09-20 for 4.753 km/s, within budget.
```

Each window gets one, and the rest of the report stays the same. The figure is the late trip's Total.
If that's more than the budget, judged before rounding, the line ends with `over budget.` The late
day may be after the window closes, or after the last of `--dates`.

There's nothing to fly if the late day is on or after the arrival day, or if the late transfer passes
too near the sun, is over a limit or didn't converge. The line then says which, as with `--slip 21`:

```
Window 1, 21 days late: no trip, since the transfer is over a limit.
```

## Warnings

Below the list, the report warns where your dates, and not the planets, may have set the answer:

| Window 2… | When |
|-|-|
| `reaches the edge of the departure dates, and may be longer.` | It includes the first or the last departure day |
| `reaches the edge of the arrival dates, and may be longer.` | Any of its days has a trip within budget that arrives on the first or the last arrival day, even if that isn't the day's cheapest |
| `may have a cheaper trip just outside the arrival dates.` | Its listed trip arrives on the first or the last arrival day |

With no window, the report names the budget that these dates need. If the cheapest trip of all, with
ties settled as above, arrives on the first or the last arrival day, it adds `There may be a cheaper
trip just outside the arrival dates.` A search with no trip gets no such line.

Days outside the dates aren't searched. So a warned window may turn out no longer. And a window, or
part of one, whose affordable trips all arrive outside the dates can be missed with no warning. To
find out, widen the dates.

## What it assumes

Between the planets only the sun pulls, and the planets keep to fixed ellipses. The named ones have
their orbits of the year 2000, and drift from the real planets over the centuries. A transfer goes
round the sun the same way as the first planet, and less than once. Numbers are kept to 16 digits,
so an `e` with more than ten nines wouldn't fix the perihelion well, and is refused.

Each burn is instant, at the low point of its orbit, with no change of plane. With no orbit and no
flyby, a trip's cost is the probe's speed relative to the first planet as it leaves, plus its speed
relative to the second as it arrives.

## What's proved, and what's tested

Proved, for the list of windows:

- The list is for the planets, dates, budget, sun limit and mission that were read from the command
  line. `--slip` has no part in it.
- A listed trip arrives after it leaves, and both days are among those asked for.
- No departure day is in two windows, and there's at least a day between any two.
- A listed trip stays with the planet, at speeds of exactly 0, if the planets count as the same and
  the flight is shorter than their year. Any other is a transfer that the solver found between the
  planets' positions on its two days, and it converged, as described below.
- Its closest approach is at least the sun limit, to one part in 10¹⁰ (15 m at 1 AU). It's never over
  your limit on C3 or arrival speed.
- It costs the burn to leave plus the burn to stop, each for the probe's speed relative to that
  planet. A flyby costs 0, and an end with no orbit and no flyby costs the speed itself.
- A departure day is in a window exactly when it has a trip within budget. Every stay, and every
  other transfer that the solver finds, is a trip, unless it's too near the sun, is over a limit or
  has figures that overflow.
- A window's listed trip is within budget and leaves in that window, and no trip that does is more
  than 10⁻⁹ km/s cheaper. Of the affordable trips that tie with the cheapest, it leaves first, and
  then arrives first.

These smaller steps are proved too. But giving each one the right figures, and printing its answer,
are only tested:

- Your dates count as leaving no time to fly exactly when no arrival day is after a departure day.
- A window counts as reaching the edge of the arrival dates exactly when one of its days has a trip
  within budget that arrives on the first or the last arrival day.
- A late trip leaves the given number of days after the listed trip, and arrives on the same day as
  that one. It's offered exactly when those two days have a trip, by the rules above, and it's costed
  in the same way.
- The advice for a late launch starts with `fly` exactly when there's a late trip, and ends with
  `within budget.` exactly when there's one that costs no more than the budget.
- The budget that's named when there's no window comes from the cheapest trip of all, and is enough
  to pay for it.
- With no window, the report ends with the warning of a cheaper trip exactly when there's a trip,
  and the earliest that ties with the cheapest arrives on the first or the last arrival day.
- Within one character of the map, a trip hides everything else. Next comes `?`, then `x`, then `!`.

All of these proofs have the same limits:

- They take the physics as given. That's the formulas for a planet's position, velocity, year and
  closest approach, for a transfer's flight time, velocities and closest approach, and for an orbit's
  burn, and the conversion of speeds to km/s.
- The windows and the cheapest trips take in only stays and the transfers that the solver finds, and
  only if they arrive within your dates. It isn't proved that the solver finds any.
- They stop before the report is printed, and they don't rule out a crash.

Checked on every solve: that the transfer converged, which means that its flight time, by the solver's
own formula, is right to one part in 10¹¹. If not, it's left out, and counted below the map.

Only tested:

- That a probe on a listed trip meets the planet, and comes no nearer to the sun than we say. The
  positions, transfers and costs are compared with a simulated flight under gravity, textbook cases
  and two real missions. The tests include comets with any `e` that's allowed, and orbits of any size.
- The formula for an orbit's burn. It's compared with figures worked out separately, and with a
  simulated flight away from the planet.
- Refusing an orbit that's beyond the sphere of influence, and naming the greatest height.
- Which way round the sun a transfer goes.
- Telling whether two planets are the same. It's tried on random orbits that are written in other
  ways, and on ones that differ by a hair.
- The named planets' elements. They're compared with JPL's table, almanac dates and transits. Those
  figures were written down from memory, and haven't been checked against a copy.
- That the solver converges, for flights of a day to some 9,000 years from Earth's orbit. It doesn't
  always: between planets that skim the sun, about half of the flights that long are left out.
- Reading the planets and the other arguments, the named planets' GM and radius, and the default sun
  limit.
- Drawing the map, printing the list and its warnings, and counting the unsolved transfers. The
  warnings are compared with a plain search, on random dates, budgets, sun limits and missions.
- The rest of a late trip's line: its window, dates, figure and place in the report, the words
  `over budget.`, and the reason if there's no trip. Also that `--slip` leaves the rest of the printed
  report alone. The lines are compared with a second search, on random missions.
