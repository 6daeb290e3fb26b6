# Launch Window Finder

Finds the days on which a space probe can afford to leave one planet for another. It solves
Lambert's problem for every pair of departure and arrival days, draws a map of the cost, and lists
the launch windows with the cheapest trip in each.

Build it with `stet build -o tmp/launch-windows`, and then:

```
$ tmp/launch-windows earth mars --dates 2028-08-01..2029-04-30 --arrive 2029-03-01..2030-04-30 --budget 7.5
Arrival
2030-04-25 |.....................!!..........-------:::::::::::::--
2030-04-10 |....................!..........-------:::::::::::::::--
2030-03-26 |.............................------::::::::::::::::----
2030-03-11 |.................!.........------:::::::::::::::::-----
2030-02-24 |...............!........------::::::::::::::::::-------
2030-02-09 |.............!........-----:::::::::::::::::::---------
2030-01-25 |...........!........-----:::::::::::::::::::-----------
2030-01-10 |..................----:::::::+++++++:::::::-----------.
2029-12-26 |...............-----::::::++++++++++:::::-----------...
2029-12-11 |.............----::::::+++++++++++++:::-------------...
2029-11-26 |...........----:::::++++++####+++++::---:::--------....
2029-11-11 |.........----:::::++++########++++::--:::::-------.....
2029-10-27 |.......----:::::++++###@@@@@##+++:-::::::::------......
2029-10-12 |.....----:::::++++##@@@@@@@@##+:::::::::::------.......
2029-09-27 |....----::::++++###@@@@@@@@@#+:::+++::::::------.......
2029-09-12 |..----:::::++++###@@@@@O@@@#+:++++++::::::-----........
2029-08-28 |-----:::::+++++###@@@@@@@@#:++++++++::::::-----........
2029-08-13 |---:::::::+++++###@@@@@@#+++##++++++:::::-----.........
2029-07-29 |--::::::::++++++########+++###+++++::::::-----.........
2029-07-14 |-:::::::::++++++++++++++++++++++++::::::-----..........
2029-06-29 |-::::::::::::+++++++++++++++++++::::::------...........
2029-06-14 |-::::::::::::::::::::::::::::::::::::------............
2029-05-30 |-:::::::::::::::::::::::::::::::::-------..............
2029-05-15 |-----::::::----------------------------...............!
2029-04-30 |-----------------------------------.................!!!
2029-04-15 |--------------..-------............................!!!!
2029-03-31 |---------.........................................!!
2029-03-16 |--..............................................!
2029-03-01 |..............................................
           ++-------------+-------------+-------------+------------
Departure   2028-08-01    2028-10-10    2028-12-19    2029-02-27

Each character shows the cheapest trip in 5 days of departure by 15 of arrival.
Within budget, up to km/s:  @ 6.74   # 7.50
Over budget, up to km/s:    + 9.38   : 13.13   - 18.75   . more
O a window's cheapest trip   ! too near the sun   ? didn't converge

1 launch window within 7.5 km/s, with the cheapest trip in each:

#  Opens       Closes      Depart      Arrive      Days  Leave   Stop  Total    Sun
1  2028-10-17  2028-12-27  2028-11-24  2029-09-21   301  3.013  2.972  5.985  0.984

Leave and Stop are the changes in speed, in km/s. Sun is the closest approach, in AU.
```

## What to give it

| Argument | Meaning |
|-|-|
| `FROM TO` | The two planets. Each is a name, from `mercury` to `neptune`, or a list of elements |
| `--dates FIRST..LAST` | The days to try, including both ends. A single date will do |
| `--arrive FIRST..LAST` | The days to try for arrival, if they differ from `--dates` |
| `--budget KM_PER_S` | The most that leaving and stopping may cost together |
| `--sun-limit AU` | The nearest that the probe may come to the sun's center, 0.25 by default |

The elements are `a` (semi-major axis, in AU), `e` (eccentricity, below 1), `i` (inclination), `node`
(longitude of the ascending node), `peri` (argument of perihelion) and `anomaly` (mean anomaly on the
date `epoch`). Angles are in degrees. Only `a` is needed: `epoch` defaults to 2000-01-01, and the
rest to 0. These two circles give the textbook's Hohmann transfer, of 259 days and 5.596 km/s:

```
$ tmp/launch-windows a=1 a=1.524,anomaly=44 --dates 2027-01-01..2028-12-31 --budget 6
```

To see more of the map's detail, narrow the dates. The time grows with the number of pairs: on four
cores, ten years take about a second, and fifty about half a minute. It exits with 0 after any
search, even one that finds no window, and with 2 for a mistake in the arguments.

## What it assumes

Only the sun pulls, so the planets keep to fixed ellipses. The named ones have their orbits of the
year 2000, and drift from the real planets over the centuries. A trip's cost is the probe's speed
relative to the first planet as it leaves, plus its speed relative to the second as it arrives. A
transfer goes round the sun the same way as the first planet, and less than once.

## What's proved, and what's tested

Proved, for the list of windows that a search returns, taking the computed costs and distances as
given:

- Every trip arrives after it leaves, and both days are among those asked for.
- No departure day is in two windows, and no two windows touch.
- A listed trip is one that the solver found, and its closest approach is at least the sun limit.
- Each day in a window has a trip within budget, and every day that has one is in a window.
- A window's listed trip leaves in that window, and no trip that does is cheaper.

Checked on every solve: the flight time has converged to one part in 10¹¹. If it hasn't, the
transfer is left out, and counted below the map.

Only tested:

- The planets' positions, the transfers, their costs and their closest approaches. They're compared
  with a simulated flight under gravity, textbook cases, almanac dates and two real missions.
- That the solver converges, for flights from a day to ten thousand years.
- Reading the arguments, drawing the map and printing the list.
