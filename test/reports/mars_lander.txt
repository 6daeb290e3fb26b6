Arrival
2032-04-20 |xxxxxxxxxxxx!!!!xxxxxxxxxxxxxxxxxxxxxxxxxxxxxxxxxxxxxxxxxxxxx
2032-04-08 |xxxxxxxxxx!!!!xxxxxxxxxxxxxxxxxxxxxxxxxxxxxxxxxxxxxxxxxxxxxxx
2032-03-27 |xxxxxxxx!!!xxxxxxxxxxxxxxxxxxxxxxxxxxxxxxxxxxxxxxxxxxxxxxxxxx
2032-03-15 |xxxxxx!!!xxxxxxxxxxxxxxxxxxxxxxxxxxxxxxxxxxxxxxxxxxxxxxxxxxxx
2032-03-03 |xxxx!!!xxxxxxxxxxxxxxxxxxxxxxxxxxxxxxxxxxxxxxxxxxxxxxxxxxxxxx
2032-02-20 |xx!!xxxxxxxxxxxxxxxxxxxxxxxxxxxxxxxxxxxxxxxxxxxxxxxxxxxxxxxxx
2032-02-08 |!!xxxxxxxxxxxxxxxxxxxxxxxxxxxxxxxxxxxxxxxxxxxxxxxxxxxxxxxxxxx
2032-01-27 |xxxxxxxxxxxxxxxxxxxxxxxxxxxxxxxxxxxxxxxxxxxxxxxxxxxxxxxxxxxxx
2032-01-15 |xxxxxxxxxxxxxxxxxxxxxxxxxxxxxxxxxxxxxxxxxxxxxxxxxxxxxxxxxxxxx
2032-01-03 |xxxxxxxxxxxxxxxxxxxxxxxxxxxxxxxxxxxxxxxxxxxxxxxxxxxxxxxxxxxxx
2031-12-22 |xxxxxxxxxxxxxxxxxxxxxxxxxxxxxxxxxxxxxxxxxxxxxxxxxxxxxxxxxxxxx
2031-12-10 |xxxxxxxxxxxxxxxxxxxxxxxxxxxxxxxxxxxxxxxxxxxxxxxxxxxxxxxxxxxxx
2031-11-28 |xxxxxxxxxxxxxxxxxxxxxxxxxxxxxxxxxxxxxxxxxxxxxxxxxxxxxxxxxxxxx
2031-11-16 |xxxxxxxxxxxxxxxxxxxxxxxxxxxxxxxxxxxxxxxxxxxxxxxxxxxxxxxxxxxxx
2031-11-04 |xxxxxxxxxxxxxxxxxxx@@@@@O@@xxxxxxxxxxxxxxxxxxxxxxxxxxxxxxxxxx
2031-10-23 |xxxxxxxxxxxx+++###@@@@@@@@@xxxxxxxxxxxxxxxxxxxxxxxxxxxxxxxxxx
2031-10-11 |xxxxxx++++++++###@@@@@@@@@#xxxxxxxxxxxx+++++++xxxxxxxxxxxxxxx
2031-09-29 |xx+++++++++++####@@@@@@#+xxxxxxxxxxx+++++++++++xxxxxxxxxxxxxx
2031-09-17 |+++++++++++++#####@###+xxxxxxxxxxx+++++++++++++xxxxxxxxxxxxxx
2031-09-05 |+++++++++++++######++xxxxxxxxxxxxx#O+++++++++xxxxxxxxxxxxxxxx
2031-08-24 |++++++++++++++++++xxxxxxxxxxxxxxxxxxxxxxxxxxxxxxxxxxxxxxxxxxx
2031-08-12 |++++++++++++xxxxxxxxxxxxxxxxxxxxxxxxxxxxxxxxxxxxxxxxxxxxxxxxx
2031-07-31 |xxxxxxxxxxxxxxxxxxxxxxxxxxxxxxxxxxxxxxxxxxxxxxxxxxxxxxxxxxxxx
2031-07-19 |xxxxxxxxxxxxxxxxxxxxxxxxxxxxxxxxxxxxxxxxxxxxxxxxxxxxxxxxxxxxx
2031-07-07 |xxxxxxxxxxxxxxxxxxxxxxxxxxxxxxxxxxxxxxxxxxxxxxxxxxxxxxxxxxxxx
2031-06-25 |xxxxxxxxxxxxxxxxxxxxxxxxxxxxxxxxxxxxxxxxxxxxxxxxxxxxxxxxxxxxx
2031-06-13 |xxxxxxxxxxxxxxxxxxxxxxxxxxxxxxxxxxxxxxxxxxxxxxxxxxxxxxxxxxxxx
2031-06-01 |xxxxxxxxxxxxxxxxxxxxxxxxxxxxxxxxxxxxxxxxxxxxxxxxxxxxxxxxxxxxx
           ++-------------+-------------+-------------+-------------+----
Departure   2030-11-01    2030-12-13    2031-01-24    2031-03-07    2031-04-18

Each character shows the cheapest trip in 3 days of departure by 12 of arrival.
Within budget, up to km/s:  @ 3.72   # 3.80
Over budget, up to km/s:    + 4.53   . more
O a window's cheapest trip   ! too near the sun   ? didn't converge
x over a limit

2 launch windows within 3.8 km/s, with the cheapest trip in each:

#  Opens       Closes      Depart      Arrive      Days  Leave   Stop  Total    Sun      C3  Speed
1  2030-12-11  2031-01-20  2031-01-14  2031-11-06   296  3.635  0.000  3.635  0.981   9.203  3.985
2  2031-02-13  2031-02-15  2031-02-14  2031-09-11   209  3.792  0.000  3.792  0.987  12.820  3.995

Leave and Stop are the changes in speed, in km/s. Sun is the closest approach, in AU.
C3 is in km^2/s^2. Speed is on arrival, relative to the planet, in km/s.
