Arrival
2030-01-10 |..........
2030-01-09 |.........@
2030-01-08 |........@@
2030-01-07 |.......@@@
2030-01-06 |......@@@@
2030-01-05 |.....@@@@@
2030-01-04 |....O@@@@@
2030-01-03 |...@@@@@@@
2030-01-02 |..@@@@@@@@
2030-01-01 |.@@@@@@@@@
2029-12-31 |@@@@@@@@@@
2029-12-30 |@@@@@@@@@@
2029-12-29 |@@@@@@@@@@
2029-12-28 |@@@@@@@@@@
2029-12-27 |@@@@@@@@@@
2029-12-26 |@@@@@@@@@@
2029-12-25 |@@@@@@@@@@
2029-12-24 |@@@@@@@@@@
2029-12-23 |@@@@@@@@@@
2029-12-22 |@@@@@@@@@@
2029-12-21 |@@@@@@@@@@
2029-12-20 |@@@@@@@@@@
           ++---------
Departure   2028-01-01

Each character shows the cheapest trip in 1 day of departure by 1 of arrival.
Within budget, up to km/s:  @ 8.79   # 9.00
Over budget, up to km/s:    + 11.25   : 15.75   - 22.50   . more
O a window's cheapest trip   ! too near the sun   ? didn't converge

1 launch window within 9 km/s, with the cheapest trip in each:

#  Opens       Closes      Depart      Arrive      Days  Leave   Stop  Total    Sun      C3  Speed
1  2028-01-01  2028-01-10  2028-01-05  2030-01-04   730  4.309  4.276  8.585  0.983  25.054  5.005

Leave and Stop are the changes in speed, in km/s. Sun is the closest approach, in AU.
C3 is in km^2/s^2. Speed is on arrival, relative to the planet, in km/s.
Window 1, 400 days late: fly 2029-02-08 to 2030-01-04 for 6.401 km/s, within budget.
Window 1 reaches the edge of the departure dates, and may be longer.
Window 1 reaches the edge of the arrival dates, and may be longer.
