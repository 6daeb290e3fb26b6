Arrival
2050-01-10 |O@@@@@@@@@
2050-01-09 |@@@@@@@@@@
2050-01-08 |@@@@@@@@@@
2050-01-07 |@@@@@@@@@@
2050-01-06 |@@@@@@@@@@
2050-01-05 |@@@@@@@@@@
2050-01-04 |@@@@@@@@@@
2050-01-03 |@@@@@@@@@@
2050-01-02 |@@@@@@@@@@
2050-01-01 |@@@@@@@@@@
           ++---------
Departure   2030-01-01

Each character shows the cheapest trip in 1 day of departure by 1 of arrival.
Within budget, up to km/s:  @ 14.43
O a window's cheapest trip   ! too near the sun   ? didn't converge

1 launch window within 40 km/s, with the cheapest trip in each:

#  Opens       Closes      Depart      Arrive      Days   Leave   Stop   Total    Sun       C3  Speed
1  2030-01-01  2030-01-10  2030-01-01  2050-01-10  7314  13.368  1.039  14.407  9.131  242.081  5.671

Leave and Stop are the changes in speed, in km/s. Sun is the closest approach, in AU.
C3 is in km^2/s^2. Speed is on arrival, relative to the planet, in km/s.
Window 1, 8,000 days late: no trip, since it would leave on or after the arrival day.
Window 1 reaches the edge of the departure dates, and may be longer.
Window 1 reaches the edge of the arrival dates, and may be longer.
Window 1 may have a cheaper trip just outside the arrival dates.
