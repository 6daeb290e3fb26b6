Arrival
2021-02-15 |O
           ++
Departure   2020-07-25

Each character shows the cheapest trip in 1 day of departure by 1 of arrival.
Within budget, up to km/s:  @ 6.31
O a window's cheapest trip   ! too near the sun   ? didn't converge

1 launch window within 9 km/s, with the cheapest trip in each:

#  Opens       Closes      Depart      Arrive      Days  Leave   Stop  Total    Sun
1  2020-07-25  2020-07-25  2020-07-25  2021-02-15   205  3.705  2.608  6.314  1.016

Leave and Stop are the changes in speed, in km/s. Sun is the closest approach, in AU.
Window 1, 30 days late: no trip, since the transfer passes too near the sun.
Window 1 reaches the edge of the departure dates, and may be longer.
Window 1 reaches the edge of the arrival dates, and may be longer.
Window 1 may have a cheaper trip just outside the arrival dates.
