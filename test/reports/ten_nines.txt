Arrival
2029-04-10 |O
           ++
Departure   2028-10-01

Each character shows the cheapest trip in 1 day of departure by 1 of arrival.
Within budget, up to km/s:  @ 0.03
O a window's cheapest trip   ! too near the sun   ? didn't converge

1 launch window within 10 km/s, with the cheapest trip in each:

#  Opens       Closes      Depart      Arrive      Days  Leave   Stop  Total    Sun     C3   Speed
1  2028-10-01  2028-10-01  2028-10-01  2029-04-10   191  0.029  0.000  0.029  0.983  0.001  12.362

Leave and Stop are the changes in speed, in km/s. Sun is the closest approach, in AU.
C3 is in km^2/s^2. Speed is on arrival, relative to the planet, in km/s.
Window 1 reaches the edge of the departure dates, and may be longer.
Window 1 reaches the edge of the arrival dates, and may be longer.
Window 1 may have a cheaper trip just outside the arrival dates.
