Arrival
2021-02-18 |xxxxxx
2021-02-17 |xxxxxx
2021-02-16 |xxxxxx
2021-02-15 |xxxxxx
           ++-----
Departure   2020-07-20

Each character shows the cheapest trip in 1 day of departure by 1 of arrival.
O a window's cheapest trip   ! too near the sun   ? didn't converge
x over a limit

No launch window: every transfer is over a limit, passes too near the sun or fails to converge.
