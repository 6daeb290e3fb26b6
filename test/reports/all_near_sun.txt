Arrival
2021-01-05 |!!!!!!!!!!
2021-01-04 |!!!!!!!!!!
2021-01-03 |!!!!!!!!!!
2021-01-02 |!!!!!!!!!!
2021-01-01 |!!!!!!!!!!
           ++---------
Departure   2020-07-01

Each character shows the cheapest trip in 1 day of departure by 1 of arrival.
O a window's cheapest trip   ! too near the sun   ? didn't converge

No launch window: every transfer passes too near the sun or fails to converge.
