Arrival
2021-03-15 |xxxxxxxxxxxxxxxxxxxxxxxxxxxxxxxxxxxxx++++++++++++++++++xxxxxxx
2021-03-13 |xxxxxxxxxxxxxxxxxxxxxxxxxxxxxxxxxxxx+++++++++++++++++++xxxxxxx
2021-03-11 |xxxxxxxxxxxxxxxxxxxxxxxxxxxxxxxxxxx++++++++++++++++++++xxxxxxx
2021-03-09 |xxxxxxxxxxxxxxxxxxxxxxxxxxxxxxxxxxx+++++++++++++++++++xxxxxxxx
2021-03-07 |xxxxxxxxxxxxxxxxxxxxxxxxxxxxxxxxxx++++++++++++++++++++xxxxxxxx
2021-03-05 |xxxxxxxxxxxxxxxxxxxxxxxxxxxxxxxxx++++++++++++++++++++xxxxxxxxx
2021-03-03 |xxxxxxxxxxxxxxxxxxxxxxxxxxxxxxxxx+++++++++++++++++++xxxxxxxxxx
2021-03-01 |xxxxxxxxxxxxxxxxxxxxxxxxxxxxxxxxx+++++++++++++++++xxxxxxxxxxxx
2021-02-27 |xxxxxxxxxxxxxxxxxxxxxxxxxxxxxxxxx++++++++++++++++xxxxxxxxxxxxx
2021-02-25 |xxxxxxxxxxxxxxxxxxxxxxxxxxxxxxxxx++++++++++++++xxxxxxxxxxxxxxx
2021-02-23 |xxxxxxxxxxxxxxxxxxxxxxxxxxxxxxxxxxx++++++++xxxxxxxxxxxxxxxxxxx
2021-02-21 |xxxxxxxxxxxxxxxxxxxxxxxxxxxxxxxxxxxxxxxxxxxxxxxxxxxxxxxxxxxxxx
2021-02-19 |xxxxxxxxxxxxxxxxxxxxxxxxxxxxxxxxxxxxxxxxxxxxxxxxxxxxxxxxxxxxxx
2021-02-17 |xxxxxxxxxxxxxxxxxxxxxxxxxxxxxxxxxxxxxxxxxxxxxxxxxxxxxxxxxxxxxx
2021-02-15 |xxxxxxxxxxxxxxxxxxxxxxxxxxxxxxxxxxxxxxxxxxxxxxxxxxxxxxxxxxxxxx
2021-02-13 |xxxxxxxxxxxxxxxxxxxxxxxxxxxxxxxxxxxxxxxxxxxxxxxxxxxxxxxxxxxxxx
2021-02-11 |xxxxxxxxxxxxxxxxxxxxxxxxxxxxxxxxxxxxxxxxxxxxxxxxxxxxxxxxxxxxxx
2021-02-09 |xxxxxxxxxxxxxxxxxxxxxxxxxxxxxxxxxxxxxxxxxxxxxxxxxxxxxxxxxxxxxx
2021-02-07 |xxxxxxxxxxxxxxxxxxxxxxxxxxxxxxxxxxxxxxxxxxxxxxxxxxxxxxxxxxxxxx
2021-02-05 |xxxxxxxxxxxxxxxxxxxxxxxxxxxxxxxxxxxxxxxxxxxxxxxxxxxxxxxxxxxxxx
2021-02-03 |xxxxxxxxxxxxxxxxxxxxxxxxxxxxxxxxxxxxxxxxxxxxxxxxxxxxxxxxxxxxxx
2021-02-01 |xxxxxxxxxxxxxxxxxxxxxxxxxxxxxxxxxxxxxxxxxxxxxxxxxxxxxxxxxxxxxx
2021-01-30 |xxxxxxxxxxxxxxxxxxxxxxxxxxxxxxxxxxxxxxxxxxxxxxxxxxxxxxxxxxxxxx
2021-01-28 |xxxxxxxxxxxxxxxxxxxxxxxxxxxxxxxxxxxxxxxxxxxxxxxxxxxxxxxxxxxxxx
2021-01-26 |xxxxxxxxxxxxxxxxxxxxxxxxxxxxxxxxxxxxxxxxxxxxxxxxxxxxxxxxxxxxxx
2021-01-24 |xxxxxxxxxxxxxxxxxxxxxxxxxxxxxxxxxxxxxxxxxxxxxxxxxxxxxxxxxxxxxx
2021-01-22 |xxxxxxxxxxxxxxxxxxxxxxxxxxxxxxxxxxxxxxxxxxxxxxxxxxxxxxxxxxxxxx
           ++-------------+-------------+-------------+-------------+-----
Departure   2020-07-01    2020-07-15    2020-07-29    2020-08-12    2020-08-26

Each character shows the cheapest trip in 1 day of departure by 2 of arrival.
Over budget, up to km/s:    + 4.38   . more
O a window's cheapest trip   ! too near the sun   ? didn't converge
x over a limit

No launch window within 3.8 km/s. These dates need 3.904 km/s.
