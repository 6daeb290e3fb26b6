Arrival
2021-03-15 |xxxxxxxxxxxxxxxxxxxxxxxxxxxxxxxxxxxxxxxxxxxxxxxxxxxxxxxxxxxxxx
2021-03-13 |xxxxxxxxxxxxxxxxxxxxxxxxxxxxxxxxxxxxxxxxxxxxxxxxxxxxxxxxxxxxxx
2021-03-11 |xxxxxxxxxxxxxxxxxxxxxxxxxxxxxxxxxxxxxxxxxxxxxxxxxxxxxxxxxxxxxx
2021-03-09 |xxxxxxxxxxxxxxxxxxxxxxxxxxxxxxxxxxxxxxxxxxxxxxxxxxxxxxxxxxxxxx
2021-03-07 |xxxxxxxxxxxxxxxxxxxxxxxxxxxxxxxxxxxxxxxxxxxxxxxxxxxxxxxxxxxxxx
2021-03-05 |xxxxxxxxxxxxxxxxxxxxxxxxxxxxxxxxxxxxxxxxxxxxxxxxxxxxxxxxxxxxxx
2021-03-03 |xxxxxxxxxxxxxxxxxxxxxxxxxxxxxxxxxxxxxxxxxxxxxxxxxxxxxxxxxxxxxx
2021-03-01 |xxxxxxxxxxxxxxxxxxxxxxxxxxxxxxxxxxxxxxxxxxxxxxxxxxxxxxxxxxxxxx
2021-02-27 |xxxxxxxxxxxxxxxxxxxxxxxxxxxxxxxxxxxxxxxxxxxxxxxxxxxxxxxxxxxxxx
2021-02-25 |xxxxxxxxxxxxxxxxxxxxxxxxxxxxxxxxxxxxxxxxxxxxxxxxxxxxxxxxxxxxxx
2021-02-23 |xxxxxxxxxxxxxxxxxxxxxxxxxxxxxxxxxxxxxxxxxxxxxxxxxxxxxxxxxxxxxx
2021-02-21 |xxxxxxxxxxxxxxxxxxxxxxxxxxxxxxxxxxxxxxxxxxxxxxxxxxxxxxxxxxxxxx
2021-02-19 |xxxxxxxxxxxxxxxxxxxxxxxxxxxxxxxxxxxxxxxxxxxxxxxxxxxxxxxxxxxxxx
2021-02-17 |xxxxxxxxxxxxxxxxxxxxxxxxxxxxxxxxxxxxxxxxxxxxxxxxxxxxxxxxxxxxxx
2021-02-15 |xxxxxxxxxxxxxxxxxxxxxxxxxxxxxxxxxxxxxxxxxxxxxxxxxxxxxxxxxxxxxx
2021-02-13 |xxxxxxxxxxxxxxxxxxxxxxxxxxxxxxxxxxxxxxxxxxxxxxxxxxxxxxxxxxxxxx
2021-02-11 |xxxxxxxxxxxxxxxxxxx@@@Oxxxxxxxxxxxxxxxxxxxxxxxxxxxxxxxxxxxxxxx
2021-02-09 |xxxxxxxxxxxxxxxxx@@@@@@@xxxxxxxxxxxxxxxxxxxxxxxxxxxxxxxxxxxxxx
2021-02-07 |xxxxxxxxxxxxxxxx@@@@@@@@xxxxxxxxxxxxxxxxxxxxxxxxxxxxxxxxxxxxxx
2021-02-05 |xxxxxxxxxxxxxxx@@@@@@@@@@xxxxxxxxxxxxxxxxxxxxxxxxxxxxxxxxxxxxx
2021-02-03 |xxxxxxxxxxxxxx@@@@@@@@@@@xxxxxxxxxxxxxxxxxxxxxxxxxxxxxxxxxxxxx
2021-02-01 |xxxxxxxxxxxxx#@@@@@@@@@@@xxxxxxxxxxxxxxxxxxxxxxxxxxxxxxxxxxxxx
2021-01-30 |xxxxxxxxxxxxx##@@@@@@@@@#xxxxxxxxxxxxxxxxxxxxxxxxxxxxxxxxxxxxx
2021-01-28 |xxxxxxxxxxxx######@#####xxxxxxxxxxxxxxxxxxxxxxxxxxxxxxxxxxxxxx
2021-01-26 |xxxxxxxxxxxx############xxxxxxxxxxxxxxxxxxxxxxxxxxxxxxxxxxxxxx
2021-01-24 |xxxxxxxxxxxx############xxxxxxxxxxxxxxxxxxxxxxxxxxxxxxxxxxxxxx
2021-01-22 |xxxxxxxxxxxx++######+++xxxxxxxxxxxxxxxxxxxxxxxxxxxxxxxxxxxxxxx
           ++-------------+-------------+-------------+-------------+-----
Departure   2020-07-01    2020-07-15    2020-07-29    2020-08-12    2020-08-26

Each character shows the cheapest trip in 1 day of departure by 2 of arrival.
Within budget, up to km/s:  @ 6.46   # 6.60
Over budget, up to km/s:    + 6.63   . more
O a window's cheapest trip   ! too near the sun   ? didn't converge
x over a limit

1 launch window within 6.6 km/s, with the cheapest trip in each:

#  Opens       Closes      Depart      Arrive      Days  Leave   Stop  Total    Sun      C3  Speed
1  2020-07-13  2020-07-25  2020-07-23  2021-02-11   203  3.673  2.650  6.323  1.016  13.489  2.650

Leave and Stop are the changes in speed, in km/s. Sun is the closest approach, in AU.
C3 is in km^2/s^2. Speed is on arrival, relative to the planet, in km/s.
