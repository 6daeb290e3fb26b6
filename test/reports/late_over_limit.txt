Arrival
2029-10-27 |xxxxxxxxxxxxxxxxxxxxxxxxxxxxxxxxxxxxxxxxxxxxxxxxxxxxxxxxxxxxxx
2029-10-24 |xxxxxxxxxxxxxxxxxxxxxxxxxxxx++++++++++++++++++++++++xxxxxxxxxx
2029-10-21 |xxxxxxxxxxxxxxxxxxxxx++++++++++++++++++++++++++++++++++xxxxxxx
2029-10-18 |xxxxxxxxxxxxxxxxxxx+++++++++++++++#########+++++++++++++xxxxxx
2029-10-15 |xxxxxxxxxxxxxxxxxx+++++++++++#################++++++++xxxxxxxx
2029-10-12 |xxxxxxxxxxxxxxxxx++++++++######################++++++xxxxxxxxx
2029-10-09 |xxxxxxxxxxxxxxxx++++++##########@@@@@@@@#######+++++xxxxxxxxxx
2029-10-06 |xxxxxxxxxxxxxxxx++++#######@@@@@@@@@@@@@@@#####++++xxxxxxxxxxx
2029-10-03 |xxxxxxxxxxxxxxx++#######@@@@@@@@@@@@@@@@@@#####+++xxxxxxxxxxxx
2029-09-30 |xxxxxxxxxxxxxx+#######@@@@@@@@@@@@@@@@@@@@@####++xxxxxxxxxxxxx
2029-09-27 |xxxxxxxxxxxxxx######@@@@@@@@@@@@@@@@@@@@@@####++xxxxxxxxxxxxxx
2029-09-24 |xxxxxxxxxxxxx#####@@@@@@@@@@@@@@@@@@@@@@@@###++xxxxxxxxxxxxxxx
2029-09-21 |xxxxxxxxxxxxx####@@@@@@@@@@@@@@@@@@@@@@@@####+xxxxxxxxxxxxxxxx
2029-09-18 |xxxxxxxxxxxx####@@@@@@@@@@@@@@O@@@@@@@@@@###+xxxxxxxxxxxxxxxxx
2029-09-15 |xxxxxxxxxxxx####@@@@@@@@@@@@@@@@@@@@@@@####xxxxxxxxxxxxxxxxxxx
2029-09-12 |xxxxxxxxxxx####@@@@@@@@@@@@@@@@@@@@@@@###+xxxxxxxxxxxxxxxxxxxx
2029-09-09 |xxxxxxxxxxx####@@@@@@@@@@@@@@@@@@@@@@###+xxxxxxxxxxxxxxxxxxxxx
2029-09-06 |xxxxxxxxxxx#####@@@@@@@@@@@@@@@@@@@####+xxxxxxxxxxxxxxxxxxxxxx
2029-09-03 |xxxxxxxxxxx######@@@@@@@@@@@@@@@@####++xxxxxxxxxxxxxxxxxxxxxxx
2029-08-31 |xxxxxxxxxxx#########@@@@@@@@@@#####+++xxxxxxxxxxxxxxxxxxxxxxxx
2029-08-28 |xxxxxxxxxxx######################++++xxxxxxxxxxxxxxxxxxxxxxxxx
2029-08-25 |xxxxxxxxxxx+++#################+++++xxxxxxxxxxxxxxxxxxxxxxxxxx
2029-08-22 |xxxxxxxxxxx+++++++++######+++++++++xxxxxxxxxxxxxxxxxxxxxxxxxxx
2029-08-19 |xxxxxxxxxxx++++++++++++++++++++++xxxxxxxxxxxxxxxxxxxxxxxxxxxxx
2029-08-16 |xxxxxxxxxxxx+++++++++++++++++++xxxxxxxxxxxxxxxxxxxxxxxxxxxxxxx
2029-08-13 |xxxxxxxxxxxx+++++++++++++xxxxxxxxxxxxxxxxxxxxxxxxxxxxxxxxxxxxx
2029-08-10 |xxxxxxxxxxxx+xxxxxxxxxxxxxxxxxxxxxxxxxxxxxxxxxxxxxxxxxxxxxxxxx
2029-08-07 |xxxxxxxxxxxxxxxxxxxxxxxxxxxxxxxxxxxxxxxxxxxxxxxxxxxxxxxxxxxxxx
2029-08-04 |xxxxxxxxxxxxxxxxxxxxxxxxxxxxxxxxxxxxxxxxxxxxxxxxxxxxxxxxxxxxxx
2029-08-01 |xxxxxxxxxxxxxxxxxxxxxxxxxxxxxxxxxxxxxxxxxxxxxxxxxxxxxxxxxxxxxx
           ++-------------+-------------+-------------+-------------+-----
Departure   2028-10-25    2028-11-08    2028-11-22    2028-12-06    2028-12-20

Each character shows the cheapest trip in 1 day of departure by 3 of arrival.
Within budget, up to km/s:  @ 4.81   # 4.90
Over budget, up to km/s:    + 5.13   . more
O a window's cheapest trip   ! too near the sun   ? didn't converge
x over a limit

1 launch window within 4.9 km/s, with the cheapest trip in each:

#  Opens       Closes      Depart      Arrive      Days  Leave   Stop  Total    Sun     C3  Speed
1  2028-11-05  2028-12-10  2028-11-24  2029-09-20   300  3.630  1.082  4.712  0.984  9.088  2.971

Leave and Stop are the changes in speed, in km/s. Sun is the closest approach, in AU.
C3 is in km^2/s^2. Speed is on arrival, relative to the planet, in km/s.
Window 1, 15 days late: no trip, since the transfer is over a limit.
