Arrival
2028-10-14 |xxxxxxxxxxxxxx!!!!!!!!!!!!!!!!!!!!!!!!!!!!!!!!!!!!!!!!!!
2028-10-07 |xxxxxxxxxxxxx!!!!!!!!!!!!!!!!!!!!!!!!!!!!!!!!!!!!!!!!!!!
2028-09-30 |xxxxxxxxx!!!!!!!!!!!!!!!!!!!!!!!!!!!!!!!!!!!!!!!!!!!!!!!
2028-09-23 |xxxxx!!!!!!!!!!!!!!!!!!!!!!!!!!!!!!!!!!!!!!!!!!!!!!!!!!!
2028-09-16 |xx!!!!!!!!!!!!!!!!!!!!!!!!!!!!!!!!!!!!!!!!!!!!!!!!!!!!!!
2028-09-09 |!!!!!!!!!!!!!!!!!!!!!!!!!!!!!!!!!!!!!!!!!!!!!!!!!!!!!!!!
2028-09-02 |!!!!!!!!!!!!!!!!!!!!!!!!!!!!!!!!!!!!!!!!!!!!!!!!!!!!!!!!
2028-08-26 |!!!!!!!!!!!!!!!!!!!!!!!!!!!!!!!!!!!!!+xx!!!!!!xx!!!!!!!!
2028-08-19 |!!!!!!!!!!!!!!!!!!!!!!!!#@@@@O@@@O+++xxxxxxxxxxxxxxxx!!!
2028-08-12 |!!!!!!!!!!!!!!!!!xxxx++##@@@##+++xxxxxxxxxxxxxxxxxxxxxxx
2028-08-05 |!!!!!!!!!!!xxxxxxxxxx++++++xxxxxxxxxxxxxxxxxxxxxxxxxxxxx
2028-07-29 |!!!!!!xxxxxxxxxxxxxxxxxxxxxxxxxxxxxxxxxxxxxxxxxxxxxxxxxx
2028-07-22 |!xxxxxxxxxxxxxxxxxxxxxxxxxxxxxxxxxxxxxxxxxxxxxxxxxxxxxxx
2028-07-15 |xxxxxxxxxxxxxxxxxxxxxxxxxxxxxxxxxx+++++xxxxxxxxxxxxxxxxx
2028-07-08 |xxxxxxxxxxxxxxxxxxxxxxxxxxxxx+++++###+++xxxxxxxxxxxxxxxx
2028-07-01 |xxxxxxxxxxxxxxxxxxxxxxxxx+++++++++#O#++++xxxxxxxxxxxxxxx
2028-06-24 |xxxxxxxxxxxxxxxxxxxxxxx+++++++++++++++++xxxxxxxxxxxxxxxx
2028-06-17 |xxxxxxxxxxxxxxxxxxxxxxx+++++++++++++++::xxxxxxxxxxxxxxxx
2028-06-10 |xxxxxxxxxxxxxxxxxxxxxxxxxx::::::::::xxxxxxxxxxxxxxxxxxxx
2028-06-03 |xxxxxxxxxxxxxxxxxxxxxxxxxxxxxxxxxxxxxxxxxxxxxxxxxxxxxxxx
2028-05-27 |xxxxxxxxxxxxxxxxxxxxxxxxxxxxxxxxxxxxxxxxxxxxxxxxxxxxxxxx
2028-05-20 |xxxxxxxxxxxxxxxxxxxxxxxxxxxxxxxxxxxxxxxxxxxxxxxxxxxxxxxx
2028-05-13 |xxxxxxxxxxxxxxxxxxxxxxxxxxxxxxxxxxxxxxxxxxxxxxxxxxxxxxx!
2028-05-06 |xxxxxxxxxxxxxxxxxxxxxxxxxxxxxxxxxxxxxxxxxxxxxxxxxxx!!!!
2028-04-29 |xxxxxxxxxxxxxxxxxxxxxxxxxxxxxxxxxxxxxxxxxxxxxxx!!!!!
2028-04-22 |xxxxxxxxxxxxxxxxxxxxxxxxxxxxxxxxxxxxxxxxxxx!!!!!!!
2028-04-15 |xxxxxxxxxxxxxxxxxxxxxxxxxxxxxxxxxxxxxxx!!!!!!!!!
2028-04-08 |xxxxxxxxxxxxxxxxxxxxxxxxxxxxxxxxxxx!!!!!!!!!!
2028-04-01 |xxxxxxxxxxxxxxxxxxxxxxxxxxxxxxxx!!!!!!!!!!!
           ++-------------+-------------+-------------+-------------
Departure   2027-12-01    2028-01-12    2028-02-23    2028-04-05

Each character shows the cheapest trip in 3 days of departure by 7 of arrival.
Within budget, up to km/s:  @ 5.09   # 5.20
Over budget, up to km/s:    + 6.50   : 7.48   . more
O a window's cheapest trip   ! too near the sun   ? didn't converge
x over a limit

3 launch windows within 5.2 km/s, with the cheapest trip in each:

#  Opens       Closes      Depart      Arrive      Days  Leave   Stop  Total    Sun      C3  Speed
1  2028-02-08  2028-03-08  2028-02-27  2028-08-23   178  3.444  1.539  4.984  0.710  11.863  4.905
2  2028-03-10  2028-03-10  2028-03-10  2028-08-25   168  3.461  1.704  5.165  0.710  11.979  5.273
3  2028-03-12  2028-03-19  2028-03-15  2028-07-07   114  3.467  1.710  5.178  0.728  12.022  5.286

Leave and Stop are the changes in speed, in km/s. Sun is the closest approach, in AU.
C3 is in km^2/s^2. Speed is on arrival, relative to the planet, in km/s.
