Arrival
2029-12-13 |.......::::::::::--------....................................
2029-11-23 |...:::::::::::-------........................................
2029-11-03 |::::::::::--------...........................................
2029-10-14 |:::::::--------...........................................@@@
2029-09-24 |::::-------...........................................@@@@@@@
2029-09-04 |--------...........................................@@@@@@@@@@
2029-08-15 |-----...........................................@@@@@@@@@@@##
2029-07-26 |-...........................................@@@@@@@@@@@@###++
2029-07-06 |.........................................@@@@@@@@@@@@###+++::
2029-06-16 |......................................@@@@@@@@@@@###++++:::::
2029-05-27 |..................................@@@@@@@@@@@@###++++:::::---
2029-05-07 |...............................@@@@@@@@@@@@###+++:::::------.
2029-04-17 |............................@@@@@@@@@@@###++++:::::-----.....
2029-03-28 |........................@@@@@@@@@@@@###++++:::::-----........
2029-03-08 |.....................@@@@@@@@@@@@###+++:::::------...........
2029-02-16 |..................@@@@@@@@@@@###++++:::::-----...............
2029-01-27 |..............@@@@@@@@@@@@###++++:::::-----..................
2029-01-07 |...........@@@@@@@@@@@@###+++:::::------.....................
2028-12-18 |........@@@@@@@@@@@###++++:::::-----.........................
2028-11-28 |....@@@@@@@@@@@@###++++:::::-----..........................
2028-11-08 |.@@@@@@@@@@@@###+++:::::------..........................
2028-10-19 |O@@@@@@@@###++++:::::-----..........................
2028-09-29 |@@@@@@###++++:::::-----..........................
2028-09-09 |@@@###+++:::::------..........................
2028-08-20 |##++++:::::-----..........................
2028-07-31 |+++:::::-----..........................
2028-07-11 |::::------..........................
2028-06-21 |:-----..........................
2028-06-01 |---..........................
           ++-------------+-------------+-------------+-------------+----
Departure   2028-01-01    2028-03-25    2028-06-17    2028-09-09    2028-12-02

Each character shows the cheapest trip in 6 days of departure by 20 of arrival.
Within budget, up to km/s:  @ 4.96   # 6.00
Over budget, up to km/s:    + 7.50   : 10.50   - 15.00   . more
O a window's cheapest trip   ! too near the sun   ? didn't converge

1 launch window within 6 km/s, with the cheapest trip in each:

#  Opens       Closes      Depart      Arrive      Days  Leave   Stop  Total    Sun
1  2028-01-01  2028-12-31  2028-01-01  2028-10-27   300  1.985  1.985  3.971  0.772

Leave and Stop are the changes in speed, in km/s. Sun is the closest approach, in AU.
Window 1 reaches the edge of the departure dates, and may be longer.
