Arrival
2028-11-22 |......................@@@@@@@@@
2028-11-16 |................@@@@@@@@@@@@@@@
2028-11-10 |..........@@@@@@@@@@@@@@@@@@@@@
2028-11-04 |....@@@@@@@@@@@@@@@@@@@@@@@@@@@
2028-10-29 |@@@@@@@@@@@@@@@@@@@@@@@@@@@@@@@
2028-10-23 |O@@@@@@@@@@@@@@@@@@@@@@@@@@@@@@
2028-10-17 |@@@@@@@@@@@@@@@@@@@@@@@@@@@@@@@
2028-10-11 |@@@@@@@@@@@@@@@@@@@@@@@@@@@@@@@
2028-10-05 |@@@@@@@@@@@@@@@@@@@@@@@@@######
2028-09-29 |@@@@@@@@@@@@@@@@@@@############
2028-09-23 |@@@@@@@@@@@@@##################
2028-09-17 |@@@@@@@###################+++++
2028-09-11 |@###################+++++++++++
2028-09-05 |##############+++++++++++++++++
2028-08-30 |########+++++++++++++++++++++::
2028-08-24 |##+++++++++++++++++++++::::::::
2028-08-18 |+++++++++++++++++::::::::::::::
2028-08-12 |+++++++++++::::::::::::::::::::
2028-08-06 |+++++::::::::::::::::::::::::::
2028-07-31 |::::::::::::::::::::::::::::::-
2028-07-25 |::::::::::::::::::::::::-------
2028-07-19 |::::::::::::::::::-------------
2028-07-13 |::::::::::::-------------------
2028-07-07 |::::::-------------------------
2028-07-01 |-------------------------------
2028-06-25 |--------------------------.....
2028-06-19 |--------------------...........
2028-06-13 |--------------.................
2028-06-07 |--------.......................
2028-06-01 |--.............................
           ++-------------+-------------+--
Departure   2028-01-01    2028-01-15    2028-01-29

Each character shows the cheapest trip in 1 day of departure by 6 of arrival.
Within budget, up to km/s:  @ 4.96   # 6.00
Over budget, up to km/s:    + 7.50   : 10.50   - 15.00   . more
O a window's cheapest trip   ! too near the sun   ? didn't converge

1 launch window within 6 km/s, with the cheapest trip in each:

#  Opens       Closes      Depart      Arrive      Days  Leave   Stop  Total    Sun
1  2028-01-01  2028-01-31  2028-01-01  2028-10-27   300  1.985  1.985  3.971  0.772

Leave and Stop are the changes in speed, in km/s. Sun is the closest approach, in AU.
Window 1, 7 days late: fly 2028-01-08 to 2028-10-27 for 4.005 km/s, within budget.
Window 1 reaches the edge of the departure dates, and may be longer.
Window 1 reaches the edge of the arrival dates, and may be longer.
