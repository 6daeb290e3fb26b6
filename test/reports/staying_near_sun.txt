Arrival
2028-12-30 |!!!!!!!!!!!!!!!!!!!!!!!!!!!!!!!!!!!!!!!!!!!!!!!!!!!!!!!!!!!!!
2028-12-17 |!!!!!!!!!!!!!!!!!!!!!!!!!!!!!!!!!!!!!!!!!!!!!!!!!!!!!!!!!!!!!
2028-12-04 |!!!!!!!!!!!!!!!!!!!!!!!!!!!!!!!!!!!!!!!!!!!!!!!!!!!!!!!!!!!
2028-11-21 |!!!!!!!!!!!!!!!!!!!!!!!!!!!!!!!!!!!!!!!!!!!!!!!!!!!!!!!!!
2028-11-08 |!!!!!!!!!!!!!!!!!!!!!!!!!!!!!!!!!!!!!!!!!!!!!!!!!!!!!!
2028-10-26 |!!!!!!!@@@@@@@@@@@@@@@@@@@@@@@@@@@@@@@@@@@@@@@@@@@!!
2028-10-13 |!!!!!!!@@@@@@@@@@@@@@@@@@@@@@@@@@@@@@@@@@@@@@@@@@@
2028-09-30 |!!!!!!!@@@@@@@@@@@@@@@@@@@@@@@@@@@@@@@@@@@@@@@@@
2028-09-17 |!!!!!!!@@@@@@@@@@@@@@@@@@@@@@@@@@@@@@@@@@@@@@@
2028-09-04 |!!!!!!!@@@@@@@@@@@@@@@@@@@@@@@@@@@@@@@@@@@@@
2028-08-22 |!!!!!!!@@@@@@@@@@@@@@@@@@@@@@@@@@@@@@@@@@
2028-08-09 |!!!!!!!@@@@@@@@@@@@@@@@@@@@@@@@@@@@@@@@
2028-07-27 |!!!!!!!@@@@@@@@@@@@@@@@@@@@@@@@@@@@@@
2028-07-14 |!!!!!!!@@@@@@@@@@@@@@@@@@@@@@@@@@@@
2028-07-01 |!!!!!!!@@@@@@@@@@@@@@@@@@@@@@@@@@
2028-06-18 |!!!!!!!@@@@@@@@@@@@@@@@@@@@@@@@
2028-06-05 |!!!!!!!@@@@@@@@@@@@@@@@@@@@@
2028-05-23 |!!!!!!!@@@@@@@@@@@@@@@@@@@
2028-05-10 |!!!!!!!@@@@@@@@@@@@@@@@@
2028-04-27 |!!!!!!!@@@@@@@@@@@@@@@
2028-04-14 |!!!!!!!@@@@@@@@@@@@@
2028-04-01 |!!!!!!!@@@@@@@@@@@
2028-03-19 |!!!!!!!@@@@@@@@
2028-03-06 |!!!!!!!@@@@@@
2028-02-22 |!!!!!!!@@@@
2028-02-09 |!!!!!!!O@
2028-01-27 |!!!!!!!
2028-01-14 |!!!!!
2028-01-01 |!!
           ++-------------+-------------+-------------+-------------+----
Departure   2028-01-01    2028-03-25    2028-06-17    2028-09-09    2028-12-02

Each character shows the cheapest trip in 6 days of departure by 13 of arrival.
Within budget, up to km/s:  @ 0.00
O a window's cheapest trip   ! too near the sun   ? didn't converge

1 launch window within 0 km/s, with the cheapest trip in each:

#  Opens       Closes      Depart      Arrive      Days  Leave   Stop  Total    Sun
1  2028-02-16  2028-10-25  2028-02-16  2028-02-17     1  0.000  0.000  0.000  0.950

Leave and Stop are the changes in speed, in km/s. Sun is the closest approach, in AU.
