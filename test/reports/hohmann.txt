Arrival
2028-08-29 |----:::::::::::::::+++++++++++++++++++++++++:::
2028-08-23 |--:::::::::::::::+++++++++++++++++++++++++++:::
2028-08-17 |-:::::::::::::::++++++++++++++++++++++++++++:::
2028-08-11 |::::::::::::::++++++++++++++++++++++++++++++:::
2028-08-05 |::::::::::::++++++++++++++++++++++++++++++++:::
2028-07-30 |:::::::::::+++++++++++++++++++++++++++++++++:::
2028-07-24 |:::::::::+++++++++++++++######++++++++++++++:::
2028-07-18 |::::::::+++++++++++++###########++++++++++++:::
2028-07-12 |::::::+++++++++++++#####@@@@####++++++++++++:::
2028-07-06 |:::::+++++++++++++###@@@@@@@@@###+++++++++++:::
2028-06-30 |::::++++++++++++###@@@@@@@@@@@###++++++++++::::
2028-06-24 |::+++++++++++++###@@@@@@@@@@@@###++++++++++::::
2028-06-18 |:+++++++++++++###@@@@@@@@@@@@@###++++++++++::::
2028-06-12 |++++++++++++++###@@@@@@O@@@@@@###++++++++++::::
2028-06-06 |+++++++++++++####@@@@@@@@@@@@@##++++++++++:::::
2028-05-31 |+++++++++++++####@@@@@@@@@@@@##+++++++++++:::::
2028-05-25 |++++++++++++++###@@@@@@@@@@###+++++++++++::::::
2028-05-19 |+++++++++++++++######@@@#####++++++++++++::::::
2028-05-13 |+++++++++++++++++#########++++++++++++++:::::::
2028-05-07 |+++++++++++++++++++++++++++++++++++++++::::::::
2028-05-01 |+++++++++++++++++++++++++++++++++++++::::::::::
2028-04-25 |++++++++++++++++++++++++++++++++++++:::::::::::
2028-04-19 |:::+++++++++++++++++++++++++++++++:::::::::::::
2028-04-13 |:::::::++++++++++++++++++++++++::::::::::::::::
2028-04-07 |::::::::::::::::++++++++::::::::::::::::::::::-
2028-04-01 |::::::::::::::::::::::::::::::::::::::::::::---
           ++-------------+-------------+-------------+----
Departure   2027-08-15    2027-09-12    2027-10-10    2027-11-07

Each character shows the cheapest trip in 2 days of departure by 6 of arrival.
Within budget, up to km/s:  @ 5.80   # 6.00
Over budget, up to km/s:    + 7.50   : 10.50   - 11.46   . more
O a window's cheapest trip   ! too near the sun   ? didn't converge

1 launch window within 6 km/s, with the cheapest trip in each:

#  Opens       Closes      Depart      Arrive      Days  Leave   Stop  Total    Sun
1  2027-09-11  2027-10-18  2027-10-01  2028-06-16   259  2.946  2.650  5.596  1.000

Leave and Stop are the changes in speed, in km/s. Sun is the closest approach, in AU.
