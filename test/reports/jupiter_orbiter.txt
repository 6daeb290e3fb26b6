Arrival
2032-06-19 |----::::::::::::++++++++++++#######++:++++++++++::::::::::::
2032-06-02 |----::::::::::::+++++++++++###@@##++++++++++++++::::::::::::
2032-05-16 |---::::::::::::++++++++++++##@@@##+++++++++++++::::::::::::-
2032-04-29 |---::::::::::::+++++++++++##@@@@##+++++++++++++::::::::::::-
2032-04-12 |--::::::::::::++++++++++++#@@@@@#++++++++++++++::::::::::::-
2032-03-26 |--::::::::::::+++++++++++##@@@@@#+++++++++++++::::::::::::--
2032-03-09 |-::::::::::::++++++++++++#@@@@@@#+++++++++++++::::::::::::--
2032-02-21 |-::::::::::::+++++++++++##@@@@@@++++++++++++++:::::::::::---
2032-02-04 |::::::::::::++++++++++++#@@@@@@@##+++++++++++::::::::::::---
2032-01-18 |::::::::::::+++++++++++##@@@@@@@##+++++++++++::::::::::::---
2032-01-01 |:::::::::::++++++++++++#@@@@@@@@##++++++++++::::::::::::----
2031-12-15 |:::::::::::+++++++++++##@@@O@@@@#+++++++++++::::::::::::----
2031-11-28 |:::::::::::+++++++++++#@@@@@@#@##+++++++++++:::::::::::-----
2031-11-11 |::::::::::++++++++++++#@@@@@#####++++++++++::::::::::::-----
2031-10-25 |::::::::::+++++++++++##@@@@#####+++++++++++::::::::::::-----
2031-10-08 |::::::::::+++++++++++##@@@#+####+++++++++++:::::::::::------
2031-09-21 |:::::::::++++++++++++##@@#++####++++++++++::::::::::::------
2031-09-04 |:::::::::++++++++++++####++####+++++++++++::::::::::::------
2031-08-18 |:::::::::++++++++++++###+++####+++++++++++:::::::::::-------
2031-08-01 |::::::::+++++++++++++#++:+####+++++++++++::::::::::::-------
2031-07-15 |::::::::++++++++++++++++++####+++++++++++::::::::::::-------
2031-06-28 |::::::::++++++++++++++++++###++++++++++++:::::::::::--------
2031-06-11 |::::::::++++++++++++++:++####++++++++++++:::::::::::--------
2031-05-25 |::::::::+++++++++++++:+++###++++++++++++::::::::::::--------
2031-05-08 |::::::::+++++++++++++:+++###++++++++++++:::::::::::---------
2031-04-21 |::::::::++++++++++++:+++++++++++++++++++:::::::::::---------
2031-04-04 |::::::::+++++++++++:+++++++++++++++++++::::::::::::---------
2031-03-18 |::::::::++++++++++::+++++++++++++++++++:::::::::::----------
2031-03-01 |::::::::++++++++++-++++++++++++++++++++:::::::::::----------
           ++-------------+-------------+-------------+-------------+---
Departure   2028-11-01    2028-11-29    2028-12-27    2029-01-24    2029-02-21

Each character shows the cheapest trip in 2 days of departure by 17 of arrival.
Within budget, up to km/s:  @ 6.90   # 7.00
Over budget, up to km/s:    + 8.75   : 12.25   - 16.19   . more
O a window's cheapest trip   ! too near the sun   ? didn't converge

1 launch window within 7 km/s, with the cheapest trip in each:

#  Opens       Closes      Depart      Arrive      Days  Leave   Stop  Total    Sun      C3  Speed
1  2028-12-13  2029-01-08  2028-12-26  2031-12-28  1097  6.247  0.548  6.795  0.983  75.684  5.695

Leave and Stop are the changes in speed, in km/s. Sun is the closest approach, in AU.
C3 is in km^2/s^2. Speed is on arrival, relative to the planet, in km/s.
Window 1 reaches the edge of the arrival dates, and may be longer.
