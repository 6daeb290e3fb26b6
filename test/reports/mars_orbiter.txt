Arrival
2029-12-22 |....----------::::::::::::::::::::+++++++++++++++++++++++:::::
2029-12-16 |..----------::::::::::::::::::+++++++++++++++++++++++++++:::::
2029-12-10 |----------:::::::::::::::::++++++++++++++++++++++++++++++:::::
2029-12-04 |-------::::::::::::::::+++++++++++++++++++++++++++++++++::::::
2029-11-28 |-----::::::::::::::::+++++++++++++++++++++++++++++++++++:::::-
2029-11-22 |---:::::::::::::::+++++++++++++++++++++++++++++++++++++:::::-.
2029-11-16 |-::::::::::::::+++++++++++++++++++++++++++++++++++++++::::-...
2029-11-10 |:::::::::::::+++++++++++++++++++++++++++++++++++++++::::--...-
2029-11-04 |::::::::::+++++++++++++++++++++++++++++++++++++++++::::-...-::
2029-10-29 |::::::::++++++++++++++++++++++++###+++++++++++++++:::-...-::::
2029-10-23 |::::::++++++++++++++++++++############++++++++++:::-...-::::::
2029-10-17 |::::+++++++++++++++++++################++++++++:::-..-::::::::
2029-10-11 |::++++++++++++++++++#####@@@@@@@@@@####+++++++::-..-:::::+++++
2029-10-05 |++++++++++++++++++####@@@@@@@@@@@@@###++++++::-..-::::++++++++
2029-09-29 |++++++++++++++++####@@@@@@@@@@@@@@@###+++++::-.--:::++++++++++
2029-09-23 |++++++++++++++####@@@@@@@@@@@@@@@@@##++++::-..-::+++++++++++++
2029-09-17 |+++++++++++++####@@@@@@@@@@O@@@@@@##++++::..-::+++++++++++++++
2029-09-11 |++++++++++++#####@@@@@@@@@@@@@@@@##++++:-.-::+++++++++++++++++
2029-09-05 |++++++++++++#####@@@@@@@@@@@@@@@#++++::.-::+++++++++++++++++++
2029-08-30 |++++++++++++#####@@@@@@@@@@@@@##++++:--::+++++++++++++++++++++
2029-08-24 |+++++++++++++######@@@@@@@@@###+++::.::+++++++++++++++++++++++
2029-08-18 |++++++++++++++###############++++:--:+++++++++++++++++++++++++
2029-08-12 |++++++++++++++++++########++++++:-:++++++++++++++++++++++++++:
2029-08-06 |++++++++++++++++++++++++++++++:-:+++++++++++++++++++++++++++::
2029-07-31 |+++++++++++++++++++++++++++++:::+++++++++++++++++++++++++++:::
2029-07-25 |+++++++++++++++++++++++++++:::++++++++++++++++++++++++++++::::
2029-07-19 |++++++++++++++++++++++++++::+++++++++++++++++++++++++++:::::::
2029-07-13 |+++++++++++++++++++++++++:++++++++++++++++++++++++++::::::::::
2029-07-07 |++++++++++++++++++++++++:+++++++++++++++++++++++::::::::::::::
2029-07-01 |++++++++++++++++++++++::+++++++++++++++:::::::::::::::::::::::
           ++-------------+-------------+-------------+-------------+-----
Departure   2028-10-01    2028-10-29    2028-11-26    2028-12-24    2029-01-21

Each character shows the cheapest trip in 2 days of departure by 6 of arrival.
Within budget, up to km/s:  @ 6.04   # 6.20
Over budget, up to km/s:    + 7.75   : 10.85   - 15.50   . more
O a window's cheapest trip   ! too near the sun   ? didn't converge

1 launch window within 6.2 km/s, with the cheapest trip in each:

#  Opens       Closes      Depart      Arrive      Days  Leave   Stop  Total    Sun     C3  Speed
1  2028-10-26  2028-12-16  2028-11-24  2029-09-20   300  3.630  2.244  5.873  0.984  9.088  2.971

Leave and Stop are the changes in speed, in km/s. Sun is the closest approach, in AU.
C3 is in km^2/s^2. Speed is on arrival, relative to the planet, in km/s.
