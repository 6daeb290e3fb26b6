Arrival
2021-04-30 |++++++++++++++:::::--..........--::::::+++++++++++++++++++++++
2021-04-28 |+++++++++++++:::::---.........--::::::++++++++++++++++++++++++
2021-04-26 |++++++++++++:::::---.........--::::::+++++++++++++++++++++++++
2021-04-24 |+++++++++++::::::--.........--::::::++++++++++++++++++++++++++
2021-04-22 |+++++++++++:::::--.........--::::::+++++++++++++++++++++++++++
2021-04-20 |++++++++++:::::--.........--::::::++++++++++++++++++++++++++++
2021-04-18 |+++++++++:::::--.........--:::::++++++++++++++++++++++++++++++
2021-04-16 |++++++++:::::--.........--:::::+++++++++++++++++++++++++++++++
2021-04-14 |+++++++:::::--.........--:::::++++++++++++++++++++++++++++++++
2021-04-12 |++++++:::::--.........--:::::+++++++++++++++++++++++++++++++++
2021-04-10 |+++++:::::--.........--:::::++++++++++++++++++++++++++++++++++
2021-04-08 |++++:::::--.........--:::::+++++++++++++++++++++++++++++++++++
2021-04-06 |++++::::---........--:::::++++++++++++++++++++++++++++++++++++
2021-04-04 |+++::::---........--:::::+++++++++++++++++++++++++++++++++++++
2021-04-02 |++:::::--........--:::::++++++++++++++++++++++++++++++++++++++
2021-03-31 |+:::::--........--:::::+++++++++++++++++++++++++++++++++++++++
2021-03-29 |:::::--........--:::::++++++++++++++++++++++++++++++++++++++++
2021-03-27 |::::--........--:::::+++++++++++++++++++++++++++++++++++++++++
2021-03-25 |:::--........--:::::++++++++++++++++++++++++++++++++++++++++++
2021-03-23 |::--........--:::::+++++++++++++++++++++++++++++++++++++++++++
2021-03-21 |:--........--:::::++++++++++++++++++++++++++++++++++++++++++++
2021-03-19 |--........--::::++++++++++++++++++++++++++++++++++++++++++++++
2021-03-17 |-........--::::+++++++++++++++++++++++++++++++++++++++++++++++
2021-03-15 |........--::::++++++++++++++++++++++++++++++++++++++++++++++++
           ++-------------+-------------+-------------+-------------+-----
Departure   2020-07-01    2020-07-15    2020-07-29    2020-08-12    2020-08-26

Each character shows the cheapest trip in 1 day of departure by 2 of arrival.
Over budget, up to km/s:    + 7.47   : 10.46   - 14.95   . more
O a window's cheapest trip   ! too near the sun   ? didn't converge

No launch window within 5 km/s. These dates need 5.980 km/s.
There may be a cheaper trip just outside the arrival dates.
