Arrival
2021-01-31 |++#####@@@@@@@@@@@@O@@@@@@@@@@@
2021-01-29 |+#####@@@@@@@@@@@@@@@@@@@@@@@@@
2021-01-27 |+#####@@@@@@@@@@@@@@@@@@@@@@@@@
2021-01-25 |######@@@@@@@@@@@@@@@@@@@@@@@##
2021-01-23 |#######@@@@@@@@@@@@@@@@@@@@####
2021-01-21 |########@@@@@@@@@@@@@@@@@######
2021-01-19 |##########@@@@@@@@@@@@#########
2021-01-17 |##############################+
2021-01-15 |+###########################+++
2021-01-13 |++#######################++++++
2021-01-11 |++++#################++++++++++
2021-01-09 |+++++++++++++++++++++++++++++++
2021-01-07 |+++++++++++++++++++++++++++++++
2021-01-05 |+++++++++++++++++++++++++++++++
2021-01-03 |+++++++++++++++++++++++++++++++
2021-01-01 |+++++++++++++++++++++++++++++++
           ++-------------+-------------+--
Departure   2020-07-01    2020-07-15    2020-07-29

Each character shows the cheapest trip in 1 day of departure by 2 of arrival.
Within budget, up to km/s:  @ 6.71   # 7.00
Over budget, up to km/s:    + 7.81   . more
O a window's cheapest trip   ! too near the sun   ? didn't converge
