Arrival
2029-12-26 |++:::----..!!!!!----------:::::::----....!!!!!!!!!!!!!!!!....
2029-12-01 |++:::----..!!!!!-----------:::::-----....!!!!!!!!!!!!!!!!....
2029-11-06 |++:::----.!!!!!!--------------------.....!!!!!!!!!!!!!!!!..
2029-10-12 |++:::----.!!!!!!-------------------......!!!!!!!!!!!!!!!!
2029-09-17 |++:::---..!!!!!!------------------.......!!!!!!!!!!!!!!
2029-08-23 |++::----..!!!!!!........................!!!!!!!!!!!!
2029-07-29 |+:::----..!!!!!!........................!!!!!!!!!!
2029-07-04 |+:::----..!!!!!!!.......................!!!!!!!!
2029-06-09 |+:::---..!!!!!!!!.......................!!!!!!
2029-05-15 |+:::---..!!!!!!!!.......................!!!!
2029-04-20 |:::----..!!!!!!!!!......................!!
2029-03-26 |:::---...!!!!!!!!!.....................!
2029-03-01 |:::---...!!!!!!!!!!...................
2029-02-04 |::----...!!!!!!!!!!!................
2029-01-10 |::---....!!!!!!!!!!!!.............
2028-12-16 |:----...!!!!!!!!!!!!!!..........
2028-11-21 |----....!!!!!!!!!!!!!!!.......
2028-10-27 |---.....!!!!!!!!!!!!!!!!...
2028-10-02 |---.....!!!!!!!!!!!!!!!!.
2028-09-07 |--......!!!!!!!!!!!!!!!
2028-08-13 |-.......!!!!!!!!!!!!!
2028-07-19 |.......!!!!!!!!!!!!
2028-06-24 |.......!!!!!!!!!!
2028-05-30 |.......!!!!!!!!
2028-05-05 |.......!!!!!!
2028-04-10 |.......!!!!
2028-03-16 |.......!!
2028-02-20 |......!
2028-01-26 |.....
2028-01-01 |..
           ++-------------+-------------+-------------+-------------+----
Departure   2028-01-01    2028-06-17    2028-12-02    2029-05-19    2029-11-03

Each character shows the cheapest trip in 12 days of departure by 25 of arrival.
Over budget, up to km/s:    + 27.17   : 38.04   - 54.35   . more
O a window's cheapest trip   ! too near the sun   ? didn't converge

No launch window within 15 km/s. These dates need 21.739 km/s.
There may be a cheaper trip just outside the arrival dates.
