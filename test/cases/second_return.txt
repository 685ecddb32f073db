Functions: 0 on time, 1 late, 1 down
Machines: 8 at first, 5 left, 2 in use
Times are counted from the earthquake.

Functions
---------
#  Function  Result      Deadline  Data lost  Returned  Data age  Given up
1  Payments  down        1h        1m         10m       11m       2h
2  Messages  1h25m late  1h        5m         25m       30m       1h
                                              2h25m     2h30m

Why functions stayed down
-------------------------
Payments: no room (it needs 6 machines, with 5 left after higher functions)

Why functions were late
-----------------------
Messages: directory given machines at 2h, directory up at 2h10m, mail up at 2h25m

Systems
-------
System     Machines  Failed cutoffs  Original cut off  Writes opened  Now
core       6         0               1m                10m            off
directory  1         0               1m                10m            up
mail       1         0               1m                25m            up
