Functions: 0 on time, 1 late, 0 down
Machines: 7 at first, 7 left, 7 in use
Times are counted from the earthquake.

Functions
---------
#  Function        Result   Deadline  Data lost  Returned  Data age  Given up
1  Online banking  6m late  30m       15m        36m       51m

Why functions were late
-----------------------
Online banking: database cut off at 6m, database up at 6m, portal up at 36m

Systems
-------
System    Machines  Failed cutoffs  Original cut off  Writes opened  Now
portal    3         0               2m                36m            up
database  4         0               6m                6m             up
