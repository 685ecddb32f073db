Functions: 1 on time, 1 late, 0 down
Machines: 10 at first, 10 left, 10 in use
Times are counted from the earthquake.

Functions
---------
#  Function        Result    Deadline  Data lost  Returned  Data age  Given up
1  Online banking  15m late  1h        15m        1h15m     1h30m
2  Staff access    on time   30m       15m        30m       45m

Why functions were late
-----------------------
Online banking: database given machines at 0s, database up at 20m, ledger up at 45m, portal up at 1h15m

Systems
-------
System    Machines  Failed cutoffs  Original cut off  Writes opened  Now
portal    3         0               2m                1h15m          up
sign-in   1         0               2m                30m            up
ledger    2         0               2m                45m            up
database  4         0               2m                20m            up
