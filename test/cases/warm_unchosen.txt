Functions: 0 on time, 1 late, 1 down
Machines: 5 at first, 5 left, 4 in use
Originals that may still be writing: dealing desk
Times are counted from the earthquake.

Functions
---------
#  Function        Result    Deadline  Data lost  Returned  Data age  Given up
1  Treasury        down      2h        -          never     -
2  Online banking  25m late  30m       15m        55m       1h10m

Why functions stayed down
-------------------------
Treasury: no cutoff was confirmed for dealing desk, which may still be writing at the main site

Why functions were late
-----------------------
Online banking: web portal given machines at 20m, web portal up at 55m

Systems
-------
System        Machines  Failed cutoffs  Original cut off  Writes opened  Now
dealing desk  5         1               NOT CONFIRMED     never          off
web portal    4         0               3m                55m            up
