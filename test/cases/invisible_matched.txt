Functions: 2 on time, 0 late, 0 down
Machines: 3 at first, 3 left, 3 in use
Times are counted from the earthquake.

Functions
---------
#  Function       Result   Deadline  Data lost  Returned  Data age  Given up
1  Cash           on time  1h        1m         10m       11m
2  Card payments  on time  1h        1m         15m       16m

Systems
-------
System  Machines  Failed cutoffs  Original cut off  Writes opened  Now
ledger​  2         0               2m                10m            up
cards   1         0               2m                15m            up
