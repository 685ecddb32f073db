Functions: 1 on time, 0 late, 0 down
Machines: 1 at first, 1 left, 1 in use
Originals that may still be writing: batch
Times are counted from the earthquake.

Functions
---------
#  Function  Result   Deadline  Data lost  Returned  Data age  Given up
1  Cash      on time  1h        1m         10m       11m

Systems
-------
System  Machines  Failed cutoffs  Original cut off  Writes opened  Now
ledger  1         0               2m                10m            up
batch   1         3               NOT CONFIRMED     never          off
