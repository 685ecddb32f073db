Functions: 2 on time, 0 late, 0 down
Machines: 9 at first, 9 left, 9 in use
Times are counted from the earthquake.

Functions
---------
#  Function        Result   Deadline  Data lost  Returned  Data age  Given up
1  Cash            on time  10m       5s         4m        4m5s
2  Online banking  on time  1h        15m        35m       50m

Systems
-------
System      Machines  Failed cutoffs  Original cut off  Writes opened  Now
web portal  3         0               3m                35m            up
ledger      6         0               4m                4m             up

Timeline
--------
 0s  Cash: chosen for recovery
 0s  Online banking: chosen for recovery
 0s    web portal: replacement starting
 0s    ledger: replacement already running, read-only until the cutoff is confirmed
 3m    web portal: original refused a test write, cutoff confirmed
 4m    ledger: original refused a test write, cutoff confirmed
 4m    ledger: replacement accepts writes
 4m  Cash: BACK IN SERVICE
35m    web portal: replacement accepts writes
35m  Online banking: BACK IN SERVICE
