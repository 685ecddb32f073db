Functions: 0 on time, 0 late, 1 down
Machines: 3 at first, 2 left, 0 in use
Times are counted from the earthquake.

Functions
---------
#  Function        Result  Deadline  Data lost  Returned  Data age  Given up
1  Online banking  down    1h        15m        15m       30m       1h

Why functions stayed down
-------------------------
Online banking: no room (it needs 3 machines, with 2 left after higher functions)

Systems
-------
System    Machines  Failed cutoffs  Original cut off  Writes opened  Now
portal    1         0               1m                15m            off
proxy     1         0               1m                10m            off
database  1         0               1m                10m            off

Timeline
--------
 0s  Online banking: chosen for recovery
 0s    portal: replacement waiting for proxy, database
 0s    proxy: replacement waiting for database
 0s    database: replacement starting
 1m    portal: original refused a test write, cutoff confirmed
 1m    proxy: original refused a test write, cutoff confirmed
 1m    database: original refused a test write, cutoff confirmed
10m    database: replacement accepts writes
10m    proxy: replacement starting
10m    proxy: replacement accepts writes
10m    portal: replacement starting
15m    portal: replacement accepts writes
15m  Online banking: BACK IN SERVICE
 1h  AFTERSHOCK: 1 machine lost, 2 left
 1h  Online banking: given up, no room (it needs 3 machines, with 2 left after higher functions)
 1h    portal: replacement stopped
 1h    proxy: replacement stopped
 1h    database: replacement stopped
