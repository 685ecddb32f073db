Functions: 0 on time, 0 late, 2 down
Machines: 4 at first, 0 left, 0 in use
Times are counted from the earthquake.

Functions
---------
#  Function  Result  Deadline  Data lost  Returned  Data age  Given up
1  Payments  down    1h        -          never     -
2  Messages  down    1h        2m         15m       17m       1h

Why functions stayed down
-------------------------
Payments: no room (it needs 3 machines, with 0 left after higher functions)
Messages: no room (it needs 1 machine, with 0 left after higher functions)

Systems
-------
System  Machines  Failed cutoffs  Original cut off  Writes opened  Now
core    3         0               1m                never          off
mail    1         0               1m                15m            off

Timeline
--------
 0s  Payments: chosen for recovery
 0s  Messages: chosen for recovery
 0s    core: replacement starting
 0s    mail: replacement starting
 1m    core: original refused a test write, cutoff confirmed
 1m    mail: original refused a test write, cutoff confirmed
10m  AFTERSHOCK: 2 machines lost, 2 left
10m  Payments: given up, no room (it needs 3 machines, with 2 left after higher functions)
10m    core: replacement stopped
15m    mail: replacement accepts writes
15m  Messages: BACK IN SERVICE
 1h  AFTERSHOCK: 2 machines lost, 0 left
 1h  Messages: given up, no room (it needs 1 machine, with 0 left after higher functions)
 1h    mail: replacement stopped
