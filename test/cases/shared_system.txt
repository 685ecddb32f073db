Functions: 1 on time, 0 late, 1 down
Machines: 6 at first, 5 left, 4 in use
Times are counted from the earthquake.

Functions
---------
#  Function  Result   Deadline  Data lost  Returned  Data age  Given up
1  Cash      on time  30m       30s        30m       30m30s
2  Lending   down     2h        -          never     -

Why functions stayed down
-------------------------
Lending: no room (it needs 2 machines, with 1 left after higher functions)

Systems
-------
System  Machines  Failed cutoffs  Original cut off  Writes opened  Now
ledger  3         2               30m               30m            up
cards   1         0               2m                5m             up
loans   2         0               3m                10m            off

Timeline
--------
 0s  Cash: chosen for recovery
 0s  Lending: chosen for recovery
 0s    ledger: replacement starting
 0s    cards: replacement starting
 0s    loans: replacement starting
 2m    cards: original refused a test write, cutoff confirmed
 3m    loans: original refused a test write, cutoff confirmed
 5m    cards: replacement accepts writes
10m    ledger: cutoff attempt 1 left the original writable
10m    loans: replacement accepts writes
20m    ledger: cutoff attempt 2 got no answer
20m    ledger: replacement ready, read-only until the cutoff is confirmed
25m  AFTERSHOCK: 1 machine lost, 5 left
25m  Lending: given up, no room (it needs 2 machines, with 1 left after higher functions)
25m    loans: replacement stopped
30m    ledger: original refused a test write, cutoff confirmed
30m    ledger: replacement accepts writes
30m  Cash: BACK IN SERVICE
