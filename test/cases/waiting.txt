Functions: 0 on time, 1 late, 1 down
Machines: 6 at first, 5 left, 5 in use
Times are counted from the earthquake.

Functions
---------
#  Function   Result   Deadline  Data lost  Returned  Data age  Given up
1  Cash       5m late  30m       30s        35m       35m30s
2  Reporting  down     8h        -          never     -

Why functions stayed down
-------------------------
Reporting: no room (it needs 1 machine, with 0 left after higher functions)

Why functions were late
-----------------------
Cash: ledger cut off at 20m, ledger up at 20m, cards up at 35m

Systems
-------
System   Machines  Failed cutoffs  Original cut off  Writes opened  Now
ledger   3         1               20m               20m            up
cards    2         0               1m                35m            up
reports  1         0               2m                never          off

Timeline
--------
 0s  Cash: chosen for recovery
 0s  Reporting: chosen for recovery
 0s    ledger: replacement starting
 0s    cards: replacement waiting for ledger
 0s    reports: replacement waiting for ledger, cards
 1m    cards: original refused a test write, cutoff confirmed
 2m    reports: original refused a test write, cutoff confirmed
 5m    ledger: replacement ready, read-only until the cutoff is confirmed
10m    ledger: cutoff attempt 1 got no answer
20m    ledger: original refused a test write, cutoff confirmed
20m    ledger: replacement accepts writes
20m    cards: replacement starting
25m  AFTERSHOCK: 1 machine lost, 5 left
25m  Reporting: given up, no room (it needs 1 machine, with 0 left after higher functions)
25m    reports: replacement stopped
35m    cards: replacement accepts writes
35m  Cash: BACK IN SERVICE
