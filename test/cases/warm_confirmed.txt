Functions: 1 on time, 0 late, 0 down
Machines: 4 at first, 4 left, 4 in use
Times are counted from the earthquake.

Functions
---------
#  Function  Result   Deadline  Data lost  Returned  Data age  Given up
1  Banking   on time  1h        1m         40m       41m

Systems
-------
System    Machines  Failed cutoffs  Original cut off  Writes opened  Now
database  1         0               1m                30m            up
portal    1         0               2m                30m            up
cards     1         0               30m               30m            up
loans     1         0               40m               40m            up

Timeline
--------
 0s  Banking: chosen for recovery
 0s    database: replacement starting
 0s    portal: replacement waiting for database
 0s    cards: replacement waiting for database
 0s    loans: replacement waiting for database
 1m    database: original refused a test write, cutoff confirmed
 2m    portal: original refused a test write, cutoff confirmed
30m    cards: original refused a test write, cutoff confirmed
30m    database: replacement accepts writes
30m    portal: replacement already running
30m    cards: replacement already running
30m    loans: replacement already running, read-only until the cutoff is confirmed
30m    portal: replacement accepts writes
30m    cards: replacement accepts writes
40m    loans: original refused a test write, cutoff confirmed
40m    loans: replacement accepts writes
40m  Banking: BACK IN SERVICE
