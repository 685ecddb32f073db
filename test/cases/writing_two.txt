Functions: 1 on time, 0 late, 1 down
Machines: 6 at first, 6 left, 3 in use
Originals that may still be writing: Night batch, dealing desk
Times are counted from the earthquake.

Functions
---------
#  Function  Result   Deadline  Data lost  Returned  Data age  Given up
1  Cash      on time  1h        1m         10m       11m
2  Treasury  down     2h        -          never     -

Why functions stayed down
-------------------------
Treasury: no cutoff was confirmed for dealing desk, which may still be writing at the main site

Systems
-------
System        Machines  Failed cutoffs  Original cut off  Writes opened  Now
Night batch   1         2               NOT CONFIRMED     never          off
ledger        3         1               4m                10m            up
dealing desk  2         2               NOT CONFIRMED     never          off
