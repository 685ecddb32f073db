Functions: 2 on time, 0 late, 1 down
Machines: 7 at first, 6 left, 4 in use
Originals that may still be writing: dealing desk
Times are counted from the earthquake.

Functions
---------
#  Function  Result   Deadline  Data lost  Returned  Data age  Given up
1  Cash      on time  0s        5s         0s        5s
2  Treasury  down     2h        -          never     -
3  Loans     on time  1h        4h         1h        5h

Why functions stayed down
-------------------------
Treasury: no cutoff was confirmed for dealing desk, which may still be writing at the main site

Systems
-------
System        Machines  Failed cutoffs  Original cut off  Writes opened  Now
ledger        2         0               0s                0s             up
dealing desk  3         1               NOT CONFIRMED     never          off
loan book     2         0               5m                1h             up
