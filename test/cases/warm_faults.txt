Functions: 0 on time, 1 late, 1 down
Machines: 8 at first, 8 left, 3 in use
Originals that may still be writing: dealing desk
Times are counted from the earthquake.

Functions
---------
#  Function  Result   Deadline  Data lost  Returned  Data age  Given up
1  Cards     2m late  10m       30s        12m       12m30s
2  Treasury  down     2h        -          never     -

Why functions stayed down
-------------------------
Treasury: no cutoff was confirmed for dealing desk, which may still be writing at the main site

Why functions were late
-----------------------
Cards: card switch cut off at 12m, card switch up at 12m

Systems
-------
System        Machines  Failed cutoffs  Original cut off  Writes opened  Now
card switch   3         1               12m               12m            up
dealing desk  5         2               NOT CONFIRMED     never          off
