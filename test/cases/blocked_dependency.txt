Functions: 0 on time, 1 late, 1 down
Machines: 6 at first, 6 left, 4 in use
Originals that may still be writing: prices, desk
Times are counted from the earthquake.

Functions
---------
#  Function  Result   Deadline  Data lost  Returned  Data age  Given up
1  Treasury  down     2h        -          never     -
2  Lending   5m late  1h        2h         1h5m      3h5m

Why functions stayed down
-------------------------
Treasury: no cutoff was confirmed for desk, prices, which may still be writing at the main site

Why functions were late
-----------------------
Lending: files given machines at 40m, files up at 50m, loans up at 1h5m

Systems
-------
System  Machines  Failed cutoffs  Original cut off  Writes opened  Now
prices  1         2               NOT CONFIRMED     never          off
risk    2         0               1m                never          off
desk    2         2               NOT CONFIRMED     never          off
files   2         0               1m                50m            up
loans   2         0               1m                1h5m           up
