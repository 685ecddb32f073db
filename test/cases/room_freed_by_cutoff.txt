Functions: 1 on time, 0 late, 2 down
Machines: 7 at first, 7 left, 5 in use
Originals that may still be writing: dealing desk
Times are counted from the earthquake.

Functions
---------
#  Function        Result   Deadline  Data lost  Returned  Data age  Given up
1  Treasury        down     2h        -          never     -
2  Online banking  on time  1h        15m        55m       1h10m
3  Reporting       down     8h        1h         10m       1h10m     30m

Why functions stayed down
-------------------------
Treasury: no cutoff was confirmed for dealing desk, which may still be writing at the main site
Reporting: no room (it needs 3 machines, with 2 left after higher functions)

Systems
-------
System        Machines  Failed cutoffs  Original cut off  Writes opened  Now
directory     1         0               1m                5m             off
dealing desk  3         1               NOT CONFIRMED     never          off
portal        5         0               2m                55m            up
reports       2         0               2m                10m            off
