Functions: 0 on time, 0 late, 4 down
Machines: 4 at first, 4 left, 0 in use
Originals that may still be writing: s0, s1, s2, s3
Times are counted from the earthquake.

Functions
---------
#  Function  Result  Deadline  Data lost  Returned  Data age  Given up
1  f0        down    168h      -          never     -
2  f1        down    168h      -          never     -
3  f2        down    168h      -          never     -
4  f3        down    168h      -          never     -

Why functions stayed down
-------------------------
f0: no cutoff was confirmed for s0, which may still be writing at the main site
f1: no cutoff was confirmed for s1, s0, which may still be writing at the main site
f2: no cutoff was confirmed for s2, s0, s1, which may still be writing at the main site
f3: no cutoff was confirmed for s3, s0, s1, s2, which may still be writing at the main site

Systems
-------
System  Machines  Failed cutoffs  Original cut off  Writes opened  Now
s0      1         3               NOT CONFIRMED     never          off
s1      1         3               NOT CONFIRMED     never          off
s2      1         3               NOT CONFIRMED     never          off
s3      1         3               NOT CONFIRMED     never          off
