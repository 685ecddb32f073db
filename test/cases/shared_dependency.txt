Functions: 1 on time, 0 late, 1 down
Machines: 9 at first, 7 left, 5 in use
Times are counted from the earthquake.

Functions
---------
#  Function   Result   Deadline  Data lost  Returned  Data age  Given up
1  Payments   on time  20m       1m         20m       21m
2  Reporting  down     4h        6h         25m       6h25m     1h

Why functions stayed down
-------------------------
Reporting: no room (it needs 4 machines, with 2 left after higher functions)

Systems
-------
System    Machines  Failed cutoffs  Original cut off  Writes opened  Now
database  3         0               1m                10m            up
gateway   2         0               1m                20m            up
store     3         0               1m                20m            off
reports   1         0               1m                25m            off
