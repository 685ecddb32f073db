Functions: 0 on time, 3 late, 0 down
Machines: 5 at first, 5 left, 5 in use
Times are counted from the earthquake.

Functions
---------
#  Function       Result   Deadline  Data lost  Returned  Data age  Given up
1  Remote access  5m late  5m        0s         10m       10m
2  Branches       5m late  30m       2m         35m       37m
3  Phones         5m late  5m        0s         10m       10m

Why functions were late
-----------------------
Remote access: keys given machines at 0s, keys up at 10m, proxy up at 10m
Branches: switch cut off at 30m, switch up at 30m, tills up at 35m
Phones: network given machines at 0s, network up at 10m

Systems
-------
System   Machines  Failed cutoffs  Original cut off  Writes opened  Now
keys     1         0               10m               10m            up
network  1         0               1m                10m            up
proxy    1         0               1m                10m            up
switch   1         0               30m               30m            up
tills    1         0               1m                35m            up
