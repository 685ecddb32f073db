Functions: 0 on time, 0 late, 0 down
Machines: 0 at first, 0 left, 0 in use
Times are counted from the earthquake.

Functions
---------
#  Function  Result  Deadline  Data lost  Returned  Data age  Given up

Systems
-------
System  Machines  Failed cutoffs  Original cut off  Writes opened  Now
