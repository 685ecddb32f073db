Functions: 0 on time, 1 late, 1 down
Machines: 6 at first, 4 left, 2 in use
Originals that may still be writing: dealing desk
Times are counted from the earthquake.

Functions
---------
#  Function  Result    Deadline  Data lost  Returned  Data age  Given up
1  Treasury  down      2h        -          never     -
2  Loans     35m late  1h        4h         5m        4h5m      20m
                                            1h35m     5h35m

Why functions stayed down
-------------------------
Treasury: no cutoff was confirmed for dealing desk, which may still be writing at the main site

Why functions were late
-----------------------
Loans: loan book given machines at 45m, loan book up at 1h35m

Systems
-------
System        Machines  Failed cutoffs  Original cut off  Writes opened  Now
dealing desk  4         1               NOT CONFIRMED     never          off
loan book     2         0               5m                5m             up

Timeline
--------
   0s  Treasury: chosen for recovery
   0s  Loans: chosen for recovery
   0s    dealing desk: replacement starting
   0s    loan book: replacement already running, read-only until the cutoff is confirmed
   5m    loan book: original refused a test write, cutoff confirmed
   5m    loan book: replacement accepts writes
   5m  Loans: BACK IN SERVICE
  20m  AFTERSHOCK: 2 machines lost, 4 left
  20m  Loans: given up, no room (it needs 2 machines, with 0 left after higher functions)
  20m    loan book: replacement stopped
  45m    dealing desk: cutoff attempt 1 got no answer
  45m    dealing desk: cutoff given up, original may still be writing
  45m  Treasury: given up, as it needs a system that couldn't be cut off
  45m    dealing desk: replacement stopped
  45m  Loans: chosen for recovery
  45m    loan book: replacement starting
1h35m    loan book: replacement accepts writes
1h35m  Loans: BACK IN SERVICE
