# Standby Site Recovery Drill

Rehearses losing a bank's main computer center. Given the business functions in order of priority,
it cuts off the old systems and starts their replacements concurrently at a smaller standby site, and
gives up lesser functions when an aftershock removes machines. Its account says when each function
returned, how old its data was and why any stayed down. It's all a simulation on a simulated clock,
so it touches no real system, and a drill of hours takes moments.

    stet build
    tmp/main examples/bank.json              # prints the account
    tmp/main --timeline examples/bank.json   # and every event, in order

Part of that account:

    #  Function            Result    Deadline  Data lost  Returned  Data age  Given up
    1  Cash and cards      on time   1h        30s        36m       36m30s
    2  Interbank payments  on time   2h        5m         40m       45m
    3  Treasury            down      2h        -          never     -
    4  Online banking      20m late  1h        15m        1h20m     1h35m
    5  Loan servicing      down      8h        4h         50m       4h50m     2h
    6  Management reports  down      48h       -          never     -

    Treasury: no cutoff was confirmed for dealing desk, which may still be writing at the main site
    Loan servicing: no room (it needs 3 machines, with 1 left after higher functions)

*Data lost* is how old the function's oldest copy was when the earthquake struck, and *Data age* is
how old it was when the function returned. A table of systems then sets the time of each cutoff
beside the time that its replacement first accepted writes.

The exit code is 0 if the drill ran, whatever it found, 2 for a bad plan or command line, and 1 if
the drill or its account couldn't be finished.

## The plan
A plan is a JSON file, or `-` for standard input. Times are written as `90s`, `1h30m` or `2d`.
Deadlines and aftershocks are counted from the earthquake.

| Field | Meaning |
|-|-|
| `machines` | The standby site's capacity |
| `cutoff_attempts` | How many times a cutoff is tried before it's given up. Optional, and 3 by default |
| `systems` | Each has a `name`, the `machines` that it takes, its replacement's `startup` time, the time of one `cutoff` attempt, and the `copy_age` of the standby's data at the earthquake |
| `systems[].cutoff_faults` | Optional. What goes wrong with the first attempts, in order: `"still_writable"` or `"no_answer"` |
| `functions` | The most important first. Each has a `name`, the systems that it `needs` and a `deadline` |
| `aftershocks` | Optional. Each has a time `at` and a number of `machines_lost` |

An attempt orders the original cut off, and then tries a write through it. Only a refused write
confirms the cutoff.

A plan of 10,000 systems, each with its own times, takes about 2 seconds, and one of 50,000 about 30.

## What's proved
For every plan, and whatever news reaches the standby site in whatever order:
- **A replacement never accepts writes until the original is confirmed cut off.** A worker reports a
  cutoff only after that very original has refused a write, and the site opens a replacement only on
  such a report. Carrying the report from the worker to the site is only tested.
- **A shared system stays up while any retained function needs it.** A system is off just when no
  retained function needs it, and once it accepts writes it goes on doing so until then.
- **A function is never sacrificed to make room for one of lower priority.** It's retained unless one
  of its cutoffs was given up, or it wouldn't fit beside the retained functions above it alone.
- What's starting or running fits on the machines that the reported aftershocks have left.
- A function counts as back just when it's retained and all of its systems accept writes.

## What's only tested
- That a drill ends with every retained function back, and the time of each return. Generated drills
  are compared, minute by minute, with a plain model.
- That the order in which tasks run doesn't change what happens.
- Reading the plan, and the account's times, data ages, deadlines, reasons and wording.

Indexes and sums are checked at run time.
