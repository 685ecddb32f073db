# Standby Site Recovery Drill

Rehearses losing a bank's main computer center. Given the business functions in order of priority,
it cuts off the old systems and starts their replacements concurrently at a smaller standby site, and
gives up lesser functions when an aftershock removes machines. Its account says when each function
returned, how old its data was and why any was late or stayed down. It's all a simulation on a
simulated clock, so it touches no real system, and a drill of hours takes moments.

    stet build
    tmp/main examples/bank.json              # prints the account
    tmp/main --timeline examples/bank.json   # and every event, in order

Part of that account:

    #  Function            Result    Deadline  Data lost  Returned  Data age  Given up
    1  Cash and cards      on time   1h        30s        36m       36m30s
    2  Interbank payments  on time   2h        5m         40m       45m
    3  Treasury            down      2h        -          never     -
    4  Online banking      20m late  1h        15m        1h20m     1h35m
    5  Loan servicing      down      8h        4h         50m       4h50m     2h
    6  Management reports  down      48h       -          never     -

    Treasury: no cutoff was confirmed for dealing desk, which may still be writing at the main site
    Loan servicing: no room (it needs 3 machines, with 1 left after higher functions)

    Online banking: web portal given machines at 45m, web portal up at 1h20m

*Data lost* is how old the function's oldest copy was when the earthquake struck, and *Data age* is
how old it was when the function returned. The machines that a function "needs" leave out any system
that higher functions already keep running, as they do Loan servicing's ledger. A table of systems
then sets the time of each cutoff beside the time that its replacement first accepted writes.

The exit code is 0 if the drill ran, whatever it found, 2 for a bad plan or command line, and 1 if
the drill or its account couldn't be finished. A bug that's caught at run time may give 101 instead.

## The plan
A plan is a JSON file, or `-` for standard input. Times are written as `90s`, `1h30m` or `2d`.
Deadlines and aftershocks are counted from the earthquake.

| Field | Meaning |
|-|-|
| `machines` | The standby site's capacity |
| `cutoff_attempts` | How many times a cutoff is tried before it's given up. Optional, and 3 by default |
| `systems` | Each has a `name`, the `machines` that it takes, its replacement's `startup` time, the time of one `cutoff` attempt, and the `copy_age` of the standby's data at the earthquake |
| `systems[].cutoff_faults` | Optional. What goes wrong with the first attempts, in order: `"still_writable"` or `"no_answer"` |
| `systems[].depends_on` | Optional. The systems that have to accept writes before this one's startup can begin. They may stand anywhere in `systems`, but mustn't form a loop |
| `systems[].warm` | Optional, and `false` by default. `true` if its replacement is kept running at the standby site |
| `functions` | The most important first. Each has a `name`, the systems that it `needs` and a `deadline` |
| `aftershocks` | Optional. Each has a time `at` and a number of `machines_lost` |

An attempt orders the original cut off, and then tries a write through it. Only a refused write
confirms the cutoff.

Time grows with the number of systems times the number of instants at which something happens. If
each system has its own times, 5,000 take a second or two. Time and memory also grow with all that
each function needs. A chain of 5,000 systems takes half a second and 40 MB with 100 functions along
it, but about 4 seconds and 1 GB with a function for every system.

## Dependencies
A function needs the systems that it lists and all that they depend on, however indirectly. That's
what "needs" means in the account and in every rule below. A replacement takes its machines as soon
as it's needed, and then waits until all that it depends on accept writes. test/cases has some plans
with their accounts.

Each late function has a line about its last return:

    Cash: ledger cut off at 20m, ledger up at 20m, cards up at 35m

It ends with whichever listed system was up last. Before each system that had to wait comes its
dependency that was up last. The line begins at a system whose cutoff came after its startup had
finished, or else at one that started as soon as it was given machines. Ties go to the earliest in
`systems`.

## Warm replacements
If the first choice of functions needs a warm system, its replacement takes its machines as usual and
skips its startup. It's read-only from 0s, and accepts writes the moment that its cutoff is confirmed.
The timeline has this in the place of its "starting" and "ready" lines:

    ledger: replacement already running, read-only until the cutoff is confirmed

One that depends on other systems first waits until they all accept writes, as any replacement does,
and skips its startup then. In a late function's line, a skipped startup begins and finishes at that
moment, or at 0s if there was no wait.

A warm system that the first choice doesn't need is off from the earthquake. Once it has been off,
for that reason or because it was stopped, it needs its whole startup like any other.

## What's proved
For every plan, and whatever news reaches the standby site in whatever order:
- **A replacement never accepts writes until the original is confirmed cut off.** The site opens one
  only while it holds evidence that that very original refused a write. It hears only the news that
  was posted, and such evidence is posted only after the plan's simulated original has run out of
  faults within the plan's attempts. The rows of the account's table of systems show a cutoff just
  when the journal has its evidence, and each time of first writes has one beside it that's no later.
- **A shared system stays up while any retained function needs it.** A system is off just when no
  retained function needs it. Until then it's never stopped or started afresh, whether it's
  waiting, starting, read-only or accepting writes.
- **A function is never sacrificed to make room for one of lower priority.** It's retained just when
  none of its cutoffs was given up, and it fits beside the retained functions above it alone.
- **A replacement is never starting, read-only or accepting writes unless every system that it
  depends on accepts writes.** That goes for a warm one too. One that's needed starts, or skips its
  startup, as soon as they all do.
- **A warm replacement that has never been off spends no time on its startup.** If the first choice
  needs it, it's never starting unless it has been stopped. Once it's already running and its cutoff
  is confirmed, it accepts writes the next time that the site takes in news. That no time passes
  before then is only tested.
- **A replacement that has been off never skips its startup.** Nor does one that isn't warm.
- The search for what a function needs finds its listed systems and all that they depend on. Each
  system that it adds is a dependency of one that it found.
- What's waiting, starting or running fits on the machines that the reported aftershocks have left.
- The site acts on what it hears. A confirmed cutoff is never ignored or undone. A needed replacement
  that doesn't skip its startup accepts writes as soon as it has heard of both its cutoff and the end
  of that startup, and no sooner. A worker gives up a cutoff only when the last attempt has failed.
- A function is found to be on time or late only if it's retained and all its systems accept writes
  at the end. Which of the two, and by how much, follows from its last listed return.
- The reason found for a function that's down is true of the site at the end: just those of its
  systems whose cutoffs were given up, or both the machines that it needs and those that higher
  functions leave.
- A function is given steps just when it's late, and the journal has each step, of that very system,
  at that time. The journal notes a system only in the state that it's in.
- The data that's found to be lost is the age of the function's oldest copy, and each data age is
  that plus the time of the return.
- What the command prints of a drill begins with the account of the very plan that it read.

The proofs stop at the findings and at those rows, and don't cover the text that's made from them.
Nor do they say that a drill ends, or that news arrives. Only `src/cutoff.stet` can make evidence of
a cutoff. False evidence from there can't be posted as news, but a new way for evidence to reach the
site would need a claim of its own.

## What's only tested
- That a drill ends, that each worker's news reaches the site once and on time, and so the time of
  every cutoff, return and loss of service. Generated drills are compared, minute by minute, with a
  plain model.
- The printed account. All of it is compared with the model's on generated plans, some of them read
  from JSON by the command itself, and some so crowded that functions are given up and come back.
- That the order in which tasks run changes neither the account nor the timeline. Some orders are
  tried for each generated plan.
- The timeline. The time and words of each line are compared with the model's on generated plans,
  no line has a function back without all its systems, and no start is listed before the writes that
  it waited for.
- That a late function's steps follow the right chain, and are each system's most recent.
- That being warm changes no choice of functions, and makes no system later. Generated drills are
  compared with the same drills with nothing warm.
- That each printed time reads back as the same time.
- Reading the plan, and refusing a bad one, such as one with a loop.

## What's checked at run time
The command fails, and prints no account, if a retained function isn't back at the end, if a late
function's last step isn't at its last return, if a function's needs leave out a dependency, if time
would pass while a worker is busy or would run backward, or if an index or a sum is out of range.
