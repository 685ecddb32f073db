# Standby Site Recovery Drill

Rehearses losing a bank's main computer center. Given the business functions in order of priority,
it cuts off the old systems and starts their replacements concurrently at a smaller standby site, and
gives up lesser functions when an aftershock removes machines. Its account says when each function
returned, how old its data was and why any was late or stayed down. It's all a simulation on a
simulated clock, so it touches no real system, and a drill of hours takes moments.

    stet build
    tmp/main examples/bank.json              # prints the account
    tmp/main --timeline examples/bank.json   # and every event, in order

Part of that account:

    #  Function            Result    Deadline  Data lost  Returned  Data age  Given up
    1  Cash and cards      on time   1h        30s        36m       36m30s
    2  Interbank payments  on time   2h        5m         40m       45m
    3  Treasury            down      2h        -          never     -
    4  Online banking      20m late  1h        15m        1h20m     1h35m
    5  Loan servicing      down      8h        4h         50m       4h50m     2h
    6  Management reports  down      48h       -          never     -

    Treasury: no cutoff was confirmed for dealing desk, which may still be writing at the main site
    Loan servicing: no room (it needs 3 machines, with 1 left after higher functions)

    Online banking: web portal given machines at 45m, web portal up at 1h20m

*Data lost* is how old the function's oldest copy was when the earthquake struck, and *Data age* is
how old it was when the function returned, even if a system that it shares accepted writes earlier.
The machines that a function "needs" leave out any system
that higher functions already keep running, as they do Loan servicing's ledger. A table of systems
then sets the time of each cutoff beside the time that its replacement first accepted writes.

"Data lost" counts only what the earthquake lost. The drill doesn't follow writes accepted at the
standby site, so "Data age" always counts from the copy made before the earthquake. If a function is
given up and returns again, neither figure says what became of the business that it had done there.

If any cutoff was given up, the summary at the top names each such system, needed or not, in the
order of `systems`:

    Originals that may still be writing: dealing desk

The exit code is 0 if the drill ran, whatever it found, 2 for a bad plan or command line, and 1 if
the drill or its account couldn't be finished. A bug that's caught at run time may give 101 instead.

## The plan
A plan is a JSON file, or `-` for standard input. Times are written as `90s`, `1h30m` or `2d`.
Deadlines and aftershocks are counted from the earthquake.

| Field | Meaning |
|-|-|
| `machines` | The standby site's capacity |
| `cutoff_attempts` | How many times a cutoff is tried before it's given up. Optional, and 3 by default |
| `systems` | Each has a `name`, the `machines` that it takes, its replacement's `startup` time, the time of one `cutoff` attempt, and the `copy_age` of the standby's data at the earthquake |
| `systems[].cutoff_faults` | Optional. What goes wrong with the first attempts, in order: `"still_writable"` or `"no_answer"` |
| `systems[].depends_on` | Optional. The systems that have to accept writes before this one's startup can begin. They may stand anywhere in `systems`, but mustn't form a loop |
| `systems[].warm` | Optional, and `false` by default. `true` if its replacement is kept running at the standby site |
| `functions` | The most important first. Each has a `name`, the systems that it `needs` and a `deadline` |
| `aftershocks` | Optional. Each has a time `at` and a number of `machines_lost` |

An attempt orders the original cut off, and then tries a write through it. Only a refused write
confirms the cutoff.

Time grows with the number of systems times the number of instants at which something happens. If
each system has its own times, 5,000 take a second or two. Time and memory also grow with all that
each function needs. A chain of 5,000 systems takes half a second and 40 MB with 100 functions along
it, but about 4 seconds and 1.2 GB with a function for every system. It takes about the same with
every cutoff given up at its own time, or with 1,000 aftershocks. Very long lists of `needs` are
slower: the chain takes 20 to 30 seconds if 500 functions each list every system.

## Dependencies
A function needs the systems that it lists and all that they depend on, however indirectly. That's
what "needs" means in the account and in every rule below. A replacement takes its machines as soon
as it's needed, and then waits until all that it depends on accept writes. test/cases has some plans
with their accounts.

Each late function has a line about its last return, which is never shortened:

    Cash: ledger cut off at 20m, ledger up at 20m, cards up at 35m

It ends with whichever listed system was up last. Before each system that had to wait comes its
dependency that was up last. The line begins at a system whose cutoff came after its startup had
finished, or else at one that started as soon as it was given machines. Ties go to the earliest in
`systems`.

## Warm replacements
If the first choice of functions needs a warm system, its replacement takes its machines as usual and
skips its startup. It's read-only from 0s, and accepts writes the moment that its cutoff is confirmed.
The timeline has this in the place of its "starting" and "ready" lines:

    ledger: replacement already running, read-only until the cutoff is confirmed

One that depends on other systems first waits until they all accept writes, as any replacement does,
and skips its startup then. If an earlier line has confirmed its cutoff, its own line says just
"replacement already running". In a late function's line, a skipped startup begins and finishes when
the wait ends, or at 0s if there was none.

A warm system that the first choice doesn't need is off from the earthquake. Once it has been off,
for that reason or because it was stopped, it needs its whole startup like any other. Being warm never
affects which functions are chosen, or the age of a copy.

## What's proved
The standby site acts on *news*: that a cutoff was confirmed or given up, that a startup finished, or
that an aftershock took machines. A *journal* records what the site does, and the account is worked
out from that.

These hold of the site for every plan, whatever news reaches it and in whatever order:
- **A replacement never accepts writes until the original is confirmed cut off.** A cutoff is
  confirmed only after that very original has refused a write, within the plan's attempts.
- **A shared system stays up while any retained function needs it.** It's never stopped or started
  afresh, even if it's still waiting, starting or read-only. It's off once none needs it.
- **A function is never sacrificed to make room for one of lower priority.** It's retained just when
  none of its cutoffs was given up, and it fits beside the retained functions above it.
- **A replacement is never starting, read-only or accepting writes unless every system that it
  depends on accepts writes.** That goes for a warm one too. Once they all do, it waits no longer.
- **A warm replacement that has never been off spends no time on its startup.** Once it's running
  and its cutoff is confirmed, it accepts writes the next time that the site acts. That no time
  passes before then is only tested.
- **A replacement that has been off never skips its startup.** Nor does one that isn't warm. What's
  proved is that it waits for news that its startup has finished. That this takes its whole
  `startup` time is only tested.
- A needed replacement accepts writes as soon as the site has news of both its confirmed cutoff and
  the end of its startup. A confirmed cutoff is never undone.
- What's waiting, starting or running fits on the machines that are left.
- The search for what a function needs finds its listed systems and all that they depend on.

These hold of what goes into the account:
- A system has a time under "Original cut off" just when the journal has its confirmed cutoff. Any
  time under "Writes opened" has such a cutoff beside it that's no later.
- The originals found for the summary's warning are just those that have no confirmed cutoff in the
  journal, in the order of `systems`. That the summary prints them is only tested.
- A function is on time or late only if it's retained and all its systems accept writes at the end.
  It's judged by one of its returns in the journal. That this is the last one is only tested.
- The reason that a function stayed down is true of the site at the end. It gives just those of its
  systems whose cutoffs were given up, or else the machines that it needs and those that higher
  functions leave.
- Just the late functions have steps under "Why functions were late", and the journal has each step,
  for that system and at that time.
- "Data lost" is the age of the function's oldest copy, and "Data age" is that plus the time of the
  return.
- The account is of the very plan that the command read.

The proofs don't cover the wording or layout of the account, or the other figures in it. Nor would
they cover a new way, other than news, for a confirmed cutoff to reach the site.

## What's only tested
- That the news is true to the plan, and reaches the site once and on time. A confirmed cutoff is
  proved to be true, but the rules above take all other news on trust: that a cutoff was given up,
  that a startup finished, and how many machines an aftershock took.
- That a drill ends, and the time of every cutoff, return and loss of service. Generated drills are
  compared, minute by minute, with a plain model.
- The printed account. All of it is compared with the model's on generated plans, some of them read
  from JSON by the command itself, and some so crowded that functions are given up and come back.
- That the order in which tasks run changes neither the account nor the timeline. Some orders are
  tried for each generated plan.
- The timeline. The time and words of each line are compared with the model's on generated plans,
  no line has a function back without all its systems or awaits a cutoff that an earlier line
  confirmed, and no start is listed before the writes that it waited for.
- That a late function's steps follow the right chain, and are each system's most recent.
- That being warm changes no choice of functions, and makes no system later. Generated drills are
  compared with the same drills with nothing warm.
- That each printed time reads back as the same time.
- Reading the plan, matching its names, and refusing a bad one, such as one with a loop.

## What's checked at run time
The command fails, and prints no account, if a retained function isn't back at the end, if a late
function's last step isn't at its last return, if a function's needs leave out a dependency, if time
would pass while a worker is busy or would run backward, or if an index or a sum is out of range.
