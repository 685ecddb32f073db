# Standby Site Recovery Drill

This command lets earthquake planners rehearse losing a bank's main computer center. You give it a
plan, which lists the business functions in order of priority, the systems that they need and the
size of a smaller standby site. It cuts off the original systems, starts their replacements side by
side, and gives up lesser functions when an aftershock removes machines. Then it prints an account of
when each function returned, how old its data was and why any was late or stayed down.

It's all a simulation on a simulated clock. It touches no real system, and a drill of hours takes
moments.

## Running a drill
This plan is in examples/small.json. The ledger is kept warm at the standby site, but the first
attempt to cut off its original gets no answer. The card system can't start until the ledger accepts
writes. After two hours, an aftershock takes a machine.

    {
      "machines": 8,
      "systems": [
        {"name": "ledger", "machines": 3, "startup": "25m", "cutoff": "10m", "copy_age": "5s",
         "warm": true, "cutoff_faults": ["no_answer"]},
        {"name": "cards", "machines": 1, "startup": "15m", "cutoff": "2m", "copy_age": "30s",
         "depends_on": ["ledger"]},
        {"name": "gateway", "machines": 2, "startup": "40m", "cutoff": "5m", "copy_age": "1m"},
        {"name": "loan book", "machines": 2, "startup": "50m", "cutoff": "5m", "copy_age": "4h"}
      ],
      "functions": [
        {"name": "Cash", "needs": ["cards"], "deadline": "30m"},
        {"name": "Payments", "needs": ["ledger", "gateway"], "deadline": "1h"},
        {"name": "Lending", "needs": ["ledger", "loan book"], "deadline": "8h"}
      ],
      "aftershocks": [{"at": "2h", "machines_lost": 1}]
    }

Build the program, and give it the plan:

    stet build
    tmp/main examples/small.json

The drill prints this account:

    Functions: 1 on time, 1 late, 1 down
    Machines: 8 at first, 7 left, 6 in use
    Times are counted from the earthquake.

    Functions
    ---------
    #  Function  Result   Deadline  Data lost  Returned  Data age  Given up
    1  Cash      5m late  30m       30s        35m       35m30s
    2  Payments  on time  1h        1m         40m       41m
    3  Lending   down     8h        4h         50m       4h50m     2h

    Why functions stayed down
    -------------------------
    Lending: no room (it needs 2 machines, with 1 left after higher functions)

    Why functions were late
    -----------------------
    Cash: ledger cut off at 20m, ledger up at 20m, cards up at 35m

    Systems
    -------
    System     Machines  Failed cutoffs  Original cut off  Writes opened  Now
    ledger     3         1               20m               20m            up
    cards      1         0               2m                35m            up
    gateway    2         0               5m                40m            up
    loan book  2         0               5m                50m            off

If you run `tmp/main --timeline examples/small.json`, it goes on to list every event in order:

    Timeline
    --------
     0s  Cash: chosen for recovery
     0s  Payments: chosen for recovery
     0s  Lending: chosen for recovery
     0s    ledger: replacement already running, read-only until the cutoff is confirmed
     0s    cards: replacement waiting for ledger
     0s    gateway: replacement starting
     0s    loan book: replacement starting
     2m    cards: original refused a test write, cutoff confirmed
     5m    gateway: original refused a test write, cutoff confirmed
     5m    loan book: original refused a test write, cutoff confirmed
    10m    ledger: cutoff attempt 1 got no answer
    20m    ledger: original refused a test write, cutoff confirmed
    20m    ledger: replacement accepts writes
    20m    cards: replacement starting
    35m    cards: replacement accepts writes
    35m  Cash: BACK IN SERVICE
    40m    gateway: replacement accepts writes
    40m  Payments: BACK IN SERVICE
    50m    loan book: replacement accepts writes
    50m  Lending: BACK IN SERVICE
     2h  AFTERSHOCK: 1 machine lost, 7 left
     2h  Lending: given up, no room (it needs 2 machines, with 1 left after higher functions)
     2h    loan book: replacement stopped

There's a larger plan in examples/bank.json, and test/cases has more, with their accounts.

The exit code is 0 if the drill ran, whatever it found, 2 for a bad plan or command line, and 1 if
the drill or its account couldn't be finished. A bug that's caught at run time may give 101 instead.

## Reading the account
The summary at the top counts the functions and the machines. If any cutoff was given up, it also
names each such system, needed or not, in the order of `systems`. For examples/bank.json, it says:

    Originals that may still be writing: dealing desk

Under "Functions", *Data lost* is how old the function's oldest copy was when the earthquake struck.
*Data age* is how old that copy was when the function returned, even if a system that it shares
accepted writes earlier.

"Data lost" counts only what the earthquake lost. The drill doesn't follow writes accepted at the
standby site, so "Data age" always counts from the copy made before the earthquake. If a function is
given up and returns again, neither figure says what became of the business that it had done there.

Under "Why functions stayed down", a function either had no room or needs a system whose cutoff was
never confirmed. The machines that it "needs" leave out any system that higher functions already keep
running, which is why Lending's count leaves out the ledger.

Under "Why functions were late", each late function has a line about its last return, which is never
shortened. The line ends with whichever of the function's listed systems was up last. Before each
system that had to wait comes its dependency that was up last. The line begins at a system whose
cutoff came after its startup had finished, or else at one that started as soon as it was given
machines. Ties go to the earliest in `systems`. A warm replacement's skipped startup counts as begun
and finished when its wait ended, or at 0s if it had none.

The table under "Systems" sets the time of each cutoff beside the time that the replacement first
accepted writes.

## Writing a plan
A plan is a JSON file. To read it from standard input, give `-` in place of the file's name. Times
are written as `90s`, `1h30m` or `2d`. Deadlines and aftershocks are counted from the earthquake.

| Field | Meaning |
|-|-|
| `machines` | The standby site's capacity |
| `cutoff_attempts` | How many times a cutoff is tried before it's given up. Optional, and 3 by default |
| `systems` | Each has a `name`, the `machines` that it takes, its replacement's `startup` time, the time of one `cutoff` attempt, and the `copy_age` of the standby's data at the earthquake |
| `systems[].cutoff_faults` | Optional. What goes wrong with the first attempts, in order: `"still_writable"` or `"no_answer"` |
| `systems[].depends_on` | Optional. The systems that have to accept writes before this one's startup can begin. They may stand anywhere in `systems`, but mustn't form a loop |
| `systems[].warm` | Optional, and `false` by default. `true` if its replacement is kept running at the standby site |
| `functions` | The most important first. Each has a `name`, the systems that it `needs` and a `deadline` |
| `aftershocks` | Optional. Each has a time `at` and a number of `machines_lost` |

An attempt orders the original cut off, and then tries a write through it. Only a refused write
confirms the cutoff.

### Dependencies
A function needs the systems that it lists and all that they depend on, however indirectly. That's
what "needs" means in the account and in every rule below. A replacement takes its machines as soon
as it's needed, and then waits until all that it depends on accept writes.

### Warm replacements
If the first choice of functions needs a warm system, its replacement takes its machines as usual and
skips its startup. It's read-only from 0s, and accepts writes the moment that its cutoff is confirmed.
In the timeline, an "already running" line takes the place of its "starting" and "ready" lines, as it
does for the ledger above.

One that depends on other systems first waits until they all accept writes, as any replacement does,
and skips its startup then. If an earlier line has confirmed its cutoff, its own line says just
"replacement already running".

A warm system that the first choice doesn't need is off from the earthquake. Once it has been off,
for that reason or because it was stopped, it needs its whole startup like any other. Being warm
never affects which functions are chosen, or the age of a copy.

## Time and memory
A drill's time grows with the number of systems times the number of instants at which something
happens. Its time and memory also grow with all that each function needs. These rough figures are for
plans of 5,000 systems, and will vary with your computer.
- If each system has its own times, the drill takes a second or two.
- A chain with 100 functions along it takes half a second and 40 MB.
- A chain with a function for every system takes about 4 seconds and 1.2 GB. It takes about the same
  with every cutoff given up at its own time, or with 1,000 aftershocks.
- Very long lists of `needs` are slower. The chain takes 20 to 30 seconds if 500 functions each list
  every system.

## What's proved
`stet prove` checks the proofs, and `stet test --scripts` runs the tests.

The standby site acts on *news*: that a cutoff was confirmed or given up, that a startup finished, or
that an aftershock took machines. A *journal* records what the site does, and the account is worked
out from that.

These hold of the site for every plan, whatever news reaches it and in whatever order:
- **A replacement never accepts writes until the original is confirmed cut off.** A cutoff is
  confirmed only after that very original has refused a write, within the plan's attempts.
- **A shared system stays up while any retained function needs it.** It's never stopped or started
  afresh, even if it's still waiting, starting or read-only. It's off once none needs it.
- **A function is never sacrificed to make room for one of lower priority.** It's retained just when
  none of its cutoffs was given up, and it fits beside the retained functions above it.
- **A replacement is never starting, read-only or accepting writes unless every system that it
  depends on accepts writes.** That goes for a warm one too. Once they all do, it waits no longer.
- **A warm replacement that has never been off spends no time on its startup.** Once it's running
  and its cutoff is confirmed, it accepts writes the next time that the site acts. That no time
  passes before then is only tested.
- **A replacement that has been off never skips its startup.** Nor does one that isn't warm. What's
  proved is that it waits for news that its startup has finished. That this takes its whole
  `startup` time is only tested.
- A needed replacement accepts writes as soon as the site has news of both its confirmed cutoff and
  the end of its startup. A confirmed cutoff is never undone.
- What's waiting, starting or running fits on the machines that are left.
- The search for what a function needs finds its listed systems and all that they depend on.

These hold of what goes into the account:
- A system has a time under "Original cut off" just when the journal has its confirmed cutoff. Any
  time under "Writes opened" has such a cutoff beside it that's no later.
- The originals found for the summary's warning are just those that have no confirmed cutoff in the
  journal, in the order of `systems`. That the summary prints them is only tested.
- A function is on time or late only if it's retained and all its systems accept writes at the end.
  It's judged by one of its returns in the journal. That this is the last one is only tested.
- The reason that a function stayed down is true of the site at the end. It gives just those of its
  systems whose cutoffs were given up, or else the machines that it needs and those that higher
  functions leave.
- Just the late functions have steps under "Why functions were late", and the journal has each step,
  for that system and at that time.
- "Data lost" is the age of the function's oldest copy, and "Data age" is that plus the time of the
  return.
- The account is of the very plan that the command read.

The proofs don't cover the wording or layout of the account, or the other figures in it. Nor would
they cover a new way, other than news, for a confirmed cutoff to reach the site.

## What's only tested
- Tests check that the news is true to the plan, and reaches the site once and on time. A confirmed
  cutoff is proved to be true, but the rules above take all other news on trust: that a cutoff was
  given up, that a startup finished, and how many machines an aftershock took.
- Generated drills are compared, minute by minute, with a plain model. That checks that a drill ends,
  and the time of every cutoff, return and loss of service.
- The whole printed account is compared with the model's on generated plans. The command itself reads
  some of them from JSON, and some are so crowded that functions are given up and come back. That
  also checks that a late function's steps follow the right chain, and are each system's most recent.
- The time and words of each line of the timeline are compared with the model's too. Other tests
  check that no line has a function back without all its systems or awaits a cutoff that an earlier
  line confirmed, and that no start is listed before the writes that it waited for.
- Each generated plan is run with its tasks in several orders, to check that the order changes
  neither the account nor the timeline.
- Generated drills are compared with the same drills with nothing warm, to check that being warm
  changes no choice of functions, and makes no system later.
- Tests check that each printed time reads back as the same time.
- Tests cover reading the plan, matching its names, and refusing a bad one, such as one with a loop.

## What's checked at run time
The command fails, and prints no account, if a retained function isn't back at the end, if a late
function's last step isn't at its last return, if a function's needs leave out a dependency, if time
would pass while a worker is busy or would run backward, or if an index or a sum is out of range.
