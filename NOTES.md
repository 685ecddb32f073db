# Notes

## Open questions about the spec
- **Which machines does an aftershock take?** Here the site is one pool of like machines, and an
  aftershock shrinks the pool. Retained systems carry on without a break on those that are left. If
  it should destroy particular machines, and what runs on them, rule 2 needs an exception.
- **May a lesser function use room that a greater one can't?** Here it may. A function that wouldn't
  fit even with every lesser one gone stays down, and doesn't hold up those below it.
- **From when is the age of data counted?** The account gives both readings: how long before the
  earthquake a function's oldest copy was made, and how old that copy was when the function returned.
- **Does data stop aging once its replacement accepts writes?** Here it doesn't. If a shared ledger's
  copy is 4h old and it has been live since 10m, a function that joins it at 10h is still given a
  data age of 14h. The alternative is to count each copy's age only until it first accepts writes.
- **What if a cutoff is never confirmed?** Here the drill gives up after the plan's number of
  attempts, and the functions that need the system stay down. Nobody can override that.
- **How large can a plan be?** The whole site is looked at again at each instant, which is quick for
  a few thousand systems (README.md has timings). Tens of thousands would need it to track changes.

## Rules that must always hold
1. A replacement never accepts writes until the original is confirmed cut off. Silence confirms
   nothing.
2. A shared system stays up while any retained function needs it. It's never started afresh, even
   if it's still starting or read-only.
3. A function is never sacrificed to make room for one of lower priority.
4. The standby site never runs more than its remaining machines can hold.
5. The account calls a function back only while every system that it needs accepts writes, and gives
   a true reason for each that stayed down.
6. The same plan always gives the same account, in whatever order the concurrent work happens to run.

## Other rules
- Every original's cutoff begins at the earthquake, even if no retained function needs the system.
  A failed attempt is followed at once by the next.
- A replacement starts while its cutoff is under way. It takes its machines from the start, and
  frees them at once when it's stopped.
- The functions are chosen again after each aftershock and each cutoff that's given up. So one that
  was left out can be brought in later, even at the cost of a lesser one that's already in service.
- A replacement accepts writes as soon as both its startup has finished and its cutoff is confirmed.
  A confirmed cutoff is final.
- A stopped replacement needs its whole startup time again. The age of its data is still counted
  from the copy made before the earthquake.
- The first choice is made before any news, even that of an aftershock at 0s. So the timeline may
  show a replacement starting and stopped at 0s.
- The aftershocks of one instant count as one, and take no more machines than are left.
- Within one instant, aftershocks and cutoffs count before startups that finish.
- A function is judged by its last return, and is on time if that's at or before its deadline. If it
  returned and was then given up for good, it's down.
- A deadline never affects the choice: a function that will be late is still recovered.
- Names are matched regardless of case and of spaces at either end.
- A function has to need at least one system.
- A plan is refused if it has an unknown field, or totals too large to count.
