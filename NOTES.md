# Notes

## Open questions about the spec
- **Which machines does an aftershock take?** Here the site is one pool of like machines, and an
  aftershock shrinks the pool. Retained systems carry on without a break on those that are left. If
  it should destroy particular machines, and what runs on them, rule 2 needs an exception.
- **May a lesser function use room that a greater one can't?** Here it may. A function that wouldn't
  fit even with every lesser one gone stays down, and doesn't hold up those below it.
- **From when is the age of data counted?** The account gives both readings: how long before the
  earthquake a function's oldest copy was made, and how old that copy was when the function returned.
- **What if a cutoff is never confirmed?** Here the drill gives up after the plan's number of
  attempts, and the functions that need the system stay down. Nobody can override that.

## Rules that must always hold
1. A replacement never accepts writes until the original is confirmed cut off. Silence confirms
   nothing.
2. A shared system stays up while any retained function needs it.
3. A function is never sacrificed to make room for one of lower priority.
4. The standby site never runs more than its remaining machines can hold.
5. The account calls a function back only while every system that it needs accepts writes, and gives
   a true reason for each that stayed down.
6. The same plan always gives the same account, in whatever order the concurrent work happens to run.
