# Notes

## Rules that must always hold
1. A replacement never accepts writes until the original is confirmed cut off. Silence confirms
   nothing, and an unconfirmed cutoff is never overridden.
2. A shared system stays up while any retained function needs it. It's never started afresh, even
   if it's still starting or read-only.
3. A function is never sacrificed to make room for one of lower priority.
4. The standby site never runs more than its remaining machines can hold.
5. The account calls a function back only while every system that it needs accepts writes, and gives
   a true reason for each that stayed down.
6. The same plan always gives the same account, in whatever order the concurrent work happens to run.
7. A replacement is never starting, read-only or accepting writes unless every system that it depends
   on accepts writes.
8. Every step given for a late function really happened at that time, and the last is at its last
   return.
9. A warm replacement that has never been off spends no time on its startup.
10. A replacement that has been off never skips its startup.
11. The summary names just those originals whose cutoffs were never confirmed.
12. No line of the timeline awaits a cutoff that an earlier line confirmed.

In every rule, a function needs the systems that it lists and all that they depend on, however
indirectly.

## Other rules

### The drill
- The site is one pool of like machines, and an aftershock shrinks the pool. Retained systems carry
  on without a break on those that are left.
- Every original's cutoff begins at the earthquake, even if no retained function needs the system.
  A failed attempt is followed at once by the next.
- The first choice of functions is made before any news, even that of an aftershock at 0s. So the
  timeline may show a replacement starting and stopped at 0s.
- The functions are chosen again after each aftershock and each cutoff that's given up. So one that
  was left out can be brought in later, even at the cost of a lesser one that's already in service.
- A deadline never affects the choice: a function that will be late is still recovered.
- A replacement's startup doesn't wait for its own cutoff, and its machines are free the moment that
  it's stopped.
- A warm replacement that's stopped has been off, even at 0s or for no time. Waiting isn't being off.
- The aftershocks of one instant count as one, and take no more machines than are left. They and
  that instant's cutoffs count before its startups that finish.

### The account and the timeline
- A function is judged by its last return, and is on time if that's at or before its deadline. If it
  returned and was then given up for good, it's down.
- A reason for staying down names the function's listed systems first, in its own order, and then
  the others in the order of `systems`.
- A function that's given up for lack of room gets no new line in the timeline while it still lacks
  room, even if its figures change.
- A replacement that has to wait gets one line, naming the direct dependencies that don't yet accept
  writes, even if their startups take 0s. One that's never given machines gets no line, warm or not.
- Replacements that change together are listed in the order of `systems`, except that a start or a
  wait comes after its dependencies' writes. So of two that stop together, the dependency may be
  listed first.

### The plan
- Names are matched, and checked for repeats, without Unicode's default-ignorable characters, such as
  U+200B, and then regardless of spaces at either end and of case, by Unicode's default rules, so
  `KREDİ` and `Kredi` differ. A name is refused if that leaves nothing, or if it has a control
  character, which includes a mark of direction such as U+200E. Each prints as its own entry writes it.
- A plan is refused if it has an unknown field or name, a function that needs no system, a loop of
  dependencies, or totals too large to count, such as the startups along a chain, warm or not. That
  goes even for systems that nothing needs.
- A few thousand systems is large enough, and a chain of 5,000 has to work.
