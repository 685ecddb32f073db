# Notes

## Open questions about the spec
None.

## Rules that must always hold
1. A replacement never accepts writes until the original is confirmed cut off. Silence confirms
   nothing.
2. A shared system stays up while any retained function needs it. It's never started afresh, even
   if it's still starting or read-only.
3. A function is never sacrificed to make room for one of lower priority.
4. The standby site never runs more than its remaining machines can hold.
5. The account calls a function back only while every system that it needs accepts writes, and gives
   a true reason for each that stayed down.
6. The same plan always gives the same account, in whatever order the concurrent work happens to run.
7. A replacement is never starting, read-only or accepting writes unless every system that it depends
   on accepts writes.
8. Every step given for a late function really happened at that time, and the last is at its last
   return.
9. A warm replacement that has never been off spends no time on its startup.
10. A replacement that has been off never skips its startup.
11. The summary names just those originals whose cutoffs were never confirmed.
12. No line of the timeline awaits a cutoff that an earlier line confirmed.

In every rule, a function needs the systems that it lists and all that they depend on, however
indirectly.

## Other rules
- The site is one pool of like machines, and an aftershock shrinks the pool. Retained systems carry
  on without a break on those that are left.
- A lesser function may use room that a greater one can't.
- Both ages of a function's data are shown: at the earthquake, and at its return. Data ages until the
  function returns, even if a system that it shares accepted writes earlier.
- An unconfirmed cutoff is never overridden. The functions that need the system stay down.
- A few thousand systems is large enough, and a chain of 5,000 has to work.
- Every original's cutoff begins at the earthquake, even if no retained function needs the system.
  A failed attempt is followed at once by the next.
- A replacement takes its machines as soon as a retained function needs it, and frees them at once
  when it's stopped. Its startup begins the moment that all it depends on accept writes, even if its
  own cutoff is still under way.
- A replacement that has to wait gets one line in the timeline, naming the direct dependencies that
  don't yet accept writes. It gets that line even if their startups take 0s.
- Replacements that change together are listed in the order of `systems`, except that a start or a
  wait comes after its dependencies' writes. So of two that stop together, the dependency may be
  listed first.
- A reason for staying down names the function's listed systems first, in its own order, and then
  the others in the order of `systems`.
- The functions are chosen again after each aftershock and each cutoff that's given up. So one that
  was left out can be brought in later, even at the cost of a lesser one that's already in service.
- A replacement accepts writes as soon as both its startup has finished and its cutoff is confirmed.
  A confirmed cutoff is final.
- A stopped replacement needs its whole startup time again. The age of its data is still counted
  from the copy made before the earthquake.
- The first choice is made before any news, even that of an aftershock at 0s. So the timeline may
  show a replacement starting and stopped at 0s.
- A warm system that the first choice needs takes its machines as usual. With no dependencies, it's
  read-only from 0s, and its startup counts as begun and finished then. Its "already running" line
  takes the place of "starting", and it gets no "ready" line.
- A warm replacement waits for its dependencies' writes, like any other. When the wait ends, it gets
  its "already running" line, and its startup counts as begun and finished.
- A warm system that the first choice doesn't need is off from the earthquake, with no machines and
  no line. One that's stopped has been off too, even at 0s. Once it has been off, even for no time, it
  needs its whole startup. Waiting isn't being off.
- Being warm never affects which functions are chosen, the age of a copy, or whether a plan is too
  long for the clock.
- The aftershocks of one instant count as one, and take no more machines than are left.
- Within one instant, aftershocks and cutoffs count before startups that finish.
- A function is judged by its last return, and is on time if that's at or before its deadline. If it
  returned and was then given up for good, it's down.
- A late function's line is never shortened, however long its chain.
- A deadline never affects the choice: a function that will be late is still recovered.
- Names are matched, and checked for repeats, without Unicode's default-ignorable characters, such as
  U+200B, and then regardless of case and of spaces at either end. Each prints as its own entry
  writes it.
- Case follows Unicode's default rules, so `KREDİ` and `Kredi` differ.
- A name is refused if it has only default-ignorable characters and spaces, or has any control
  character. A mark that changes the direction of text, such as U+200E, is a control character.
- A function has to need at least one system.
- A plan is refused if it has an unknown field or name, a loop of dependencies, or totals too large
  to count, such as the startups along a chain. That goes even for systems that nothing needs.
