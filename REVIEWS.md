# Reviews

## 2027-01-08, at 61303af
One bug, which is slowness. No plan gave a wrong account or a panic.

### What was tried
- 30,000 random plans against a separate model, with dependencies, warm systems, faults, aftershocks,
  ties and times of 0s. Every account agreed, as did each stop and each opening in the timeline.
- About 120 odd plans: forms of time, the clock's limit, huge counts, names in other scripts, nulls,
  repeated fields, and a plan that's cut short, doubled or nested. Also a link, a folder, pipes, the
  program's own output and a full disk. Each was drilled correctly or refused with a message.
- Plans of 5,000 systems: flat, in tiers, around one hub, in a chain and in a loop.

### Bug: a large plan takes minutes if many cutoffs are given up at different times
**Input.** A chain of 5,000 systems with a function for each, where the main site never answers:

```python
import json
n = 5000
print(json.dumps({"machines": n,
  "systems": [{"name": f"s{i}", "machines": 1, "startup": "1m", "cutoff": f"{i + 1}s",
               "copy_age": "1m", "cutoff_faults": ["no_answer"] * 3,
               "depends_on": [f"s{i - 1}"] if i else []} for i in range(n)],
  "functions": [{"name": f"f{i}", "needs": [f"s{i}"], "deadline": "7d"} for i in range(n)]}))
```

**Right answer.** All 5,000 functions down, in seconds. NOTES.md says that a chain of 5,000 has to
work. README.md gives about 4 seconds for one with a function for every system, and a second or two
for 5,000 systems with their own times. A silent main site is a natural thing to rehearse.

**What it did.** It had them all down, but took **4 minutes 41 seconds**, and printed nothing until
then. It takes a plan near the largest size to see this:

| Change to that plan | Time |
|-|-|
| None | 281 s |
| No chain, but ten tiers of 500, each system depending on three at random in the tier below | 66 s |
| Only every tenth system has faults | 31 s |
| `"cutoff_attempts": 4`, so the same attempts fail but no cutoff is given up | 7 s |
| Only every fiftieth function | 4 s |
| Every `cutoff` is `1m`, so all are given up together | 3 s |

### For the owner to decide
Each of these follows NOTES.md, but could mislead a planner.

1. **Should a warm replacement wait for its dependencies?** This is NOTES.md's open question. A warm
   `portal` is cut off at 2m, and depends on a `db` that's up at 30m. The ticket has it accept writes
   at 2m, and the program at 30m. The timeline also calls it "already running, read-only until the
   cutoff is confirmed" at 30m, 28 minutes after the line that confirmed that cutoff.
2. **Should a warm system go cold when it's off for no time at all?** With one machine, the first
   function needs a system whose 0s cutoff is given up at 0s. The second needs a warm `portal`, with
   a 1h startup and a 2m cutoff. The account says "portal given machines at 0s, portal up at 1h".
   Neither it nor the timeline says that the portal had been off, so `warm` seems to be ignored.
3. **Should the summary warn of an original that may still be writing?** If no function needs a
   system whose three attempts all leave it writable, the account opens with "1 on time, 0 late,
   0 down". The only sign in it is that system's row, with `NOT CONFIRMED`, in the last table.

### What's called proved
Five slips were made together in a scratch copy, and every claim was still proved. None of them is in
the program. README.md now says that these parts are only tested.
- A warm replacement that has been off is reported as started at once, and so skips its startup.
- A function that comes back keeps the time of its first return, which turns "1h25m late" into
  "on time".
- A cutoff is reported as given up though it was never tried.
- An aftershock is reported as taking fewer machines than the plan says.
- The table of systems swaps "up" and "off".

## 2027-01-08, at 0bf589f
No new bug. This review looked where the one above didn't. The code is the same, so that review's bug
and its three questions still stand.

### What was tried
- 20,000 random plans of up to 80 systems against a new model, this time with the words and time of
  every line of the timeline. No line came before the cutoff, writes or room that it needed. In 1,666
  of the plans a function returned more than once. Every account agreed.
- The 7,569 of those with nothing warm, through the program as it was before warm replacements
  (2cc7473). Each printed the same bytes, as the ticket asks. The 15 given cases pass too.
- 3,000 random sets of dependencies, 2,405 with loops. Each refusal named just one real loop.
- 20 plans run 100 times each, 24 at once, and half of the runs on one core. No output varied.
- Signals during a drill, which never left part of an account. Also a pause of a minute, pipes that
  stall or don't block, a terminal, closed input and output, odd arguments and file names, CRLF, a
  byte-order mark and UTF-16. Each gave the whole account or a refusal.
- Names whose case is unusual or that have invisible characters, and times that could be misread, such
  as `1M`, `1h30` and `1.15h`. No time was misread.
- 14 large plans, with dense tiers, long lists of needs, many retries or many aftershocks. The two
  slowest were chains of 5,000 that a planner is unlikely to write: 22 s if 500 functions each list
  every system, and 77 s with a function for each system and 1,000 aftershocks (10 s with 100).
  **Whoever fixes the bug above should time those aftershocks too.**

### For the owner to decide
1. **What becomes of the writes that a replacement accepted before it was stopped?** With a copy 1m
   old, Cash returns at 10m, is given up at 2h, and returns again at 3h10m. The account gives "Data
   lost" as 1m, as if that 1h50m of business were kept, and the second "Data age" as 3h11m, as if it
   were gone. That follows NOTES.md, but a planner can't tell whether to count it as lost.
2. **Should Turkish capitals match?** NOTES.md matches names regardless of case, but a function that
   needs `Kredi` is refused if the system is `KREDİ`, as is `Işık` for `IŞIK`. Two systems named
   `KREDİ` and `Kredi` are accepted as different, so one's cutoff faults don't hold up a function that
   needs the other. These are Unicode's default rules, which an owner could fairly want.
3. **Should a long line under "Why functions were late" be shortened?** In a chain of 5,000 with a
   late function for each system, every line repeats the whole chain below it. The output was right
   and took 6 s, but came to 300 MB, against 2 MB with the functions on time.
