# Reviews

## 2027-01-08, at 61303af
One bug, which is slowness. No plan gave a wrong account or a panic.

### What was tried
- 30,000 random plans against a separate model, with dependencies, warm systems, faults, aftershocks,
  ties and times of 0s. Every account agreed, as did each stop and each opening in the timeline.
- About 120 odd plans: forms of time, the clock's limit, huge counts, names in other scripts, nulls,
  repeated fields, and a plan that's cut short, doubled or nested. Also a link, a folder, pipes, the
  program's own output and a full disk. Each was drilled correctly or refused with a message.
- Plans of 5,000 systems: flat, in tiers, around one hub, in a chain and in a loop.

### Bug: a large plan takes minutes if many cutoffs are given up at different times
**Input.** A chain of 5,000 systems with a function for each, where the main site never answers:

```python
import json
n = 5000
print(json.dumps({"machines": n,
  "systems": [{"name": f"s{i}", "machines": 1, "startup": "1m", "cutoff": f"{i + 1}s",
               "copy_age": "1m", "cutoff_faults": ["no_answer"] * 3,
               "depends_on": [f"s{i - 1}"] if i else []} for i in range(n)],
  "functions": [{"name": f"f{i}", "needs": [f"s{i}"], "deadline": "7d"} for i in range(n)]}))
```

**Right answer.** All 5,000 functions down, in seconds. NOTES.md says that a chain of 5,000 has to
work. README.md gives about 4 seconds for one with a function for every system, and a second or two
for 5,000 systems with their own times. A silent main site is a natural thing to rehearse.

**What it did.** It had them all down, but took **4 minutes 41 seconds**, and printed nothing until
then. It takes a plan near the largest size to see this:

| Change to that plan | Time |
|-|-|
| None | 281 s |
| No chain, but ten tiers of 500, each system depending on three at random in the tier below | 66 s |
| Only every tenth system has faults | 31 s |
| `"cutoff_attempts": 4`, so the same attempts fail but no cutoff is given up | 7 s |
| Only every fiftieth function | 4 s |
| Every `cutoff` is `1m`, so all are given up together | 3 s |

### For the owner to decide
Each of these follows NOTES.md, but could mislead a planner.

1. **Should a warm replacement wait for its dependencies?** This is NOTES.md's open question. A warm
   `portal` is cut off at 2m, and depends on a `db` that's up at 30m. The ticket has it accept writes
   at 2m, and the program at 30m. The timeline also calls it "already running, read-only until the
   cutoff is confirmed" at 30m, 28 minutes after the line that confirmed that cutoff.
2. **Should a warm system go cold when it's off for no time at all?** With one machine, the first
   function needs a system whose 0s cutoff is given up at 0s. The second needs a warm `portal`, with
   a 1h startup and a 2m cutoff. The account says "portal given machines at 0s, portal up at 1h".
   Neither it nor the timeline says that the portal had been off, so `warm` seems to be ignored.
3. **Should the summary warn of an original that may still be writing?** If no function needs a
   system whose three attempts all leave it writable, the account opens with "1 on time, 0 late,
   0 down". The only sign in it is that system's row, with `NOT CONFIRMED`, in the last table.

### What's called proved
Five slips were made together in a scratch copy, and every claim was still proved. None of them is in
the program. README.md now says that these parts are only tested.
- A warm replacement that has been off is reported as started at once, and so skips its startup.
- A function that comes back keeps the time of its first return, which turns "1h25m late" into
  "on time".
- A cutoff is reported as given up though it was never tried.
- An aftershock is reported as taking fewer machines than the plan says.
- The table of systems swaps "up" and "off".
