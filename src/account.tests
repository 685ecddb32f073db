import ./model { modeled_account }
import ./plan { Aftershock }
import ./samples { CrowdedKind, Sketch, crowded_sketch, each_sketch, simple_plan }

expect [0s, 1500ms, 10m, 70s, 2h, 100m, 1h + 5s].map(length => span(length))
  == ["0s", "1.5s", "10m", "1m10s", "2h", "1h40m", "1h0m5s"]

test "a printed time reads back as the same time" (hours: u32, fraction: u16) {
  length = 1h * each(0, Int(hours))
    + 1m * each(0, 1, 10)
    + 1s * each(0, 1, 10)
    + 1us * each(0, Int(fraction))
  expect time.parse_duration(span(length)) == length
}

test "the account has each return, each reason and each cutoff" {
  var plan = simple_plan(4, [3, 1, 0, 0], [[0], [1], [2], [3]])
  plan.systems[1].copy_age = 15m
  plan.systems[2].cutoff_faults = [:no_answer, :no_answer]
  plan.aftershocks = [30m, 2h].map(at => Aftershock { at, machines_lost: 1 })
  expect write(drill.run(plan)) == """
    Functions: 1 on time, 1 late, 2 down
    Machines: 4 at first, 2 left, 1 in use
    Originals that may still be writing: s2
    Times are counted from the earthquake.

    Functions
    ---------
    #  Function  Result      Deadline  Data lost  Returned  Data age  Given up
    1  f0        down        1h        0s         10m       10m       2h
    2  f1        1h10m late  1h        15m        10m       25m       30m
                                                  2h10m     2h25m
    3  f2        down        1h        -          never     -
    4  f3        on time     1h        0s         10m       10m

    Why functions stayed down
    -------------------------
    f0: no room (it needs 3 machines, with 2 left after higher functions)
    f2: no cutoff was confirmed for s2, which may still be writing at the main site

    Why functions were late
    -----------------------
    f1: s1 given machines at 2h, s1 up at 2h10m

    Systems
    -------
    System  Machines  Failed cutoffs  Original cut off  Writes opened  Now
    s0      3         0               5m                10m            off
    s1      1         0               5m                10m            up
    s2      0         2               NOT CONFIRMED     never          off
    s3      0         0               5m                10m            up

    """
}

test "the accounts of crowded drills match the model" {
  kind = each(CrowdedKind.all)
  var found = List<FunctionFinding>()
  for seed in 0..300 {
    plan = crowded_sketch(u64(seed), kind).plan()
    outcome = drill.run(plan)
    expect write(outcome) == modeled_account(plan)
    found.append(findings.of_functions(outcome))
  }

  // These drills have to reach the rare cases, or the test would pass without trying them.
  came_back = found.filter(finding => finding.spells.size > 1)
  expect came_back.any(finding => finding.verdict is :on_time)
  expect came_back.any(finding => finding.verdict is :late(_))
  expect came_back.any(finding => finding.verdict is :down(_))
  expect found.any(finding => finding.verdict is :down(:not_cut_off(ids)) and ids.size > 1)
}

test "the accounts of drills with warm systems match the model" {
  kind = each(CrowdedKind.all.filter(kind => kind.has_warm))
  var waited = 0, left_off = 0, restarted = 0
  for seed in 0..300 {
    plan = crowded_sketch(u64(seed), kind).plan()
    outcome = drill.run(plan)
    expect write(outcome) == modeled_account(plan)

    for id in 0..plan.systems.size {
      if not plan.systems[id].is_warm { continue }
      states = outcome.journal.events.filter_map(event => {
        if event.change is :replacement(named, state) and named == id { state } else { none }
      })

      if states is [:waiting(_), :already_running, :writable] { waited += 1 }
      if states is [:starting(_), ..] { left_off += 1 }
      if states is [:already_running, _, .., :starting(_), :writable] { restarted += 1 }
    }
  }

  // These drills have to reach the rare cases, or the test would pass without trying them.
  expect left_off > 0 and restarted > 0
  expect (waited > 0) == kind.has_dependencies
}

test "the summary names a system just when its original never refused a write" (
  drawn: Sketch,
  seed: u64,
) {
  plan = each_sketch(drawn, seed).plan()
  outcome = drill.run(plan)
  text = write(outcome)
  (opening, _) = text.cut_text("\n\n")
  for id, system in plan.systems {
    has_refused = outcome.journal.events.any(event => {
      event.change is :original(named, :cut_off(_)) and named == id
    })

    expect opening.contains(system.name) == not has_refused
  }
}
