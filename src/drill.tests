import ./account
import ./journal { Change }
import ./model { Picture, last_minute, modeled }
import ./plan { Aftershock }
import ./samples { CrowdedKind, Sketch, confirmation, crowded_sketch, each_sketch, simple_plan }
import ./timeline

fn Outcome.times(self, change: Change) -> List<Duration> {
  @journal.events.filter(event => event.change == change).map(event => event.at)
}

test "cutoffs and startups all run at once" {
  outcome = run(simple_plan(3, [1, 1, 1], [[0, 1, 2]]))
  expect outcome.times(:function(0, :in_service)) == [10m]
}

test "a replacement that's ready waits for a slow cutoff" {
  var plan = simple_plan(1, [1], [[0]])
  plan.cutoff_attempts = 3
  plan.systems[0].cutoff_faults = [:no_answer, :still_writable]
  outcome = run(plan)
  expect outcome.times(:replacement(0, :read_only)) == [10m]
  expect outcome.times(:replacement(0, :writable)) == [15m]
}

test "a warm replacement accepts writes the moment that its cutoff is confirmed" {
  var plan = simple_plan(1, [1], [[0]], warm: [0])
  cutoff_time = each(0s, 5m, 20m)
  plan.systems[0].cutoff_time = cutoff_time
  outcome = run(plan)
  expect outcome.times(:replacement(0, :already_running)) == [0s]
  expect outcome.times(:function(0, :in_service)) == [cutoff_time]
}

test "warm replacements that are cut off all open in the instant that their dependency does" {
  outcome = run(simple_plan(3, [1, 1, 1], [[0]], depends_on: [[1], [2]], warm: [0, 1]))
  for id in 0..3 { expect outcome.times(:replacement(id, :writable)) == [10m] }
}

test "an aftershock at the instant that a function would return comes first" {
  var plan = simple_plan(2, [1, 1], [[0], [1]])
  plan.aftershocks = [Aftershock { at: 10m, machines_lost: 1 }]
  expect run(plan).times(:replacement(1, :writable)).is_empty()
}

test "every order of tasks gives the same events" {
  var plan = simple_plan(6, [2, 2, 2, 1], [[0, 1], [0, 2], [3]])
  plan.systems[1].cutoff_faults = [:no_answer, :no_answer]
  plan.aftershocks = [0m, 10m, 10m, 20m].map(at => Aftershock { at, machines_lost: 1 })
  expected = run(plan).journal.events
  expect simulate(only: [], () => run(plan)).journal.events == expected
}

fn expect_same_in_every_order(plan: Plan) {
  expected = run(plan)
  outcome = simulate(only: [], () => run(plan))
  expect outcome.journal.events == expected.journal.events
  expect account.write(outcome) == account.write(expected)
  expect timeline.write(outcome) == timeline.write(expected)
}

test "every order of tasks gives the same account of any plan" (sketch: Sketch) {
  expect_same_in_every_order(sketch.plan())
}

test "every order of tasks gives the same account of a crowded site" (seed: u64) {
  expect_same_in_every_order(crowded_sketch(seed, each(CrowdedKind.all)).plan())
}

test "every order of tasks gives the same account when the jobs overflow their queue" {
  count = queue_size + 1
  var plan = simple_plan(count, List.filled(count, 1), List.filled_by(count, id => [id]))
  for edit system in plan.systems { system.cutoff_faults = [:no_answer] }
  plan.aftershocks = [Aftershock { at: 10m, machines_lost: 2 }]
  expect_same_in_every_order(plan)
}

test "a canceled drill fails, and gives no partial outcome" {
  _ = tasks.within(1s, () => {
    _ = tasks.sleep(2s)
    expect run(simple_plan(1, [1], [[0]])) fails _
  })
}

fn Picture.apply(edit self, change: Change) {
  match change {
    :replacement(id, :writable) => _ = @systems.add(id)
    :replacement(id, _) => _ = @systems.swap_remove(id)
    :function(rank, :in_service) => _ = @functions.add(rank)
    :function(rank, _) => _ = @functions.swap_remove(rank)
    else => {}
  }
}

fn Outcome.picture(self, now: Duration) -> Picture {
  var picture = Picture {}
  for event in @journal.events.filter(event => event.at <= now) { picture.apply(event.change) }
  picture
}

test "each minute of a drill matches the model" (drawn: Sketch, seed: u64) {
  sketch = each_sketch(drawn, seed)
  outcome = run(sketch.plan())
  for minute, picture in modeled(sketch.plan()) { expect outcome.picture(1m * minute) == picture }

  expect outcome.journal.events.map(event => event.at).is_sorted()
  expect outcome.site.status.replacements.all(state => state is :off | :writable)
}

test "the journal has each cutoff before its replacement's first write" (drawn: Sketch, seed: u64) {
  sketch = each_sketch(drawn, seed)
  changes = run(sketch.plan()).journal.events.map(event => event.change)
  for at, change in changes {
    if change is :replacement(id, :writable) {
      expect changes[..at].has(:original(id, :cut_off(confirmation(id))))
    }
  }
}

test "no function would gain a minute of service if those below it didn't exist" (
  drawn: Sketch,
  seed: u64,
) {
  sketch = each_sketch(drawn, seed)
  whole = run(sketch.plan())
  for count in 1..sketch.functions.size {
    var plan = sketch.plan()
    plan.functions.truncate(count)
    alone = run(plan)
    for minute in 0..=last_minute {
      expect whole.picture(1m * minute).functions.has_all(alone.picture(1m * minute).functions)
    }
  }
}

test "at no line of the timeline is a function back without all its systems" (
  drawn: Sketch,
  seed: u64,
) {
  plan = each_sketch(drawn, seed).plan()
  var picture = Picture {}
  for event in run(plan).journal.events {
    picture.apply(event.change)
    for rank in picture.functions {
      expect plan.functions[rank].needs.all(id => picture.systems.has(id))
    }
  }
}

test "nothing runs without the writes of all that it depends on" (drawn: Sketch, seed: u64) {
  plan = each_sketch(drawn, seed).plan()
  events = run(plan).journal.events
  var picture = Picture {}, running = Set<Int>()
  for at, event in events {
    picture.apply(event.change)
    :replacement(id, state) = event.change else continue
    if state is :off | :waiting(_) { _ = running.swap_remove(id) } else { _ = running.add(id) }

    // Replacements that stop together are listed one after another.
    if state is :off and events.get(at + 1)?.change is some(:replacement(_, :off)) { continue }
    for system in running {
      expect plan.systems[system].depends_on.all(dependency => picture.systems.has(dependency))
    }
  }
}

test "being warm changes no choice, and makes nothing later" (drawn: Sketch, seed: u64) {
  plan = each_sketch(drawn, seed).plan()
  var cold_plan = copy plan
  for edit system in cold_plan.systems { system.is_warm = false }
  warm = run(plan)
  cold = run(cold_plan)
  expect warm.site.status.decisions == cold.site.status.decisions
  for id in 0..plan.systems.size {
    expect warm.times(:replacement(id, :off)) == cold.times(:replacement(id, :off))
  }

  for minute in 0..=last_minute {
    expect warm.picture(1m * minute).systems.has_all(cold.picture(1m * minute).systems)
  }
}
