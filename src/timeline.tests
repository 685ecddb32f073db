import ./model { modeled_timeline }
import ./plan { Aftershock }
import ./samples { Sketch, each_sketch, simple_plan }

test "the timeline tells every kind of event" {
  var plan = simple_plan(2, [2, 1], [[0], [1]])
  plan.systems[0].startup_time = 7m
  plan.systems[0].cutoff_faults = [:no_answer, :still_writable]
  plan.aftershocks = [Aftershock { at: 1h, machines_lost: 5 }]
  expect write(drill.run(plan)) == """

    Timeline
    --------
     0s  f1: given up, no room (it needs 1 machine, with 0 left after higher functions)
     0s  f0: chosen for recovery
     0s    s0: replacement starting
     5m    s0: cutoff attempt 1 got no answer
     5m    s1: original refused a test write, cutoff confirmed
     7m    s0: replacement ready, read-only until the cutoff is confirmed
    10m    s0: cutoff attempt 2 left the original writable
    10m    s0: cutoff given up, original may still be writing
    10m  f0: given up, as it needs a system that couldn't be cut off
    10m    s0: replacement stopped
    10m  f1: chosen for recovery
    10m    s1: replacement starting
    20m    s1: replacement accepts writes
    20m  f1: BACK IN SERVICE
     1h  AFTERSHOCK: 2 machines lost, 0 left
     1h  f1: given up, no room (it needs 1 machine, with 0 left after higher functions)
     1h    s1: replacement stopped

    """
}

test "the timeline has just the model's lines" (drawn: Sketch, seed: u64) {
  plan = each_sketch(drawn, seed).plan()
  body = write(drill.run(plan)).trim_prefix("\nTimeline\n--------\n")
  printed = body.lines().map(line => {
    (at, some(words)) = line.trim().cut(' ') else panic("each line has a time and some words")
    (copy at, copy words.trim())
  })

  expect printed.sorted() == modeled_timeline(plan).sorted()
}

test "a running replacement awaits its cutoff just when no earlier line confirmed it" (
  drawn: Sketch,
  seed: u64,
) {
  plan = each_sketch(drawn, seed).plan()
  text = write(drill.run(plan))
  for system in plan.systems {
    var is_confirmed = false
    for line in text.lines().filter(line => line.contains(" {system.name}: ")) {
      is_running = line.contains("already running") or line.contains("replacement ready")
      expect line.contains("until the cutoff") == (is_running and not is_confirmed)
      if line.ends_with("cutoff confirmed") { is_confirmed = true }
    }
  }
}

test "a start follows the writes that it waited for, even against the order of the systems" {
  var plan = simple_plan(3, [1, 1, 1], [[0]], depends_on: [[1, 2], [2]])
  plan.systems[1].startup_time = 0s
  expect write(drill.run(plan)).lines().filter(line => line.contains("replacement")) == [
    " 0s    s0: replacement waiting for s1, s2",
    " 0s    s1: replacement waiting for s2",
    " 0s    s2: replacement starting",
    "10m    s2: replacement accepts writes",
    "10m    s1: replacement starting",
    "10m    s1: replacement accepts writes",
    "10m    s0: replacement starting",
    "20m    s0: replacement accepts writes",
  ]
}

test "a start is listed out of order only to follow its dependency's writes" {
  plan = simple_plan(4, [1, 1, 1, 1], [[0, 2, 3]], depends_on: [[1], [], [1]])
  expect write(drill.run(plan)).lines().filter(line => line.starts_with("10m")) == [
    "10m    s1: replacement accepts writes",
    "10m    s2: replacement starting",
    "10m    s3: replacement accepts writes",
    "10m    s0: replacement starting",
  ]
}

test "a warm replacement waits for its dependency's writes, and then has no startup" {
  var plan = simple_plan(3, [1, 1, 1], [[0]], depends_on: [[1], [2]], warm: [0, 1])
  plan.systems[0].cutoff_time = 12m
  expect write(drill.run(plan)).lines().filter(line => line.contains("replacement")) == [
    " 0s    s0: replacement waiting for s1",
    " 0s    s1: replacement waiting for s2",
    " 0s    s2: replacement starting",
    "10m    s2: replacement accepts writes",
    "10m    s1: replacement already running",
    "10m    s1: replacement accepts writes",
    "10m    s0: replacement already running, read-only until the cutoff is confirmed",
    "12m    s0: replacement accepts writes",
  ]
}
