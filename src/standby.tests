import ./samples { confirmation, simple_plan }

// f0 and f1 share s0, and all three systems accept writes.
fn running_site() -> Standby {
  var site = Standby(simple_plan(6, [2, 2, 2], [[0, 1], [0, 2]]))
  for id in 0..3 {
    site.hear(10m, [:cutoff_confirmed(confirmation(id)), :started(id, 0s)])
  }

  site
}

test "a replacement is read-only until its own original is confirmed cut off" {
  var site = Standby(simple_plan(2, [1, 1], [[0, 1]]))
  site.hear(10m, [
    :started(0, 0s),
    :cutoff_failed(0, 1, :no_answer),
    :cutoff_confirmed(confirmation(1)),
  ])
  expect site.status.replacements == [:read_only, :starting(0s)]
  site.hear(15m, [:cutoff_confirmed(confirmation(0))])
  expect site.status.replacements == [:writable, :starting(0s)]
}

test "an aftershock takes the lesser function, and leaves the system that it shared" {
  var site = running_site()
  site.hear(20m, [:aftershock(1)])
  expect site.status.decisions is [:retained, :no_room(_)]
  expect site.status.replacements == [:writable, :writable, :off]
}

test "an aftershock can't take more machines than are left" {
  var site = running_site()
  site.hear(20m, [:aftershock(99)])
  expect site.status.machines == 0 and site.status.replacements == [:off, :off, :off]
}

test "a cutoff that's given up frees its function's machines for the next" {
  var site = Standby(simple_plan(2, [2, 2], [[0], [1]]))
  site.hear(10m, [:started(0, 0s), :cutoff_given_up(0)])
  expect site.status.decisions == [:blocked, :retained]
  expect site.status.replacements == [:off, :starting(10m)]
}

test "a stopped startup doesn't finish the one that follows it" {
  var site = Standby(simple_plan(4, [3, 1], [[0], [1]]))
  site.hear(1m, [:aftershock(1)])
  site.hear(2m, [:aftershock(1)])
  site.hear(10m, [:started(0, 0s), :started(1, 0s)])
  expect site.status.replacements == [:off, :starting(2m)]
}

test "two aftershocks at one instant act as one" {
  var site = Standby(simple_plan(4, [3, 1], [[0], [1]]))
  site.hear(1m, [:aftershock(1), :aftershock(1)])
  expect site.status.replacements == [:off, :starting(0s)]
}

test "a shared system that isn't open yet carries on when the lesser function is given up" {
  var site = Standby(simple_plan(3, [1, 1, 1], [[0, 1], [0, 1, 2]]))
  site.hear(1m, [:started(1, 0s)])
  site.hear(2m, [:aftershock(1)])
  expect site.status.decisions is [:retained, :no_room(_)]
  expect site.status.replacements == [:starting(0s), :read_only, :off]
}

test "a cutoff that's confirmed can't be given up" {
  var site = running_site()
  site.hear(20m, [:cutoff_given_up(0)])
  expect site.status == running_site().status
}

test "a replacement waits until all that it depends on accept writes, and read-only isn't enough" {
  var site = Standby(simple_plan(3, [1, 1, 1], [[0]], depends_on: [[1, 2]]))
  expect site.status.replacements == [:waiting(:cold), :starting(0s), :starting(0s)]
  site.hear(10m, [:cutoff_confirmed(confirmation(1)), :started(1, 0s), :started(2, 0s)])
  expect site.status.replacements == [:waiting(:cold), :writable, :read_only]
  site.hear(15m, [:cutoff_confirmed(confirmation(2))])
  expect site.status.replacements == [:starting(15m), :writable, :writable]
}

test "a warm replacement is running at once, unless the first choice leaves it off" {
  var site = Standby(simple_plan(2, [2, 2], [[0], [1]], warm: [0, 1]))
  expect site.status.replacements == [:already_running, :off]
  site.hear(10m, [:cutoff_given_up(0)])
  expect site.status.replacements == [:off, :starting(10m)]
}

test "a warm replacement that's stopped needs its startup, even if it was only waiting" {
  var site = Standby(simple_plan(4, [2, 1, 1], [[0], [1]], depends_on: [[], [2]], warm: [1, 2]))
  expect site.status.replacements == [:starting(0s), :waiting(:warm), :already_running]
  site.hear(0s, [:aftershock(1)])
  site.hear(5m, [:cutoff_given_up(0), :cutoff_confirmed(confirmation(2))])
  expect site.status.replacements == [:off, :waiting(:cold), :starting(5m)]
  site.hear(15m, [:started(2, 5m)])
  expect site.status.replacements == [:off, :starting(15m), :writable]
}
