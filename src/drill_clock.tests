with DrillClock = Timekeeper()

// Runs a worker for each list of naps, and returns the times at which each one woke.
fn wake_times(naps: [List<Elapsed>]) -> List<List<Duration>> {
  for _ in naps { DrillClock.enlist() }
  (_, times) = tasks.all(
    () => loop {
      wait_until_idle()
      if not DrillClock.advance() { break }
    },
    () => tasks.map(naps, lengths => {
      var woke = List<Duration>()
      as_worker(
        () => for length in lengths {
          sleep(length)
          _ = tasks.sleep(1s)  // Real time passes here, and simulated time mustn't.
          woke.push(DrillClock.now())
        }
      )

      woke
    }),
  )

  times
}

test "workers sleep side by side, and wake at exact times in any order of tasks" {
  times = simulate(only: [], () => wake_times([[5m, 5m, 0s], [10m, 1h], [], [1m]]))
  expect times == [[5m, 10m, 10m], [10m, 70m], [], [1m]]
  expect DrillClock.now() == 70m
}

test "a canceled sleep fails, and its worker leaves" {
  DrillClock.enlist()
  expect tasks.limit_waits(1s, () => as_worker(() => sleep(1h))) fails NoAnswer {}
  expect DrillClock.is_idle()
}
