import ./samples { confirmation, simple_plan }

test "each change is noted once, after its cause" {
  var site = Standby(simple_plan(3, [3, 1], [[0], [1]])), journal = Journal(site.plan)
  journal.note(0s, [], site)
  rounds: List<List<News>> = [
    [:started(0, 0s), :cutoff_confirmed(confirmation(0))],
    [:aftershock(1)],
    [:aftershock(1)],
  ]
  for round, news in rounds {
    now = 10m * (round + 1)
    site.hear(now, news)
    journal.note(now, news, site)
  }

  expect journal.events.map(event => (event.at, event.change)) == [
    (0s, :function(1, :no_room(Shortage { needed: 1, free: 0 }))),
    (0s, :function(0, :recovering)),
    (0s, :replacement(0, :starting(0s))),
    (10m, :original(0, :cut_off(confirmation(0)))),
    (10m, :replacement(0, :writable)),
    (10m, :function(0, :in_service)),
    (20m, :aftershock(1, 2)),
    (20m, :function(0, :no_room(Shortage { needed: 3, free: 2 }))),
    (20m, :replacement(0, :off)),
    (20m, :function(1, :recovering)),
    (20m, :replacement(1, :starting(20m))),
    (30m, :aftershock(1, 1)),
  ]
}
