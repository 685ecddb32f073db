import ./plan { Aftershock, Plan }
import ./samples { simple_plan }

// The steps of the last function, once every deadline is made impossible.
fn last_chain(take plan: Plan) -> List<(SystemId, Milestone, Duration)> {
  for edit function in plan.functions { function.deadline = 0s }
  outcome = drill.run(plan)
  steps = chains(outcome, findings.of_functions(outcome))[plan.functions.size - 1]
  steps.map(step => (step.system, step.milestone, step.at))
}

test "a cutoff is blamed only if it came strictly after the startup finished" {
  var plan = simple_plan(2, [1, 1], [[0]], depends_on: [[1]])
  plan.systems[0].cutoff_time = 20m
  expect last_chain(plan) == [(1, :given_machines, 0s), (1, :up, 10m), (0, :up, 20m)]
  plan.systems[0].cutoff_time = 21m
  expect last_chain(plan) == [(0, :cut_off, 21m), (0, :up, 21m)]
}

test "a tie goes to the earliest system, however the function lists them" {
  expect last_chain(simple_plan(4, [1, 1, 1, 1], [[1, 0]], depends_on: [[2, 3], [3]]))
    == [(2, :given_machines, 0s), (2, :up, 10m), (0, :up, 20m)]
}

test "a dependency is blamed only if it was up strictly after the machines were given" {
  var plan = simple_plan(4, [1, 1, 3], [[1], [2], [0]], depends_on: [[1]])
  plan.aftershocks = [Aftershock { at: 10m, machines_lost: 1 }]
  expect last_chain(plan) == [(0, :given_machines, 10m), (0, :up, 20m)]
  plan.aftershocks[0].at = 9m
  expect last_chain(plan) == [(1, :given_machines, 0s), (1, :up, 10m), (0, :up, 20m)]
}

test "a warm system's cutoff is blamed though it was quicker than a startup" {
  expect last_chain(simple_plan(1, [1], [[0]], warm: [0])) == [(0, :cut_off, 5m), (0, :up, 5m)]
}

test "a warm system's cutoff is blamed only if it came strictly after its wait" {
  var plan = simple_plan(2, [1, 1], [[0]], depends_on: [[1]], warm: [0])
  plan.systems[0].cutoff_time = each(5m, 10m)
  expect last_chain(plan) == [(1, :given_machines, 0s), (1, :up, 10m), (0, :up, 10m)]
  plan.systems[0].cutoff_time = 11m
  expect last_chain(plan) == [(0, :cut_off, 11m), (0, :up, 11m)]
}
