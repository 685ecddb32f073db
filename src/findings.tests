import ./plan { Aftershock }
import ./samples { Sketch, simple_plan }

test "a function that returns right at its deadline is on time" {
  var plan = simple_plan(1, [1], [[0], [0]])
  plan.functions[0].deadline = 10m
  plan.functions[1].deadline = 10m - 1s
  expect of_functions(drill.run(plan)).map(finding => finding.verdict) == [:on_time, :late(1s)]
}

test "a function's data is as old as the oldest copy that it needs" {
  var plan = simple_plan(3, [1, 1, 1], [[0, 1], [2]])
  for id, age in [1m, 20m, 5h] { plan.systems[id].copy_age = age }

  expect of_functions(drill.run(plan))[0] == FunctionFinding {
    verdict: :on_time,
    data_lost: 20m,
    spells: [Spell { from: 10m, data_age: 30m }],
  }
}

test "a function that's given up and comes back is judged by its last return" {
  var plan = simple_plan(4, [3, 1], [[0], [1]])
  plan.aftershocks = [30m, 2h].map(at => Aftershock { at, machines_lost: 1 })
  outcome = drill.run(plan)
  findings = of_functions(outcome)
  expect findings[0].verdict == :down(:no_room(Shortage { needed: 3, free: 2 }))
  expect findings[1].verdict == :late(70m)
  expect findings[1].spells
    == [Spell { from: 10m, until: 30m, data_age: 10m }, Spell { from: 130m, data_age: 130m }]
  expect of_systems(outcome)[1] == SystemFinding { cut_off_at: 5m, first_writable_at: 10m }
}

test "a blocked function's reason names each original that wasn't cut off" {
  var plan = simple_plan(3, [1, 1, 1], [[0, 1, 2]])
  for id in [0, 2] {
    plan.systems[id].cutoff_faults = [:no_answer, :still_writable]
  }

  outcome = drill.run(plan)
  expect of_functions(outcome)[0].verdict == :down(:not_cut_off([0, 2]))
  expect of_systems(outcome)[0] == SystemFinding { failed_attempts: 2 }
}

test "each verdict is borne out by the plan" (sketch: Sketch) {
  plan = sketch.plan()
  var free = max(plan.machines - plan.aftershocks.sum(shock => shock.machines_lost), 0)
  var running = Set<SystemId>()
  for rank, finding in of_functions(drill.run(plan)) {
    needs = plan.functions[rank].needs
    needed = needs.difference(running).keys().sum(id => plan.systems[id].machines)
    hopeless =
      needs.keys().filter(id => plan.systems[id].cutoff_faults.size >= plan.cutoff_attempts)
    is_up = finding.spells.last() is some(spell) and spell.until is none
    if not hopeless.is_empty() {
      expect finding.verdict == :down(:not_cut_off(hopeless)) and finding.spells.is_empty()
    } else if needed > free {
      expect finding.verdict == :down(:no_room(Shortage { needed, free })) and not is_up
    } else {
      expect finding.verdict is not :down(_) and is_up
      running.add_all(needs)
      free -= needed
    }
  }
}
