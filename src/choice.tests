import ./plan { SystemId }
import ./samples { Few, Room, Sketch, each_sketch, simple_plan }

fn choose(plan: Plan, machines: Machines, is_blocked: [Bool]) -> Choice {
  var chooser = Chooser(plan)
  chooser.choose(plan, machines, is_blocked)
}

fn decide(plan: Plan) -> List<Decision> {
  choose(plan, plan.machines, List.filled(plan.systems.size, false)).decisions
}

test "a shared system takes its machines once" {
  expect decide(simple_plan(6, [4, 1, 1], [[0, 1], [0, 2]])) == [:retained, :retained]
}

test "one higher function outweighs any number of lower ones" {
  no_room = Decision.no_room(Shortage { needed: 1, free: 0 })
  expect decide(simple_plan(3, [3, 1, 1], [[0], [1], [2]])) == [:retained, no_room, no_room]
}

test "a function that can't fit doesn't hold up those below it" {
  expect decide(simple_plan(5, [3, 4, 2], [[0], [0, 1], [2]]))
    == [:retained, :no_room(Shortage { needed: 4, free: 2 }), :retained]
}

test "a blocked function reserves no machines" {
  expect choose(simple_plan(4, [2, 2, 4], [[0, 1], [2]]), 4, [false, true, false])
    == Choice { decisions: [:blocked, :retained], is_needed: [false, false, true] }
}

test "the choice is the best of all the sets of functions that could run" (
  sketch: Sketch,
  blocked: samples.Few?,
) {
  plan = sketch.plan()
  count = plan.functions.size
  var best = List.filled(count, false)
  for bits in 0..1 << count {
    is_kept = List.filled_by(count, rank => ((bits >> rank) & 1) == 1)
    var running = Set<SystemId>()
    for rank, function in plan.functions {
      if is_kept[rank] { running.add_all(function.needs) }
    }

    fits = running.keys().sum(id => plan.systems[id].machines) <= plan.machines
    if fits and not running.any(id => blocked is some(bad) and bad == id) and is_kept > best {
      best = is_kept
    }
  }

  is_blocked = List.filled_by(plan.systems.size, id => blocked is some(bad) and bad == id)
  expect choose(plan, plan.machines, is_blocked).decisions.map(decision => decision is :retained)
    == best
}

test "a choice doesn't depend on those before it" (
  drawn: Sketch,
  seed: u64,
  rounds: List<(Room, [Few?; 2])>,
) {
  plan = each_sketch(drawn, seed).plan()
  var chooser = Chooser(plan)
  for (machines, blocked) in rounds {
    is_blocked = List.filled_by(plan.systems.size, id => blocked.any(bad => bad == Few(id)))
    expect chooser.choose(plan, machines, is_blocked) == choose(plan, machines, is_blocked)
  }
}
