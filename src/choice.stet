// Chooses the functions that the standby site keeps.
import ./plan { Machines, Plan, System }
import ./sharing { Sharing, is_held_above }

part proofs/choice

pub type Decision =
  | retained
  | blocked  // It needs a system whose original couldn't be cut off.
  | no_room(Shortage)

// Both counts leave out the systems that higher functions already keep running.
pub data Shortage { needed: Int, free: Int }

pub data Choice {
  decisions: List<Decision>,  // One for each function.
  is_needed: List<Bool>,      // One for each system.
}

// Whether a retained function that ranks above `rank` needs the system.
pub spec fn is_needed_above(plan: Plan, decisions: [Decision], rank: Int, id: Int) -> Bool {
  any higher in 0..min(rank, min(decisions.size, plan.functions.size)) {
    decisions[higher] is :retained and needs(plan, higher, id)
  }
}

pub spec fn needs(plan: Plan, rank: Int, id: Int) -> Bool {
  0 <= rank < plan.functions.size and any need in plan.functions[rank].needs.keys() { need == id }
}

pub proof fn dependencies_are_needed(plan: Plan, decisions: [Decision]) {
  claim every id, system in plan.systems {
    every dependency in system.depends_on {
      if is_needed_above(plan, decisions, plan.functions.size, id) {
        is_needed_above(plan, decisions, plan.functions.size, dependency)
      }
    }
  }
}

// The machines that the retained functions above `rank` take. A system that they share counts once.
pub spec fn load_above(plan: Plan, decisions: [Decision], rank: Int) -> Int {
  range_list(0, plan.systems.size).sum(id => if is_needed_above(plan, decisions, rank, id) {
    plan.systems[id].machines
  } else {
    0
  })
}

// The machines that a function would take together with the retained ones above it. A system that
// they share counts once, and no lower function counts at all.
pub spec fn load_with(plan: Plan, decisions: [Decision], rank: Int) -> Int {
  range_list(0, plan.systems.size).sum(id => {
    if is_needed_above(plan, decisions, rank, id) or needs(plan, rank, id) {
      plan.systems[id].machines
    } else {
      0
    }
  })
}

// The machines that the marked systems take.
pub spec fn load(systems: [System], is_marked: [Bool]) -> Int {
  range_list(0, systems.size)
    .sum(id => if id < is_marked.size and is_marked[id] { systems[id].machines } else { 0 })
}

// Whether the decision for one function is the one that its priority entitles it to, and has the
// true reason.
pub spec fn is_fair(
  plan: Plan,
  machines: Int,
  is_blocked: [Bool],
  decisions: [Decision],
  rank: Int,
) -> Bool {
  needs_blocked = any id in 0..is_blocked.size { is_blocked[id] and needs(plan, rank, id) }
  above = load_above(plan, decisions, rank)
  together = load_with(plan, decisions, rank)
  decision = decisions.get(rank) else return false
  match decision {
    :blocked => needs_blocked
    :retained => not needs_blocked and together <= machines
    :no_room(shortage) => not needs_blocked
      and together > machines
      and shortage.needed == together - above
      and shortage.free == machines - above
      and shortage.free >= 0
  }
}

// Remembers what the last choice worked out. All that the functions need may come to millions of
// systems, which is too many to go through for each choice.
pub type Chooser {
  sharing: Sharing,
  is_blocked: List<Bool>,     // One for each system.
  needs_blocked: List<Bool>,  // One for each function.
}

pub spec fn Chooser.is_for(self, plan: Plan) -> Bool {
  @sharing.is_for(plan)
    and @is_blocked.size == plan.systems.size
    and @needs_blocked.size == plan.functions.size
    and every rank, function in plan.functions {
      @needs_blocked[rank] == any id in function.needs { @is_blocked[id] }
    }
}

pub fn Chooser.new(plan: Plan) -> Chooser {
  claim result.is_for(plan)

  Chooser {
    sharing: Sharing(plan),
    is_blocked: List.filled(plan.systems.size, false),
    needs_blocked: List.filled(plan.functions.size, false),
  }
}

// Goes down the functions in order of priority, and retains each one that still fits.
pub fn Chooser.choose(edit self, plan: Plan, machines: Machines, is_blocked: [Bool]) -> Choice {
  require is_blocked.size == plan.systems.size
  proved require @is_for(plan)
  claim @is_for(plan)
  claim result.decisions.size == plan.functions.size and result.is_needed.size == plan.systems.size
  claim every rank in 0..plan.functions.size {
    is_fair(plan, machines, is_blocked, result.decisions, rank)
  }

  claim every id, is_needed in result.is_needed {
    is_needed == is_needed_above(plan, result.decisions, plan.functions.size, id)
  }

  claim load(plan.systems, result.is_needed) <= machines

  @set_blocked(plan, is_blocked)
  var decisions = List<Decision>(), free: Int = machines
  for rank, function in plan.functions {
    invariant decisions.size == rank and @sharing.is_for(plan)
    invariant 0 <= free and free == machines - load_above(plan, decisions, rank)
    invariant every id, system in @sharing.systems {
      is_held_above(system, rank) == is_needed_above(plan, decisions, rank, id)
    }

    invariant every higher in 0..rank { is_fair(plan, machines, is_blocked, decisions, higher) }

    spec earlier = decisions
    proof extra_is_added_load(plan, @sharing, decisions, rank)
    needed = @sharing.extra_machines[rank]
    if @needs_blocked[rank] {
      decisions.push(:blocked)
      @sharing.give_up(rank)
    } else if needed > free {
      decisions.push(:no_room(Shortage { needed, free }))
      @sharing.give_up(rank)
    } else {
      decisions.push(:retained)
      @sharing.retain(rank, function.needs)
      free -= needed
    }

    // This decision takes no room from any function above it.
    prove every higher in 0..=rank {
      load_with(plan, decisions, higher) == load_with(plan, earlier, higher)
        and load_above(plan, decisions, higher) == load_above(plan, earlier, higher)
    }
  }

  Choice { decisions, is_needed: @sharing.systems.map(system => system.holder() is not none) }
}

fn Chooser.set_blocked(edit self, plan: Plan, is_blocked: [Bool]) {
  proved require @is_for(plan) and is_blocked.size == plan.systems.size
  claim @is_for(plan) and @is_blocked == is_blocked

  for id, system in @sharing.systems {
    invariant @is_for(plan) and every done in 0..id { @is_blocked[done] == is_blocked[done] }

    if @is_blocked[id] == is_blocked[id] { continue }
    @is_blocked[id] = is_blocked[id]
    for done, rank in system.needed_by {
      invariant every other, function in plan.functions {
        (any at in done..system.needed_by.size { system.needed_by[at] == other })
          or @needs_blocked[other] == any need in function.needs { @is_blocked[need] }
      }

      @needs_blocked[rank] =
        is_blocked[id] or plan.functions[rank].needs.any(need => @is_blocked[need])
    }
  }
}
