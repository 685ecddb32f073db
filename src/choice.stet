// Chooses the functions that the standby site keeps.
import ./plan { Machines, Plan, System, SystemId }

part proofs/choice

pub type Decision =
  | retained
  | blocked  // It needs a system whose original couldn't be cut off.
  | no_room(Shortage)

// Both counts leave out the systems that higher functions already keep running.
pub data Shortage { needed: Int, free: Int }

pub data Choice {
  decisions: List<Decision>,  // One for each function.
  is_needed: List<Bool>,      // One for each system.
}

// Whether a retained function that ranks above `rank` needs the system.
pub spec fn is_needed_above(plan: Plan, decisions: [Decision], rank: Int, id: Int) -> Bool {
  any higher in 0..min(rank, min(decisions.size, plan.functions.size)) {
    decisions[higher] is :retained and needs(plan, higher, id)
  }
}

pub spec fn needs(plan: Plan, rank: Int, id: Int) -> Bool {
  0 <= rank < plan.functions.size and any need in plan.functions[rank].needs.keys() { need == id }
}

pub proof fn dependencies_are_needed(plan: Plan, decisions: [Decision]) {
  claim every id, system in plan.systems {
    every dependency in system.depends_on {
      if is_needed_above(plan, decisions, plan.functions.size, id) {
        is_needed_above(plan, decisions, plan.functions.size, dependency)
      }
    }
  }
}

// The machines that the retained functions above `rank` take. A system that they share counts once.
pub spec fn load_above(plan: Plan, decisions: [Decision], rank: Int) -> Int {
  range_list(0, plan.systems.size).sum(id => if is_needed_above(plan, decisions, rank, id) {
    plan.systems[id].machines
  } else {
    0
  })
}

// The machines that a function would take together with the retained ones above it. A system that
// they share counts once, and no lower function counts at all.
pub spec fn load_with(plan: Plan, decisions: [Decision], rank: Int) -> Int {
  range_list(0, plan.systems.size).sum(id => {
    if is_needed_above(plan, decisions, rank, id) or needs(plan, rank, id) {
      plan.systems[id].machines
    } else {
      0
    }
  })
}

// The machines that the marked systems take.
pub spec fn load(systems: [System], is_marked: [Bool]) -> Int {
  range_list(0, systems.size)
    .sum(id => if id < is_marked.size and is_marked[id] { systems[id].machines } else { 0 })
}

// Whether the decision for one function is the one that its priority entitles it to, and has the
// true reason.
pub spec fn is_fair(
  plan: Plan,
  machines: Int,
  is_blocked: [Bool],
  decisions: [Decision],
  rank: Int,
) -> Bool {
  needs_blocked = any id in 0..is_blocked.size { is_blocked[id] and needs(plan, rank, id) }
  above = load_above(plan, decisions, rank)
  together = load_with(plan, decisions, rank)
  decision = decisions.get(rank) else return false
  match decision {
    :blocked => needs_blocked
    :retained => not needs_blocked and together <= machines
    :no_room(shortage) => not needs_blocked
      and together > machines
      and shortage.needed == together - above
      and shortage.free == machines - above
      and shortage.free >= 0
  }
}

// Goes down the functions in order of priority, and retains each one that still fits.
pub fn choose(plan: Plan, machines: Machines, is_blocked: [Bool]) -> Choice {
  require is_blocked.size == plan.systems.size
  claim result.decisions.size == plan.functions.size and result.is_needed.size == plan.systems.size
  claim every rank in 0..plan.functions.size {
    is_fair(plan, machines, is_blocked, result.decisions, rank)
  }

  claim every id, is_needed in result.is_needed {
    is_needed == is_needed_above(plan, result.decisions, plan.functions.size, id)
  }

  claim load(plan.systems, result.is_needed) <= machines

  var decisions = List<Decision>(), is_needed = List.filled(plan.systems.size, false)
  var free: Int = machines
  for rank, function in plan.functions {
    invariant decisions.size == rank and is_needed.size == plan.systems.size
    invariant 0 <= free and free == machines - load(plan.systems, is_needed)
    invariant every id, is_marked in is_needed {
      is_marked == is_needed_above(plan, decisions, rank, id)
    }

    invariant every higher in 0..rank { is_fair(plan, machines, is_blocked, decisions, higher) }

    spec earlier = decisions
    ids = function.needs.keys()
    needed = extra_machines(plan.systems, is_needed, ids)
    if ids.any(id => is_blocked[id]) {
      decisions.push(:blocked)
    } else if needed > free {
      decisions.push(:no_room(Shortage { needed, free }))
    } else {
      decisions.push(:retained)
      mark(edit is_needed, ids)
      free -= needed
    }

    // This decision takes no room from any function above it.
    prove every higher in 0..=rank {
      load_with(plan, decisions, higher) == load_with(plan, earlier, higher)
        and load_above(plan, decisions, higher) == load_above(plan, earlier, higher)
    }
  }

  Choice { decisions, is_needed }
}

// The machines that these systems would add to the marked ones.
fn extra_machines(systems: [System], is_marked: [Bool], ids: [SystemId]) -> Int {
  proved require is_marked.size == systems.size and every id in ids { id < systems.size }
  proved require every i in 0..ids.size {
    every j in 0..i { ids[j] != ids[i] }
  }

  claim result == load_after_marking(systems, is_marked, ids) - load(systems, is_marked)

  var extra = 0
  for at, id in ids {
    proof one_more_id(systems, is_marked, ids, at)
    if not is_marked[id] { extra += systems[id].machines }
  }

  extra
}

fn mark(edit is_marked: [Bool], ids: [SystemId]) {
  claim every id in 0..is_marked.size {
    is_marked[id] == ((old is_marked)[id] or any need in ids { need == id })
  }

  for id in ids { is_marked[id] = true }
}
