// What the proofs need to know of the shared systems.
part of sharing

pub spec fn is_in_order(system: SharedSystem, functions: Int) -> Bool {
  system.holder_index <= system.needed_by.size and every at, rank in system.needed_by {
    rank < functions and every ahead in 0..at { system.needed_by[ahead] < rank }
  }
}

pub spec fn are_systems_of(systems: [SharedSystem], plan: Plan) -> Bool {
  systems.size == plan.systems.size and every id, system in systems {
    system.machines == plan.systems[id].machines and every rank, function in plan.functions {
      is_needed_by(system, rank) == function.needs.has(id)
    }
  }
}

pub spec fn differ_only_in_holders(a: [SharedSystem], b: [SharedSystem]) -> Bool {
  a.size == b.size and every id, system in a {
    system.machines == b[id].machines and system.needed_by == b[id].needed_by
  }
}
