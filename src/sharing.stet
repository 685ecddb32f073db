// Keeps count of the machines that each function needs beyond those of the functions above it.
//
// Of the functions that need a system, at most one *holds* it. Its machines count for the holder
// and for those above the holder. It's free to those below, since the holder keeps it running.
//
// A choice goes down the functions by priority, and calls `retain` or `give_up` for each. One
// that's given up passes each system that it holds to the next function that needs it. So by the
// time that a function is reached, only retained ones hold anything above it, and its
// `extra_machines` is what it would add to their load. The holders are kept from one choice to the
// next, so a new choice only has to count the systems that change hands.
import ./plan { Machines, Plan, SystemId }

part proofs/sharing

pub data SharedSystem {
  machines: Machines,
  needed_by: List<Size> = [],  // The ranks of the functions that need it, the highest first.
  holder_index: Size = 0,  // A position in `needed_by`, or just past its end if nobody holds it.
}

// The rank of the function that holds it.
pub fn SharedSystem.holder(self) -> Size? { @needed_by.get(@holder_index) }

pub spec fn is_needed_by(system: SharedSystem, rank: Int) -> Bool {
  any other in system.needed_by { other == rank }
}

pub spec fn is_held_above(system: SharedSystem, rank: Int) -> Bool {
  system.holder_index < system.needed_by.size and system.needed_by[system.holder_index] < rank
}

pub spec fn machines_for(system: SharedSystem, rank: Int) -> Int {
  if is_needed_by(system, rank) and not is_held_above(system, rank) { system.machines } else { 0 }
}

// The lists after `systems` have an entry for each function.
pub type Sharing {
  pub readonly systems: List<SharedSystem>,
  pub readonly extra_machines: List<Int>,

  // All that the function holds, and also any that a higher one has since taken back. Removing
  // those would mean a search for each, so they stay until `give_up` skips them.
  maybe_held: List<List<SystemId>>,

  // Whether the last decision about the function was to retain it.
  is_retained: List<Bool>,
}
  claim @maybe_held.size == @extra_machines.size and @is_retained.size == @extra_machines.size
  claim every system in @systems { is_in_order(system, @extra_machines.size) }

  // No count is ever out of date.
  claim every rank, extra in @extra_machines {
    extra == @systems.sum(system => machines_for(system, rank))
  }

  // A holder can find all that it has to pass on.
  claim every id, system in @systems {
    if system.holder_index < system.needed_by.size {
      @maybe_held[system.needed_by[system.holder_index]].has(id)
    }
  }

  // No system gets past a retained function.
  claim every system in @systems {
    every at in 0..system.holder_index { not @is_retained[system.needed_by[at]] }
  }

pub spec fn Sharing.is_for(self, plan: Plan) -> Bool {
  @extra_machines.size == plan.functions.size and are_systems_of(@systems, plan)
}

// Each system is held at first by the highest function that needs it.
pub fn Sharing.new(plan: Plan) -> Sharing {
  claim result.is_for(plan)

  systems = systems_of(plan)
  count = plan.functions.size
  var extra_machines = List.filled(count, 0), maybe_held = List.filled(count, List<SystemId>())
  for id, system in systems {
    first = system.holder() else continue
    extra_machines[first] += system.machines
    maybe_held[first].push(id)
  }

  Sharing { systems, extra_machines, maybe_held, is_retained: List.filled(count, false) }
}

fn systems_of(plan: Plan) -> List<SharedSystem> {
  claim are_systems_of(result, plan)
  claim every system in result {
    system.holder_index == 0 and is_in_order(system, plan.functions.size)
  }

  var systems = plan.systems.map(system => SharedSystem { machines: system.machines })
  for rank, function in plan.functions {
    invariant every id, system in systems {
      system.machines == plan.systems[id].machines
        and system.holder_index == 0
        and is_in_order(system, rank)
    }

    add_needs(edit systems, rank, function.needs)
  }

  systems
}

// Adds the function to each system that it needs, below those that were added before.
fn add_needs(edit systems: [SharedSystem], rank: Size, needs: Set<SystemId>) {
  claim every id, system in old systems {
    systems[id].machines == system.machines
      and systems[id].holder_index == system.holder_index
      and systems[id].needed_by
        == if needs.has(id) { system.needed_by + [rank] } else { system.needed_by }
  }

  for id in needs {
    invariant every other, system in old systems {
      is_added = needs.has(other) and not _rest.has(other)
      systems[other].machines == system.machines
        and systems[other].holder_index == system.holder_index
        and systems[other].needed_by
          == if is_added { system.needed_by + [rank] } else { system.needed_by }
    }

    systems[id].needed_by.push(rank)
  }
}

// The function takes each system that it needs, unless a higher one holds it.
pub fn Sharing.retain(edit self, rank: Size, needs: Set<SystemId>) {
  proved require every id in needs { id < @systems.size }
  proved require every id, system in @systems { is_needed_by(system, rank) == needs.has(id) }
  claim differ_only_in_holders(@systems, old @systems)
  claim every id, system in old @systems {
    is_held_above(@systems[id], rank + 1)
      == (is_held_above(system, rank) or is_needed_by(system, rank))
  }

  // This is what keeps a repeated choice quick, as a function may need thousands of systems. It's
  // safe because no system gets past a retained function: all that this one needs is still held by
  // it or by a higher one, so there's nothing to take.
  if @is_retained[rank] { return }

  for id in needs {
    invariant every other, system in old @systems {
      is_held_above(@systems[other], rank + 1)
        == (is_held_above(system, rank + 1) or (needs.has(other) and not _rest.has(other)))
    }

    @take_back(id, rank)
  }

  @is_retained[rank] = true
}

// Moves the system up to this function, unless that or a higher one holds it. Its machines then no
// longer count for the lower functions that it passes.
fn Sharing.take_back(edit self, id: SystemId, rank: Size) {
  proved require id < @systems.size and is_needed_by(@systems[id], rank)
  claim differ_only_in_holders(@systems, old @systems) and is_held_above(@systems[id], rank + 1)
  claim every other, system in old @systems {
    other == id or @systems[other].holder_index == system.holder_index
  }

  if @systems[id].holder() is some(holder) and holder <= rank { return }
  while @systems[id].holder() != rank {
    if @systems[id].holder() is some(lower) { @extra_machines[lower] -= @systems[id].machines }
    @systems[id].holder_index -= 1
  }

  @maybe_held[rank].push(id)
}

// The function passes each system that it holds to the next function that needs it.
pub fn Sharing.give_up(edit self, rank: Size) {
  claim differ_only_in_holders(@systems, old @systems)
  claim every id, system in old @systems {
    is_held_above(@systems[id], rank + 1) == is_held_above(system, rank)
  }

  @is_retained[rank] = false
  ids = replace(edit @maybe_held[rank], [])
  for done, id in ids {
    invariant differ_only_in_holders(@systems, old @systems)
    invariant every other, system in old @systems {
      is_held_above(@systems[other], rank) == is_held_above(system, rank)
    }

    invariant every other, system in @systems {
      if system.holder() is some(holder) {
        if holder == rank {
          any at in done..ids.size { ids[at] == other }
        } else {
          @maybe_held[holder].has(other)
        }
      }
    }

    edit system = @systems[id]
    if system.holder() != rank { continue }  // `maybe_held` has some that it no longer holds.
    system.holder_index += 1
    next = system.holder() else continue
    @extra_machines[next] += system.machines
    @maybe_held[next].push(id)
  }
}
