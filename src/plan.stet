// What the planners ask to rehearse. Times are counted from the earthquake.

pub type Machines = Int where it >= 0, "can't be negative"
pub type Attempts = Int where it >= 1, "must be at least 1"
pub type Elapsed = Duration where it >= 0s

// A system's position in `Plan.systems`.
pub type SystemId = Size

// What the simulated main site does to an attempt to cut off an original.
pub type CutoffFault = still_writable | no_answer

pub data System {
  name: Text,
  machines: Machines,
  startup_time: Elapsed,
  copy_age: Elapsed,  // How old the standby's copy of the data is when the earthquake strikes.
  cutoff_time: Elapsed,  // How long each attempt takes.
  cutoff_faults: List<CutoffFault> = [],  // One for each of the first attempts.
  depends_on: List<SystemId> = [],  // Its direct dependencies, in the order of `Plan.systems`.
  is_warm: Bool = false,  // Whether its replacement is kept running before the earthquake.
}

pub data Function {
  name: Text,
  listed: Set<SystemId>,  // The systems that the planner named.
  needs: Set<SystemId>,   // Those, and all that they depend on.
  deadline: Elapsed,
}

pub data Aftershock { at: Elapsed, machines_lost: Machines }

pub data Plan {
  machines: Machines,
  cutoff_attempts: Attempts,
  systems: List<System>,
  functions: List<Function>,  // The most important comes first. A position here is a "rank".
  aftershocks: List<Aftershock>,
}
  where every system in systems { system.depends_on.all(id => id < systems.size) },
    every function in functions { has_all_needs(function, systems) }

pub fn has_all_needs(function: Function, systems: [System]) -> Bool {
  function.needs.has_all(function.listed) and function.needs.all(id => {
    id < systems.size and systems[id].depends_on.all(dependency => function.needs.has(dependency))
  })
}

// The listed systems in their own order, and then all that they depend on in the order of
// `systems`.
pub fn with_dependencies(systems: [System], listed: Set<SystemId>) -> Set<SystemId> {
  // Nothing is left out.
  claim every id in listed { result.has(id) }
  claim every id in result { has_dependencies_of(result, systems, id) }

  // Nothing is added without cause.
  claim every id in result { listed.has(id) or has_dependent_of(result, systems, id) }

  var reached = listed, done = 0
  while done < reached.size {
    invariant every id in listed { reached.has(id) }
    invariant every at in 0..done { has_dependencies_of(reached, systems, reached.key_at(at)) }
    invariant every id in reached { listed.has(id) or has_dependent_of(reached, systems, id) }

    reached.extend(systems[reached.key_at(done)].depends_on)
    done += 1
  }

  var needs = listed
  needs.extend(reached.keys().sorted())
  prove every id: SystemId { needs.has(id) == reached.has(id) }
  needs
}

pub spec fn has_dependencies_of(ids: Set<SystemId>, systems: [System], id: Int) -> Bool {
  systems.get(id) is some(system) and every dependency in system.depends_on { ids.has(dependency) }
}

pub spec fn has_dependent_of(ids: Set<SystemId>, systems: [System], id: SystemId) -> Bool {
  any dependent, system in systems { ids.has(dependent) and system.depends_on.has(id) }
}
