// What the planners ask to rehearse. Times are counted from the earthquake.
import graph

pub type Machines = Int where it >= 0, "can't be negative"
pub type Attempts = Int where it >= 1, "must be at least 1"
pub type Elapsed = Duration where it >= 0s

// A system's position in `Plan.systems`.
pub type SystemId = Size

// What the simulated main site does to an attempt to cut off an original.
pub type CutoffFault = still_writable | no_answer

pub data System {
  name: Text,
  machines: Machines,
  startup_time: Elapsed,
  copy_age: Elapsed,  // How old the standby's copy of the data is when the earthquake strikes.
  cutoff_time: Elapsed,  // How long each attempt takes.
  cutoff_faults: List<CutoffFault> = [],  // One for each of the first attempts.
  depends_on: List<SystemId> = [],  // Its direct dependencies, in the order of `Plan.systems`.
}

pub data Function {
  name: Text,
  listed: Set<SystemId>,  // The systems that the planner named.
  needs: Set<SystemId>,   // Those, and all that they depend on.
  deadline: Elapsed,
}

pub data Aftershock { at: Elapsed, machines_lost: Machines }

pub data Plan {
  machines: Machines,
  cutoff_attempts: Attempts,
  systems: List<System>,
  functions: List<Function>,  // The most important comes first. A position here is a "rank".
  aftershocks: List<Aftershock>,
}
  where every system in systems { system.depends_on.all(id => id < systems.size) },
    every function in functions { has_all_needs(function, systems) }

pub fn has_all_needs(function: Function, systems: [System]) -> Bool {
  function.needs.has_all(function.listed) and function.needs.all(id => {
    id < systems.size and systems[id].depends_on.all(dependency => function.needs.has(dependency))
  })
}

// The listed systems in their own order, and then all that they depend on in the order of
// `systems`.
pub fn with_dependencies(systems: [System], listed: Set<SystemId>) -> Set<SystemId> {
  // Nothing is left out.
  claim every id in listed { result.has(id) }
  claim every id in result {
    every dependency in systems[id].depends_on { result.has(dependency) }
  }

  // Nothing is added without cause.
  claim every id in result {
    listed.has(id) or any dependent in result { systems[dependent].depends_on.has(id) }
  }

  reached = graph.reachable(listed.keys(), id => systems[id].depends_on)
  var needs = listed
  needs.extend(reached.keys().sorted())
  needs
}
