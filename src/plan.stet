// What the planners ask to rehearse. Times are counted from the earthquake.

pub type Machines = Int where it >= 0, "can't be negative"
pub type Attempts = Int where it >= 1, "must be at least 1"
pub type Elapsed = Duration where it >= 0s

// A system's position in `Plan.systems`.
pub type SystemId = Size

// What the simulated main site does to an attempt to cut off an original.
pub type CutoffFault = still_writable | no_answer

pub data System {
  name: Text,
  machines: Machines,
  startup_time: Elapsed,
  copy_age: Elapsed,  // How old the standby's copy of the data is when the earthquake strikes.
  cutoff_time: Elapsed,  // How long each attempt takes.
  cutoff_faults: List<CutoffFault> = [],  // One for each of the first attempts.
  depends_on: List<SystemId> = [],  // Its direct dependencies, in the order of `Plan.systems`.
}

pub data Function { name: Text, needs: Set<SystemId>, deadline: Elapsed }
pub data Aftershock { at: Elapsed, machines_lost: Machines }

pub data Plan {
  machines: Machines,
  cutoff_attempts: Attempts,
  systems: List<System>,
  functions: List<Function>,  // The most important comes first. A position here is a "rank".
  aftershocks: List<Aftershock>,
}
  where every system in systems {
    every id in system.depends_on { id < systems.size }
  },
    every function in functions {
      every id in function.needs { id < systems.size }
    }
