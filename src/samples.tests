// Small plans for tests, written by hand or generated.
import random
import ./cutoff { Confirmation }
import ./main_site { MainSite }
import ./model { modeled_needs }
import ./plan { Aftershock, Attempts, CutoffFault, Function, Machines, Plan, System, SystemId }

// Systems s0, s1… of these sizes, and functions f0, f1… with these needs. A cutoff takes 5 minutes,
// a startup takes 10, and each deadline is an hour.
pub fn simple_plan(
  machines: Machines,
  sizes: [Machines],
  needs: [List<SystemId>],
  depends_on: [List<SystemId>] = [],
  warm: [SystemId] = [],
) -> Plan {
  systems = List.filled_by(sizes.size, id => System {
    name: "s{id}",
    machines: sizes[id],
    startup_time: 10m,
    copy_age: 0s,
    cutoff_time: 5m,
    depends_on: depends_on.get(id) else [],
    is_warm: warm.has(id),
  })

  functions = List.filled_by(needs.size, rank => Function {
    name: "f{rank}",
    listed: Set.of(needs[rank]),
    needs: modeled_needs(systems, needs[rank]),
    deadline: 1h,
  })

  Plan { machines, cutoff_attempts: 2, systems, functions, aftershocks: [] }
}

type RefusingSite {}

RefusingSite is MainSite {
  fn cut_off(self, _id: SystemId, _attempt: Attempts) -> MainSite.cut_off { :write_refused }
}

// Even a test can only get a Confirmation by having a write refused.
pub fn confirmation(id: SystemId) -> Confirmation {
  answer = with MainSite = RefusingSite {} {
    cutoff.attempt(id, 1) catch _ { panic("canceled") }
  }

  :confirmed(evidence) = answer else panic("a refused write confirms the cutoff")
  evidence
}

// The ranges are narrow, so that systems are often shared and things often happen at one instant.
pub type Few = Int where 0 <= it <= 4
pub type Room = Int where 0 <= it <= 14
pub type Short<T> = List<T> where it.size <= 6

pub data SystemSketch {
  machines: Few,
  startup: Few,
  cutoff: Few,
  age: Few,
  faults: Short<CutoffFault>,
  layer: Few = 0,
  links: Short<Few> = [],  // It depends on those that are in a lower layer, so there's no loop.
  warm: Bool = false,
}

pub data FunctionSketch { needs: [Few; 3], deadline: Room }
pub data AftershockSketch { at: Room, lost: Few }

pub data Sketch {
  machines: Room,
  retries: Few,
  systems: [SystemSketch; 5],
  functions: Short<FunctionSketch>,
  aftershocks: Short<AftershockSketch>,
}

// A test's drawn sketch seldom has a function that's given up and comes back. A crowded site often
// does, since it's short of room and loses it a little at a time. These are its kinds.
pub table CrowdedKind | has_dependencies: Bool | has_warm: Bool {
  plain               | false                  | false
  linked              | true                   | false
  warm                | false                  | true
  linked_and_warm     | true                   | true
}

// Runs the test once with its drawn sketch, and once with each kind of crowded site.
pub fn each_sketch(drawn: Sketch, seed: u64) -> Sketch {
  each(drawn, crowded_sketch(seed, each(CrowdedKind.all)))
}

pub fn crowded_sketch(seed: u64, kind: CrowdedKind) -> Sketch {
  var rng = random.new(seed)
  room_for_dependencies = if kind.has_dependencies { rng.below(5) } else { 0 }
  Sketch {
    machines: 4 + rng.below(7) + room_for_dependencies,
    retries: rng.below(3),
    systems: [
      crowded_system(edit rng, kind),
      crowded_system(edit rng, kind),
      crowded_system(edit rng, kind),
      crowded_system(edit rng, kind),
      crowded_system(edit rng, kind),
    ],
    functions: List.filled_by(6, _ => {
      first = rng.below(5)
      second = if rng.below(2) == 0 { first } else { rng.below(5) }
      FunctionSketch { needs: [first, second, first], deadline: rng.below(15) }
    }),
    aftershocks: List.filled_by(rng.below(7), _ => AftershockSketch {
      at: rng.below(15),
      lost: 1 + rng.below(2),
    }),
  }
}

fn crowded_system(edit rng: random.Rng, kind: CrowdedKind) -> SystemSketch {
  var system = SystemSketch {
    machines: 1 + rng.below(4),
    startup: rng.below(4),
    cutoff: rng.below(3),
    age: rng.below(5),
    faults: List.filled_by(max(rng.below(8) - 4, 0), _ => CutoffFault.all[rng.below(2)]),
  }

  if kind.has_dependencies {
    system.layer = rng.below(5)
    system.links = List.filled_by(rng.below(6), _ => rng.below(5))
  }

  if kind.has_warm { system.warm = rng.below(2) == 0 }
  system
}

fn Sketch.dependencies(self, id: Int) -> List<SystemId> {
  lower = @systems[id].links.filter(other => @systems[other].layer < @systems[id].layer)
  lower.map(other => SystemId(other))
}

pub fn Sketch.plan(self) -> Plan {
  systems = List.filled_by(@systems.size, id => System {
    name: "s{id}",
    machines: @systems[id].machines,
    startup_time: 1m * @systems[id].startup,
    copy_age: 1m * @systems[id].age,
    cutoff_time: 1m * @systems[id].cutoff,
    cutoff_faults: @systems[id].faults,
    depends_on: Set.of(@dependencies(id)).keys().sorted(),
    is_warm: @systems[id].warm,
  })

  Plan {
    machines: @machines,
    cutoff_attempts: @retries + 1,
    systems,
    functions: List.filled_by(@functions.size, rank => {
      listed = @functions[rank].needs.map(id => SystemId(id))
      Function {
        name: "f{rank}",
        listed: Set.of(listed),
        needs: modeled_needs(systems, listed),
        deadline: 1m * @functions[rank].deadline,
      }
    }),
    aftershocks: @aftershocks.map(shock => Aftershock {
      at: 1m * shock.at,
      machines_lost: shock.lost,
    }),
  }
}

// The same plan, as a planner would write it.
pub fn Sketch.json(self) -> Text {
  systems = List.filled_by(@systems.size, id => {
    system = @systems[id]
    faults = system.faults.map(fault => "\"{fault.name}\"").join(", ")
    depends_on = @dependencies(id).map(other => "\"s{other}\"").join(", ")
    "\{\"name\": \"s{id}\", \"machines\": {system.machines}, \"startup\": \"{system.startup}m\", "
      + "\"cutoff\": \"{system.cutoff}m\", \"copy_age\": \"{system.age}m\", "
      + "\"cutoff_faults\": [{faults}], \"depends_on\": [{depends_on}], \"warm\": {system.warm}}"
  })

  functions = List.filled_by(@functions.size, rank => {
    needs = @functions[rank].needs.map(id => "\"s{id}\"").join(", ")
    "\{\"name\": \"f{rank}\", \"needs\": [{needs}], \"deadline\": \"{@functions[rank].deadline}m\"}"
  })

  shocks = @aftershocks.map(shock => "\{\"at\": \"{shock.at}m\", \"machines_lost\": {shock.lost}}")
  "\{\"machines\": {@machines}, \"cutoff_attempts\": {@retries + 1}, "
    + "\"systems\": [{systems.join(", ")}], \"functions\": [{functions.join(", ")}], "
    + "\"aftershocks\": [{shocks.join(", ")}]}"
}
