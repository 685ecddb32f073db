// Reads a plan from JSON, and checks it.
import graph
import json { Json }
import time
import unicode
import ./plan {
  Aftershock, Attempts, CutoffFault, Elapsed, Function, Machines, Plan, System, SystemId,
  with_dependencies,
}

pub data InvalidPlan { message: Text }

type Name = Text where is_name(it), "must be a name with no control characters"

fn is_name(text: Str) -> Bool {
  not name_key(text).is_empty() and not text.char_list().any(c => c.is_unsafe_to_print())
}

// Two names are the same if their keys are. Invisible characters go first, since one could hide a
// space at the end, or keep an accent from its letter.
fn name_key(name: Str) -> Text {
  var visible = ""
  for c in name.chars {
    if not unicode.is_default_ignorable(c) { visible.push_char(c) }
  }

  unicode.name_key(visible)
}

data Span { length: Elapsed }

Span is Shown {
  fn text(self) -> Text { time.format_duration(@length) }
}

Span is FromText {
  misfit = "must be a length of time, such as 90s, 15m or 1h30m"

  fn read(text: Str) -> Span? {
    Span { length: try Elapsed.of(try time.parse_duration(text)) }
  }
}

data PlanFile is Json {
  machines: Machines,
  cutoff_attempts: Attempts = 3,
  systems: List<SystemEntry>,
  functions: List<FunctionEntry>,
  aftershocks: List<AftershockEntry> = [],
}

data SystemEntry {
  name: Name,
  machines: Machines,
  startup: Span,
  cutoff: Span,
  copy_age: Span,
  cutoff_faults: List<CutoffFault> = [],
  depends_on: List<Name> = [],
  warm: Bool = false,
}

data FunctionEntry { name: Name, needs: List<Name>, deadline: Span }
data AftershockEntry { at: Span, machines_lost: Machines }

pub fn parse(source: [u8]) -> Plan {
  file = json.decode_strict<PlanFile>(source) catch e { fail InvalidPlan { message: "{e}" } }
  check_unique("systems", file.systems.map(entry => entry.name))
  check_unique("functions", file.functions.map(entry => entry.name))

  var ids = Map<Text, SystemId>()
  for id, entry in file.systems { ids[name_key(entry.name)] = id }

  systems = file.systems.map(entry => entry.system(ids))
  order = startup_order(systems)
  plan = Plan {
    machines: file.machines,
    cutoff_attempts: file.cutoff_attempts,
    systems,
    functions: file.functions.map(entry => entry.function(ids, systems)),
    aftershocks: file.aftershocks.map(entry => Aftershock {
      at: entry.at.length,
      machines_lost: entry.machines_lost,
    }),
  }

  check_totals(plan, order)
  plan
}

fn check_unique(kind: Str, names: [Name]) {
  var seen = Set<Text>()
  for name in names {
    if not seen.add(name_key(name)) {
      fail InvalidPlan { message: "two {kind} are named \"{name}\"" }
    }
  }
}

fn SystemEntry.system(self, ids: Map<Text, SystemId>) -> System {
  depends_on = find_systems(@depends_on, ids, "\"{@name}\" depends on")
  System {
    name: @name,
    machines: @machines,
    startup_time: @startup.length,
    copy_age: @copy_age.length,
    cutoff_time: @cutoff.length,
    cutoff_faults: @cutoff_faults,
    depends_on: depends_on.keys().sorted(),
    is_warm: @warm,
  }
}

fn FunctionEntry.function(self, ids: Map<Text, SystemId>, systems: [System]) -> Function {
  if @needs.is_empty() {
    fail InvalidPlan { message: "\"{@name}\" must need at least one system" }
  }

  listed = find_systems(@needs, ids, "\"{@name}\" needs")
  needs = with_dependencies(systems, listed)
  Function { name: @name, listed, needs, deadline: @deadline.length }
}

// The message for an unknown name begins with `context`.
fn find_systems(names: [Name], ids: Map<Text, SystemId>, context: Str) -> Set<SystemId> {
  var found = Set<SystemId>()
  for name in names {
    id = ids.get(name_key(name))
      else fail InvalidPlan { message: "{context} \"{name}\", which isn't among the systems" }

    found.add(id)
  }

  found
}

// Every system, each after all that it depends on. It fails if there's a loop.
fn startup_order(systems: [System]) -> List<SystemId> {
  dependencies = graph.Graph.of(systems, (edges, system) => {
    for id in system.depends_on { edges.add(id) }
  })

  order = dependencies.reverse_toposort() catch cycle {
    names = cycle.nodes.map(id => "\"{systems[id].name}\"").join(", ")
    fail InvalidPlan { message: "a loop of dependencies runs through {names}" }
  }

  order.map(id => SystemId(id))
}

// The longest that the startups along any one chain of dependencies take.
fn slowest_chain(systems: [System], order: [SystemId]) -> Duration {
  var ready_after = List.filled(systems.size, 0s)
  for id in order {
    wait = systems[id].depends_on.map(dependency => ready_after[dependency]).max() else 0s
    ready_after[id] = wait + systems[id].startup_time
  }

  ready_after.max() else 0s
}

// Sums of Durations stop at this length without a word, which would make the account's times wrong.
const longest_duration = 1us * (1 << 60)

// Refuses a plan whose machines or times are too large for the drill to add up.
fn check_totals(plan: Plan, order: [SystemId]) {
  if plan.systems.sum(system => i128(system.machines)) > Int.max_value() {
    fail InvalidPlan { message: "the systems take more machines than can be counted" }
  }

  last_aftershock = plan.aftershocks.map(shock => shock.at).max() else 0s
  last_cutoff =
    plan.systems.map(system => system.cutoff_time * (system.cutoff_faults.size + 1)).max() else 0s
  startups = slowest_chain(plan.systems, order)
  oldest_copy = plan.systems.map(system => system.copy_age).max() else 0s
  if oldest_copy + max(last_aftershock, last_cutoff) + startups >= longest_duration {
    fail InvalidPlan { message: "the times add up to more than the clock's 36,000 years" }
  }
}
