// What a sketch's drill should do and print, worked out from the plan alone. It must share no code
// with the drill, or one slip would change both.
import unicode
import ./plan { Function, Plan, System, SystemId }

// What accepts writes, and what's in service.
pub data Picture { systems: Set<Int> = Set(), functions: Set<Int> = Set() }

// No sketch has anything left to do by then.
pub const last_minute = 45

// The listed systems, and then each other system that one of them leads to.
pub fn modeled_needs(systems: [System], listed: [SystemId]) -> Set<SystemId> {
  var needs = Set.of(listed)
  for id in 0..systems.size {
    if listed.any(start => leads_to(systems, start, id)) { needs.add(id) }
  }

  needs
}

fn leads_to(systems: [System], from: SystemId, to: SystemId) -> Bool {
  from == to or systems[from].depends_on.any(next => leads_to(systems, next, to))
}

// The maps have the systems that are running at the end.
data History {
  pictures: List<Picture>,
  placed: Map<SystemId, Duration>,  // When each took its machines.
  began: Map<SystemId, Duration>,   // When its startup began.
  warm: List<Set<SystemId>>,        // For each minute, the warm systems that have never been off.
}

pub fn modeled(plan: Plan) -> List<Picture> { history_of(plan).pictures }

// The systems that are wanted at this time, and the ranks of the functions that want them.
fn choice_at(plan: Plan, now: Duration) -> (Set<SystemId>, List<Int>) {
  var wanted = Set<SystemId>(), retained = List<Int>()
  for rank, function in plan.functions {
    together = wanted.union(function.needs)
    if not is_hopeless(plan, function, now)
        and machines_of(plan, together) <= machines_left(plan, now) {
      wanted = together
      retained.push(rank)
    }
  }

  (wanted, retained)
}

// The warm systems that the first choice needs. It's made before any news, as if at minute -1.
fn first_warm(plan: Plan) -> Set<SystemId> {
  Set.of(choice_at(plan, -1m).0.keys().filter(id => plan.systems[id].is_warm))
}

// A plain model with no tasks and no news, which works out each minute from the plan.
fn history_of(plan: Plan) -> History {
  var pictures = List<Picture>(), warm = List<Set<SystemId>>(), never_off = first_warm(plan)
  var placed = Map<SystemId, Duration>(), began = Map<SystemId, Duration>()
  for minute in 0..=last_minute {
    now = 1m * minute
    (wanted, retained) = choice_at(plan, now)
    never_off = never_off.intersection(wanted)
    warm.push(never_off)

    var picture = Picture {}
    placed = Map.of(wanted.keys(), id => (id, placed.get(id) else now))
    began.retain((id, _) => wanted.has(id))

    // A system leads to more systems than any that it depends on, so it comes after those.
    for id in wanted.keys().sorted_by(id => modeled_needs(plan.systems, [id]).size) {
      system = plan.systems[id]
      if system.depends_on.any(other => not picture.systems.has(other)) { continue }
      is_started = began.get_or_insert(id, now) + system.startup_time <= now or never_off.has(id)
      if is_started and is_cut_off(plan, system, now) { picture.systems.add(id) }
    }

    picture.functions =
      Set.of(retained.filter(rank => plan.functions[rank].needs.all(id => picture.systems.has(id))))
    pictures.push(picture)
  }

  History { pictures, placed, began, warm }
}

fn History.up_at(self, id: SystemId) -> Duration {
  last_down = @pictures.find_last_where(picture => not picture.systems.has(id)) else -1
  1m * (last_down + 1)
}

// What led to the last of these systems being up.
fn History.explain(self, plan: Plan, ids: [SystemId]) -> Text {
  tied = ids.filter(one => ids.all(other => @up_at(other) <= @up_at(one)))
  id = tied.sorted()[0]
  system = plan.systems[id]
  confirmed = system.cutoff_time * (system.cutoff_faults.size + 1)
  finished = if @warm[last_minute].has(id) { @began[id] } else { @began[id] + system.startup_time }
  cause = if confirmed > finished {
    "{system.name} cut off at {clock_text(confirmed)}"
  } else if @began[id] > @placed[id] {
    @explain(plan, system.depends_on)
  } else {
    "{system.name} given machines at {clock_text(@placed[id])}"
  }

  "{cause}, {system.name} up at {clock_text(@up_at(id))}"
}

fn machines_left(plan: Plan, now: Duration) -> Int {
  lost = plan.aftershocks.sum(shock => if shock.at <= now { shock.machines_lost } else { 0 })
  max(plan.machines - lost, 0)
}

fn is_cut_off(plan: Plan, system: System, now: Duration) -> Bool {
  faults = system.cutoff_faults.size
  faults < plan.cutoff_attempts and system.cutoff_time * (faults + 1) <= now
}

fn is_hopeless(plan: Plan, function: Function, now: Duration) -> Bool {
  function.needs.any(id => {
    system = plan.systems[id]
    system.cutoff_faults.size >= plan.cutoff_attempts
      and system.cutoff_time * plan.cutoff_attempts <= now
  })
}

// The time and the words of every line of the timeline, in no particular order.
pub fn modeled_timeline(plan: Plan) -> List<(Text, Text)> {
  lines = aftershock_lines(plan) + cutoff_lines(plan) + site_lines(plan)
  lines.map(((at, words)) => (clock_text(at), words))
}

fn aftershock_lines(plan: Plan) -> List<(Duration, Text)> {
  Set.of(plan.aftershocks.map(shock => shock.at)).map(at => {
    left = machines_left(plan, at)
    (at, "AFTERSHOCK: {machines_text(machines_left(plan, at - 1m) - left)} lost, {left} left")
  })
}

fn cutoff_lines(plan: Plan) -> List<(Duration, Text)> {
  var lines = List<(Duration, Text)>()
  for system in plan.systems {
    for attempt in 1..=plan.cutoff_attempts {
      at = system.cutoff_time * attempt
      fault = system.cutoff_faults.get(attempt - 1) else {
        lines.push((at, "{system.name}: original refused a test write, cutoff confirmed"))
        break
      }

      words = if fault is :no_answer { "got no answer" } else { "left the original writable" }
      lines.push((at, "{system.name}: cutoff attempt {attempt} {words}"))
      if attempt == plan.cutoff_attempts {
        lines.push((at, "{system.name}: cutoff given up, original may still be writing"))
      }
    }
  }

  lines
}

// Has a line for each time that something new is said of a function or a replacement.
data Changes { lines: List<(Duration, Text)> = [], latest: Map<Text, Text> = Map() }

fn Changes.say(edit self, at: Duration, name: Str, words: Str, detail: Str = "") {
  if @latest.get(name) is some(said) and said == words { return }
  @latest[name] = words
  @lines.push((at, "{name}: {words}{detail}"))
}

fn site_lines(plan: Plan) -> List<(Duration, Text)> {
  var changes = Changes {}, placed = Set<SystemId>(), began = Map<SystemId, Duration>()
  history = history_of(plan)

  // Minute -1 stands for the first choice, which is made at 0s but before any news.
  for minute in -1..=last_minute {
    now = 1m * minute
    at = max(now, 0s)
    picture = history.pictures.get(minute) else Picture {}
    warm = history.warm.get(minute) else first_warm(plan)

    var wanted = Set<SystemId>()
    for rank, function in plan.functions {
      needed = machines_of(plan, function.needs.difference(wanted))
      free = machines_left(plan, now) - machines_of(plan, wanted)
      if is_hopeless(plan, function, now) {
        changes.say(at, function.name, "given up, as it needs a system that couldn't be cut off")
      } else if needed > free {
        changes.say(at, function.name, "given up, ", no_room_text(needed, free))
      } else {
        wanted.add_all(function.needs)
        is_back = picture.functions.has(rank)
        if not is_back or function.needs.any(id => not placed.has(id)) {
          changes.say(at, function.name, "chosen for recovery")
        }

        if is_back { changes.say(at, function.name, "BACK IN SERVICE") }
      }
    }

    // When machines are given out, a startup that begins this minute has yet to finish.
    up_already = picture.systems.filter(id => began.has(id))
    for id, system in plan.systems {
      if not wanted.has(id) {
        if placed.swap_remove(id) { changes.say(at, system.name, "replacement stopped") }
        _ = began.swap_remove(id)
        continue
      }

      awaited = system.depends_on.filter(other => not up_already.has(other))
      if placed.add(id) and not awaited.is_empty() {
        names = awaited.sorted().map(other => plan.systems[other].name).join(", ")
        changes.say(at, system.name, "replacement waiting for {names}")
      }

      if system.depends_on.any(other => not picture.systems.has(other)) { continue }
      first_words = if warm.has(id) and is_cut_off(plan, system, now) {
        "replacement already running"
      } else if warm.has(id) {
        "replacement already running, read-only until the cutoff is confirmed"
      } else {
        "replacement starting"
      }

      if not began.has(id) { changes.say(at, system.name, first_words) }
      is_ready = began.get_or_insert(id, at) + system.startup_time <= now
      if picture.systems.has(id) {
        changes.say(at, system.name, "replacement accepts writes")
      } else if is_ready and not warm.has(id) {
        changes.say(at, system.name, "replacement ready, read-only until the cutoff is confirmed")
      }
    }
  }

  changes.lines
}

// The whole of the account. Only the padding of its tables is left to a library.
pub fn modeled_account(plan: Plan) -> Text {
  history = history_of(plan)
  pictures = history.pictures
  left = max(plan.machines - plan.aftershocks.sum(shock => shock.machines_lost), 0)
  var running = Set<SystemId>(), free = left, reasons = "", chains = "", late = 0, down = 0
  var rows: List<List<Text>> = [
    cells("#|Function|Result|Deadline|Data lost|Returned|Data age|Given up"),
  ]
  for rank, function in plan.functions {
    spells = spells_of(pictures, rank)
    var verdict = "down"
    if reason_to_stay_down(plan, function, running, free) is some(reason) {
      reasons.add("{function.name}: {reason}\n")
      down += 1
    } else {
      free -= machines_of(plan, function.needs.difference(running))
      running.add_all(function.needs)
      delay = spells[spells.size - 1].0 - function.deadline
      verdict = if delay > 0s { "{clock_text(delay)} late" } else { "on time" }
      if delay > 0s {
        late += 1
        chains.add("{function.name}: {history.explain(plan, function.listed.keys())}\n")
      }
    }

    lost = function.needs.map(id => plan.systems[id].copy_age).max() else panic("it needs a system")
    start = "{rank + 1}|{function.name}|{verdict}|{clock_text(function.deadline)}"
    if spells.is_empty() { rows.push(cells("{start}|-|never|-")) }
    for at, (from, until) in spells {
      lead = if at == 0 { "{start}|{clock_text(lost)}" } else { "||||" }
      end = until.map(time => clock_text(time)) else ""
      rows.push(cells("{lead}|{clock_text(from)}|{clock_text(lost + from)}|{end}"))
    }
  }

  "Functions: {plan.functions.size - late - down} on time, {late} late, {down} down\n"
    + "Machines: {plan.machines} at first, {left} left, {left - free} in use\n"
    + warning(plan)
    + "Times are counted from the earthquake.\n"
    + "\nFunctions\n---------\n{unicode.format_table(rows, [:right])}"
    + (if down > 0 {
      "\nWhy functions stayed down\n-------------------------\n{reasons}"
    } else {
      ""
    })
    + (if late > 0 {
      "\nWhy functions were late\n-----------------------\n{chains}"
    } else {
      ""
    })
    + "\nSystems\n-------\n{system_table(plan, pictures)}"
}

fn warning(plan: Plan) -> Text {
  writing = plan.systems.filter(system => system.cutoff_faults.size >= plan.cutoff_attempts)
  if writing.is_empty() { return "" }
  "Originals that may still be writing: {writing.map(system => system.name).join(", ")}\n"
}

// When the function returned each time, and when it was given up again.
fn spells_of(pictures: [Picture], rank: Int) -> List<(Duration, Duration?)> {
  is_up = pictures.map(picture => picture.functions.has(rank))
  var spells = List<(Duration, Duration?)>()
  for minute in 0..is_up.size {
    if is_up[minute] and (minute == 0 or not is_up[minute - 1]) {
      spells.push((1m * minute, is_up[minute..].find(false).map(length => 1m * (minute + length))))
    }
  }

  spells
}

// `running` is what the higher functions keep, and `free` is the room that they leave.
fn reason_to_stay_down(plan: Plan, function: Function, running: Set<SystemId>, free: Int) -> Text? {
  hopeless =
    function.needs.keys().filter(id => plan.systems[id].cutoff_faults.size >= plan.cutoff_attempts)
  if not hopeless.is_empty() {
    names = hopeless.map(id => plan.systems[id].name).join(", ")
    return "no cutoff was confirmed for {names}, which may still be writing at the main site"
  }

  needed = machines_of(plan, function.needs.difference(running))
  if needed <= free { none } else { no_room_text(needed, free) }
}

fn no_room_text(needed: Int, free: Int) -> Text {
  "no room (it needs {machines_text(needed)}, with {free} left after higher functions)"
}

fn machines_text(count: Int) -> Text {
  if count == 1 { "1 machine" } else { "{count} machines" }
}

fn system_table(plan: Plan, pictures: [Picture]) -> Text {
  var rows: List<List<Text>> = [
    cells("System|Machines|Failed cutoffs|Original cut off|Writes opened|Now"),
  ]
  for id, system in plan.systems {
    failed = min(system.cutoff_faults.size, plan.cutoff_attempts)
    cut_off = if failed < plan.cutoff_attempts {
      clock_text(system.cutoff_time * (failed + 1))
    } else {
      "NOT CONFIRMED"
    }

    first_minute = pictures.find_where(picture => picture.systems.has(id))
    opened = first_minute.map(minute => clock_text(1m * minute)) else "never"
    now = if pictures[last_minute].systems.has(id) { "up" } else { "off" }
    rows.push(cells("{system.name}|{system.machines}|{failed}|{cut_off}|{opened}|{now}"))
  }

  unicode.format_table(rows, [])
}

fn machines_of(plan: Plan, ids: Set<SystemId>) -> Int {
  ids.keys().sum(id => plan.systems[id].machines)
}

fn cells(row: Str) -> List<Text> { row.split('|').map(cell => copy cell) }

// A sketch's times are whole minutes, and under an hour.
fn clock_text(time: Duration) -> Text {
  if time == 0s { "0s" } else { "{time.seconds() / 60}m" }
}
