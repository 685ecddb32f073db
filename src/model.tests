// What a sketch's drill should do and print, worked out from the plan alone. It must share no code
// with the drill, or one slip would change both.
//
// The rules come first, and make a history of the site with no tasks and no news. The timeline and
// the account then only put that history into words.
import unicode
import ./plan { Plan, System, SystemId }

// The rules

// No sketch has anything left to do by then.
pub const last_minute = 45

// The first choice is made at 0s but before any news, so it has a minute of its own.
const first_choice = -1

// The listed systems, and then each other system that one of them leads to.
pub fn modeled_needs(systems: [System], listed: [SystemId]) -> Set<SystemId> {
  var needs = Set.of(listed)
  for id in 0..systems.size {
    if listed.any(start => leads_to(systems, start, id)) { needs.add(id) }
  }

  needs
}

fn leads_to(systems: [System], from: SystemId, to: SystemId) -> Bool {
  from == to or systems[from].depends_on.any(next => leads_to(systems, next, to))
}

fn machines_left(plan: Plan, now: Duration) -> Int {
  lost = plan.aftershocks.sum(shock => if shock.at <= now { shock.machines_lost } else { 0 })
  max(plan.machines - lost, 0)
}

fn machines_of(plan: Plan, ids: Set<SystemId>) -> Int {
  ids.keys().sum(id => plan.systems[id].machines)
}

// How an original's cutoff ends. If it isn't confirmed, it's given up.
data Cutoff { failures: Int, is_confirmed: Bool, end: Duration }

fn cutoff_of(plan: Plan, id: SystemId) -> Cutoff {
  system = plan.systems[id]
  failures = min(system.cutoff_faults.size, plan.cutoff_attempts)
  is_confirmed = failures < plan.cutoff_attempts
  attempts = if is_confirmed { failures + 1 } else { failures }
  Cutoff { failures, is_confirmed, end: system.cutoff_time * attempts }
}

fn Cutoff.is_confirmed_by(self, now: Duration) -> Bool { @is_confirmed and @end <= now }

fn Cutoff.is_given_up_by(self, now: Duration) -> Bool { not @is_confirmed and @end <= now }

type Decision = retained | blocked(by: List<SystemId>) | no_room(needed: Int, free: Int)

// A decision for each function, and the systems that the retained ones need.
fn choice_at(plan: Plan, now: Duration) -> (List<Decision>, Set<SystemId>) {
  var decisions = List<Decision>(), wanted = Set<SystemId>()
  for function in plan.functions {
    given_up = function.needs.keys().filter(id => cutoff_of(plan, id).is_given_up_by(now))
    needed = machines_of(plan, function.needs.difference(wanted))
    free = machines_left(plan, now) - machines_of(plan, wanted)
    if not given_up.is_empty() {
      decisions.push(:blocked(given_up))
    } else if needed > free {
      decisions.push(:no_room(needed, free))
    } else {
      decisions.push(:retained)
      wanted.add_all(function.needs)
    }
  }

  (decisions, wanted)
}

// When a replacement reached each step since it was last off. It's none for a step still to come.
data Replacement {
  is_warm: Bool,
  placed: Duration,            // It took its machines.
  began: Duration? = none,     // Its startup began.
  finished: Duration? = none,  // Its startup ended.
  up: Duration? = none,        // It accepted writes.
}

// The site at the end of a minute. By default, it's the site before the first choice.
data Site {
  minute: Int = first_choice - 1,
  decisions: List<Decision> = [],
  replacements: Map<SystemId, Replacement> = Map(),  // Those that aren't off.
}

fn Site.now(self) -> Duration { 1m * @minute }

// The time that the drill's clock shows.
fn Site.clock(self) -> Duration { max(@now(), 0s) }

fn Site.is_up(self, id: SystemId) -> Bool {
  @replacements.get(id) is some(replacement) and replacement.up is not none
}

fn Site.is_back(self, plan: Plan, rank: Int) -> Bool {
  @decisions.get(rank) is some(:retained) and plan.functions[rank].needs.all(id => @is_up(id))
}

// The site a minute later.
fn Site.next(self, plan: Plan) -> Site {
  var site = Site { minute: @minute + 1 }
  now = site.now()
  (decisions, wanted) = choice_at(plan, now)
  site.decisions = decisions

  // A system leads to more systems than any that it depends on, so it comes after those.
  for id in wanted.keys().sorted_by(id => modeled_needs(plan.systems, [id]).size) {
    system = plan.systems[id]
    var replacement = @replacements.get(id) else Replacement {
      is_warm: system.is_warm and site.minute == first_choice,
      placed: site.clock(),
    }

    if system.depends_on.all(other => site.is_up(other)) {
      began = replacement.began else site.clock()
      finish = if replacement.is_warm { began } else { began + system.startup_time }
      cutoff = cutoff_of(plan, id)
      replacement.began = began
      if finish <= now { replacement.finished = finish }
      if finish <= now and cutoff.is_confirmed_by(now) { replacement.up = max(finish, cutoff.end) }
    }

    site.replacements[id] = replacement
  }

  site
}

// The site after each minute, from the first choice to the last minute.
fn history_of(plan: Plan) -> List<Site> {
  var site = Site {}, history = List<Site>()
  while site.minute < last_minute {
    site = site.next(plan)
    history.push(site)
  }

  history
}

// What accepts writes, and what's in service.
pub data Picture { systems: Set<Int> = Set(), functions: Set<Int> = Set() }

// A picture of each minute from 0 to the last.
pub fn modeled(plan: Plan) -> List<Picture> {
  history_of(plan).filter(site => site.minute != first_choice).map(site => {
    var picture = Picture {}
    for id in 0..plan.systems.size {
      if site.is_up(id) { picture.systems.add(id) }
    }

    for rank in 0..plan.functions.size {
      if site.is_back(plan, rank) { picture.functions.add(rank) }
    }

    picture
  })
}

// The timeline

// The time and the words of every line of the timeline, in no particular order.
pub fn modeled_timeline(plan: Plan) -> List<(Text, Text)> {
  var lines = aftershock_lines(plan) + cutoff_lines(plan), earlier = Site {}
  for site in history_of(plan) {
    for rank, function in plan.functions {
      for words in function_changes(plan, rank, earlier, site) {
        lines.push((site.clock(), "{function.name}: {words}"))
      }
    }

    for id, system in plan.systems {
      for words in replacement_changes(plan, id, earlier, site) {
        lines.push((site.clock(), "{system.name}: replacement {words}"))
      }
    }

    earlier = site
  }

  lines.map(((at, words)) => (clock_text(at), words))
}

fn aftershock_lines(plan: Plan) -> List<(Duration, Text)> {
  Set.of(plan.aftershocks.map(shock => shock.at)).map(at => {
    left = machines_left(plan, at)
    (at, "AFTERSHOCK: {machines_text(machines_left(plan, at - 1m) - left)} lost, {left} left")
  })
}

fn cutoff_lines(plan: Plan) -> List<(Duration, Text)> {
  var lines = List<(Duration, Text)>()
  for id, system in plan.systems {
    cutoff = cutoff_of(plan, id)
    for attempt in 1..=cutoff.failures {
      words = match system.cutoff_faults[attempt - 1] {
        :no_answer => "got no answer"
        :still_writable => "left the original writable"
      }

      lines.push((system.cutoff_time * attempt, "{system.name}: cutoff attempt {attempt} {words}"))
    }

    ending = if cutoff.is_confirmed {
      "original refused a test write, cutoff confirmed"
    } else {
      "cutoff given up, original may still be writing"
    }

    lines.push((cutoff.end, "{system.name}: {ending}"))
  }

  lines
}

// What the timeline says of a function from one minute to the next.
fn function_changes(plan: Plan, rank: Int, earlier: Site, site: Site) -> List<Text> {
  var said = List<Text>()
  was = earlier.decisions.get(rank)
  match site.decisions[rank] {
    :retained if was is not some(:retained) => said.push("chosen for recovery")
    :blocked(_) if was is not some(:blocked(_)) =>
      said.push("given up, as it needs a system that couldn't be cut off")
    :no_room(needed, free) if was is not some(:no_room(_, _)) =>
      said.push("given up, {no_room_text(needed, free)}")
    else => {}
  }

  if site.is_back(plan, rank) and not earlier.is_back(plan, rank) { said.push("BACK IN SERVICE") }
  said
}

// What it says of a replacement.
fn replacement_changes(plan: Plan, id: SystemId, earlier: Site, site: Site) -> List<Text> {
  var said = List<Text>()
  was = earlier.replacements.get(id)
  replacement = site.replacements.get(id) else {
    if was is not none { said.push("stopped") }
    return said
  }

  // When machines are given out, a startup that begins this minute has yet to finish.
  awaited = plan.systems[id].depends_on.filter(other => {
    not site.is_up(other) or earlier.replacements.get(other)?.began is none
  })

  if was is none and not awaited.is_empty() {
    said.push("waiting for {names_of(plan, awaited.sorted())}")
  }

  if replacement.began != was?.began {
    words = if not replacement.is_warm {
      "starting"
    } else if cutoff_of(plan, id).is_confirmed_by(site.now()) {
      "already running"
    } else {
      "already running, read-only until the cutoff is confirmed"
    }

    said.push(words)
  }

  if replacement.up != was?.up {
    said.push("accepts writes")
  } else if replacement.finished != was?.finished and not replacement.is_warm {
    said.push("ready, read-only until the cutoff is confirmed")
  }

  said
}

// The account

// The whole of the account. Only the padding of its tables is left to a library.
pub fn modeled_account(plan: Plan) -> Text {
  history = history_of(plan)
  last = history[history.size - 1]
  var rows: List<List<Text>> = [
    cells("#|Function|Result|Deadline|Data lost|Returned|Data age|Given up"),
  ]
  var reasons = List<Text>(), chains = List<Text>()
  for rank, function in plan.functions {
    spells = spells_of(plan, history, rank)
    var verdict = "on time"
    if reason_text(plan, last.decisions[rank]) is some(reason) {
      verdict = "down"
      reasons.push("{function.name}: {reason}\n")
    } else if spells.last() is some((from, _)) and from > function.deadline {
      verdict = "{clock_text(from - function.deadline)} late"
      chains.push("{function.name}: {last.explain(plan, function.listed.keys())}\n")
    }

    rows.append(function_rows(plan, rank, verdict, spells))
  }

  summary(plan, last, late: chains.size, down: reasons.size)
    + "\nFunctions\n---------\n{unicode.format_table(rows, [:right])}"
    + headed("\nWhy functions stayed down\n-------------------------\n", reasons)
    + headed("\nWhy functions were late\n-----------------------\n", chains)
    + "\nSystems\n-------\n{system_table(plan, history)}"
}

fn summary(plan: Plan, last: Site, late: Int, down: Int) -> Text {
  left = machines_left(plan, last.now())
  in_use = machines_of(plan, Set.of(last.replacements.keys()))
  writing = List
    .filled_by(plan.systems.size, id => SystemId(id))
    .filter(id => not cutoff_of(plan, id).is_confirmed)
  warning = "Originals that may still be writing: {names_of(plan, writing)}\n"
  "Functions: {plan.functions.size - late - down} on time, {late} late, {down} down\n"
    + "Machines: {plan.machines} at first, {left} left, {in_use} in use\n"
    + (if writing.is_empty() { "" } else { warning })
    + "Times are counted from the earthquake.\n"
}

// When the function returned each time, and when it was given up again.
fn spells_of(plan: Plan, history: [Site], rank: Int) -> List<(Duration, Duration?)> {
  is_back = history.map(site => site.is_back(plan, rank))
  var spells = List<(Duration, Duration?)>()
  for at in 1..history.size {
    if is_back[at] and not is_back[at - 1] {
      until = is_back[at..].find(false).map(length => history[at + length].now())
      spells.push((history[at].now(), until))
    }
  }

  spells
}

fn function_rows(
  plan: Plan,
  rank: Int,
  verdict: Str,
  spells: [(Duration, Duration?)],
) -> List<List<Text>> {
  function = plan.functions[rank]
  lost = function.needs.map(id => plan.systems[id].copy_age).max() else panic("it needs a system")
  start = "{rank + 1}|{function.name}|{verdict}|{clock_text(function.deadline)}"
  var rows = List<List<Text>>()
  if spells.is_empty() { rows.push(cells("{start}|-|never|-")) }
  for at, (from, until) in spells {
    lead = if at == 0 { "{start}|{clock_text(lost)}" } else { "||||" }
    end = until.map(time => clock_text(time)) else ""
    rows.push(cells("{lead}|{clock_text(from)}|{clock_text(lost + from)}|{end}"))
  }

  rows
}

// Why a function stayed down, or none if it didn't.
fn reason_text(plan: Plan, decision: Decision) -> Text? {
  match decision {
    :retained => none
    :blocked(ids) => "no cutoff was confirmed for {names_of(plan, ids)}, which may still be writing at the main site"
    :no_room(needed, free) => no_room_text(needed, free)
  }
}

// What led to the last of these systems being up.
fn Site.explain(self, plan: Plan, ids: [SystemId]) -> Text {
  up_at = Map.of(ids, id => (id, known(@replacements[id].up)))
  tied = ids.filter(one => ids.all(other => up_at[other] <= up_at[one]))
  id = tied.sorted()[0]
  system = plan.systems[id]
  replacement = @replacements[id]
  confirmed = cutoff_of(plan, id).end
  cause = if confirmed > known(replacement.finished) {
    "{system.name} cut off at {clock_text(confirmed)}"
  } else if known(replacement.began) > replacement.placed {
    @explain(plan, system.depends_on)
  } else {
    "{system.name} given machines at {clock_text(replacement.placed)}"
  }

  "{cause}, {system.name} up at {clock_text(up_at[id])}"
}

fn known(time: Duration?) -> Duration { time else panic("a system that's up has taken every step") }

fn system_table(plan: Plan, history: [Site]) -> Text {
  var rows: List<List<Text>> = [
    cells("System|Machines|Failed cutoffs|Original cut off|Writes opened|Now"),
  ]
  for id, system in plan.systems {
    cutoff = cutoff_of(plan, id)
    cut_off = if cutoff.is_confirmed { clock_text(cutoff.end) } else { "NOT CONFIRMED" }
    opened =
      history.first_where(site => site.is_up(id)).map(site => clock_text(site.now())) else "never"
    now = if history[history.size - 1].is_up(id) { "up" } else { "off" }
    rows.push(cells("{system.name}|{system.machines}|{cutoff.failures}|{cut_off}|{opened}|{now}"))
  }

  unicode.format_table(rows, [])
}

fn headed(heading: Str, lines: [Text]) -> Text {
  if lines.is_empty() { "" } else { heading + lines.join("") }
}

fn cells(row: Str) -> List<Text> { row.split('|').map(cell => copy cell) }

// Words that both use

fn no_room_text(needed: Int, free: Int) -> Text {
  "no room (it needs {machines_text(needed)}, with {free} left after higher functions)"
}

fn machines_text(count: Int) -> Text {
  if count == 1 { "1 machine" } else { "{count} machines" }
}

fn names_of(plan: Plan, ids: [SystemId]) -> Text { ids.map(id => plan.systems[id].name).join(", ") }

// A sketch's times are whole minutes, and under an hour.
fn clock_text(time: Duration) -> Text {
  if time == 0s { "0s" } else { "{time.seconds() / 60}m" }
}
