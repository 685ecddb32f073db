// The state of the standby site, and how news changes it. The safety rules are claims on its type.
import ./choice { Chooser, Decision, is_fair, is_needed_above, load }
import ./cutoff { Confirmation }
import ./plan { CutoffFault, Function, Machines, Plan, System, SystemId }

// What the standby site knows of a system's old copy. Unless it's `cut_off`, it may be writing.
pub type Original = unconfirmed | cut_off(Confirmation) | given_up

// A replacement is warm if it was kept running before the earthquake, and has never been off since.
pub type Warmth = warm | cold

// One that's `waiting` has its machines, but something that it depends on doesn't yet accept
// writes. A warm one goes on to `already_running`, where it's read-only, instead of `starting` and
// `read_only`.
pub type Replacement =
  | off
  | waiting(Warmth)
  | starting(since: Duration)
  | read_only
  | already_running
  | writable

pub type News =
  | cutoff_confirmed(Confirmation)
  | cutoff_failed(SystemId, attempt: Int, CutoffFault)
  | cutoff_given_up(SystemId)
  | started(SystemId, since: Duration)
  | aftershock(machines_lost: Machines)

// Each list has an entry for every function or for every system of the plan.
pub data Status {
  machines: Machines,
  decisions: List<Decision>,
  is_back: List<Bool>,  // It's kept because a function may need thousands of systems.
  originals: List<Original>,
  replacements: List<Replacement>,
}

pub type Standby { pub readonly plan: Plan, pub readonly status: Status, chooser: Chooser }
  claim @status.decisions.size == @plan.functions.size
  claim @status.is_back.size == @plan.functions.size
  claim @status.originals.size == @plan.systems.size
  claim @status.replacements.size == @plan.systems.size
  claim @chooser.is_for(@plan)

  // A replacement never accepts writes until the original is confirmed cut off.
  claim every id, replacement in @status.replacements {
    if replacement is :writable { @status.originals[id] is :cut_off(_) }
  }

  // The evidence for each cutoff comes from that very original.
  claim every id, original in @status.originals {
    if original is :cut_off(confirmation) { confirmation.system == id }
  }

  // A replacement that's ready waits for nothing but that confirmation.
  claim every id, replacement in @status.replacements {
    if replacement is :read_only { @status.originals[id] is not :cut_off(_) }
  }

  // A replacement is starting, read-only or writable only while all that it depends on accept
  // writes, and it waits for nothing else.
  claim every id, replacement in @status.replacements {
    if replacement is not :off {
      (replacement is not :waiting(_)) == can_start(@plan.systems[id], @status.replacements)
    }
  }

  // A system is off just when no retained function needs it.
  claim every id, replacement in @status.replacements {
    (replacement is not :off) == is_needed(@plan, @status, id)
  }

  // A function is never sacrificed to make room for one of lower priority.
  claim every rank in 0..@plan.functions.size {
    is_fair(
      @plan,
      @status.machines,
      @status.originals.map(original => original is :given_up),
      @status.decisions,
      rank,
    )
  }

  // A function is back just when it's retained and each of its systems accepts writes.
  claim every rank, function in @plan.functions {
    @status.is_back[rank]
      == (@status.decisions[rank] is :retained
        and every id in function.needs { @status.replacements[id] is :writable })
  }

  // What is waiting, starting or running fits on the machines that are left.
  claim load(@plan.systems, @status.replacements.map(replacement => replacement is not :off))
    <= @status.machines

  // No change to the site, even by a method that's added later, interrupts a system that's needed.
  claim every method {
    every id, earlier in old @status.replacements {
      if earlier is not :off and is_needed(@plan, @status, id) {
        @status.replacements.get(id) is some(later)
          and (later == earlier
            or (earlier is :waiting(:cold) and later is :starting(_))
            or (earlier is :waiting(:warm) and later is :already_running)
            or (earlier is not :waiting(_) and later is :writable)
            or (earlier is :starting(_) and later is :read_only))
      }
    }
  }

  // A warm replacement spends no time on a startup unless it's first stopped.
  claim every method {
    every id, earlier in old @status.replacements {
      if skips_startup(earlier) {
        @status.replacements.get(id) is some(later)
          and (skips_startup(later) or later is :writable | :off)
      }
    }
  }

  // One that has been off never skips its startup.
  claim every method {
    every id, earlier in old @status.replacements {
      @status.replacements.get(id) is some(later)
        and (if skips_startup(later) { skips_startup(earlier) })
        and (if earlier is :off | :waiting(:cold) { not is_ready(later) })
    }
  }

pub spec fn is_needed(plan: Plan, status: Status, id: Int) -> Bool {
  is_needed_above(plan, status.decisions, plan.functions.size, id)
}

pub spec fn can_start(system: System, replacements: [Replacement]) -> Bool {
  every id in system.depends_on { replacements.get(id) is some(:writable) }
}

pub spec fn machines_taken(news: News) -> Int {
  if news is :aftershock(lost) { lost } else { 0 }
}

pub spec fn is_ready(replacement: Replacement) -> Bool { replacement is :read_only | :writable }

pub spec fn skips_startup(replacement: Replacement) -> Bool {
  replacement is :waiting(:warm) | :already_running
}

pub spec fn confirms(news: [News], id: Int) -> Bool {
  any item in news {
    item is :cutoff_confirmed(confirmation) and confirmation.system == id
  }
}

pub spec fn gives_up(news: [News], id: Int) -> Bool {
  any item in news { item is :cutoff_given_up(named) and named == id }
}

// Whether the news has the end of the startup that began at `since`.
pub spec fn finishes(news: [News], id: Int, since: Duration) -> Bool {
  any item in news {
    item is :started(named, began) and named == id and began == since
  }
}

// The site just after the earthquake, with the first replacements starting or already running.
pub fn Standby.new(take plan: Plan) -> Standby {
  claim identical(result.plan, old plan) and result.status.machines == result.plan.machines
  claim every original in result.status.originals { original is :unconfirmed }
  claim every replacement in result.status.replacements {
    replacement is :off | :waiting(_) | :already_running or replacement == :starting(0s)
  }

  // Just the warm systems that the first choice needs skip their startups.
  claim every id, replacement in result.status.replacements {
    skips_startup(replacement)
      == (result.plan.systems[id].is_warm and is_needed(result.plan, result.status, id))
  }

  // Warm replacements are running already. The first choice stops those that it doesn't need.
  var chooser = Chooser(plan)
  var status = Status {
    machines: plan.machines,
    decisions: [],
    is_back: List.filled(plan.functions.size, false),
    originals: List.filled(plan.systems.size, :unconfirmed),
    replacements: plan.systems.map(system => {
      if system.is_warm { Replacement.waiting(:warm) } else { :off }
    }),
  }

  status.choose(plan, edit chooser)
  status.move_on(plan, 0s)
  Standby { plan, status, chooser }
}

// Takes in all the news of one instant before it decides anything, so that a function is never
// given up, nor a replacement opened, on the strength of half of it.
pub fn Standby.hear(edit self, now: Duration, news: [News]) {
  claim identical(@plan, old @plan)

  // The site loses just the machines that aftershocks take.
  claim @status.machines == max(old @status.machines - news.sum(item => machines_taken(item)), 0)

  // A cutoff is confirmed just when news of that very system says so, and then it stays confirmed.
  claim every id, original in @status.originals {
    (original is :cut_off(_)) == ((old @status.originals)[id] is :cut_off(_) or confirms(news, id))
  }

  // Any other is given up just when news of that very system says so.
  claim every id, original in @status.originals {
    if original is not :cut_off(_) {
      (original is :given_up) == ((old @status.originals)[id] is :given_up or gives_up(news, id))
    }
  }

  // A shared system stays up while any retained function needs it.
  claim every id, replacement in old @status.replacements {
    if replacement is :writable and is_needed(@plan, @status, id) {
      @status.replacements[id] is :writable
    }
  }

  // A system that's needed is never started afresh. Its startup begins as soon as it can, and it's
  // ready just when that has finished.
  claim every id, replacement in @status.replacements {
    if is_needed(@plan, @status, id) {
      match (old @status.replacements)[id] {
        :off | :waiting(:cold) => if can_start(@plan.systems[id], @status.replacements) {
          replacement == :starting(now)
        } else {
          replacement is :waiting(:cold)
        }
        :waiting(:warm) => if can_start(@plan.systems[id], @status.replacements) {
          replacement is :already_running
        } else {
          replacement is :waiting(:warm)
        }
        :starting(since) => if finishes(news, id, since) {
          is_ready(replacement)
        } else {
          replacement == :starting(since)
        }
        :already_running => if @status.originals[id] is :cut_off(_) {
          replacement is :writable
        } else {
          replacement is :already_running
        }
        :read_only | :writable => is_ready(replacement)
      }
    }
  }

  grounds = @status.grounds()
  for at, item in news {
    // Without this, the proof about startups takes a long search.
    invariant every id, replacement in old @status.replacements {
      is_finished = replacement is :starting(since) and finishes(news[..at], id, since)
      @status.replacements.get(id) == if is_finished { :read_only } else { replacement }
    }

    @status.record(item)
  }

  // Most news leaves the grounds as they were, and so would lead to the same choice.
  if @status.grounds() != grounds { @status.choose(@plan, edit @chooser) }
  @status.move_on(@plan, now)
}

fn Status.record(edit self, news: News) {
  match news {
    :cutoff_confirmed(confirmation) => @originals[confirmation.system] = :cut_off(confirmation)
    :cutoff_failed(_, _, _) => {}
    :cutoff_given_up(id) => if @originals[id] is :unconfirmed { @originals[id] = :given_up }
    // A startup that was stopped meanwhile counts for nothing, even if another has begun.
    :started(id, since) => if @replacements[id] == :starting(since) {
      @replacements[id] = :read_only
    }
    :aftershock(machines_lost) => @machines -= min(machines_lost, @machines)
  }
}

// All that a choice of functions depends on, besides the plan.
data Grounds { machines: Machines, is_given_up: List<Bool> }

fn Status.grounds(self) -> Grounds {
  Grounds { machines: @machines, is_given_up: @originals.map(original => original is :given_up) }
}

// Chooses the functions, gives machines to the replacements that they need, and stops the rest.
fn Status.choose(edit self, plan: Plan, edit chooser: Chooser) {
  proved require chooser.is_for(plan) and @replacements.size == plan.systems.size
  claim every id, earlier in old @replacements {
    @replacements[id] == match earlier {
      _ if not is_needed(plan, self, id) => :off
      :off => :waiting(:cold)
      else => earlier
    }
  }

  grounds = @grounds()
  chosen = chooser.choose(plan, grounds.machines, grounds.is_given_up)
  for id, is_wanted in chosen.is_needed {
    if not is_wanted {
      @replacements[id] = :off
    } else if @replacements[id] is :off {
      @replacements[id] = :waiting(:cold)
    }
  }

  // What a needed system depends on is needed too, so it's never stopped from under that system.
  proof choice.dependencies_are_needed(plan, chosen.decisions)
  @decisions = chosen.decisions
}

// Takes every step that's now allowed. Writes open first, since startups and returns wait for them.
fn Status.move_on(edit self, plan: Plan, now: Duration) {
  open_writes(edit @replacements, @originals)
  begin_startups(edit @replacements, plan.systems, now)

  // A function that was back still is if it's retained, since its systems stay up.
  @is_back = List.filled_by(plan.functions.size, rank => {
    @decisions[rank] is :retained
      and (@is_back[rank] or has_all_up(plan.functions[rank], @replacements))
  })
}

fn has_all_up(function: Function, replacements: [Replacement]) -> Bool {
  function.needs.all(id => replacements[id] is :writable)
}

// Lets each replacement that's running accept writes, if its cutoff is confirmed.
fn open_writes(edit replacements: [Replacement], originals: [Original]) {
  require replacements.size == originals.size
  claim every id, earlier in old replacements {
    replacements[id] == match earlier {
      :read_only | :already_running if originals[id] is :cut_off(_) => :writable
      else => earlier
    }
  }

  for id, original in originals {
    if replacements[id] is :read_only | :already_running and original is :cut_off(_) {
      replacements[id] = :writable
    }
  }
}

// Starts each waiting replacement whose dependencies all accept writes. A warm one skips that.
fn begin_startups(edit replacements: [Replacement], systems: [System], now: Duration) {
  require replacements.size == systems.size
  claim every id, earlier in old replacements {
    replacements[id] == match earlier {
      :waiting(:cold) if can_start(systems[id], old replacements) => :starting(now)
      :waiting(:warm) if can_start(systems[id], old replacements) => :already_running
      else => earlier
    }
  }

  for id in 0..replacements.size {
    if replacements[id] is :waiting(warmth)
        and systems[id].depends_on.all(dependency => replacements[dependency] is :writable) {
      replacements[id] = if warmth is :warm { :already_running } else { :starting(now) }
    }
  }
}
