// The state of the standby site, and how news changes it. The safety rules are claims on its type.
import ./choice { Decision, choose, is_fair, is_needed_above, load }
import ./plan { CutoffFault, Machines, Plan, SystemId }

// What the standby site knows of a system's old copy. Unless it's `cut_off`, it may be writing.
pub type Original = unconfirmed | cut_off | given_up

pub type Replacement = off | starting(since: Duration) | read_only | writable

pub type News =
  | cutoff_confirmed(SystemId)
  | cutoff_failed(SystemId, attempt: Int, CutoffFault)
  | cutoff_given_up(SystemId)
  | started(SystemId, since: Duration)
  | aftershock(machines_lost: Machines)

// Each list has an entry for every function or for every system of the plan.
pub data Status {
  machines: Machines,
  decisions: List<Decision>,
  originals: List<Original>,
  replacements: List<Replacement>,
}

pub type Standby { pub readonly plan: Plan, pub readonly status: Status }
  claim @status.decisions.size == @plan.functions.size
  claim @status.originals.size == @plan.systems.size
  claim @status.replacements.size == @plan.systems.size

  // A replacement never accepts writes until the original is confirmed cut off.
  claim every id, replacement in @status.replacements {
    if replacement is :writable { @status.originals[id] is :cut_off }
  }

  // A system is off just when no retained function needs it.
  claim every id, replacement in @status.replacements {
    (replacement is not :off) == is_needed(@plan, @status, id)
  }

  // A function is never sacrificed to make room for one of lower priority.
  claim every rank in 0..@plan.functions.size {
    is_fair(
      @plan,
      @status.machines,
      @status.originals.map(original => original is :given_up),
      @status.decisions,
      rank,
    )
  }

  // What is starting or running fits on the machines that are left.
  claim load(@plan.systems, @status.replacements.map(replacement => replacement is not :off))
    <= @status.machines

pub spec fn is_needed(plan: Plan, status: Status, id: Int) -> Bool {
  is_needed_above(plan, status.decisions, plan.functions.size, id)
}

pub spec fn machines_taken(news: News) -> Int {
  if news is :aftershock(lost) { lost } else { 0 }
}

// The site just after the earthquake, with the first replacements starting.
pub fn Standby.new(take plan: Plan) -> Standby {
  claim identical(result.plan, old plan) and result.status.machines == result.plan.machines
  claim every original in result.status.originals { original is :unconfirmed }

  originals = List.filled(plan.systems.size, Original.unconfirmed)
  chosen = choose(plan, plan.machines, originals.map(original => original is :given_up))
  replacements =
    chosen.is_needed.map(is_wanted => if is_wanted { Replacement.starting(0s) } else { :off })
  status = Status { machines: plan.machines, decisions: chosen.decisions, originals, replacements }
  Standby { plan, status }
}

// Takes in all the news of one instant before it decides anything, so that a function is never
// given up, nor a replacement opened, on the strength of half of it.
pub fn Standby.hear(edit self, now: Duration, news: [News]) {
  claim identical(@plan, old @plan)

  // The site loses just the machines that aftershocks take.
  claim @status.machines == max(old @status.machines - news.sum(item => machines_taken(item)), 0)

  // Only news of that very system settles its cutoff.
  claim every id, original in @status.originals {
    original == (old @status.originals)[id]
      or (original is :cut_off
        and any item in news { item is :cutoff_confirmed(named) and named == id })
      or (original is :given_up
        and any item in news { item is :cutoff_given_up(named) and named == id })
  }

  // A shared system stays up while any retained function needs it.
  claim every id, replacement in old @status.replacements {
    if replacement is :writable and is_needed(@plan, @status, id) {
      @status.replacements[id] is :writable
    }
  }

  for item in news { @status.record(item) }

  chosen = choose(@plan, @status.machines, @status.originals.map(original => original is :given_up))
  @status.replacements = List.filled_by(@plan.systems.size, id => {
    next_state(@status.replacements[id], chosen.is_needed[id], @status.originals[id], now)
  })

  @status.decisions = chosen.decisions
}

fn Status.record(edit self, news: News) {
  match news {
    :cutoff_confirmed(id) => @originals[id] = :cut_off
    :cutoff_failed(_, _, _) => {}
    :cutoff_given_up(id) => if @originals[id] is :unconfirmed { @originals[id] = :given_up }
    // A startup that was stopped meanwhile counts for nothing, even if another has begun.
    :started(id, since) => if @replacements[id] == :starting(since) {
      @replacements[id] = :read_only
    }
    :aftershock(machines_lost) => @machines -= min(machines_lost, @machines)
  }
}

table next_state(
  replacement: Replacement,
  is_wanted: Bool,
  original: Original,
  now: Duration,
) -> Replacement {
  _          | false | _        | _ => :off
  :off       | true  | _        | _ => :starting(now)
  :read_only | true  | :cut_off | _ => :writable
  _          | true  | _        | _ => replacement
}
