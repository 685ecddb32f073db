// Finds the chain of systems that made a function late.
import ./drill { Outcome }
import ./findings { FunctionFinding }
import ./journal { Event, is_cutoff, is_opening }
import ./plan { System, SystemId }

pub type Milestone = cut_off | given_machines | up
pub data Step { system: SystemId, milestone: Milestone, at: Duration }

// When each thing last happened to one system.
data Times {
  cut_off: Duration? = none,
  given_machines: Duration? = none,  // It's none while the replacement is off.
  started: Duration? = none,
  finished: Duration? = none,  // When that startup ended.
  up: Duration? = none,
}

// Whether these events leave the system's replacement with machines.
pub spec fn has_machines(events: [Event], id: Int) -> Bool {
  latest = events.last() else return false
  if latest.change is :replacement(named, state) and named == id { return state is not :off }
  has_machines(events[..events.size - 1], id)
}

// Whether the system reached this milestone at this time.
pub spec fn happened(events: [Event], id: Int, milestone: Milestone, at: Duration) -> Bool {
  any i, event in events {
    event.at == at and match milestone {
      :cut_off => is_cutoff(event, id)
      :given_machines => not has_machines(events[..i], id) and has_machines(events[..i + 1], id)
      :up => is_opening(event, id)
    }
  }
}

// For each function, the steps that led to its last return. Only a late one has any.
pub fn chains(outcome: Outcome, found: [FunctionFinding]) -> List<List<Step>> {
  claim result.size == found.size
  claim every rank, steps in result { steps.is_empty() == (found[rank].verdict is not :late(_)) }

  // Every step really happened at that time.
  claim every steps in result {
    every step in steps {
      happened(outcome.journal.events, step.system, step.milestone, step.at)
    }
  }

  // The last is at the function's last return. This holds because it's checked on every call.
  claim every rank, steps in result {
    if steps.last() is some(step) { found[rank].spells.last()?.from == step.at }
  }

  plan = outcome.site.plan
  times = latest_times(outcome)
  List.filled_by(found.size, rank => {
    if found[rank].verdict is not :late(_) { return [] }
    steps = chain(plan.systems, times, plan.functions[rank].listed.keys())
    if steps.last()?.at != found[rank].spells.last()?.from {
      panic("a function returns just when the last of its listed systems is up")
    }

    steps
  })
}

spec fn are_true(times: Times, events: [Event], id: Int) -> Bool {
  (if times.cut_off is some(at) { happened(events, id, :cut_off, at) })
    and (if times.given_machines is some(at) { happened(events, id, :given_machines, at) })
    and (if times.up is some(at) { happened(events, id, :up, at) })
}

fn latest_times(outcome: Outcome) -> List<Times> {
  spec events = outcome.journal.events
  claim every id, times in result { are_true(times, events, id) }

  systems = outcome.site.plan.systems
  var latest = List.filled(systems.size, Times {})
  for done, event in outcome.journal.events {
    invariant every id, times in latest {
      (times.given_machines is not none) == has_machines(events[..done], id)
    }

    match event.change {
      :original(id, :cut_off(_)) => latest[id].cut_off = event.at
      :replacement(id, :off) => latest[id].given_machines = none
      :replacement(id, state) => {
        if latest[id].given_machines is none { latest[id].given_machines = event.at }
        if state is :starting(_) | :already_running {
          startup_time = if state is :starting(_) { systems[id].startup_time } else { 0s }
          latest[id].started = event.at
          latest[id].finished = event.at + startup_time
        }

        if state is :writable { latest[id].up = event.at }
      }
      else => {}
    }
  }

  latest
}

spec fn is_recorded(step: Step, times: [Times]) -> Bool {
  own = times.get(step.system) else return false
  match step.milestone {
    :cut_off => own.cut_off == step.at
    :given_machines => own.given_machines == step.at
    :up => own.up == step.at
  }
}

// Works backward from the listed system that was up last, to what first held it up.
fn chain(systems: [System], times: [Times], listed: [SystemId]) -> List<Step> {
  claim not result.is_empty()
  claim every step in result { is_recorded(step, times) }

  var id = up_last(times, listed), steps = List<Step>()
  loop {
    steps.push(Step { system: id, milestone: :up, at: known(times[id].up) })
    cut_off = known(times[id].cut_off)
    given_machines = known(times[id].given_machines)
    started = known(times[id].started)
    if cut_off > known(times[id].finished) {
      steps.push(Step { system: id, milestone: :cut_off, at: cut_off })
      break
    } else if started > given_machines {
      id = up_last(times, systems[id].depends_on)
    } else {
      steps.push(Step { system: id, milestone: :given_machines, at: given_machines })
      break
    }
  }

  steps.reversed()
}

// A tie goes to the earliest in the plan's systems.
fn up_last(times: [Times], ids: [SystemId]) -> SystemId {
  latest = ids.max_by(id => (known(times[id].up), -id))
  latest else panic("a function lists a system, and only one with dependencies waits")
}

fn known(time: Duration?) -> Duration {
  time else panic("each system of a function that's back has been cut off, started and opened")
}
