// Sums up a finished drill for each function and each system.
import ./choice { Shortage, needs }
import ./drill { Outcome }
import ./journal { Event, is_cutoff, is_opening, last_service, service }
import ./plan { Plan, SystemId }
import ./standby { Standby }

pub type Verdict = on_time | late(by: Duration) | down(Reason)
pub type Reason = not_cut_off(List<SystemId>) | no_room(Shortage)

// An unbroken time in service. `data_age` is the age of the function's oldest copy at `from`.
pub data Spell { from: Duration, until: Duration? = none, data_age: Duration }

pub data FunctionFinding {
  verdict: Verdict,
  data_lost: Duration,  // How much of the time before the earthquake its oldest copy lacks.
  spells: List<Spell>,
}

pub data SystemFinding {
  failed_attempts: Int = 0,
  cut_off_at: Duration? = none,
  first_writable_at: Duration? = none,
}

// Whether the verdict is true of the site as the drill left it.
pub spec fn is_true(verdict: Verdict, site: Standby, rank: Int, spells: [Spell]) -> Bool {
  function = site.plan.functions.get(rank) else return false
  decision = site.status.decisions[rank]
  is_back = decision is :retained
    and every id in function.needs { site.status.replacements[id] is :writable }
  match verdict {
    :on_time => is_back and spells.last() is some(spell) and spell.from <= function.deadline
    :late(delay) => is_back
      and spells.last() is some(spell)
      and spell.from > function.deadline
      and delay == spell.from - function.deadline
    :down(:no_room(shortage)) => decision == :no_room(shortage)
    :down(:not_cut_off(ids)) => decision is :blocked and not ids.is_empty() and every id: SystemId {
      ids.has(id)
        == (needs(site.plan, rank, id) and site.status.originals.get(id) is some(:given_up))
    }
  }
}

pub spec fn is_open(spells: [Spell]) -> Bool {
  spells.last() is some(spell) and spell.until is none
}

pub spec fn is_return(event: Event, rank: Int) -> Bool {
  event.change is :function(named, :in_service) and named == rank
}

pub spec fn is_oldest_copy(age: Duration, plan: Plan, rank: Int) -> Bool {
  function = plan.functions.get(rank) else return false
  ids = function.needs.keys()
  (every id in ids { plan.systems[id].copy_age <= age })
    and any id in ids { plan.systems[id].copy_age == age }
}

pub fn of_functions(outcome: Outcome) -> List<FunctionFinding> {
  claim result.size == outcome.site.plan.functions.size
  claim every rank, finding in result {
    is_true(finding.verdict, outcome.site, rank, finding.spells)
  }

  // A function's last spell has no end just when it isn't down.
  claim every finding in result { is_open(finding.spells) == (finding.verdict is not :down(_)) }

  // Each spell begins with a return that the journal has.
  claim every rank, finding in result {
    every spell in finding.spells {
      any event in outcome.journal.events { is_return(event, rank) and event.at == spell.from }
    }
  }

  // Its data is as old as the oldest copy that it needs, and goes on aging until it returns.
  claim every rank, finding in result {
    is_oldest_copy(finding.data_lost, outcome.site.plan, rank)
      and every spell in finding.spells { spell.data_age == finding.data_lost + spell.from }
  }

  plan = outcome.site.plan
  data_lost = List.filled_by(plan.functions.size, rank => oldest_copy(plan, rank))

  spells = find_spells(outcome.journal.events, data_lost)
  List.filled_by(plan.functions.size, rank => FunctionFinding {
    verdict: verdict(outcome.site, rank, spells[rank]),
    data_lost: data_lost[rank],
    spells: spells[rank],
  })
}

fn oldest_copy(plan: Plan, rank: Size) -> Duration {
  claim is_oldest_copy(result, plan, rank)

  ages = plan.functions[rank].needs.keys().map(id => plan.systems[id].copy_age)
  ages.max() else panic("a plan is refused if a function needs no system")
}

// `data_lost` and the result have an entry for each function.
fn find_spells(events: [Event], data_lost: [Duration]) -> List<List<Spell>> {
  claim result.size == data_lost.size
  claim every rank, found in result {
    is_open(found) == (last_service(events, rank) is some(:in_service))
  }

  claim every rank, found in result {
    every spell in found {
      any event in events { is_return(event, rank) and event.at == spell.from }
    }
  }

  claim every rank, found in result {
    every spell in found { spell.data_age == data_lost[rank] + spell.from }
  }

  var spells = List.filled(data_lost.size, List<Spell>())
  for event in events {
    :function(rank, state) = event.change else continue
    if state is :in_service {
      spells[rank].push(Spell { from: event.at, data_age: data_lost[rank] + event.at })
    } else if edit spells[rank].last() is some(spell) and spell.until is none {
      spell.until = event.at
    }
  }

  spells
}

// The return that lasted is the one that counts against the deadline.
fn verdict(site: Standby, rank: Size, spells: [Spell]) -> Verdict {
  require rank < site.plan.functions.size
  proved require is_open(spells) == (service(site, rank) is :in_service)
  claim is_true(result, site, rank, spells)
  claim is_open(spells) == (result is not :down(_))

  function = site.plan.functions[rank]
  status = site.status
  match status.decisions[rank] {
    :retained => {
      some(Spell { from, until: none, .. }) =
        spells.last() else panic("a drill goes on until each retained function is back")
      if from <= function.deadline { :on_time } else { :late(from - function.deadline) }
    }
    :blocked =>
      :down(:not_cut_off(function.needs.keys().filter(id => status.originals[id] is :given_up)))
    :no_room(shortage) => :down(:no_room(shortage))
  }
}

pub fn of_systems(outcome: Outcome) -> List<SystemFinding> {
  spec events = outcome.journal.events
  claim result.size == outcome.site.plan.systems.size

  // A cutoff has a time just when there's evidence of it, and it's the time of that evidence.
  claim every id, finding in result {
    if finding.cut_off_at is some(at) {
      any event in events { is_cutoff(event, id) and event.at == at }
    } else {
      every event in events { not is_cutoff(event, id) }
    }
  }

  // The first writes are the earliest that the journal has.
  claim every id, finding in result {
    if finding.first_writable_at is some(at) {
      any event in events { is_opening(event, id) and event.at == at }
    }
  }

  claim every id, finding in result {
    every event in events {
      if is_opening(event, id) { finding.first_writable_at is some(at) and at <= event.at }
    }
  }

  // No replacement accepted writes before its original was cut off.
  claim every finding in result {
    if finding.first_writable_at is some(opened) { finding.cut_off_at is some(at) and at <= opened }
  }

  var findings = List.filled(outcome.site.plan.systems.size, SystemFinding {})
  for done, event in outcome.journal.events {
    invariant every id, finding in findings {
      if finding.cut_off_at is some(at) {
        any i in 0..done { is_cutoff(events[i], id) and events[i].at == at }
      } else {
        every i in 0..done { not is_cutoff(events[i], id) }
      }
    }

    invariant every id, finding in findings {
      if finding.first_writable_at is some(at) {
        any i in 0..done { is_opening(events[i], id) and events[i].at == at }
      }
    }

    match event.change {
      :cutoff_failed(id, _, _) => findings[id].failed_attempts += 1
      :original(id, :cut_off(_)) if findings[id].cut_off_at is none =>
        findings[id].cut_off_at = event.at
      :replacement(id, :writable) if findings[id].first_writable_at is none =>
        findings[id].first_writable_at = event.at
      else => {}
    }
  }

  findings
}

// The originals that may still be writing, whether or not any function needs them.
pub fn still_writing(outcome: Outcome) -> List<SystemId> {
  // They're just those with no evidence of a cutoff, in the order of the plan.
  claim every id: SystemId {
    result.has(id)
      == (id < outcome.site.plan.systems.size
        and every event in outcome.journal.events { not is_cutoff(event, id) })
  }

  claim every at in 1..result.size { result[at - 1] < result[at] }

  var ids = List<SystemId>()
  for id, finding in of_systems(outcome) {
    if finding.cut_off_at is none { ids.push(id) }
  }

  ids
}
