// Sums up a finished drill for each function and each system.
import ./choice { Shortage }
import ./drill { Outcome }
import ./plan { SystemId }

pub type Verdict = on_time | late(by: Duration) | down(Reason)
pub type Reason = not_cut_off(List<SystemId>) | no_room(Shortage)

// An unbroken time in service. `data_age` is the age of the function's oldest copy at `from`.
pub data Spell { from: Duration, until: Duration? = none, data_age: Duration }

pub data FunctionFinding {
  verdict: Verdict,
  data_lost: Duration,  // How much of the time before the earthquake its oldest copy lacks.
  spells: List<Spell>,
}

pub data SystemFinding {
  failed_attempts: Int = 0,
  cut_off_at: Duration? = none,
  first_writable_at: Duration? = none,
}

pub fn of_functions(outcome: Outcome) -> List<FunctionFinding> {
  plan = outcome.site.plan
  data_lost = plan.functions.map(
    function => function.needs.map(id => plan.systems[id].copy_age).max() else 0s
  )

  var spells = List.filled(plan.functions.size, List<Spell>())
  for event in outcome.journal.events {
    :function(rank, service) = event.change else continue
    if service is :in_service {
      spells[rank].push(Spell { from: event.at, data_age: data_lost[rank] + event.at })
    } else if edit spells[rank].last() is some(spell) and spell.until is none {
      spell.until = event.at
    }
  }

  List.filled_by(plan.functions.size, rank => FunctionFinding {
    verdict: verdict(outcome, rank, spells[rank]),
    data_lost: data_lost[rank],
    spells: spells[rank],
  })
}

// The return that lasted is the one that counts against the deadline.
fn verdict(outcome: Outcome, rank: Int, spells: [Spell]) -> Verdict {
  function = outcome.site.plan.functions[rank]
  status = outcome.site.status
  match status.decisions[rank] {
    :retained => {
      lasting = spells.last() else panic("a drill goes on until each retained function is back")
      if lasting.from <= function.deadline {
        :on_time
      } else {
        :late(lasting.from - function.deadline)
      }
    }
    :blocked =>
      :down(:not_cut_off(function.needs.keys().filter(id => status.originals[id] is :given_up)))
    :no_room(shortage) => :down(:no_room(shortage))
  }
}

pub fn of_systems(outcome: Outcome) -> List<SystemFinding> {
  var findings = List.filled(outcome.site.plan.systems.size, SystemFinding {})
  for event in outcome.journal.events {
    match event.change {
      :cutoff_failed(id, _, _) => findings[id].failed_attempts += 1
      :original(id, :cut_off(_)) => findings[id].cut_off_at = event.at
      :replacement(id, :writable) if findings[id].first_writable_at is none =>
        findings[id].first_writable_at = event.at
      else => {}
    }
  }

  findings
}
