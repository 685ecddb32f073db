// Writes out every event of a drill, for those who want to see how it unfolded.
import unicode
import ./account { machines, shortage_text, span }
import ./drill { Outcome }
import ./journal { Change, Service }
import ./plan { CutoffFault, Plan, SystemId }
import ./standby { Original, Replacement }

// What the lines so far have said of one system.
data Told { is_cut_off: Bool = false, is_writable: Bool = false }

pub fn write(outcome: Outcome) -> Text {
  var rows = List<List<Text>>(), told = List.filled(outcome.site.plan.systems.size, Told {})
  for event in outcome.journal.events {
    match event.change {
      :original(id, state) => told[id].is_cut_off = state is :cut_off(_)
      :replacement(id, state) => told[id].is_writable = state is :writable
      else => {}
    }

    rows.push([span(event.at), describe(outcome.site.plan, event.change, told)])
  }

  account.section("Timeline", unicode.format_table(rows, [:right]))
}

fn describe(plan: Plan, change: Change, told: [Told]) -> Text {
  match change {
    :aftershock(lost, left) => "AFTERSHOCK: {machines(lost)} lost, {left.with_commas()} left"
    :function(rank, service) => "{plan.functions[rank].name}: {service_text(service)}"
    :cutoff_failed(id, attempt, fault) =>
      "  {plan.systems[id].name}: cutoff attempt {attempt} {fault_text(fault)}"
    :original(id, state) => "  {plan.systems[id].name}: {original_text(state)}"
    :replacement(id, state) =>
      "  {plan.systems[id].name}: {replacement_text(plan, id, state, told)}"
  }
}

fn service_text(service: Service) -> Text {
  match service {
    :recovering => "chosen for recovery"
    :in_service => "BACK IN SERVICE"
    :blocked => "given up, as it needs a system that couldn't be cut off"
    :no_room(shortage) => "given up, {shortage_text(shortage)}"
  }
}

table fault_text(fault: CutoffFault) -> Str {
  :still_writable => "left the original writable"
  :no_answer      => "got no answer"
}

table original_text(state: Original) -> Str {
  :unconfirmed => "cutoff under way"
  :cut_off(_)  => "original refused a test write, cutoff confirmed"
  :given_up    => "cutoff given up, original may still be writing"
}

fn replacement_text(plan: Plan, id: SystemId, state: Replacement, told: [Told]) -> Text {
  match state {
    :off => "replacement stopped"
    :waiting(_) => {
      awaited = plan.systems[id].depends_on.filter(dependency => not told[dependency].is_writable)
      names = awaited.map(dependency => plan.systems[dependency].name).join(", ")
      "replacement waiting for {names}"
    }
    :starting(_) => "replacement starting"
    :read_only => "replacement ready, read-only until the cutoff is confirmed"
    :already_running if told[id].is_cut_off => "replacement already running"
    :already_running => "replacement already running, read-only until the cutoff is confirmed"
    :writable => "replacement accepts writes"
  }
}
