// Writes out every event of a drill, for those who want to see how it unfolded.
import unicode
import ./account { machines, shortage_text, span }
import ./drill { Outcome }
import ./journal { Change, Service }
import ./plan { CutoffFault, Plan }
import ./standby { Original, Replacement }

pub fn write(outcome: Outcome) -> Text {
  var rows = List<List<Text>>()
  for event in outcome.journal.events {
    rows.push([span(event.at), describe(outcome.site.plan, event.change)])
  }

  account.section("Timeline", unicode.format_table(rows, [:right]))
}

fn describe(plan: Plan, change: Change) -> Text {
  match change {
    :aftershock(lost, left) => "AFTERSHOCK: {machines(lost)} lost, {left.with_commas()} left"
    :function(rank, service) => "{plan.functions[rank].name}: {service_text(service)}"
    :cutoff_failed(id, attempt, fault) =>
      "  {plan.systems[id].name}: cutoff attempt {attempt} {fault_text(fault)}"
    :original(id, state) => "  {plan.systems[id].name}: {original_text(state)}"
    :replacement(id, state) => "  {plan.systems[id].name}: {replacement_text(state)}"
  }
}

fn service_text(service: Service) -> Text {
  match service {
    :recovering => "chosen for recovery"
    :in_service => "BACK IN SERVICE"
    :blocked => "given up, as it needs a system that couldn't be cut off"
    :no_room(shortage) => "given up, {shortage_text(shortage)}"
  }
}

table fault_text(fault: CutoffFault) -> Str {
  :still_writable => "left the original writable"
  :no_answer      => "got no answer"
}

table original_text(state: Original) -> Str {
  :unconfirmed => "cutoff under way"
  :cut_off(_)  => "original refused a test write, cutoff confirmed"
  :given_up    => "cutoff given up, original may still be writing"
}

table replacement_text(state: Replacement) -> Str {
  :off         => "replacement stopped"
  :starting(_) => "replacement starting"
  :read_only   => "replacement ready, read-only until the cutoff is confirmed"
  :writable    => "replacement accepts writes"
}
