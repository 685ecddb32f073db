// Writes the account of a finished drill for people to read.
import time
import unicode
import ./choice { Shortage }
import ./drill { Outcome }
import ./findings { FunctionFinding, Reason, Verdict }
import ./journal { is_cutoff, is_opening }
import ./lateness { Milestone }
import ./plan { Plan }

pub fn write(outcome: Outcome) -> Text {
  plan = outcome.site.plan
  found = findings.of_functions(outcome)
  summary(outcome, found)
    + section("Functions", function_table(plan, found))
    + section("Why functions stayed down", reasons(plan, found))
    + section("Why functions were late", late_chains(outcome, found))
    + section("Systems", system_table(outcome))
}

pub fn section(title: Str, body: Str) -> Text {
  if body.is_empty() { "" } else { "\n{title}\n{"-".repeat(title.size)}\n{body}" }
}

// A length of time without its trailing zeros, as in 2h or 1h30m.
pub fn span(length: Duration) -> Text {
  time.format_duration(length).replace("h0m0s", "h").replace("m0s", "m")
}

pub fn machines(count: Int) -> Text { count.with_noun("machine", "machines") }

pub fn shortage_text(shortage: Shortage) -> Text {
  free = shortage.free.with_commas()
  "no room (it needs {machines(shortage.needed)}, with {free} left after higher functions)"
}

fn span_or(length: Duration?, otherwise: Str) -> Text {
  if length is some(known) { span(known) } else { otherwise }
}

fn summary(outcome: Outcome, found: [FunctionFinding]) -> Text {
  on_time = found.count(finding => finding.verdict is :on_time)
  late = found.count(finding => finding.verdict is :late(_))
  down = found.count(finding => finding.verdict is :down(_))

  site = outcome.site
  var in_use = 0
  for id, system in site.plan.systems {
    if site.status.replacements[id] is not :off { in_use += system.machines }
  }

  "Functions: {on_time} on time, {late} late, {down} down\n"
    + "Machines: {site.plan.machines} at first, {site.status.machines} left, {in_use} in use\n"
    + warning(outcome)
    + "Times are counted from the earthquake.\n"
}

fn warning(outcome: Outcome) -> Text {
  names = findings.still_writing(outcome).map(id => outcome.site.plan.systems[id].name)
  if names.is_empty() { "" } else { "Originals that may still be writing: {names.join(", ")}\n" }
}

// A function has a row for each of its spells in service.
fn function_table(plan: Plan, found: [FunctionFinding]) -> Text {
  var rows: List<List<Text>> = [
    ["#", "Function", "Result", "Deadline", "Data lost", "Returned", "Data age", "Given up"],
  ]
  for rank, finding in found {
    function = plan.functions[rank]
    start: List<Text> = [
      "{rank + 1}",
      function.name,
      verdict_text(finding.verdict),
      span(function.deadline),
    ]
    if finding.spells.is_empty() { rows.push(start + ["-", "never", "-"]) }
    for at, spell in finding.spells {
      lead: List<Text> = if at == 0 {
        start + [span(finding.data_lost)]
      } else {
        ["", "", "", "", ""]
      }

      rows.push(lead + [span(spell.from), span(spell.data_age), span_or(spell.until, "")])
    }
  }

  unicode.format_table(rows, [:right])
}

fn verdict_text(verdict: Verdict) -> Text {
  match verdict {
    :on_time => "on time"
    :late(delay) => "{span(delay)} late"
    :down(_) => "down"
  }
}

fn reasons(plan: Plan, found: [FunctionFinding]) -> Text {
  var text = ""
  for rank, finding in found {
    if finding.verdict is :down(reason) {
      text.add("{plan.functions[rank].name}: {reason_text(plan, reason)}\n")
    }
  }

  text
}

fn reason_text(plan: Plan, reason: Reason) -> Text {
  match reason {
    :no_room(shortage) => shortage_text(shortage)
    :not_cut_off(ids) => {
      names = ids.map(id => plan.systems[id].name).join(", ")
      "no cutoff was confirmed for {names}, which may still be writing at the main site"
    }
  }
}

fn late_chains(outcome: Outcome, found: [FunctionFinding]) -> Text {
  plan = outcome.site.plan
  var text = ""
  for rank, steps in lateness.chains(outcome, found) {
    if steps.is_empty() { continue }
    words = steps.map(step => {
      "{plan.systems[step.system].name} {milestone_text(step.milestone)} at {span(step.at)}"
    })

    text.add("{plan.functions[rank].name}: {words.join(", ")}\n")
  }

  text
}

table milestone_text(milestone: Milestone) -> Str {
  :cut_off        => "cut off"
  :given_machines => "given machines"
  :up             => "up"
}

fn system_table(outcome: Outcome) -> Text {
  headings: List<List<Text>> = [
    ["System", "Machines", "Failed cutoffs", "Original cut off", "Writes opened", "Now"],
  ]
  unicode.format_table(headings + system_rows(outcome), [])
}

// Sets each cutoff beside the first writes that it allowed.
fn system_rows(outcome: Outcome) -> List<List<Text>> {
  spec events = outcome.journal.events
  claim result.size == outcome.site.plan.systems.size
  claim every id, row in result {
    row.size == 6 and row[0] == outcome.site.plan.systems[id].name
  }

  // An original is shown as cut off just when there's evidence, even if it was never replaced.
  claim every id, row in result {
    (row[3] == "NOT CONFIRMED" and every event in events { not is_cutoff(event, id) })
      or any cutoff in events { is_cutoff(cutoff, id) and row[3] == span(cutoff.at) }
  }

  // Either the replacement never accepted writes, or the row has a true cutoff that came no later.
  claim every id, row in result {
    (row[4] == "never" and every event in events { not is_opening(event, id) })
      or any opening in events {
        is_opening(opening, id) and row[4] == span(opening.at) and any cutoff in events {
          is_cutoff(cutoff, id) and row[3] == span(cutoff.at) and cutoff.at <= opening.at
        }
      }
  }

  var rows = List<List<Text>>()
  for id, finding in findings.of_systems(outcome) {
    system = outcome.site.plan.systems[id]
    rows.push([
      system.name,
      "{system.machines}",
      "{finding.failed_attempts}",
      span_or(finding.cut_off_at, "NOT CONFIRMED"),
      span_or(finding.first_writable_at, "never"),
      if outcome.site.status.replacements[id] is :writable { "up" } else { "off" },
    ])
  }

  rows
}
