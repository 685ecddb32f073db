// drill [--timeline] PLAN
import cli
import io
import system
import ./account
import ./cutoff
import ./drill
import ./main_site
import ./plan_file
import ./timeline
import ./workers

// Evidence of a cutoff is made only after the simulated original has refused a write.
claim before cutoff.Confirmation.new(system_id) {
  main_site.SimulatedMainSite.cut_off(id: system_id) returned :write_refused
}

// Nor is a cutoff reported any sooner, whoever reports it.
claim before workers.Tray.post(_, item) {
  if item is :cutoff_confirmed(confirmation) {
    main_site.SimulatedMainSite.cut_off(id: confirmation.system) returned :write_refused
  }
}

// Rehearses losing the main computer center, and prints an account of the recovery.
data Options {
  plan: cli.FileOrDash,  // the plan, in JSON, or - for standard input
  timeline: Bool,        // also list every event, in order
}

Options is cli.Cli { plan as "PLAN" }

fn report_error(exit_code: u8, message: Str) -> u8 {
  io.report(exit_code, "drill: {system.unquoted_line(message)}")
}

fn main() -> u8 {
  // What's printed begins with the account of a drill of the plan that was read.
  claim before io.write_stdout(printed) {
    any plan_file.parse(_) returned plan {
      any account.write(outcome) returned text {
        identical(outcome.site.plan, plan) and printed.starts_with(text)
      }
    }
  }

  claim never uses Stdout except [io.write_stdout, cli.read, cli.report]

  options = cli.read<Options>("drill") catch e { return cli.report(e) }
  source = io.reader_or_stdin(options.plan.path()).read_all() catch e {
    return report_error(2, "{e}")
  }

  plan = plan_file.parse(source) catch e { return report_error(2, "invalid plan: {e.message}") }
  outcome = drill.run(plan) catch e { return report_error(1, "the drill didn't finish: {e}") }

  var text = account.write(outcome)
  if options.timeline { text += timeline.write(outcome) }
  io.write_stdout(text) catch e { return report_error(1, "the account is incomplete: {e}") }
  0
}
