// drill [--timeline] PLAN
import cli
import io
import system
import ./account
import ./drill
import ./plan_file
import ./timeline

// Rehearses losing the main computer center, and prints an account of the recovery.
data Options {
  plan: cli.FileOrDash,  // the plan, in JSON, or - for standard input
  timeline: Bool,        // also list every event, in order
}

Options is cli.Cli { plan as "PLAN" }

fn report_error(exit_code: u8, message: Str) -> u8 {
  io.report(exit_code, "drill: {system.unquoted_line(message)}")
}

fn main() -> u8 {
  options = cli.read<Options>("drill") catch e { return cli.report(e) }
  source = io.reader_or_stdin(options.plan.path()).read_all() catch e {
    return report_error(2, "{e}")
  }

  plan = plan_file.parse(source) catch e { return report_error(2, "invalid plan: {e.message}") }
  outcome = drill.run(plan) catch e { return report_error(1, "the drill didn't finish: {e}") }

  var text = account.write(outcome)
  if options.timeline { text += timeline.write(outcome) }
  io.write_stdout(text) catch e { return report_error(1, "the account is incomplete: {e}") }
  0
}
