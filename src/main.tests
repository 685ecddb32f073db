// These tests run the real main on a simulated machine.
import server/scenarios { CommandResult, run_command }
import ./model { modeled_account }
import ./samples { Sketch }

const bank: Str = embed "../examples/bank.json"
const small: Str = embed "../examples/small.json"
const readme: Str = embed "../README.md"
const cases = embed "../test/cases/"

fn with_tool(scene: fn()) {
  scenarios.run(main, autostart: false, files: [("bank.json", bank)], scene)
}

// A case is a plan, NAME.json. Unless it's refused, NAME.txt has all that it prints.
fn case_file(name: Str) -> Text {
  file = cases.first_where(file => file.0 == name) else panic("there's no such case")
  file.1.utf8_lossy()
}

fn expect_printed(name: Str, args: Str) {
  with_tool(() => {
    expect run_command(args, input: case_file("{name}.json"))
      == CommandResult { exit_code: 0, stdout: case_file("{name}.txt") }
  })
}

// Reading and writing

test "a plan is read from a file or from standard input" with scenarios {
  with_tool(() => {
    ran = run_command("bank.json")
    expect ran.exit_code == 0 and ran.stderr == ""
    expect ran.stdout.starts_with(
      "Functions: 2 on time, 1 late, 3 down\nMachines: 24 at first, 21 left, 20 in use\n"
    )
    expect run_command("-", input: bank) == ran
  })
}

test "an account that can't be written is a failure" with scenarios {
  with_tool(() => {
    process = scenarios.start_command("bank.json")
    process.close_output()
    expect process.wait_for_exit(1m) == 1
  })
}

// The account

test "a plan prints its whole account" with scenarios {
  name = each(
    "empty",
    "room_freed_by_cutoff",
    "diamond",
    "shared_dependency",
    "blocked_dependency",
    "second_return",
    "ties",
    "warm_faults",
    "warm_unchosen",
    "warm_dependency",
    "warm_first_instant",
    "writing_unneeded",
    "writing_two",
    "writing_chain",
    "invisible_matched",
  )
  expect_printed(name, "-")
}

test "the whole printed account matches the model" (sketch: Sketch) with scenarios {
  with_tool(() => {
    expect run_command("-", input: sketch.json())
      == CommandResult { exit_code: 0, stdout: modeled_account(sketch.plan()) }
  })
}

// The timeline

test "a plan prints its whole timeline" with scenarios {
  name = each(
    "shared_system",
    "aftershocks_together",
    "stopped_together",
    "waiting",
    "warm_ledger",
    "warm_stopped",
    "warm_confirmed",
  )
  expect_printed(name, "--timeline -")
}

test "--timeline adds the events after the account" with scenarios {
  with_tool(() => {
    added = run_command("--timeline bank.json").stdout.strip_prefix(run_command("bank.json").stdout)
    expect added is some(text) and text.contains("2h  AFTERSHOCK: 3 machines lost, 21 left\n")
  })
}

// Refusals

test "a bad plan is refused with its reason" with scenarios {
  (name, message) = each(
    (
      "unknown_field",
      `"systems[0]": line 4: cutoff_fault isn't allowed here. Did you mean cutoff_faults?`,
    ),
    ("no_needs", `"Cash" must need at least one system`),
    ("loop", `a loop of dependencies runs through "keys", "sign-in", "network"`),
    ("unknown_dependency", `"ledger" depends on "vault", which isn't among the systems`),
    ("warm_invalid", `"systems[0].warm": must be true or false`),
    ("turkish_capital", `"Lending" needs "Kredi", which isn't among the systems`),
    ("invisible_repeated", `two systems are named "ledger"`),
    ("invisible_blank", `"functions[0].name": must be a name with no control characters`),
  )
  with_tool(() => {
    expect run_command("-", input: case_file("{name}.json"))
      == CommandResult { exit_code: 2, stderr: "drill: invalid plan: {message}\n" }
  })
}

test "a plan that's missing or invalid is refused" with scenarios {
  with_tool(() => {
    expect run_command("x")
      == CommandResult { exit_code: 2, stderr: "drill: \"x\": no such file or folder\n" }
    expect run_command("-", input: bank.replace(": 24,", ": -1,")) == CommandResult {
      exit_code: 2,
      stderr: "drill: invalid plan: \"machines\": can't be negative\n",
    }
  })
}

test "a damaged plan is either refused or drilled to its end" (position: u16, new_byte: u8?) {
  var input = copy bank.bytes
  index = Int(position) % input.size
  if new_byte is some(byte) { input[index] = byte } else { input.truncate(index) }
  plan = plan_file.parse(input) catch _ { return }
  expect account.write(drill.run(plan)).starts_with("Functions: ")
}

// README.md

// The text as a whole block of its own on that page.
fn indented(text: Str) -> Text {
  lines = text.trim().lines().map(line => if line.is_empty() { "" } else { "    {line}" })
  "\n\n{lines.join("\n")}\n\n"
}

test "README.md shows its example's plan, and all that it prints" with scenarios {
  with_tool(() => {
    printed = run_command("--timeline -", input: small).stdout
    account_text = run_command("-", input: small).stdout
    for text in [small, account_text, printed.trim_prefix(account_text)] {
      expect readme.contains(indented(text))
    }
  })
}
