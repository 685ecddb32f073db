import random
import ./samples { Sketch, each_sketch }

const example = `{"machines": 4,`
  + `"systems": [`
  + `{"name": "ledger", "machines": 3, "startup": "1h30m", "cutoff": "2m", "copy_age": "45s"},`
  + `{"name": "cards", "machines": 1, "startup": "5m", "cutoff": "1m", "copy_age": "1d",`
  + `"cutoff_faults": ["no_answer"]}],`
  + `"functions": [`
  + `{"name": "Cash", "needs": ["cards", "Ledger", "cards"], "deadline": "2h"},`
  + `{"name": "Loans", "needs": ["ledger"], "deadline": "8h"}],`
  + `"aftershocks": [{"at": "3h", "machines_lost": 2}]}`

// Returns the message for the example with one change.
fn refusal(before: Str, after: Str) -> Text {
  _ = parse(example.replace(before, after)) catch e { return e.message }
  "accepted"
}

test "a plan is read with its names resolved" {
  expect parse(example) == Plan {
    machines: 4,
    cutoff_attempts: 3,
    systems: [
      System { name: "ledger", machines: 3, startup_time: 90m, copy_age: 45s, cutoff_time: 2m },
      System {
        name: "cards",
        machines: 1,
        startup_time: 5m,
        copy_age: 24h,
        cutoff_time: 1m,
        cutoff_faults: [:no_answer],
      },
    ],
    functions: [
      Function { name: "Cash", listed: Set.of([0, 1]), needs: Set.of([0, 1]), deadline: 2h },
      Function { name: "Loans", listed: Set.of([0]), needs: Set.of([0]), deadline: 8h },
    ],
    aftershocks: [Aftershock { at: 3h, machines_lost: 2 }],
  }
}

test "a mistake in the names is refused" {
  expect refusal(`"name": "cards"`, `"name": "LEDGER"`) == `two systems are named "LEDGER"`
  expect refusal("Loans", "Cash") == `two functions are named "Cash"`
  expect refusal(`["ledger"]`, `["vault"]`)
    == `"Loans" needs "vault", which isn't among the systems`
  expect refusal(`["ledger"]`, "[]") == `"Loans" must need at least one system`
  expect refusal("Loans", each(" ", `a\nb`, `\u001b[2J`))
    == `"functions[1].name": must be a name with no control characters`
}

test "a value that's out of range is refused" {
  expect refusal(": 4", ": -4") == `"machines": can't be negative`
  expect refusal(": 4", `: 4, "cutoff_attempts": 0`) == `"cutoff_attempts": must be at least 1`
  expect refusal("3h", each("-3h", "soon", "3", "99999y"))
    == `"aftershocks[0].at": must be a length of time, such as 90s, 15m or 1h30m`
  expect refusal(": 3", ": {Int.max_value()}")
    == "the systems take more machines than can be counted"
  expect parse(example.replace("3h", "20000y").replace("1d", "20000y")) fails InvalidPlan {
    message: "the times add up to more than the clock's 36,000 years",
  }
}

// Its slowest cutoff and its slowest startup take 36,000 years between them.
fn long_plan(copy_age: Duration) -> Text {
  `{"machines": 1, "systems": [`
    + `{"name": "a", "machines": 1, "startup": "1s", "cutoff": "10000y", "copy_age": "0s",`
    + `"cutoff_faults": ["no_answer", "no_answer"]},`
    + `{"name": "b", "machines": 1, "startup": "6000y", "cutoff": "1s", "copy_age": "`
    + time.format_duration(copy_age)
    + `"}], "functions": []}`
}

test "a plan's times may add up to just under the clock's limit" {
  rest = 1us * (1 << 60) - 24h * 365 * 36_000
  expect parse(long_plan(rest - 1us)).systems[1].copy_age == rest - 1us
  expect parse(long_plan(rest)) fails InvalidPlan {
    message: "the times add up to more than the clock's 36,000 years",
  }
}

test "a system is warm only if it says so" {
  (value, is_warm) = each(("true", true), ("false", false))
  plan = parse(example.replace(`"45s"`, "\"45s\", \"warm\": {value}"))
  expect plan.systems.map(system => system.is_warm) == [is_warm, false]
}

test "any other value of warm is refused" {
  value = each(`"yes"`, `"true"`, "1", "0", "null", "[]")
  expect refusal(`"45s"`, "\"45s\", \"warm\": {value}").starts_with(`"systems[0].warm": `)
}

test "a warm system's startup still counts against the clock's limit" {
  source = long_plan(24h * 365 * 1000).replace(`"6000y"`, `"6000y", "warm": true`)
  expect parse(source) fails InvalidPlan {
    message: "the times add up to more than the clock's 36,000 years",
  }
}

test "a misspelled field isn't ignored" {
  expect refusal("aftershocks", "aftershock").contains("aftershock")
}

// A plan with no functions. Each system is given as its name and the JSON of its dependencies.
fn linked_plan(systems: [(Str, Str)], startup: Str = "1m") -> Text {
  entries = systems.map(((name, depends_on)) => {
    `{"machines": 1, "cutoff": "0s", "copy_age": "0s", `
      + "\"name\": \"{name}\", \"startup\": \"{startup}\", \"depends_on\": [{depends_on}]}"
  })

  `{"machines": 1, "functions": [], "systems": [` + entries.join(", ") + "]}"
}

test "dependencies are matched like needs, may stand anywhere, and count once" {
  plan = parse(linked_plan([("a", ""), ("b", `"C", " a ", "c"`), ("c", `"a"`)]))
  expect plan.systems.map(system => system.depends_on) == [[], [0, 2], [0]]
}

test "an unknown dependency is refused by name" {
  expect parse(linked_plan([("ledger", `"vault"`)])) fails InvalidPlan {
    message: `"ledger" depends on "vault", which isn't among the systems`,
  }
}

test "a loop is refused though nothing needs it, and just its own systems are named" {
  expect parse(linked_plan([("a", `"b"`), ("b", `"B"`)])) fails InvalidPlan {
    message: `a loop of dependencies runs through "b"`,
  }

  source = linked_plan([("a", `"c"`), ("b", ""), ("c", `"b", "e"`), ("d", `"c"`), ("e", `"d"`)])
  expect parse(source) fails InvalidPlan {
    message: `a loop of dependencies runs through "c", "e", "d"`,
  }
}

test "startups count against the clock's limit along a chain, and not side by side" {
  expect parse(linked_plan([("a", `"b", "c"`), ("b", ""), ("c", "")], "15000y")).systems.size == 3
  expect parse(linked_plan([("a", `"c"`), ("b", ""), ("c", `"b"`)], "15000y")) fails InvalidPlan {
    message: "the times add up to more than the clock's 36,000 years",
  }
}

test "a function needs what the model says, in the same order" (drawn: Sketch, seed: u64) {
  sketch = each_sketch(drawn, seed)
  plan = parse(sketch.json())
  expect plan == sketch.plan()
  expect plan.functions.map(function => function.needs.keys())
    == sketch.plan().functions.map(function => function.needs.keys())
}

// Every default-ignorable character, apart from the marks that change text's direction.
const invisibles: List<Text> = List
  .filled_by(0xe1000, code => u32(code))
  .filter(code => code is not (0x61c | 0x200e | 0x200f | 0x202a..=0x202e | 0x2066..=0x2069))
  .filter_map(code => Char.of(code))
  .filter(c => unicode.is_default_ignorable(c))
  .map(c => "{c}")

// The name with invisible characters before, between and after its own.
fn pasted(name: Str, edit rng: random.Rng) -> Text {
  var pieces = name.char_list().map(c => "{c}")
  for _ in 0..rng.below(4) {
    // Those that people meet are among the first few, and the rest are mostly unassigned.
    count = if rng.below(2) == 0 { 64 } else { invisibles.size }
    pieces.insert(rng.below(pieces.size + 1), invisibles[rng.below(count)])
  }

  pieces.join("")
}

// Those in one group are the same name, and no others are.
const spellings: List<List<Text>> = [
  ["Kredi", " kredi ", "KREDI"],
  ["KRED\u{130}"],
  ["Kr\u{e9}di", "KRE\u{301}DI"],
  ["Kre di"],
]

test "invisible characters never change whether two names are the same" (seed: u64) {
  var rng = random.new(seed)
  for group in spellings {
    for spelling in spellings.flat_map(names => names) {
      name = pasted(group[rng.below(group.size)], edit rng)
      other = pasted(spelling, edit rng)
      is_same = group.has(spelling)

      needs = example.replace(`"name": "cards"`, "\"name\": \"{name}\"").replace("cards", other)
      expect is_accepted(needs) == is_same
      if is_same { expect parse(needs).systems[1].name == name }
      expect is_accepted(linked_plan([(name, ""), ("b", "\"{other}\"")])) == is_same
      expect is_accepted(linked_plan([(name, ""), (other, "")])) == not is_same
      expect is_accepted(example.replace("Cash", name).replace("Loans", other)) == not is_same
    }
  }
}

fn is_accepted(source: Str) -> Bool {
  _ = parse(source) catch _ { return false }
  true
}

test "a name of only spaces and invisible characters is refused as blank" (seed: u64) {
  var rng = random.new(seed)
  name = each("Loans", "Ledger", "cards")
  expect refusal(name, pasted(each("", " ", "\u{a0} "), edit rng)) == refusal(name, " ")
  expect refusal(name, " ").ends_with("must be a name with no control characters")
}

test "a mark that changes the direction of text is refused, though it's invisible" {
  expect refusal("Loans", "Loans" + each(`\u061c`, `\u200e`, `\u202e`, `\u2066`))
    == `"functions[1].name": must be a name with no control characters`
}
