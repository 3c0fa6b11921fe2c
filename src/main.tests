// The helpers for the tests in commands/, which run the real main, and the real sampler, on a
// simulated machine.
import server/scenarios { CommandResult, read_file_bytes, run_command, write_file }
import ./samples { counts_csv, plan_json, secret }

// This also pins the sampler's use of its random bytes.
pub const example_report: Str = embed "../example/report.json"

// The first version of the program saved this, with a budget of 1.5 and the example's release.
// Never make it again, since it stands for the ledgers that users already have.
pub const first_ledger: [u8] = embed "../test/first.ledger"

pub fn records_file(rows: Str) -> Text { "person,table,state,district,count\n{rows}\n" }

// A plan for the example's four districts.
pub fn plan_of(name: Str, epsilon: Int, tables: Str) -> Text {
  "\{\"name\": \"{name}\", \"epsilon\": {epsilon}, \"tables\": [{tables}], "
    + `"states": [{"name": "Ohio", "districts": ["North", "South"]}, `
    + `{"name": "Utah", "districts": ["East", "West"]}]}`
}

pub fn with_machine(scene: fn()) { scenarios.run(main, autostart: false, scene) }

// The machine has a new ledger in the folder book, and two files of random bytes.
pub fn with_ledger(budget: Str, scene: fn()) {
  with_machine(() => {
    write_file("random", secret)
    write_file("other-random", "other {secret}")
    expect run_command("init --ledger book --budget {budget}") == CommandResult {}
    scene()
  })
}

// The budget is 1.5, and the example's counts go with the plans q4 and q3, which cost 1, and small.
pub fn with_example(scene: fn()) {
  with_ledger("1.5", () => {
    write_file("q4", plan_json)
    write_file("q3", plan_json.replace("q4", "q3"))
    write_file("small", plan_json.replace("q4", "small").replace(`"epsilon": 1`, `"epsilon": 0.5`))
    write_file("counts", counts_csv)
    scene()
  })
}

// The records of the plan q2, and the counts that they cap to.
pub const both_files = "--records logins.csv --records forms.csv"
pub const capped = "--counts q2.csv"

// The budget is 5,000, and the plan q2 has its inputs in both forms. Its figures are pinned for the
// random bytes in q2.key.
pub fn with_records(scene: fn()) {
  with_ledger("5000", () => {
    write_file(
      "q2",
      plan_of("q2", 4, `{"name": "logins", "cap": 10, "weight": 3}, {"name": "forms", "cap": 2}`),
    )
    write_file("logins.csv", records_file("""
      ann,logins,Ohio,North,70
      ann,logins,Utah,East,20
      bob,logins,Ohio,North,10
      cy,logins,Ohio,South,11
      dee,logins,Utah,East,9
      eve,logins,Ohio,North,25
      """))
    write_file("forms.csv", records_file("""
      ann,forms,Ohio,North,5
      bob,forms,Ohio,North,1
      dee,forms,Utah,West,2
      """))
    write_file(
      "q2.csv",
      """
        table,state,district,count
        logins,Ohio,North,28
        logins,Ohio,South,10
        logins,Utah,East,11
        logins,Utah,West,0
        forms,Ohio,North,3
        forms,Ohio,South,0
        forms,Utah,East,0
        forms,Utah,West,2

        """,
    )
    write_file("q2.key", "q7Vw2LxP9mZr4TbN8cYs1KdH6fJg3EuA5oRi0W")
    scene()
  })
}

// Like `with_records`, but the plan spring has been released, and the scene gets its report.
pub fn with_spring(scene: fn(Str)) {
  with_records(() => {
    write_file("spring", plan_of("spring", 2, `{"name": "visits", "cap": 8}`))
    write_file(
      "spring.csv",
      """
        table,state,district,count
        visits,Ohio,North,18285
        visits,Ohio,South,1161
        visits,Utah,East,374
        visits,Utah,West,4

        """,
    )
    write_file("spring.key", "8346c223da18065644384b91e70f3c6563b81e7a542caf1b6e149d7319b5eafc")
    scene(run_command(release_of("spring", "--counts spring.csv", random: "spring.key")).stdout)
  })
}

// Returns the command line for a release.
pub fn release_of(
  plan_file: Str,
  inputs: Str = "--counts counts",
  random: Str = "random",
  ledger: Str = "book",
) -> Text {
  "release --ledger {ledger} --plan {plan_file} {inputs} --random {random}"
}

// The output of `budget`, without its white space.
pub fn statement() -> Text {
  run_command("budget --ledger book").stdout.words().list().join("")
}

// Runs a command, and returns each table's counts, with a state's before its districts'.
pub fn published(command: Str) -> List<List<Int>> {
  json.parse(run_command(command).stdout).at("tables").items().map(each => {
    var numbers = List<Int>()
    for figures in each.at("states").items() {
      numbers.push(figures.at("state").at("count").int())
      numbers += figures.at("districts").items().map(district => district.at("count").int())
    }

    numbers
  })
}

pub fn failure(exit_code: Int, message: Str) -> CommandResult {
  CommandResult { exit_code, stderr: "private-counts: {message}\n" }
}

pub fn expect_ledger_kept(work: fn()) {
  saved = read_file_bytes("book/ledger")
  work()
  expect read_file_bytes("book/ledger") == saved
}

// The command prints just this message, and costs nothing.
pub fn expect_refused(command: Str, message: Str, exit_code: Int = 2) {
  expect_ledger_kept(() => { expect run_command(command) == failure(exit_code, message) })
}

// For a message that's worded by the cli library, and only has to have these words.
pub fn expect_bad_option(command: Str, words: Str) {
  expect_ledger_kept(() => {
    ran = run_command(command)
    expect (ran.exit_code, ran.stdout) == (2, "") and ran.stderr.contains(words)
  })
}

pub const unspent =
  `{"budget":{"total":1.500000,"spent":0.000000,"remaining":1.500000},"releases":[]}`
