// These tests run the real main, and the real sampler, on a simulated machine.
import csv
import server/scenarios { CommandResult, read_file_bytes, run_command, start_command, write_file }
import ./samples { counts_csv, plan_json, secret }

// This also pins the sampler's use of its random bytes.
pub const example_report: Str = embed "../example/report.json"

// The first version of the program saved this, with a budget of 1.5 and the example's release.
// Never make it again, since it stands for the ledgers that users already have.
pub const first_ledger: [u8] = embed "../test/first.ledger"

pub fn records_file(rows: Str) -> Text { "person,table,state,district,count\n{rows}\n" }

// A plan for the example's four districts.
pub fn plan_of(name: Str, epsilon: Int, tables: Str) -> Text {
  "\{\"name\": \"{name}\", \"epsilon\": {epsilon}, \"tables\": [{tables}], "
    + `"states": [{"name": "Ohio", "districts": ["North", "South"]}, `
    + `{"name": "Utah", "districts": ["East", "West"]}]}`
}

pub fn with_machine(scene: fn()) { scenarios.run(main, autostart: false, scene) }

// The machine has a new ledger in the folder book, and two files of random bytes.
pub fn with_ledger(budget: Str, scene: fn()) {
  with_machine(() => {
    write_file("random", secret)
    write_file("other-random", "other {secret}")
    expect run_command("init --ledger book --budget {budget}") == CommandResult {}
    scene()
  })
}

// The budget is 1.5, and the example's counts go with the plans q4 and q3, which cost 1, and small.
pub fn with_example(scene: fn()) {
  with_ledger("1.5", () => {
    write_file("q4", plan_json)
    write_file("q3", plan_json.replace("q4", "q3"))
    write_file("small", plan_json.replace("q4", "small").replace(`"epsilon": 1`, `"epsilon": 0.5`))
    write_file("counts", counts_csv)
    scene()
  })
}

// The records of the plan q2, and the counts that they cap to.
pub const both_files = "--records logins.csv --records forms.csv"
pub const capped = "--counts q2.csv"

// The budget is 5,000, and the plan q2 has its inputs in both forms. Its figures are pinned for the
// random bytes in q2.key.
pub fn with_records(scene: fn()) {
  with_ledger("5000", () => {
    write_file(
      "q2",
      plan_of("q2", 4, `{"name": "logins", "cap": 10, "weight": 3}, {"name": "forms", "cap": 2}`),
    )
    write_file("logins.csv", records_file("""
      ann,logins,Ohio,North,70
      ann,logins,Utah,East,20
      bob,logins,Ohio,North,10
      cy,logins,Ohio,South,11
      dee,logins,Utah,East,9
      eve,logins,Ohio,North,25
      """))
    write_file("forms.csv", records_file("""
      ann,forms,Ohio,North,5
      bob,forms,Ohio,North,1
      dee,forms,Utah,West,2
      """))
    write_file(
      "q2.csv",
      """
        table,state,district,count
        logins,Ohio,North,28
        logins,Ohio,South,10
        logins,Utah,East,11
        logins,Utah,West,0
        forms,Ohio,North,3
        forms,Ohio,South,0
        forms,Utah,East,0
        forms,Utah,West,2

        """,
    )
    write_file("q2.key", "q7Vw2LxP9mZr4TbN8cYs1KdH6fJg3EuA5oRi0W")
    scene()
  })
}

// Like `with_records`, but the plan spring has been released, and the scene gets its report.
pub fn with_spring(scene: fn(Str)) {
  with_records(() => {
    write_file("spring", plan_of("spring", 2, `{"name": "visits", "cap": 8}`))
    write_file(
      "spring.csv",
      """
        table,state,district,count
        visits,Ohio,North,18285
        visits,Ohio,South,1161
        visits,Utah,East,374
        visits,Utah,West,4

        """,
    )
    write_file("spring.key", "8346c223da18065644384b91e70f3c6563b81e7a542caf1b6e149d7319b5eafc")
    scene(run_command(release_of("spring", "--counts spring.csv", random: "spring.key")).stdout)
  })
}

// Returns the command line for a release.
pub fn release_of(
  plan_file: Str,
  inputs: Str = "--counts counts",
  random: Str = "random",
  ledger: Str = "book",
) -> Text {
  "release --ledger {ledger} --plan {plan_file} {inputs} --random {random}"
}

// The output of `budget`, without its white space.
pub fn statement() -> Text {
  run_command("budget --ledger book").stdout.words().list().join("")
}

// Runs a command, and returns each table's counts, with a state's before its districts'.
pub fn published(command: Str) -> List<List<Int>> {
  json.parse(run_command(command).stdout).at("tables").items().map(each => {
    var numbers = List<Int>()
    for figures in each.at("states").items() {
      numbers.push(figures.at("state").at("count").int())
      numbers += figures.at("districts").items().map(district => district.at("count").int())
    }

    numbers
  })
}

pub fn failure(exit_code: Int, message: Str) -> CommandResult {
  CommandResult { exit_code, stderr: "private-counts: {message}\n" }
}

pub fn expect_ledger_kept(work: fn()) {
  saved = read_file_bytes("book/ledger")
  work()
  expect read_file_bytes("book/ledger") == saved
}

// The command prints just this message, and costs nothing.
pub fn expect_refused(command: Str, message: Str, exit_code: Int = 2) {
  expect_ledger_kept(() => { expect run_command(command) == failure(exit_code, message) })
}

// For a message that's worded by the cli library, and only has to have these words.
pub fn expect_bad_option(command: Str, words: Str) {
  expect_ledger_kept(() => {
    ran = run_command(command)
    expect (ran.exit_code, ran.stdout) == (2, "") and ran.stderr.contains(words)
  })
}

pub const unspent =
  `{"budget":{"total":1.500000,"spent":0.000000,"remaining":1.500000},"releases":[]}`

test "show prints an earlier release, as JSON or as CSV" with scenarios {
  with_example(() => {
    expect run_command(release_of("q4")).exit_code == 0
    expect run_command(release_of("small")).exit_code == 0
    expect run_command("show --ledger book 2026-q4") == CommandResult { stdout: example_report }
    expect run_command("show --ledger book q3") == failure(2, `no release is named "q3"`)
    expect run_command("show --ledger book 2026-q4 --csv").stdout == """
      \u{feff}table,state,district,count,low,high
      logins,Ohio,,27598,27545,27705
      logins,Ohio,North,18295,18188,18348
      logins,Ohio,South,9303,9196,9356
      logins,Utah,,3119,3051,3211
      logins,Utah,East,3119,3031,3191
      logins,Utah,West,0,0,64
      forms,Ohio,,3068,3032,3128
      forms,Ohio,North,2194,2134,2230
      forms,Ohio,South,874,815,911
      forms,Utah,,304,259,355
      forms,Utah,East,304,259,355
      forms,Utah,West,0,0,40

      """
  })
}

test "a name with a comma or a formula is safe in a spreadsheet" with scenarios {
  with_example(() => {
    write_file("q4", plan_json.replace("North", "Doña Ana, N").replace("South", "=1+1"))
    write_file("counts", counts_csv.replace("North", `"Doña Ana, N"`).replace("South", "=1+1"))
    expect run_command(release_of("q4")).exit_code == 0
    rows = run_command("show --ledger book 2026-q4 --csv").stdout
    expect rows.contains(`logins,Ohio,"Doña Ana, N",`) and rows.contains("'=1+1")
  })
}

test "a name gets a ' inside it only where another separator would start a formula" with scenarios {
  (name, written) = each(
    ("North;-East", "North;'-East"),
    ("North,=East", "North,'=East"),
    ("North-East", "North-East"),
    ("North;-5", "North;-5"),
  )

  with_example(() => {
    write_file("q4", plan_json.replace("North", name))
    write_file("counts", counts_csv.replace("North", "\"{name}\""))
    expect run_command(release_of("q4")).stdout.contains(name)
    expect csv.rows(run_command("show --ledger book 2026-q4 --csv").stdout, ',')[2][2] == written
  })
}

test "a release takes either counts or records" with scenarios {
  with_records(() => {
    for inputs in ["{capped} {both_files}", ""] {
      expect_bad_option(release_of("q2", inputs), "give either --counts or --records, and not both")
    }
  })
}

fn show_spring(options: Str) -> CommandResult { run_command("show --ledger book spring {options}") }

// Each row is the count, low and high of Ohio, North, South, Utah, East and West in turn.
fn spring_sheet(rows: [Str]) -> CommandResult {
  regions = ["Ohio,", "Ohio,North", "Ohio,South", "Utah,", "Utah,East", "Utah,West"]
  lines = List.filled_by(regions.size, i => "visits,{regions[i]},{rows[i]}\n")
  CommandResult { stdout: "\u{feff}table,state,district,count,low,high\n" + lines.join("") }
}

test "--round shows the CSV in multiples" with scenarios {
  with_spring(_ => {
    expect show_spring("--csv --round 1") == spring_sheet([
      "19448,19422,19470", "18285,18262,18310", "1163,1141,1189",
      "381,352,400", "371,352,400", "10,0,40",
    ])
    expect show_spring("--round 5 --csv") == spring_sheet([
      "19450,19420,19470", "18285,18260,18310", "1165,1140,1190",
      "380,350,400", "370,350,400", "10,0,40",
    ])
    expect show_spring("--csv --round 10") == spring_sheet([
      "19450,19420,19470", "18290,18260,18310", "1160,1140,1190",
      "380,350,400", "370,350,400", "10,0,40",
    ])
  })
}

test "--round changes the JSON's figures, and nothing else in it" with scenarios {
  with_spring(printed => {
    var expected: Text = printed
    for (recorded, rounded) in [
      (19448, 19450),
      (19422, 19420),
      (18285, 18290),
      (18262, 18260),
      (1163, 1160),
      (1141, 1140),
      (1189, 1190),
      (381, 380),
      (352, 350),
      (371, 370),
    ] {
      expect expected.contains(": {recorded}")
      expected = expected.replace(": {recorded}", ": {rounded}")
    }

    expect show_spring("--round 10") == CommandResult { stdout: expected }
  })
}

// The nearest multiples of 100 would make Ohio 19,400 of 18,300 and 1,200. Those of 1,000 would
// give North, whose true count is 18,285, a range of 18,000 to 18,000.
test "rounded districts add up, and rounded ranges hold the true counts" with scenarios {
  with_spring(_ => {
    expect show_spring("--csv --round 100") == spring_sheet([
      "19400,19400,19500", "18300,18200,18400", "1100,1100,1200",
      "400,300,400", "400,300,400", "0,0,100",
    ])
    expect show_spring("--csv --round 1000") == spring_sheet([
      "19000,19000,20000", "18000,18000,19000", "1000,1000,2000",
      "0,0,1000", "0,0,1000", "0,0,1000",
    ])
    expect show_spring("--csv --round 1000000") == spring_sheet(["0,0,1000000"; 6])
  })
}

test "rounding costs nothing, and leaves show and a repeat as they were" with scenarios {
  with_spring(printed => {
    var rounded = CommandResult {}
    expect_ledger_kept(() => { rounded = show_spring("--round 100") })
    expect rounded.exit_code == 0 and rounded.stdout != printed
    for ran in [
      show_spring(""),
      show_spring("--round 1"),
      run_command(release_of("spring", "--counts spring.csv", random: "other-random")),
    ] {
      expect ran == CommandResult { stdout: printed }
    }

    expect run_command(release_of("q2", both_files)).exit_code == 0
    expect show_spring("--round 100") == rounded
  })
}

test "--round is a whole number from 1 to a million, and only for show" with scenarios {
  with_spring(_ => {
    var commands: List<Text> = [
      "init --ledger new --budget 1 --round 10",
      "budget --ledger book --round 10",
      release_of("q2", "{both_files} --round 10"),
    ]

    for value in ["0", "-10", "1000001", "2.5", "1e3", "1,000", "ten", "99999999999999999999", ""] {
      commands.push("show --ledger book spring --round {value}")
      commands.push("show --ledger book spring --csv --round {value}")
    }

    for command in commands { expect_bad_option(command, "--round") }
  })
}

test "a release from records can be rounded, as can one from the first version" with scenarios {
  with_records(() => {
    expect run_command(release_of("q2", both_files, random: "q2.key")).exit_code == 0
    expect published("show --ledger book q2 --round 2")
      == [[40, 26, 14, 6, 6, 0], [2, 2, 0, 2, 2, 0]]

    write_file("book/ledger", first_ledger)
    expect published("show --ledger book 2026-q4 --round 100")
      == [[27600, 18300, 9300, 3100, 3100, 0], [3100, 2200, 900, 300, 300, 0]]
  })
}

test "an option that takes a value can't be given twice, unless it's --records" with scenarios {
  with_spring(_ => {
    write_file("cut.csv", "person,table,state,district,count\n")
    var cases: List<(Text, Text)> = [
      ("--budget", "init --ledger new --budget 1 --budget 100"),
      ("--counts", release_of("spring", "--counts gone.csv --counts spring.csv")),
      ("--rows", release_of("q2", "--records cut.csv --rows 9 {both_files} --rows 9")),
      ("--ledger", "--ledger new budget --ledger book"),
      ("--round", "show --ledger book spring --round=1 --round 10"),
    ]

    // Each option of each command is also given again with the same value.
    for command in [
      "init --ledger new --budget 1",
      release_of("spring", "--counts spring.csv"),
      release_of("q2", "{both_files} --rows 9"),
      "show spring --ledger book --round 1",
      "budget --ledger book",
    ] {
      words = command.words().list()
      for at, word in words {
        if word.starts_with("--") and word != "--records" {
          cases.push((word, "{command} {word} {words[at + 1]}"))
        }
      }
    }

    for (option, command) in cases {
      expect_refused(command, "{option} was given twice (see --help)")
    }

    expect not io.exists("new")
  })
}

test "a flag may be given twice" with scenarios {
  with_spring(_ => { expect show_spring("--csv --csv") == show_spring("--csv") })
}

test "help is printed, and exits with 3 if it's lost" with scenarios {
  (command, usage) = each(
    ("--help", "[options] COMMAND"),
    ("help", "[options] COMMAND"),
    ("release -h", "release [options]"),
    ("help show", "show [options] NAME"),
  )

  with_machine(() => {
    ran = run_command(command)
    expect (ran.exit_code, ran.stderr) == (0, "")
    expect ran.stdout.starts_with("usage: private-counts {usage}\n")
    expect ran.stdout.ends_with("\n  -h, --help\n")

    process = start_command(command)
    process.close_output()
    expect process.wait_for_exit(1m) == 3 and process.stderr().contains("the output is incomplete")
  })
}

const winter_plan = `{"name": "winter", "epsilon": 0.75, `
  + `"tables": [{"name": "logins", "cap": 3, "weight": 2}, {"name": "forms", "cap": 1}], `
  + `"states": [{"name": "Ohio", "districts": ["North, Upper", "=South", "Lake;-East"]}]}`

const winter_counts = """
  table,state,district,count
  logins,Ohio,"North, Upper",412
  logins,Ohio,=South,96
  logins,Ohio,Lake;-East,0
  forms,Ohio,"North, Upper",57
  forms,Ohio,=South,13
  forms,Ohio,Lake;-East,2

  """

test "a release with awkward names is made, shown, and not made again in another form"
    with scenarios {
  with_ledger("1", () => {
    write_file("winter", winter_plan)
    write_file("dear", winter_plan.replace("winter", "spring").replace("0.75", "0.250001"))
    write_file("winter.csv", winter_counts)
    write_file("corrected.csv", winter_counts.replace("13", "14"))
    write_file("winter.key", "b46cd2be7f80fe6efc23d7135d4fc0c5ccd9d48e324ee3a3d18b9ac7a9045177")

    expect published(release_of("winter", "--counts winter.csv", random: "winter.key"))
      == [[514, 431, 76, 7], [71, 58, 7, 6]]
    expect run_command("show --ledger book winter --csv --round 10").stdout == """
      \u{feff}table,state,district,count,low,high
      logins,Ohio,,510,480,560
      logins,Ohio,"North, Upper",430,380,460
      "logins","Ohio","'=South","70","30","110"
      "logins","Ohio","Lake;'-East","10","0","40"
      forms,Ohio,,70,40,100
      forms,Ohio,"North, Upper",60,30,90
      "forms","Ohio","'=South","10","0","40"
      "forms","Ohio","Lake;'-East","0","0","40"

      """
    expect_refused(
      release_of("dear", "--counts winter.csv"),
      "refused: the release costs 0.250001, and only 0.250000 is left",
      exit_code: 1,
    )
    expect_refused(
      release_of("winter", "--counts corrected.csv"),
      "refused: a release of that name was made from another plan or other counts",
      exit_code: 1,
    )
    expect statement()
      == `{"budget":{"total":1.000000,"spent":0.750000,"remaining":0.250000},`
        + `"releases":[{"name":"winter","epsilon":0.750000,"tables":[`
        + `{"name":"logins","cap":3,"epsilon":0.500000},`
        + `{"name":"forms","cap":1,"epsilon":0.250000}]}]}`
  })
}
