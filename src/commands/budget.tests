// Starting a ledger, and charging, repeating and refusing releases.
import json
import server/scenarios { CommandResult, run_command, start_command, write_file }
import ../main {
  example_report, expect_ledger_kept, expect_refused, failure, first_ledger, release_of, statement,
  unspent, with_example,
}
import ../samples { counts_csv, plan_json, secret }

test "a ledger starts unspent, and can't be started again" with scenarios {
  with_example(() => {
    expect run_command("init --ledger book --budget 9")
      == failure(2, "book: there's a ledger here already")
    expect statement() == unspent
  })
}

test "a budget is a positive number of at most six places" with scenarios {
  with_example(() => {
    for budget in ["0", "-1", "0.0000001", "lots"] {
      expect run_command("init --ledger new --budget {budget}").exit_code == 2
    }

    expect run_command("budget --ledger new")
      == failure(2, "new: there's no ledger here (init makes one)")
  })
}

test "a release prints its figures, and goes on the record" with scenarios {
  with_example(() => {
    expect run_command(release_of("q4")) == CommandResult { stdout: example_report }
    expect statement()
      == `{"budget":{"total":1.500000,"spent":1.000000,"remaining":0.500000},`
        + `"releases":[{"name":"2026-q4","epsilon":1.000000,"tables":[`
        + `{"name":"logins","cap":10,"epsilon":0.750000},`
        + `{"name":"forms","cap":2,"epsilon":0.250000}]}]}`
  })
}

test "a repeat prints the same bytes, whatever has been spent since" with scenarios {
  with_example(() => {
    first = run_command(release_of("q4", random: "other-random"))
    expect first.exit_code == 0 and first.stdout != example_report
    expect run_command(release_of("small")).exit_code == 0
    expect_ledger_kept(() => { expect run_command(release_of("q4")) == first })
  })
}

test "a ledger from the first version keeps its figures, its balance and its free repeats"
    with scenarios {
  with_example(() => {
    write_file("book/ledger", first_ledger)
    expect run_command(release_of("q4", random: "other-random"))
      == CommandResult { stdout: example_report }
    expect run_command(release_of("q3")).exit_code == 1
    expect run_command(release_of("small")).exit_code == 0
    expect run_command("show --ledger book 2026-q4") == CommandResult { stdout: example_report }
  })
}

test "a refused release prints nothing and costs nothing" with scenarios {
  with_example(() => {
    expect run_command(release_of("q4")).exit_code == 0
    expect_refused(
      release_of("q3"),
      "refused: the release costs 1.000000, and only 0.500000 is left",
      exit_code: 1,
    )
    write_file("counts", counts_csv.replace("305", "306"))
    expect_refused(
      release_of("q4"),
      "refused: a release of that name was made from another plan or other counts",
      exit_code: 1,
    )
  })
}

test "a release whose output was lost is charged, and can be printed again" with scenarios {
  with_example(() => {
    process = start_command(release_of("q4"))
    process.close_output()
    expect process.wait_for_exit(1m) == 3
    expect statement().contains(`"spent":1.000000`)
    expect run_command(release_of("q4", random: "other-random")).stdout == example_report
  })
}

// A plain model of the ledger in the folder book. Its amounts are in hundredths.
data ModelRelease { name: Text, cost: Int, report: Text }
type Model { releases: List<ModelRelease> = [] }

fn hundredths(amount: Int) -> Text { "{amount / 100}.{(amount % 100).zero_pad(2)}0000" }

fn balance_of(spent: Int) -> Text {
  `"budget":{"total":1.500000,`
    + "\"spent\":{hundredths(spent)},\"remaining\":{hundredths(150 - spent)}}"
}

fn Model.spent(self) -> Int { @releases.sum(each => each.cost) }

// Runs a release, with random bytes that differ from those of any earlier one that was made.
fn Model.release(edit self, name: Str, cost: Int) {
  write_file("plan", plan_json.replace("2026-q4", name).replace(": 1,", ": {hundredths(cost)},"))
  write_file("random", "{secret}{@releases.size}")
  ran = run_command(release_of("plan"))
  if @releases.first_where(each => each.name == name) is some(earlier) {
    expect (ran.exit_code, ran.stdout)
      == if earlier.cost == cost { (0, earlier.report) } else { (1, "") }
  } else if @spent() + cost > 150 {
    expect (ran.exit_code, ran.stdout) == (1, "")
  } else {
    heading = "\{\"name\":\"{name}\",\"epsilon\":{hundredths(cost)},{balance_of(@spent() + cost)}"
    expect ran.exit_code == 0 and ran.stdout.words().list().join("").starts_with(heading)
    @releases.push(ModelRelease { name, cost, report: ran.stdout })
  }
}

// Compares `budget`, and `show` for each of the names, with the model.
fn Model.compare(self, names: [Text]) {
  expect statement().starts_with("\{{balance_of(@spent())},")
  printed = json.parse(statement())
  expect printed.at("releases")
      .items()
      .map(each => (each.at("name").text() + "", each.at("epsilon").decimal(0, 150, 2)))
    == @releases.map(each => (each.name, each.cost))

  for name in names {
    expect run_command("show --ledger book {name}")
      == match @releases.first_where(each => each.name == name) {
        some(made) => CommandResult { stdout: made.report }
        none => failure(2, "no release is named \"{name}\"")
      }
  }
}

// These are alike, so that a careless comparison would mix them up.
const similar_names: List<Text> = ["q", "Q", "q1", "q10", "1q", "é"]

type NameIndex = Int where 0 <= it < 6
type Tenths = Int where 1 <= it <= 8
type Requests = List<(NameIndex, Tenths)> where it.size <= 10

test "the commands agree with a plain model" (requests: Requests) with scenarios {
  set_time_limit(120s)
  with_example(() => {
    var model = Model {}
    for (name, cost) in requests { model.release(similar_names[name], 10 * cost) }
    model.compare(similar_names)
  })
}

test "a long history is charged, listed and repeated in full" with scenarios {
  set_time_limit(120s)
  with_example(() => {
    var model = Model {}
    names = List.filled_by(105, i => "q{105 - i}")
    for _ in 0..2 {
      for i, name in names { model.release(name, 1 + i % 2) }
    }

    expect model.releases.size == 100 and model.spent() == 150
    model.compare(names)
  })
}
