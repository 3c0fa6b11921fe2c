// The command line itself.
import io
import server/scenarios { run_command, start_command, write_file }
import ../main {
  both_files, capped, expect_bad_option, expect_refused, release_of, with_machine, with_records,
  with_spring,
}

test "a release takes either counts or records" with scenarios {
  with_records(() => {
    for inputs in ["{capped} {both_files}", ""] {
      expect_bad_option(release_of("q2", inputs), "give either --counts or --records, and not both")
    }
  })
}

test "--round is a whole number from 1 to a million, and only for show" with scenarios {
  with_spring(_ => {
    var commands: List<Text> = [
      "init --ledger new --budget 1 --round 10",
      "budget --ledger book --round 10",
      release_of("q2", "{both_files} --round 10"),
    ]

    for value in ["0", "-10", "1000001", "2.5", "1e3", "1,000", "ten", "99999999999999999999", ""] {
      commands.push("show --ledger book spring --round {value}")
      commands.push("show --ledger book spring --csv --round {value}")
    }

    for command in commands { expect_bad_option(command, "--round") }
  })
}

test "an option that takes a value can't be given twice, unless it's --records" with scenarios {
  with_spring(_ => {
    write_file("cut.csv", "person,table,state,district,count\n")
    var cases: List<(Text, Text)> = [
      ("--budget", "init --ledger new --budget 1 --budget 100"),
      ("--counts", release_of("spring", "--counts gone.csv --counts spring.csv")),
      ("--rows", release_of("q2", "--records cut.csv --rows 9 {both_files} --rows 9")),
      ("--ledger", "--ledger new budget --ledger book"),
      ("--round", "show --ledger book spring --round=1 --round 10"),
    ]

    // Each option of each command is also given again with the same value.
    for command in [
      "init --ledger new --budget 1",
      release_of("spring", "--counts spring.csv"),
      release_of("q2", "{both_files} --rows 9"),
      "show spring --ledger book --round 1",
      "budget --ledger book",
    ] {
      words = command.words().list()
      for at, word in words {
        if word.starts_with("--") and word != "--records" {
          cases.push((word, "{command} {word} {words[at + 1]}"))
        }
      }
    }

    for (option, command) in cases {
      expect_refused(command, "{option} was given twice (see --help)")
    }

    expect not io.exists("new")
  })
}

test "a flag may be given twice" with scenarios {
  with_spring(_ => {
    once = "show --ledger book spring --csv"
    expect run_command("{once} --csv") == run_command(once)
  })
}

test "help is printed, and exits with 3 if it's lost" with scenarios {
  (command, usage) = each(
    ("--help", "[options] COMMAND"),
    ("help", "[options] COMMAND"),
    ("release -h", "release [options]"),
    ("help show", "show [options] NAME"),
  )

  with_machine(() => {
    ran = run_command(command)
    expect (ran.exit_code, ran.stderr) == (0, "")
    expect ran.stdout.starts_with("usage: private-counts {usage}\n")
    expect ran.stdout.ends_with("\n  -h, --help\n")

    process = start_command(command)
    process.close_output()
    expect process.wait_for_exit(1m) == 3 and process.stderr().contains("the output is incomplete")
  })
}
