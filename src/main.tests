// These tests run the real main, and the real sampler, on a simulated machine.
import server/scenarios {
  CommandResult, check_all_or_nothing, check_concurrent, read_file_bytes, run_command, write_file,
}

// Runs a test's commands on a machine whose ledger, in the folder book, has a budget of 1.5.
fn with_ledger(scene: fn()) {
  scenarios.run(main, autostart: false, () => {
    expect run_command("init --ledger book --budget 1.5") == CommandResult {}
    scene()
  })
}

fn failure(exit_code: Int, message: Str) -> CommandResult {
  CommandResult { exit_code, stderr: "private-counts: {message}\n" }
}

// The output of `budget`, without its white space.
fn statement() -> Text {
  run_command("budget --ledger book").stdout.words().list().join("")
}

const unspent = `{"budget":{"total":1.500000,"spent":0.000000,"remaining":1.500000},"releases":[]}`

test "a ledger starts unspent, and can't be started again" with scenarios {
  with_ledger(() => {
    expect run_command("init --ledger book --budget 9")
      == failure(2, "book: there's a ledger here already")
    expect statement() == unspent
  })
}

test "a budget is a positive number of at most six places" with scenarios {
  with_ledger(() => {
    for budget in ["0", "-1", "0.0000001", "lots"] {
      expect run_command("init --ledger new --budget {budget}").exit_code == 2
    }

    expect run_command("budget --ledger new")
      == failure(2, "new: there's no ledger here (init makes one)")
  })
}

test "a ledger with any byte changed or cut off is refused" with scenarios {
  with_ledger(() => {
    saved = read_file_bytes("book/ledger") else panic("init saved it")
    for at in 0..saved.size {
      var changed = copy saved
      changed[at] ^= 1
      for damaged in [changed, copy saved[..at]] {
        write_file("book/ledger", damaged)
        expect run_command("budget --ledger book")
          == failure(2, "book: the ledger is damaged, or is from a newer version")
      }
    }
  })
}

test "of two inits at once, only one sets the budget" with scenarios {
  with_ledger(
    () => check_concurrent("init --ledger new --budget 1", "init --ledger new --budget 2", reads: [
      "budget --ledger new",
    ])
  )
}

test "whatever fails, init makes a whole ledger or none" with scenarios {
  with_ledger(() => {
    check_all_or_nothing("init --ledger new --budget 1", reads: ["budget --ledger new"])
  })
}
