// The ledger's file under damage, failing disks, runs at the same time and switched paths.
import file_details
import io
import sim
import server/scenarios {
  CommandResult, check_all_or_nothing, check_concurrent, power_loss, read_file_bytes, run_command,
  set_disk_fault, write_file,
}
import ../main {
  both_files, capped, example_report, expect_refused, failure, first_ledger, release_of, statement,
  with_example, with_records,
}

test "a ledger with any byte changed or cut off is refused" with scenarios {
  with_example(() => {
    saved = read_file_bytes("book/ledger") else panic("init saved it")
    for at in 0..saved.size {
      var changed = copy saved
      changed[at] ^= 1
      for damaged in [changed, copy saved[..at]] {
        write_file("book/ledger", damaged)
        expect run_command("budget --ledger book")
          == failure(2, "book: the ledger is damaged, or is from a newer version")
      }
    }
  })
}

test "a release never starts a missing or damaged ledger afresh" with scenarios {
  with_example(() => {
    write_file("empty/other", "")
    expect run_command(release_of("q4", ledger: "empty"))
      == failure(2, "empty: there's no ledger here (init makes one)")
    expect read_file_bytes("empty/ledger") is none

    var damaged = copy first_ledger
    damaged[damaged.size - 1] ^= 1
    write_file("book/ledger", damaged)
    expect_refused(release_of("small"), "book: the ledger is damaged, or is from a newer version")
    expect read_file_bytes("book/ledger") == damaged
  })
}

test "a missing folder is reported before a bad input" with scenarios {
  with_example(
    () => expect_refused(
      release_of("nowhere", ledger: "new"),
      "new: there's no ledger here (init makes one)",
    )
  )
}

test "of two inits at once, only one sets the budget" with scenarios {
  with_example(
    () => check_concurrent("init --ledger new --budget 1", "init --ledger new --budget 2", reads: [
      "budget --ledger new",
    ])
  )
}

test "two runs at once act as if one ran after the other" with scenarios {
  set_time_limit(120s)
  second = each(
    release_of("q3"),                          // Only one of the two fits the budget.
    release_of("small"),                       // Both fit.
    release_of("q4", random: "other-random"),  // Both have to print the same figures.
    "budget --ledger book",
  )

  with_example(() => check_concurrent(release_of("q4"), second, reads: ["budget --ledger book"]))
}

test "one release from records and from counts at once is charged once" with scenarios {
  set_time_limit(120s)
  with_records(
    () => check_concurrent(
      release_of("q2", both_files),
      release_of("q2", capped, random: "other-random"),
      reads: ["budget --ledger book"],
    )
  )
}

test "whatever fails, init makes a whole ledger or none" with scenarios {
  with_example(() => {
    check_all_or_nothing("init --ledger new --budget 1", reads: ["budget --ledger new"])
  })
}

test "whatever fails, a release is on record whole or not at all" with scenarios {
  set_time_limit(120s)
  with_example(() => {
    expect run_command(release_of("small")).exit_code == 0
    check_all_or_nothing(release_of("q4"), reads: ["budget --ledger book"])
  })
}

test "figures that were shown are still charged after a failed sync and a power cut"
    with scenarios {
  good_syncs = each(0..4)
  with_example(() => {
    set_disk_fault(:error_after(good_syncs), optional: true)
    first = run_command(release_of("q4"))
    expect (first.exit_code == 0) == (first.stdout != "")
    set_disk_fault(:ok)
    shown = run_command("show --ledger book 2026-q4").stdout
    power_loss()
    if first.stdout != "" or shown != "" {
      expect statement().contains(`"spent":1.000000`)
      expect run_command(release_of("q4", random: "other-random")).stdout == example_report
    }
  })
}

test "a ledger is reached through a link to its folder, or one to its file in that folder"
    with scenarios {
  with_example(() => {
    file_details.make_symlink("book", "current")
    io.rename("book/ledger", "book/2026")
    file_details.make_symlink("2026", "book/ledger")
    printed = CommandResult { stdout: example_report }
    expect run_command(release_of("q4", ledger: "current")) == printed
    expect run_command("show --ledger current 2026-q4") == printed
    expect read_file_bytes("book/2026") == first_ledger
  })
}

test "a ledger's file can't be a link that leaves its folder, even to come back" with scenarios {
  with_example(() => {
    io.rename("book/ledger", "book/2026")
    file_details.make_symlink("../book/2026", "book/ledger")
    ran = run_command(release_of("q4"))
    expect (ran.exit_code, ran.stdout) == (2, "") and ran.stderr.contains("book: access is denied")
  })
}

// What someone might do to the ledger in the folder book while a run uses it. There's a link to it,
// current, and a second ledger in the folder other. `given` is the run's --ledger, and `own` and
// `other` are the folders that the two ledgers are in afterward.
table Switch     | given: Str | own: Str | other: Str | is_of_file: Bool {
  repoint_link   | "current"  | "book"   | "other"    | false
  replace_target | "current"  | "old"    | "book"     | false
  replace_folder | "book"     | "old"    | "book"     | false
  move_folder    | "book"     | "old"    | "other"    | false
  replace_file   | "book"     | "old"    | "book"     | true
  move_file      | "book"     | "old"    | "other"    | true
  copy_over_file | "book"     | "old"    | "book"     | true
}

fn Switch.make(self) {
  match self {
    :repoint_link => {
      io.remove("current")
      file_details.make_symlink("other", "current")
    }
    :replace_target | :replace_folder | :move_folder => {
      io.rename("book", "old")
      if @other == "book" { io.rename("other", "book") }
    }
    :replace_file | :move_file => {
      io.make_folders("old")
      io.rename("book/ledger", "old/ledger")
      if @other == "book" { io.rename("other/ledger", "book/ledger") }
    }
    :copy_over_file => {
      write_file("old/ledger", io.read("book/ledger"))
      file = io.open_to_write("book/ledger")
      file.resize(0)
      file.add(io.read("other/ledger"))
    }
  }
}

// A run has written its new ledger in the folder book, and has yet to rename it.
fn has_draft() -> Bool {
  io.list("book").any(each => each.name != "ledger" and each.stat.size > 0)
}

test "whenever a ledger is switched, a release changes just the one whose balance it prints"
    with scenarios {
  (switch, operation) = (each(Switch.all), each(1..=45))
  with_example(() => {
    expect run_command("init --ledger other --budget 9") == CommandResult {}
    file_details.make_symlink("book", "current")
    saved = ["book", "other"].map(folder => read_file_bytes("{folder}/ledger"))
    (ran, had_draft) = sim.pause_at_file_operation(
      operation,
      1m,
      () => run_command(release_of("q4", ledger: switch.given)),
      _ => {
        found = has_draft()
        switch.make()
        found
      },
    )

    if had_draft is none { return }
    expect operation < 45  // So no operation was left out.

    // A rename can't be made to depend on what it replaces, so a file's last moment is unguarded.
    if switch.is_of_file and had_draft == true { return }

    charged = ["1.5", "9.0"].find_where(budget => ran.stdout.contains("\"total\": {budget}"))
    if charged is none { expect (ran.exit_code, ran.stdout) == (2, "") }

    // The folder's opened first.
    if operation > 1 and not switch.is_of_file { expect charged == 0 }
    for at, folder in [switch.own, switch.other] {
      if charged == at {
        expect run_command("show --ledger {folder} 2026-q4") == ran
      } else {
        expect read_file_bytes("{folder}/ledger") == saved[at]
      }
    }
  })
}
