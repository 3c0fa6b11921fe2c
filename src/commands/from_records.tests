// Releases that are made from records.
import server/scenarios { CommandResult, read_file, read_file_bytes, run_command, write_file }
import ../main {
  both_files, capped, expect_bad_option, expect_refused, plan_of, published, records_file,
  release_of, with_example, with_records,
}

const usage_plan: Str = embed "../../example/usage-plan.json"
const october: Str = embed "../../example/october.csv"
const november: Str = embed "../../example/november.csv"

test "the example's records fit the budget that its counts leave" with scenarios {
  with_example(() => {
    write_file("usage", usage_plan)
    write_file("october", october)
    write_file("november", november)
    expect run_command(release_of("q4")).exit_code == 0
    inputs = "--records october --records november --rows 6"
    expect run_command(release_of("usage", inputs)).exit_code == 0
  })
}

// An epsilon of 2,000 leaves no noise to speak of, here and in the next test.
test "monthly files give both logins and people" with scenarios {
  with_records(() => {
    write_file(
      "q1",
      plan_of(
        "q1",
        2000,
        `{"name": "logins", "cap": 4}, {"name": "people", "cap": 1, "from": "logins"}`,
      ),
    )
    write_file("jan.csv", records_file("""
      ann,logins,Ohio,North,3
      ann,logins,Ohio,South,1
      bob,logins,Ohio,South,4
      cy,logins,Ohio,South,1
      cy,logins,Ohio,South,1
      dee,logins,Utah,West,0
      """))
    write_file(
      "feb.csv",
      """
        day,state,district,table,count,person
        2,Ohio,North,logins,3,ann
        9,Utah,East,logins,2,ann
        9,Utah,East,logins,1000000000,Ann

        """,
    )
    expect published(release_of("q1", "--records jan.csv --records feb.csv"))
      == [[9, 3, 6, 5, 5, 0], [3, 1, 2, 1, 1, 0]]
    expect not run_command("show --ledger book q1").stdout.contains("from")
  })
}

test "ties are spread over the districts by their hashes" with scenarios {
  with_records(() => {
    write_file(
      "ties",
      plan_of(
        "ties",
        2000,
        `{"name": "one", "cap": 1, "from": "visits"}, {"name": "six", "cap": 6, "from": "visits"}`,
      ),
    )
    districts = ["Ohio,North", "Ohio,South", "Utah,East", "Utah,West"]
    rows = List.filled_by(20, i => "p{i / 4 + 1},visits,{districts[i % 4]},2")
    write_file("ties.csv", records_file(rows.join("\n")))
    expect published(release_of("ties", "--records ties.csv"))
      == [[1, 0, 1, 4, 2, 2], [13, 7, 6, 17, 10, 7]]
  })
}

test "records print and save just what their capped counts do, and each repeats the other"
    with scenarios {
  with_records(() => {
    expect run_command("init --ledger twin --budget 5000") == CommandResult {}
    printed = run_command(release_of("q2", capped, random: "q2.key", ledger: "twin"))
    expect run_command(release_of("q2", both_files, random: "q2.key")) == printed
    expect published(release_of("q2", capped)) == [[39, 26, 13, 5, 5, 0], [2, 2, 0, 2, 1, 1]]

    for inputs in [capped, both_files, "--records forms.csv --records logins.csv"] {
      for ledger in ["book", "twin"] {
        expect run_command(release_of("q2", inputs, "other-random", ledger)) == printed
      }
    }

    expect read_file_bytes("book/ledger") == read_file_bytes("twin/ledger")
  })
}

test "the ledger refuses records as it would counts" with scenarios {
  with_records(() => {
    expect run_command(release_of("q2", both_files)).exit_code == 0
    q2 = read_file("q2") else panic("it was written")
    write_file("dear", q2.replace("q2", "q3").replace(": 4,", ": 4997,"))
    write_file("changed", q2.replace(`"cap": 2`, `"cap": 2, "from": "forms"`))
    write_file("late.csv", records_file("fay,forms,Ohio,North,1"))

    expect_refused(
      release_of("dear", both_files),
      "refused: the release costs 4997.000000, and only 4996.000000 is left",
      exit_code: 1,
    )
    for command in [
      release_of("changed", both_files),
      release_of("q2", "{both_files} --records late.csv"),
    ] {
      expect_refused(
        command,
        "refused: a release of that name was made from another plan or other counts",
        exit_code: 1,
      )
    }
  })
}

test "a mistake in the records prints nothing and costs nothing" with scenarios {
  with_records(() => {
    write_file("stray.csv", records_file("ann,forms,Ohio,North,5\nbob,forms,Ohio,East,1"))
    write_file("latin.csv", concat([records_file(""), [0xe9], ",forms,Ohio,North,5\n"]))
    expect_refused(
      release_of("q2", "--records logins.csv --records stray.csv"),
      "stray.csv: the plan doesn't have this state or district, on line 3",
    )
    expect_refused(
      release_of("q2", "--records logins.csv"),
      `the table "forms" gets no rows (is a file missing?)`,
    )
    expect_refused(
      release_of("q2", "{both_files} --records logins.csv"),
      "logins.csv: it has the same bytes as logins.csv",
    )
    expect_refused(release_of("q2", "{both_files} --records gone"), "gone: no such file or folder")
    expect_refused(
      release_of("q2", "{both_files} --records latin.csv"),
      "latin.csv: it isn't UTF-8 text",
    )
  })
}

test "--rows has to be the records' total, and doesn't change the release" with scenarios {
  with_records(() => {
    for rows in [8, 10] {
      expect_refused(
        release_of("q2", "{both_files} --rows {rows}"),
        "the files' total of rows isn't what --rows says",
      )
    }

    expect_bad_option(release_of("q2", "{capped} --rows 8"), "--rows needs --records")

    printed = run_command(release_of("q2", "{both_files} --rows 9"))
    expect printed.exit_code == 0 and printed == run_command(release_of("q2", both_files))
  })
}
