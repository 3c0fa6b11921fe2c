// Reading the plan, the counts and the random bytes, and what both kinds of CSV file share.
import server/scenarios { CommandResult, run_command, write_file }
import ../main {
  both_files, capped, example_report, expect_refused, published, records_file, release_of,
  statement, unspent, with_example, with_records,
}
import ../samples { counts_csv, plan_json, secret }

test "a mistake in an input names its file, and costs nothing" with scenarios {
  with_example(() => {
    write_file("short", secret[..31])
    write_file("zeros", List.filled(64, u8(0)))
    write_file("thin", plan_json.replace(`"epsilon": 1`, `"epsilon": 0.000001`))
    write_file("uncapped", plan_json.replace("10", "0"))
    expect_refused(release_of("q4", random: "short"), "short: at least 32 random bytes are needed")
    expect_refused(release_of("q4", random: "zeros"), "zeros: the bytes are all the same")
    expect_refused(release_of("nowhere"), "nowhere: no such file or folder")
    expect_refused(release_of("thin"), `thin: the share of "forms" is below 0.000001`)
    expect_refused(release_of("uncapped"), `uncapped: "tables[0].cap": must be 1 to 1000000`)
    write_file("counts", "table,state,district,count\n")
    expect_refused(
      release_of("q4"),
      `counts: there's no count for "logins" in "North", "Ohio" (write 0 for none)`,
    )
    expect statement() == unspent
  })
}

test "counts that were cut off inside their last number cost nothing" with scenarios {
  with_example(() => {
    write_file("counts", counts_csv.replace("West,0\n", "West,18"))  // It was to be 18250.
    expect_refused(
      release_of("q4"),
      "counts: the last line may be cut short (if it's whole, add a line break)",
    )
    expect statement() == unspent
  })
}

test "a first line that isn't the header is never printed" with scenarios {
  with_example(() => {
    for source in ["Ohio,North,18250\n", "logins\tOhio\tNorth\t18250\n", secret] {
      write_file("counts", source)
      expect_refused(release_of("q4"), "counts: table: there's no column with this name, on line 1")
    }
  })
}

test "records can't be given as counts, even for a repeat" with scenarios {
  with_example(() => {
    rows = counts_csv.lines()[1..].map(line => "ann,{line}").join("\n")
    write_file("uses.csv", records_file(rows))
    for _ in 0..2 {
      expect_refused(
        release_of("q4", "--counts uses.csv"),
        "uses.csv: counts can't have a person column (give each person's uses with --records)",
      )
      expect run_command(release_of("q4")) == CommandResult { stdout: example_report }
    }
  })
}

test "a cut last line is reported after a bad row of counts, and before one of records"
    with scenarios {
  with_example(() => {
    write_file(
      "cut-counts.csv",
      "table,state,district,count\nlogins,Ohio,=South,many\nforms,Ohio,=South,1",
    )
    write_file(
      "cut-records.csv",
      records_file("ann,logins,Ohio,=South,many") + "ann,forms,Ohio,=South,1",
    )
    expect_refused(
      release_of("q4", "--counts cut-counts.csv"),
      "cut-counts.csv: count: must be a whole number, on line 2",
    )
    expect_refused(
      release_of("q4", "--records cut-records.csv"),
      "cut-records.csv: the last line may be cut short (if it's whole, add a line break)",
    )
  })
}

test "lines of only commas are skipped in both kinds of file, and counted in a line's number"
    with scenarios {
  with_records(() => {
    write_file(
      "autumn",
      `{"name": "autumn", "epsilon": 2, "tables": [{"name": "logins", "cap": 5}], `
        + `"states": [{"name": "Ohio", "districts": ["North", "South"]}]}`,
    )
    write_file("autumn.key", "Zr4m8QdT1vXc6LhB9sYe3NwK7gPa2UfJ5oCi0E")
    write_file(
      "a.csv",
      "\u{feff}"
        + """
          ,,,,
          person,table,state,district,count
          ann,logins,Ohio,North,8
          ,
          ann,logins,Ohio,South,2
          bob,logins,Ohio,North,3
          ,,,,,

          """.replace("\n", "\r\n"),
    )
    write_file(
      "b.csv",
      "\n,,\n" + records_file("""
        "cy
        ,,
        d",logins,Ohio,South,4
        "cy
        d",logins,Ohio,South,4
        dee,logins,Ohio,North,5
        ,,
        """),
    )
    write_file(
      "capped.csv",
      """
        ,,,,
        table,state,district,count,persons
        logins,Ohio,North,12,3
        ,,,,,,
        logins,Ohio,South,9,3
        ,,

        """,
    )
    for inputs in ["--records a.csv --records b.csv --rows 6", "--counts capped.csv"] {
      expect published(release_of("autumn", inputs, random: "autumn.key")) == [[30, 23, 7]]
    }

    write_file("headless.csv", ",,,,\n\nperson,table,state,district\nann,logins,Ohio,North\n")
    expect_refused(
      release_of("autumn", "--records headless.csv"),
      "headless.csv: count: there's no column with this name, on line 3",
    )
  })
}

test "the plan or the counts can't stand in for the random bytes" with scenarios {
  with_example(() => {
    write_file("copy", plan_json)
    for file in ["q4", "copy", "counts"] {
      expect_refused(
        release_of("q4", random: file),
        "{file}: these bytes are from the plan or the counts, so they aren't random",
      )
    }

    expect statement() == unspent
  })
}

test "no file of records can stand in for the random bytes" with scenarios {
  with_records(() => {
    write_file("quiet.csv", "count,district,state,table,person\n")
    write_file("part", "bob,forms,Ohio,North,1\ndee,forms,Utah")
    for file in ["q2", "logins.csv", "forms.csv", "quiet.csv", "part"] {
      expect_refused(
        release_of("q2", "{both_files} --records quiet.csv", random: file),
        "{file}: these bytes are from the plan or the records, so they aren't random",
      )
    }
  })
}

test "the first 4,096 random bytes count, and no more" with scenarios {
  with_example(() => {
    var reports = List<Text>()
    for at in [0, 1, 32, 4095, 4096, 4097] {
      var random = List.filled_by(5000, i => u8(i % 251))
      random[at] ^= 1
      write_file("random", random)
      expect run_command("init --ledger book{at} --budget 1") == CommandResult {}
      reports.push(run_command(release_of("q4", ledger: "book{at}")).stdout)
    }

    expect Set.of(reports[..5]).size == 5 and reports[5] == reports[4]
  })
}
