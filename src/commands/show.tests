// Showing a release again: as JSON, as CSV and in round numbers.
import csv
import server/scenarios { CommandResult, run_command, write_file }
import ../main {
  both_files, example_report, expect_ledger_kept, expect_refused, failure, first_ledger, published,
  release_of, statement, with_example, with_ledger, with_records, with_spring,
}
import ../samples { counts_csv, plan_json }

test "show prints an earlier release, as JSON or as CSV" with scenarios {
  with_example(() => {
    expect run_command(release_of("q4")).exit_code == 0
    expect run_command(release_of("small")).exit_code == 0
    expect run_command("show --ledger book 2026-q4") == CommandResult { stdout: example_report }
    expect run_command("show --ledger book q3") == failure(2, `no release is named "q3"`)
    expect run_command("show --ledger book 2026-q4 --csv").stdout == """
      \u{feff}table,state,district,count,low,high
      logins,Ohio,,27598,27545,27705
      logins,Ohio,North,18295,18188,18348
      logins,Ohio,South,9303,9196,9356
      logins,Utah,,3119,3051,3211
      logins,Utah,East,3119,3031,3191
      logins,Utah,West,0,0,64
      forms,Ohio,,3068,3032,3128
      forms,Ohio,North,2194,2134,2230
      forms,Ohio,South,874,815,911
      forms,Utah,,304,259,355
      forms,Utah,East,304,259,355
      forms,Utah,West,0,0,40

      """
  })
}

test "a name with a comma or a formula is safe in a spreadsheet" with scenarios {
  with_example(() => {
    write_file("q4", plan_json.replace("North", "Doña Ana, N").replace("South", "=1+1"))
    write_file("counts", counts_csv.replace("North", `"Doña Ana, N"`).replace("South", "=1+1"))
    expect run_command(release_of("q4")).exit_code == 0
    rows = run_command("show --ledger book 2026-q4 --csv").stdout
    expect rows.contains(`logins,Ohio,"Doña Ana, N",`) and rows.contains("'=1+1")
  })
}

test "a name gets a ' inside it only where another separator would start a formula" with scenarios {
  (name, written) = each(
    ("North;-East", "North;'-East"),
    ("North,=East", "North,'=East"),
    ("North-East", "North-East"),
    ("North;-5", "North;-5"),
  )

  with_example(() => {
    write_file("q4", plan_json.replace("North", name))
    write_file("counts", counts_csv.replace("North", "\"{name}\""))
    expect run_command(release_of("q4")).stdout.contains(name)
    expect csv.rows(run_command("show --ledger book 2026-q4 --csv").stdout, ',')[2][2] == written
  })
}

const winter_plan = `{"name": "winter", "epsilon": 0.75, `
  + `"tables": [{"name": "logins", "cap": 3, "weight": 2}, {"name": "forms", "cap": 1}], `
  + `"states": [{"name": "Ohio", "districts": ["North, Upper", "=South", "Lake;-East"]}]}`

const winter_counts = """
  table,state,district,count
  logins,Ohio,"North, Upper",412
  logins,Ohio,=South,96
  logins,Ohio,Lake;-East,0
  forms,Ohio,"North, Upper",57
  forms,Ohio,=South,13
  forms,Ohio,Lake;-East,2

  """

test "a release with awkward names is made, shown, and not made again in another form"
    with scenarios {
  with_ledger("1", () => {
    write_file("winter", winter_plan)
    write_file("dear", winter_plan.replace("winter", "spring").replace("0.75", "0.250001"))
    write_file("winter.csv", winter_counts)
    write_file("corrected.csv", winter_counts.replace("13", "14"))
    write_file("winter.key", "b46cd2be7f80fe6efc23d7135d4fc0c5ccd9d48e324ee3a3d18b9ac7a9045177")

    expect published(release_of("winter", "--counts winter.csv", random: "winter.key"))
      == [[514, 431, 76, 7], [71, 58, 7, 6]]
    expect run_command("show --ledger book winter --csv --round 10").stdout == """
      \u{feff}table,state,district,count,low,high
      logins,Ohio,,510,480,560
      logins,Ohio,"North, Upper",430,380,460
      "logins","Ohio","'=South","70","30","110"
      "logins","Ohio","Lake;'-East","10","0","40"
      forms,Ohio,,70,40,100
      forms,Ohio,"North, Upper",60,30,90
      "forms","Ohio","'=South","10","0","40"
      "forms","Ohio","Lake;'-East","0","0","40"

      """
    expect_refused(
      release_of("dear", "--counts winter.csv"),
      "refused: the release costs 0.250001, and only 0.250000 is left",
      exit_code: 1,
    )
    expect_refused(
      release_of("winter", "--counts corrected.csv"),
      "refused: a release of that name was made from another plan or other counts",
      exit_code: 1,
    )
    expect statement()
      == `{"budget":{"total":1.000000,"spent":0.750000,"remaining":0.250000},`
        + `"releases":[{"name":"winter","epsilon":0.750000,"tables":[`
        + `{"name":"logins","cap":3,"epsilon":0.500000},`
        + `{"name":"forms","cap":1,"epsilon":0.250000}]}]}`
  })
}

fn show_spring(options: Str) -> CommandResult { run_command("show --ledger book spring {options}") }

// Each row is the count, low and high of Ohio, North, South, Utah, East and West in turn.
fn spring_sheet(rows: [Str]) -> CommandResult {
  regions = ["Ohio,", "Ohio,North", "Ohio,South", "Utah,", "Utah,East", "Utah,West"]
  lines = List.filled_by(regions.size, i => "visits,{regions[i]},{rows[i]}\n")
  CommandResult { stdout: "\u{feff}table,state,district,count,low,high\n" + lines.join("") }
}

test "--round shows the CSV in multiples" with scenarios {
  with_spring(_ => {
    expect show_spring("--csv --round 1") == spring_sheet([
      "19448,19422,19470", "18285,18262,18310", "1163,1141,1189",
      "381,352,400", "371,352,400", "10,0,40",
    ])
    expect show_spring("--round 5 --csv") == spring_sheet([
      "19450,19420,19470", "18285,18260,18310", "1165,1140,1190",
      "380,350,400", "370,350,400", "10,0,40",
    ])
    expect show_spring("--csv --round 10") == spring_sheet([
      "19450,19420,19470", "18290,18260,18310", "1160,1140,1190",
      "380,350,400", "370,350,400", "10,0,40",
    ])
  })
}

test "--round changes the JSON's figures, and nothing else in it" with scenarios {
  with_spring(printed => {
    var expected: Text = printed
    for (recorded, rounded) in [
      (19448, 19450),
      (19422, 19420),
      (18285, 18290),
      (18262, 18260),
      (1163, 1160),
      (1141, 1140),
      (1189, 1190),
      (381, 380),
      (352, 350),
      (371, 370),
    ] {
      expect expected.contains(": {recorded}")
      expected = expected.replace(": {recorded}", ": {rounded}")
    }

    expect show_spring("--round 10") == CommandResult { stdout: expected }
  })
}

// The nearest multiples of 100 would make Ohio 19,400 of 18,300 and 1,200. Those of 1,000 would
// give North, whose true count is 18,285, a range of 18,000 to 18,000.
test "rounded districts add up, and rounded ranges hold the true counts" with scenarios {
  with_spring(_ => {
    expect show_spring("--csv --round 100") == spring_sheet([
      "19400,19400,19500", "18300,18200,18400", "1100,1100,1200",
      "400,300,400", "400,300,400", "0,0,100",
    ])
    expect show_spring("--csv --round 1000") == spring_sheet([
      "19000,19000,20000", "18000,18000,19000", "1000,1000,2000",
      "0,0,1000", "0,0,1000", "0,0,1000",
    ])
    expect show_spring("--csv --round 1000000") == spring_sheet(["0,0,1000000"; 6])
  })
}

test "rounding costs nothing, and leaves show and a repeat as they were" with scenarios {
  with_spring(printed => {
    var rounded = CommandResult {}
    expect_ledger_kept(() => { rounded = show_spring("--round 100") })
    expect rounded.exit_code == 0 and rounded.stdout != printed
    for ran in [
      show_spring(""),
      show_spring("--round 1"),
      run_command(release_of("spring", "--counts spring.csv", random: "other-random")),
    ] {
      expect ran == CommandResult { stdout: printed }
    }

    expect run_command(release_of("q2", both_files)).exit_code == 0
    expect show_spring("--round 100") == rounded
  })
}

test "a release from records can be rounded, as can one from the first version" with scenarios {
  with_records(() => {
    expect run_command(release_of("q2", both_files, random: "q2.key")).exit_code == 0
    expect published("show --ledger book q2 --round 2")
      == [[40, 26, 14, 6, 6, 0], [2, 2, 0, 2, 2, 0]]

    write_file("book/ledger", first_ledger)
    expect published("show --ledger book 2026-q4 --round 100")
      == [[27600, 18300, 9300, 3100, 3100, 0], [3100, 2200, 900, 300, 300, 0]]
  })
}
