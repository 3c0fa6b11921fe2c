const plan_json = """
  \{"name": "q1", "epsilon": 1,
   "tables": [\{"name": "logins", "cap": 4}, \{"name": "people", "cap": 1, "from": "logins"},
              \{"name": "forms", "cap": 7, "from": "sent"}],
   "states": [\{"name": "Ohio", "districts": ["North", "South", "Lake"]},
              \{"name": "Utah", "districts": ["North"]}]}
  """

const header = "person,table,state,district,count\n"

// This gives every table a row, and adds nothing to any count.
const zeros = header + "zed,logins,Ohio,North,0\nzed,sent,Ohio,North,0\n"

// The files are named file1, file2 and so on.
fn read(sources: [Text]) -> TrueCounts {
  parse(
    List.filled_by(sources.size, i => Export { name: "file{i + 1}", source: sources[i] }),
    plan.parse(plan_json),
  )
}

fn problem_in(sources: [Text]) -> Text {
  _ = read(sources) catch e { return e.message }
  "nothing"
}

fn counts_of(logins: List<Uses>, people: List<Uses>, forms: List<Uses>) -> TrueCounts {
  counts.from_lists([logins, people, forms], plan.parse(plan_json))
}

test "a person is capped over all states and files, by each table that takes their rows" {
  expect read([
    header + "ann,logins,Ohio,North,3\nann,logins,Ohio,South,1\nann,sent,Ohio,Lake,5\n",
    "count,day,district,state,table,person\n3,2,North,Ohio,logins,ann\n2,9,North,Utah,logins,ann\n",
  ]) == counts_of([3, 0, 0, 1], [1, 0, 0, 0], [0, 0, 5, 0])
}

test "people are compared byte for byte" {
  names = ["ann", "Ann", "ann ", "7", "07", "\u{e9}", "e\u{301}"]
  rows = names.map(name => "{name},logins,Ohio,South,1000000000\n").join("")
  expect read([zeros, header + rows]) == counts_of([0, 28, 0, 0], [0, 7, 0, 0], [0, 0, 0, 0])
}

test "a table needs a row, and a count of 0 will do" {
  expect read([zeros]) == counts_of([0, 0, 0, 0], [0, 0, 0, 0], [0, 0, 0, 0])
  expect problem_in([header + "ann,logins,Ohio,North,3\n", header])
    == `the table "forms" gets no rows (is a file missing?)`
}

test "a bad row is refused with its file and line, and isn't quoted" {
  (row, message) = each(
    (",logins,Ohio,North,1", "person: can't be blank"),
    (" \t,logins,Ohio,North,1", "person: can't be blank"),
    ("bob,logins,Ohio,North,-1", "count: must be 0 to 1000000000"),
    ("bob,logins,Ohio,North,1000000001", "count: must be 0 to 1000000000"),
    ("bob,logins,Ohio,North,1.5", "count: must be a whole number"),
    ("bob,logins,Ohio,North,", "count: is empty, but must be a whole number"),
    ("bob,logins,Iowa,North,0", "the plan doesn't have this state or district"),
    ("bob,logins,Utah,South,1", "the plan doesn't have this state or district"),
    ("bob,visits,Ohio,North,0", "no table takes this row"),
    ("bob,forms,Ohio,North,1", "no table takes this row"),  // That table is from other rows.
    ("bob,logins,Ohio,North", "a row has a different number of cells than the header"),
  )

  // The row comes after a blank line, and after a row that takes two.
  expect problem_in([zeros, "{header}\n\"a\nb\",sent,Ohio,Lake,1\n{row}\n"])
    == "file2: {message}, on line 5"
}

test "every file needs a header, even if it has no rows" {
  expect problem_in([
    zeros,
    each("\n", "ann,logins,Ohio,North,3\n", "table,state,district,count\n"),
  ]) == "file2: person: there's no column with this name, on line 1"
  expect problem_in([zeros, "person,table,state,district,count,day,day\n"])
    == "file2: two columns have the same name, on line 1"
}

test "a file is read as the counts would be" {
  source = "\u{feff}{header}\n\"ann\",sent,Ohio,Lake, 2 \n,,,,\nann,sent,Utah,North,3.0\n"
  expect read([zeros, source.replace("\n", each("\n", "\r\n"))])
    == counts_of([0, 0, 0, 0], [0, 0, 0, 0], [0, 0, 2, 3])
}

test "a file that's cut inside a line is refused, without saying how long it is" {
  source = header + "ann,logins,Ohio,North,30\nbob,sent,Ohio,South,12\n"
  for size in 0..source.size {
    if source[..size].ends_with("\n") { continue }
    expect problem_in([zeros, source[..size]])
      == "file2: the last line may be cut short (if it's whole, add a line break)"
  }
}
