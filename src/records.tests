import random
import sha256
import ./samples { EmptyLine, cut_short_message, read_counts, with_empty_lines }

const plan_json = """
  \{"name": "q1", "epsilon": 1,
   "tables": [\{"name": "logins", "cap": 4}, \{"name": "people", "cap": 1, "from": "logins"},
              \{"name": "forms", "cap": 7, "from": "sent"}],
   "states": [\{"name": "Ohio", "districts": ["North", "South", "Lake"]},
              \{"name": "Utah", "districts": ["North"]}]}
  """

const header = "person,table,state,district,count\n"

// This gives every table a row, and adds nothing to any count.
const zeros = header + "zed,logins,Ohio,North,0\nzed,sent,Ohio,North,0\n"

// The files are named file1, file2 and so on.
fn read(sources: [Text], rows: Size? = none) -> TrueCounts {
  parse(
    List.filled_by(sources.size, i => CsvFile { name: "file{i + 1}", source: sources[i] }),
    plan.parse(plan_json),
    rows,
  )
}

fn problem_in(sources: [Text], rows: Size? = none) -> Text {
  _ = read(sources, rows) catch e { return e.message }
  "nothing"
}

fn counts_of(logins: List<Uses>, people: List<Uses>, forms: List<Uses>) -> TrueCounts {
  from_lists([logins, people, forms], plan.parse(plan_json))
}

test "lists in the plan's order give the same counts as rows do, within the same limit" {
  planned = plan.parse(samples.plan_json)
  expect from_lists([[18250, 9400, 3120, 12], [2210, 870, 305, 0]], planned) == read_counts()

  _ = from_lists([[0, 0, 0, 0], [1, 0, 999_999_999_999_999, 1]], planned)
  expect from_lists([[0, 0, 0, 0], [1, 0, 999_999_999_999_999, 2]], planned) fails BadInput {
    message: `a total for "Utah" passes 10^15`,
  }
}

test "a person is capped over all states and files, by each table that takes their rows" {
  expect read([
    header + "ann,logins,Ohio,North,3\nann,logins,Ohio,South,1\nann,sent,Ohio,Lake,5\n",
    "count,day,district,state,table,person\n3,2,North,Ohio,logins,ann\n2,9,North,Utah,logins,ann\n",
  ]) == counts_of([3, 0, 0, 1], [1, 0, 0, 0], [0, 0, 5, 0])
}

test "people are compared byte for byte" {
  names = ["ann", "Ann", "ann ", "7", "07", "\u{e9}", "e\u{301}"]
  rows = names.map(name => "{name},logins,Ohio,South,1000000000\n").join("")
  expect read([zeros, header + rows]) == counts_of([0, 28, 0, 0], [0, 7, 0, 0], [0, 0, 0, 0])
}

test "a table needs a row, and a count of 0 will do" {
  expect read([zeros]) == counts_of([0, 0, 0, 0], [0, 0, 0, 0], [0, 0, 0, 0])
  expect problem_in([header + "ann,logins,Ohio,North,3\n", header])
    == `the table "forms" gets no rows (is a file missing?)`
}

test "a bad row is refused with its file and line, and isn't quoted" {
  (row, message) = each(
    (",logins,Ohio,North,1", "person: can't be blank"),
    (" \t,logins,Ohio,North,1", "person: can't be blank"),
    ("bob,logins,Ohio,North,-1", "count: must be 0 to 1000000000"),
    ("bob,logins,Ohio,North,1000000001", "count: must be 0 to 1000000000"),
    ("bob,logins,Ohio,North,1.5", "count: must be a whole number"),
    ("bob,logins,Ohio,North,", "count: is empty, but must be a whole number"),
    ("bob,logins,Iowa,North,0", "the plan doesn't have this state or district"),
    ("bob,logins,Utah,South,1", "the plan doesn't have this state or district"),
    ("bob,visits,Ohio,North,0", "no table takes this row"),
    ("bob,forms,Ohio,North,1", "no table takes this row"),  // That table is from other rows.
    ("bob,logins,Ohio,North", "a row has a different number of cells than the header"),
  )

  // The row comes after a blank line, and after a row that takes two.
  expect problem_in([zeros, "{header}\n\"a\nb\",sent,Ohio,Lake,1\n{row}\n"])
    == "file2: {message}, on line 5"
}

test "every file needs a header, even if it has no rows" {
  expect problem_in([
    zeros,
    each("\n", "ann,logins,Ohio,North,3\n", "table,state,district,count\n"),
  ]) == "file2: person: there's no column with this name, on line 1"
  expect problem_in([zeros, "person,table,state,district,count,day,day\n"])
    == "file2: two columns have the same name, on line 1"
}

test "a file is read as the counts would be" {
  source = "\u{feff}{header}\n\"ann\",sent,Ohio,Lake, 2 \n,,,,\nann,sent,Utah,North,3.0\n"
  expect read([zeros, source.replace("\n", each("\n", "\r\n"))])
    == counts_of([0, 0, 0, 0], [0, 0, 0, 0], [0, 0, 2, 3])
}

test "a file that's cut inside a line is refused, without saying how long it is" {
  source = header + "ann,logins,Ohio,North,30\nbob,sent,Ohio,South,12\n"
  for size in 0..source.size {
    if source[..size].ends_with("\n") { continue }
    expect problem_in([zeros, source[..size]]) == "file2: {cut_short_message}"
  }
}

// A generated row. There are few of each thing, so that rows often meet and remainders often tie.
data Visit {
  person: Int where 0 <= it < 3,
  is_form: Bool,
  place: Int where 0 <= it < 4,
  size: Amount,
}

table Amount | count: Int {
  zero       | 0
  one        | 1
  two        | 2
  five       | 5
  most       | 1_000_000_000
}

const regions: List<Text> = ["Ohio,North", "Ohio,South", "Ohio,Lake", "Utah,North"]

fn Visit.line(self) -> Text {
  "p{@person},{if @is_form { "sent" } else { "logins" }},{regions[@place]},{@size.count}\n"
}

// A plain model of the cap, as NOTES.md gives it. It returns one table's counts.
fn model(visits: [Visit], is_form: Bool, cap: Int) -> List<Uses> {
  var totals = List.filled(4, Uses(0))
  for person in 0..3 {
    own = visits.filter(visit => visit.person == person and visit.is_form == is_form)
    used = List.filled_by(4, place => own.filter(it => it.place == place).sum(it => it.size.count))
    total = used.sum()
    var kept = used.map(count => if total <= cap { count } else { cap * count / total })
    var waiting: List<Int> = [0, 1, 2, 3]
    while kept.sum() < min(cap, total) {
      next = waiting.min_by(
        place => (
          -(cap * used[place] % total),
          sha256.sha256("p{person}\n{regions[place].replace(",", "\n")}"),
        )
      ) else panic("less is left than there are districts")
      kept[next] += 1
      waiting = waiting.filter(place => place != next)
    }

    for place in 0..4 { totals[place] += kept[place] }
  }

  totals
}

test "the counts agree with a plain model, in any order of rows and files" (
  visits: List<Visit>,
  seed: u32,
) {
  var rng = random.new(seed), lines = visits.map(visit => visit.line())
  rng.shuffle(edit lines)

  // Blank lines keep any two files from being the same.
  var files = List.filled_by(3, i => header + "\n".repeat(i))
  for line in lines { files[rng.below(3)].add(line) }
  files.push(zeros)
  rng.shuffle(edit files)

  expect read(files, visits.size + 2)
    == counts_of(model(visits, false, 4), model(visits, false, 1), model(visits, true, 7))
}

// Returns what the program counts for the logins, under any cap.
fn capped_logins(visits: [Visit], cap: Cap) -> List<Uses> {
  planned = plan.parse(plan_json)
  file = CsvFile { name: "file", source: zeros + visits.map(visit => visit.line()).join("") }
  records = read_all([file], planned, districts_of(planned))
  capped_counts(records.by_rows_name["logins"], cap, districts_of(planned))
}

test "one person adds at most the cap, and the same whoever else is there" (
  visits: List<Visit>,
  cap: Cap,
) {
  alone = capped_logins(visits.filter(visit => visit.person == 0), cap)
  others = capped_logins(visits.filter(visit => visit.person != 0), cap)
  expect alone.sum() <= cap
  expect capped_logins(visits, cap) == List.filled_by(4, i => Uses(alone[i] + others[i]))
}

test "what's said of a damaged file doesn't depend on its people or counts" (
  has_header: Bool,
  position: u16,
  byte: u8,
) {
  messages = ["11", "22"].map(mark => {
    rows = "p{mark},logins,Ohio,North,{mark}\np{mark},sent,Utah,North,{mark}\n"
    var source = ((if has_header { header } else { "" }) + rows).into_bytes()
    source[Int(position) % source.size] = byte
    problem_in([source.utf8_lossy()])
  })

  expect messages[0] == messages[1]
}

test "two files can't have the same bytes, unless they have no rows" {
  expect problem_in([zeros, header, zeros]) == "file3: it has the same bytes as file1"
  no_rows = header + each("", "\n", ",,,,\n")
  expect problem_in([no_rows, zeros, no_rows]) == "nothing"
}

test "a total of rows counts each row once, and no header or blank line" {
  source =
    "{header}ann,logins,Ohio,North,1\n\n,,,,\nann,logins,Ohio,North,1\n\"a\nb\",sent,Ohio,Lake,0\n"
  rows = each(0..12)
  expect problem_in([zeros, header, source], rows)
    == if rows == 5 { "nothing" } else { "the files' total of rows isn't what --rows says" }
}

test "with a total of rows, a file that's cut anywhere is refused" {
  source = zeros + "ann,logins,Ohio,North,30\nbob,sent,Ohio,South,12\n"
  expect problem_in([source], 4) == "nothing"
  for size in 0..source.size { expect read([source[..size]], 4) fails BadInput { .. } }
}

// These would be taken for one another if a line inside a cell were skipped or emptied.
const quoted_people: List<Text> = [
  "a\nb", "a\n\nb", "a\n,\nb", "a\n,,\nb", "a\r\n,\r\nb", "a\"\n\nb", "a\"\n,\nb", ",", "\n,",
]

test "empty lines change nothing in the records but a message's line" (
  empty_lines: List<EmptyLine>,
) {
  mark = each("", "\u{feff}")

  // An empty first column makes every row begin as an empty line would.
  var rows = zeros.lines().map(line => ",{line}\n")
  rows += quoted_people.map(name => ",\"{name.replace(`"`, `""`)}\",logins,Ohio,Lake,9\n")
  (source, starts) = with_empty_lines(rows, empty_lines)
  expect read([mark + source], 11) == counts_of([0, 0, 36, 0], [0, 0, 9, 0], [0, 0, 0, 0])
  expect problem_in(["{mark}{source},,"]) == "file1: {cut_short_message}"
  expect problem_in([mark + source.replace("count", "total")])
    == "file1: count: there's no column with this name, on line {starts[0]}"

  for at in 1..rows.size {
    var changed = copy rows
    changed[at] = rows[at].replace("Ohio", "Iowa")
    expect problem_in([mark + with_empty_lines(changed, empty_lines).0])
      == "file1: the plan doesn't have this state or district, on line {starts[at]}"
  }
}

test "a line with anything but commas in it isn't skipped" {
  line = each(", ,", " ,,", ",,x", `"",`, ",\u{feff},", "\u{feff},,")
  expect problem_in(["{zeros}{line}\n"])
    == "file1: a row has a different number of cells than the header, on line 4"
}

test "a row of empty cells is skipped even if they're quoted" {
  expect problem_in([zeros + `"","",,,""` + "\n"], 2) == "nothing"
}
