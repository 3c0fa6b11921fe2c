import random
import ./samples {
  EmptyLine, counts_csv, cut_short_message, plan_json, read_counts, with_empty_lines,
}

// Returns what's wrong with the counts after one edit.
fn problem_with(before: Str, after: Str) -> Text { problem_in(counts_csv.replace(before, after)) }

fn problem_in(source: Str) -> Text {
  _ = read_counts(source) catch e { return e.message }
  "nothing"
}

test "the rows have to match the plan" {
  expect problem_with("forms,Utah,West,0\n", "")
    == `there's no count for "forms" in "West", "Utah" (write 0 for none)`
  expect problem_with("forms,Utah,West", "forms,Utah,East")
    == `there are two counts for "forms" in "East", "Utah"`
  expect problem_with("West,0\n", "West,0\nforms,Iowa,West,1\n")
    == `the plan doesn't have "forms" in "West", "Iowa"`
}

test "a count is a whole number that fits" {
  expect problem_with("9400", each("-1", "1.5", "", "x", "1000000000000001")).contains("line 3")
  expect problem_with("9400", "999999999981750") == "nothing"
  expect problem_with("9400", "999999999981751")
    == `the state's total passes 10^15 at "logins" in "South", "Ohio"`
}

test "of a missing row and a total that's too large, the first in the plan's order is reported" {
  large = counts_csv.replace("870", "999999999999999")
  expect problem_in(large.replace("logins,Utah,West,12\n", "")).starts_with("there's no count")
  expect problem_in(large.replace("forms,Utah,West,0\n", "")).starts_with("the state's total")
}

// One of the ways that an export might write the example's counts.
data Layout { seed: u32, is_quoted: Bool, is_crlf: Bool, has_extra_column: Bool }

// Returns the header and then the rows. The seed shuffles the rows and the columns.
fn Layout.lines(self) -> List<Text> {
  var rng = random.new(@seed)
  var rows = counts_csv.lines().map(line => "{line},note".split(',').map(cell => "{cell}"))
  var columns = List.filled_by(if @has_extra_column { 5 } else { 4 }, i => i)
  rng.shuffle(edit columns)
  rng.shuffle(edit rows[1..])
  quote = if @is_quoted { `"` } else { "" }
  ending = if @is_crlf { "\r\n" } else { "\n" }
  rows.map(row => columns.map(at => "{quote}{row[at]}{quote}").join(",") + ending)
}

test "a whole file is read in any layout, and one that's cut anywhere is refused" (layout: Layout) {
  source = layout.lines().join("")
  expect read_counts(source) == read_counts(counts_csv)
  for size in 0..source.size { expect read_counts(source[..size]) fails BadInput { .. } }
}

test "what's said of a bad file doesn't depend on its counts" (
  layout: Layout,
  has_header: Bool,
  damage: (u16, u8)?,
) {
  separator = each(",", ";", "\t")
  lines = layout.lines()
  source = lines[if has_header { 0 } else { 1 }..].join("").replace(",", separator)
  messages = ["1", "2"].map(digit => {
    var changed = source.bytes.map(byte => if byte.is_digit() { digit[0] } else { byte })
    if damage is some((position, byte)) { changed[Int(position) % changed.size] = byte }
    problem_in(changed.utf8_lossy())
  })

  expect messages[0] == messages[1]
}

test "damaged counts are read or refused, and never crash" (position: u16, byte: u8) {
  var source = copy counts_csv.bytes
  source[Int(position) % source.size] = byte
  _ = read_counts(source.utf8_lossy()) catch BadInput(_) { return }
}

type RowCount = Int where 0 <= it <= 8

// Returns the counts in this layout, with `heading` for the extra column, and only the first rows.
fn with_column(layout: Layout, heading: Str, rows: Size) -> Text {
  var lines = Layout { ..layout, has_extra_column: true }.lines()
  lines[0] = lines[0].replace("note", heading)
  lines.first_items(1 + rows).join("")
}

test "a file that's headed as records is never read as counts, whatever else is wrong with it" (
  layout: Layout,
  rows: RowCount,
  rest: Text,
) {
  source = each("", "\u{feff}", "\n") + with_column(layout, "person", rows) + rest
  expect problem_in(source).contains("--records")
}

test "any other extra column is ignored" (layout: Layout) {
  heading = each("Person", "persons", "person ", " person", "person_id", "")
  expect read_counts(with_column(layout, heading, 8)) == read_counts(counts_csv)
}

test "empty lines change nothing in the counts but a message's line" (
  layout: Layout,
  empty_lines: List<EmptyLine>,
) {
  mark = each("", "\u{feff}")
  rows = layout.lines()
  (source, starts) = with_empty_lines(rows, empty_lines)
  expect read_counts(mark + source) == read_counts(counts_csv)
  expect problem_in("{mark}{source},,") == cut_short_message
  expect problem_in(mark + source.replace("count", "total"))
    == "count: there's no column with this name, on line {starts[0]}"

  at = rows.find_where(row => row.contains("9400")) else panic("it's in the example")
  expect problem_in(mark + source.replace("9400", "x"))
    == "count: must be a whole number, on line {starts[at]}"

  (records, _) = with_empty_lines(["person,{rows[0]}"], empty_lines)
  expect problem_in(mark + records).contains("--records")
}
