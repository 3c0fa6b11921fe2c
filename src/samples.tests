// The example's files and other inputs, for the tests to share.
import ./counts
import ./plan
import ./true_counts { TrueCounts }

pub const plan_json: Str = embed "../example/plan.json"
pub const counts_csv: Str = embed "../example/counts.csv"
pub const secret = "0123456789abcdef0123456789abcdef"
pub const cut_short_message = "the last line may be cut short (if it's whole, add a line break)"

// Parses the example, or a changed copy of either of its files.
pub fn read_counts(source: Str = counts_csv, plan_source: Str = plan_json) -> TrueCounts {
  counts.parse(source, plan.parse(plan_source))
}

type Commas = Int where 0 <= it <= 9

// A blank line or one of only commas. It goes before the row at `position`, counted in a circle.
pub data EmptyLine { position: u8, commas: Commas, is_crlf: Bool }

// Returns a file with the empty lines among its rows, and the line on which each row starts.
pub fn with_empty_lines(rows: [Text], empty_lines: [EmptyLine]) -> (Text, List<Int>) {
  var source = "", starts = List<Int>()
  for at in 0..=rows.size {
    for line in empty_lines.filter(each => Int(each.position) % (rows.size + 1) == at) {
      source.add(",".repeat(line.commas) + if line.is_crlf { "\r\n" } else { "\n" })
    }

    if rows.get(at) is some(row) {
      starts.push(source.count("\n") + 1)
      source.add(row)
    }
  }

  (source, starts)
}
