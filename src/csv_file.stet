// What reading the counts and reading the records have in common.
import csv
import ./bad_input { BadInput }
import ./comma_lines

// A file's text, and its name for messages.
pub data CsvFile { name: Text, source: Text }

// Calls `read_rows` on the file's text, with its lines of only commas made blank. A mistake that
// the CSV reader finds is reported without quoting the file, which holds true counts or people's
// names.
pub fn read<T: Owned>(
  source: Str,
  read_rows: fn(Str) -> T fails BadInput | csv.ParseError | csv.RecordError,
) -> T {
  blanked = comma_lines.make_blank(source)
  read_rows(blanked else source) catch e {
    fail BadInput {
      message: match e {
        BadInput(bad) => bad.message
        csv.ParseError(problem) => "{problem}"
        // The hint quotes the first line, which is a row if the header is missing.
        csv.RecordError(problem) => "{csv.RecordError { ..problem, hint: "" }}"
      },
    }
  }
}

// CSV lets the last line go without an ending, but then 18250 that was cut to 18 would pass. This
// is apart from `read` because the records check it first, and the counts afterward.
pub fn check_last_line(source: Str) {
  if not source.ends_with("\n") {
    fail BadInput { message: "the last line may be cut short (if it's whole, add a line break)" }
  }
}
