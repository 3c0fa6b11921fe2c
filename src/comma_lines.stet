// A spreadsheet saves an empty row as a line of only commas. The CSV reader skips blank lines, and
// counts them in a line's number, so these are made blank before it sees them.

const byte_order_mark = "\u{feff}"

// Returns the file with every such line blank, unless it's inside a quoted cell. Returns none if
// there's nothing to change, which saves copying a large file.
pub fn make_blank(source: Str) -> Text? {
  var changed = "", copied_to = 0
  var quotes = 0, counted_to = 0
  var start = if source.starts_with(byte_order_mark) { byte_order_mark.size } else { 0 }
  loop {
    end = source.skip(start, ",")
    rest = source[end..]
    if end > start and (rest.is_empty() or rest.starts_with("\n") or rest.starts_with("\r\n")) {
      quotes += source[counted_to..start].count(`"`)
      counted_to = start

      // The reader refuses a stray quote, so an odd number means that a cell is still open.
      if quotes % 2 == 0 {
        changed.add(source[copied_to..start])
        copied_to = end
      }
    }

    line_break = rest.find_bytes("\n,") else break
    start = end + line_break + 1
  }

  if copied_to == 0 { return none }
  changed.add(source[copied_to..])
  changed
}
