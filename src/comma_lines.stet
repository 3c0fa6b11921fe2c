// A spreadsheet saves an empty row as a line of only commas. The CSV reader skips blank lines, and
// counts them in a line's number, so these are made blank before it sees them.

const byte_order_mark = "\u{feff}"

// Returns the file with every such line blank, unless it's inside a quoted cell. Returns none if
// there's nothing to change, which saves copying a large file.
pub fn make_blank(source: Str) -> Text? {
  first_line = if source.starts_with(byte_order_mark) { byte_order_mark.size } else { 0 }
  var start = try find_unquoted(source, first_line)
  var blanked: Text = source[..start]
  while start < source.size {
    after_commas = source.skip(start, ",")
    start = find_unquoted(source, after_commas) else source.size
    blanked.add(source[after_commas..start])
  }

  blanked
}

// Returns where the next line of only commas starts, leaving out those in quoted cells. `from` has
// to be outside any quoted cell itself.
fn find_unquoted(source: Str, from: Size) -> Size? {
  var at = from, quotes = 0
  loop {
    start = try find(source, at)
    quotes += source[at..start].count(`"`)

    // The reader refuses a stray quote, so an odd number means that a cell is still open.
    if quotes % 2 == 0 { return start }
    at = source.skip(start, ",")
  }
}

// Returns where the next line of only commas starts. `from` is at the start or the end of a line.
fn find(source: Str, from: Size) -> Size? {
  var start = from
  while not is_only_commas(source, start) {
    line_break = try source[start..].find_bytes("\n,")
    start += line_break + 1
  }

  start
}

fn is_only_commas(source: Str, line_start: Size) -> Bool {
  end = source.skip(line_start, ",")
  rest = source[end..]
  end > line_start and (rest.is_empty() or rest.starts_with("\n") or rest.starts_with("\r\n"))
}
