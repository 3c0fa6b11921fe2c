// The only module that parses people's records. They leave it only as capped counts, and no message
// from here quotes them or says how many there are.
import csv
import json
import ./capping { District, Place, Uses }
import ./counts { TrueCounts }
import ./plan { Cap, Name, Plan, Problem }

// A file's text, and its name for messages.
pub data Export { name: Text, source: Text }

type RowCount = Int where 0 <= it <= 1_000_000_000

data Row { person: Name, table: Text, state: Text, district: Text, count: RowCount }
Row is csv.Csv

// Each person's uses in each of their districts.
type People = Map<Text, Map<Place, Uses>>

// `by_source` has an entry for each name that a table takes.
type Records { places: Map<(Text, Text), Place>, by_source: Map<Text, People>, rows: Int = 0 }

// Returns the plan's counts, with each person capped over all of the files together.
pub fn parse(exports: [Export], plan: Plan, expected_rows: Size?) -> TrueCounts {
  districts = districts_of(plan)
  records = read_all(exports, plan, districts)
  tables = plan.tables.map(each => {
    people = records.by_source.get(each.source()) else panic("every table's source has an entry")
    if people.is_empty() {
      fail Problem {
        message: "the table {json.quote(each.name)} gets no rows (is a file missing?)",
      }
    }

    capped_counts(people, each.cap, districts)
  })

  if expected_rows is some(rows) and rows != records.rows {
    fail Problem { message: "the files' total of rows isn't what --rows says" }
  }

  counts.from_lists(tables, plan)
}

fn districts_of(plan: Plan) -> List<District> {
  plan.states.flat_map(state => state.districts.map(name => District { state: state.name, name }))
}

fn capped_counts(people: People, cap: Cap, districts: [District]) -> List<Uses> {
  var totals = List.filled(districts.size, Uses(0))
  for person, by_place in people {
    for (place, count) in capping.keep(person, by_place, cap, districts) { totals[place] += count }
  }

  totals
}

fn read_all(exports: [Export], plan: Plan, districts: [District]) -> Records {
  var records = Records {
    places: Map(),
    by_source: Map.of(plan.tables, each => ("{each.source()}", People())),
  }

  for place, district in districts { records.places[(district.state, district.name)] = place }

  for at, export in exports {
    rows_before = records.rows
    records.read(export.source) catch e {
      fail Problem {
        message: "{export.name}: " + match e {
          Problem(problem) => problem.message
          csv.ParseError(problem) => "{problem}"
          // The hint quotes the file's text.
          csv.RecordError(problem) => "{csv.RecordError { ..problem, hint: "" }}"
        },
      }
    }

    if records.rows > rows_before
        and exports[..at].first_where(other => other.source == export.source) is some(twin) {
      fail Problem { message: "{export.name}: it has the same bytes as {twin.name}" }
    }
  }

  records
}

// Follows the rules that `csv.decode` has for the counts, but doesn't keep millions of rows, and
// knows each one's line.
fn Records.read(edit self, source: Str) {
  // This comes first, since a message about the row that was cut would say how many there are.
  if not source.ends_with("\n") { fail Problem { message: counts.cut_short_message } }

  var reader = csv.named_reader(source, ',')
  for column in csv.column_names<Row>() {
    if not reader.names.has(column) {
      fail Problem { message: "{column}: there's no column with this name, on line 1" }
    }
  }

  while reader.next() {
    if reader.row.all(cell => cell.is_empty()) { continue }  // A spreadsheet's blank line.
    @add(reader.decode<Row>(), reader.line)
  }
}

fn Records.add(edit self, take row: Row, line: Size) {
  edit people = @by_source.get(row.table)
    else fail Problem { message: "no table takes this row, on line {line}" }
  place = @places.get((row.state, row.district))
    else fail Problem { message: "the plan doesn't have this state or district, on line {line}" }
  people.get_or_insert_by(row.person, () => Map()).get_or_insert(place, 0) += row.count
  @rows += 1
}
