// The only module that parses people's records. They leave it only as capped counts, and no message
// from here quotes them or says how many there are.
import csv
import json
import ./bad_input { BadInput }
import ./capping { District, Place, Uses }
import ./csv_file { CsvFile }
import ./plan { Cap, Name, Plan }
import ./true_counts { StateCounts, TrueCounts }

type RowCount = Int where 0 <= it <= 1_000_000_000

data Row { person: Name, table: Text, state: Text, district: Text, count: RowCount }
Row is csv.Csv

// Each person's uses in each of their districts.
type People = Map<Text, Map<Place, Uses>>

// `by_rows_name` has an entry for each name that a table takes.
type Records { places: Map<(Text, Text), Place>, by_rows_name: Map<Text, People>, rows: Int = 0 }

// Returns the plan's counts, with each person capped over all of the files together.
pub fn parse(files: [CsvFile], plan: Plan, expected_rows: Size?) -> TrueCounts {
  // Each table has the capped counts of the rows that it takes, under its own cap.
  claim if succeeds {
    result.plan == plan
      and last read_all(files) returned records
      and every at, each in plan.tables {
        records.by_rows_name.get(each.rows_name()) is some(people)
          and result.list_of(at) == capped_counts(people, each.cap, districts_of(plan))
      }
  }

  districts = districts_of(plan)
  records = read_all(files, plan, districts)
  tables = plan.tables.map(each => {
    people =
      records.by_rows_name.get(each.rows_name()) else panic("every table's rows have an entry")
    if people.is_empty() {
      fail BadInput {
        message: "the table {json.quote(each.name)} gets no rows (is a file missing?)",
      }
    }

    capped_counts(people, each.cap, districts)
  })

  if expected_rows is some(rows) and rows != records.rows {
    fail BadInput { message: "the files' total of rows isn't what --rows says" }
  }

  from_lists(tables, plan)
}

fn districts_of(plan: Plan) -> List<District> {
  plan.states.flat_map(state => state.districts.map(name => District { state: state.name, name }))
}

// Each table has a count for every district of the plan, in the plan's order.
fn from_lists(tables: [List<Uses>], plan: Plan) -> TrueCounts {
  require tables.size == plan.tables.size
  claim if succeeds {
    result.plan == plan and every at, counts in tables { result.list_of(at) == counts }
  }

  TrueCounts(plan, tables.map(counts => split_by_state(counts, plan.states)))
}

fn split_by_state(counts: [Uses], states: [plan.State]) -> List<StateCounts> {
  require counts.size == states.sum(state => state.districts.size)
  claim if succeeds {
    result.size == states.size and result.flat_map(state => state.list()) == counts
  }

  var split = List<StateCounts>(), start = 0
  for at, state in states {
    invariant split.size == at and start == states[..at].sum(each => each.districts.size)
    invariant split.flat_map(each => each.list()) == counts[..start]

    var own = StateCounts()
    for i, count in counts[start..start + state.districts.size] {
      invariant own.list() == counts[start..start + i]

      if not own.add(count) {
        fail BadInput { message: "a total for {json.quote(state.name)} passes 10^15" }
      }
    }

    split.push(own)
    start += state.districts.size
  }

  split
}

spec fn uses_at(kept: [(Place, Uses)], place: Int) -> Int {
  kept.sum(each => if each.0 == place { each.1 } else { 0 })
}

spec fn is_sum_of(totals: [Uses], kept: [List<(Place, Uses)>]) -> Bool {
  totals.sum() == kept.sum(own => own.sum(each => each.1))
    and every place, total in totals { total == kept.sum(own => uses_at(own, place)) }
}

fn capped_counts(people: People, cap: Cap, districts: [District]) -> List<Uses> {
  claim result.size == districts.size and is_sum_of(result, keep_each(people, cap, districts))

  kept = keep_each(people, cap, districts)
  var totals = List.filled(districts.size, Uses(0))
  for at, own in kept {
    invariant totals.size == districts.size and is_sum_of(totals, kept[..at])

    for i, (place, count) in own {
      invariant totals.sum()
        == kept[..at].sum(one => one.sum(each => each.1)) + own[..i].sum(each => each.1)
      invariant every p, total in totals {
        total == kept[..at].sum(one => uses_at(one, p)) + uses_at(own[..i], p)
      }

      totals[place] += count
    }
  }

  totals
}

fn keep_each(people: People, cap: Cap, districts: [District]) -> List<List<(Place, Uses)>> {
  claim result.size == people.size and every at, entry in people.entry_list() {
    result[at] == capping.keep(entry.key, entry.value, cap, districts)
  }

  people.map((person, by_place) => capping.keep(person, by_place, cap, districts))
}

// Two sets of records differ by the person at `at`. No district loses by that person, and all
// together gain at most the cap. What each gains is worked out from that person's uses alone.
pub proof fn one_more_person(
  more: People,
  fewer: People,
  at: Size,
  cap: Cap,
  districts: [District],
) {
  require at < more.size and identical(more.entry_list().without(at), fewer.entry_list())
  require keep_each(more, cap, districts) returns _, keep_each(fewer, cap, districts) returns _

  spec added = more.entry_list()[at]
  claim if capped_counts(more, cap, districts) returns larger
      and capped_counts(fewer, cap, districts) returns smaller {
    larger.sum() - smaller.sum() <= cap and every place in 0..districts.size {
      gain = larger[place] - smaller[place]
      gain >= 0 and gain == uses_at(capping.keep(added.key, added.value, cap, districts), place)
    }
  }

  // Everyone else keeps just what they did.
  spec all = keep_each(more, cap, districts)
  prove all.without(at) == keep_each(fewer, cap, districts)

  // So each district's sum loses only the one person's term.
  prove every place in 0..districts.size {
    all.without(at).sum(own => uses_at(own, place))
      == all.sum(own => uses_at(own, place)) - uses_at(all[at], place)
  }
}

fn read_all(files: [CsvFile], plan: Plan, districts: [District]) -> Records {
  var records = Records {
    places: Map(),
    by_rows_name: Map.of(plan.tables, each => ("{each.rows_name()}", People())),
  }

  for place, district in districts { records.places[(district.state, district.name)] = place }

  for at, file in files {
    rows_before = records.rows
    records.read(file.source) catch e { fail e.in_file(file.name) }
    if records.rows > rows_before
        and files[..at].first_where(other => other.source == file.source) is some(twin) {
      fail BadInput { message: "it has the same bytes as {twin.name}" }.in_file(file.name)
    }
  }

  records
}

fn Records.read(edit self, source: Str) {
  // This comes first, since a message about the row that was cut would say how many there are.
  csv_file.check_last_line(source)
  csv_file.read(source, text => @add_rows(text))
}

// Follows the rules that `csv.decode` has for the counts, but doesn't keep millions of rows, and
// knows each one's line.
fn Records.add_rows(edit self, source: Str) {
  var reader = csv.named_reader(source, ',')
  for column in csv.column_names<Row>() {
    if not reader.names.has(column) {
      fail BadInput { message: "{column}: there's no column with this name, on line {reader.line}" }
    }
  }

  while reader.next() {
    if reader.row.all(cell => cell.is_empty()) { continue }  // An empty row with quoted cells.
    @add(reader.decode<Row>(), reader.line)
  }
}

spec fn Records.uses_of(self, key: (Text, Text, Place)) -> Int {
  (rows_name, person, place) = key
  people = @by_rows_name.get(rows_name) else return 0
  by_place = people.get(person) else return 0
  by_place.get(place) else 0
}

fn Records.add(edit self, row: Row, line: Size) {
  // The row adds its count to its own person, name and district, and changes no other.
  claim if succeeds {
    every key: (Text, Text, Place) {
      is_own = key.0 == row.table
        and key.1 == row.person
        and @places.get((row.state, row.district)) == key.2
      @uses_of(key) == (old self).uses_of(key) + if is_own { row.count } else { 0 }
    }
  }

  edit people = @by_rows_name.get(row.table)
    else fail BadInput { message: "no table takes this row, on line {line}" }
  place = @places.get((row.state, row.district))
    else fail BadInput { message: "the plan doesn't have this state or district, on line {line}" }
  people.get_or_insert_by(row.person, () => Map()).get_or_insert(place, 0) += row.count
  @rows += 1
}
