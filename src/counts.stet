// Reads a file of counts that are capped already, and matches its rows to the plan.
import csv
import json
import ./bad_input { BadInput }
import ./csv_file
import ./plan { Plan }
import ./true_counts { StateCounts, TrueCount, TrueCounts }

data Row { table: Text, state: Text, district: Text, count: TrueCount }
Row is csv.Csv

// A table, a state and a district.
type Cell = (Text, Text, Text)

fn describe(cell: Cell) -> Text {
  "{json.quote(cell.0)} in {json.quote(cell.2)}, {json.quote(cell.1)}"
}

// There has to be one row for each table and district of the plan. A missing row isn't taken as
// zero, because the budget that was spent on a truncated file couldn't be had back.
pub fn parse(source: Str, plan: Plan) -> TrueCounts {
  claim if succeeds { result.plan == plan }

  // Each count is the one in the row for its own table, state and district.
  claim if succeeds {
    last read_rows(source) returned given and every at, each in plan.tables {
      every i, state in plan.states { is_in(result.states_of(at)[i], given, each.name, state) }
    }
  }

  var rows = read_rows(source), tables = List<List<StateCounts>>()
  spec given = rows
  for at, each in plan.tables {
    invariant is_part_of(rows, given)
    invariant tables.size == at and every t in 0..at {
      tables[t].size == plan.states.size
        and every i, state in plan.states { is_in(tables[t][i], given, plan.tables[t].name, state) }
    }

    tables.push(plan.states.map(state => take_state(edit rows, each.name, state)))
  }

  for cell, _ in rows {
    fail BadInput { message: "the plan doesn't have {describe(cell)}" }
  }

  TrueCounts(plan, tables)
}

spec fn is_in(
  counts: StateCounts,
  rows: Map<Cell, TrueCount>,
  table_name: Text,
  state: plan.State,
) -> Bool {
  counts.list().size == state.districts.size and every i, district in state.districts {
    rows.get((table_name, state.name, district)) == counts.list()[i]
  }
}

spec fn is_part_of(rows: Map<Cell, TrueCount>, all: Map<Cell, TrueCount>) -> Bool {
  every cell: Cell {
    if rows.has(cell) { all.get(cell) == rows.get(cell) }
  }
}

fn decode_rows(source: Str) -> List<Row> {
  // Records have every column that counts do, and would be published with no cap.
  var header = csv.reader(source, ',')
  if header.next() and header.row.has("person") {
    fail BadInput {
      message: "counts can't have a person column (give each person's uses with --records)",
    }
  }

  csv.decode<Row>(source, ',')
}

fn read_rows(source: Str) -> Map<Cell, TrueCount> {
  rows = csv_file.read(source, text => decode_rows(text))

  // This comes after the rows, so that a file of the wrong kind is reported as that, and not as cut
  // short. The line of a bad row gives nothing away, since the plan says how many rows there are.
  csv_file.check_last_line(source)

  var counts = Map<Cell, TrueCount>()
  for row in rows {
    cell: Cell = (row.table, row.state, row.district)
    if counts.has(cell) {
      fail BadInput { message: "there are two counts for {describe(cell)}" }
    }

    counts[cell] = row.count
  }

  counts
}

fn take_state(edit rows: Map<Cell, TrueCount>, table_name: Str, state: plan.State) -> StateCounts {
  claim is_part_of(rows, old rows)
  claim if succeeds { is_in(result, old rows, table_name, state) }

  var counts = StateCounts()
  for at, district in state.districts {
    invariant is_part_of(rows, old rows)
    invariant counts.list().size == at and every i in 0..at {
      (old rows).get((table_name, state.name, state.districts[i])) == counts.list()[i]
    }

    cell: Cell = (table_name, state.name, district)
    count = rows.swap_remove(cell)
      else fail BadInput { message: "there's no count for {describe(cell)} (write 0 for none)" }
    if not counts.add(count) {
      fail BadInput { message: "the state's total passes 10^15 at {describe(cell)}" }
    }
  }

  counts
}
