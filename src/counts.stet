// The only module that can read a release's true counts. They leave it with noise added, or as a
// fingerprint.
import csv
import json
import sha256
import ./bad_input { BadInput }
import ./capping { Uses }
import ./csv_file
import ./noise { Noise, Sampler, Scale }
import ./plan { Plan }
import ./reconcile { Measurement, NoisyState }

// The limit on a district or a state. It leaves room for noise, and keeps every published number
// below 2^53, past which many readers of JSON would round it.
type TrueCount = Int where 0 <= it <= 1_000_000_000_000_000

type StateCounts { total: TrueCount, districts: List<TrueCount> }
  claim @total == @districts.sum()

// Returns a state that has no counts yet, with room for those of its districts.
fn StateCounts.new(state: plan.State) -> StateCounts {
  var districts = List<TrueCount>()
  districts.reserve(state.districts.size)
  StateCounts { total: 0, districts }
}

// Adds the next district's count. Returns false if the state's total would pass the limit.
fn StateCounts.add(edit self, count: Int) -> Bool {
  require count >= 0
  claim result == (old @total + count <= 1_000_000_000_000_000)
  claim @districts == if result { old @districts + [count] } else { old @districts }

  @total = TrueCount.of(i128(@total) + count) else return false
  @districts.push(TrueCount(count))
  true
}

// Identifies a plan with its counts. Someone who had it could test guesses at the counts, so it's
// never printed.
pub type Fingerprint = [u8; 32]

// `tables` has the states of each table, all in the plan's order.
pub type TrueCounts { pub readonly plan: Plan, tables: List<List<StateCounts>> }
  claim @tables.size == @plan.tables.size
  claim every states in @tables { states.size == @plan.states.size }

data Row { table: Text, state: Text, district: Text, count: TrueCount }
Row is csv.Csv

// A table, a state and a district.
type Cell = (Text, Text, Text)

fn describe(cell: Cell) -> Text {
  "{json.quote(cell.0)} in {json.quote(cell.2)}, {json.quote(cell.1)}"
}

// There has to be one row for each table and district of the plan. A missing row isn't taken as
// zero, because the budget that was spent on a truncated file couldn't be had back.
pub fn parse(source: Str, plan: Plan) -> TrueCounts {
  claim if succeeds { result.plan == plan }

  // Each count is the one in the row for its own table, state and district.
  claim if succeeds {
    last read_rows(source) returned given and every at, each in plan.tables {
      every i, state in plan.states { result.tables[at][i].is_in(given, each.name, state) }
    }
  }

  var rows = read_rows(source), tables = List<List<StateCounts>>()
  spec given = rows
  for at, each in plan.tables {
    invariant is_part_of(rows, given)
    invariant tables.size == at and every t in 0..at {
      tables[t].size == plan.states.size
        and every i, state in plan.states { tables[t][i].is_in(given, plan.tables[t].name, state) }
    }

    tables.push(plan.states.map(state => take_state(edit rows, each.name, state)))
  }

  for cell, _ in rows {
    fail BadInput { message: "the plan doesn't have {describe(cell)}" }
  }

  TrueCounts { plan, tables }
}

spec fn StateCounts.is_in(
  self,
  rows: Map<Cell, TrueCount>,
  table_name: Text,
  state: plan.State,
) -> Bool {
  @districts.size == state.districts.size and every i, district in state.districts {
    rows.get((table_name, state.name, district)) == @districts[i]
  }
}

spec fn is_part_of(rows: Map<Cell, TrueCount>, all: Map<Cell, TrueCount>) -> Bool {
  every cell: Cell {
    if rows.has(cell) { all.get(cell) == rows.get(cell) }
  }
}

fn decode_rows(source: Str) -> List<Row> {
  // Records have every column that counts do, and would be published with no cap.
  var header = csv.reader(source, ',')
  if header.next() and header.row.has("person") {
    fail BadInput {
      message: "counts can't have a person column (give each person's uses with --records)",
    }
  }

  csv.decode<Row>(source, ',')
}

fn read_rows(source: Str) -> Map<Cell, TrueCount> {
  rows = csv_file.read(source, text => decode_rows(text))

  // This comes after the rows, so that a file of the wrong kind is reported as that, and not as cut
  // short. The line of a bad row gives nothing away, since the plan says how many rows there are.
  csv_file.check_last_line(source)

  var counts = Map<Cell, TrueCount>()
  for row in rows {
    cell: Cell = (row.table, row.state, row.district)
    if counts.has(cell) {
      fail BadInput { message: "there are two counts for {describe(cell)}" }
    }

    counts[cell] = row.count
  }

  counts
}

fn take_state(edit rows: Map<Cell, TrueCount>, table_name: Str, state: plan.State) -> StateCounts {
  claim is_part_of(rows, old rows)
  claim if succeeds { result.is_in(old rows, table_name, state) }

  var counts = StateCounts(state)
  for at, district in state.districts {
    invariant is_part_of(rows, old rows)
    invariant counts.districts.size == at and every i in 0..at {
      (old rows).get((table_name, state.name, state.districts[i])) == counts.districts[i]
    }

    cell: Cell = (table_name, state.name, district)
    count = rows.swap_remove(cell)
      else fail BadInput { message: "there's no count for {describe(cell)} (write 0 for none)" }
    if not counts.add(count) {
      fail BadInput { message: "the state's total passes 10^15 at {describe(cell)}" }
    }
  }

  counts
}

// Takes counts that the program added up itself. Each table has one for every district of the plan,
// in the plan's order.
pub fn from_lists(tables: [List<Uses>], plan: Plan) -> TrueCounts {
  require tables.size == plan.tables.size
  claim if succeeds {
    result.plan == plan and every at, counts in tables { result.list_of(at) == counts }
  }

  TrueCounts { plan, tables: tables.map(counts => split_by_state(counts, plan.states)) }
}

// The counts of the table at `at`, in the plan's order.
pub spec fn TrueCounts.list_of(self, at: Size) -> [Int] {
  @tables[at].flat_map(state => state.districts)
}

fn split_by_state(counts: [Uses], states: [plan.State]) -> List<StateCounts> {
  require counts.size == states.sum(state => state.districts.size)
  claim if succeeds {
    result.size == states.size and result.flat_map(state => state.districts) == counts
  }

  var split = List<StateCounts>(), start = 0
  for at, state in states {
    invariant split.size == at and start == states[..at].sum(each => each.districts.size)
    invariant split.flat_map(each => each.districts) == counts[..start]

    var own = StateCounts(state)
    for i, count in counts[start..start + state.districts.size] {
      invariant own.districts == counts[start..start + i]

      if not own.add(count) {
        fail BadInput { message: "a total for {json.quote(state.name)} passes 10^15" }
      }
    }

    split.push(own)
    start += state.districts.size
  }

  split
}

// Doesn't depend on the order of the rows or on either file's layout.
pub fn TrueCounts.fingerprint(self) -> Fingerprint {
  // It's the hash of the plan and of every count. The limit on the size is SHA-256's own.
  spec head = json.encode(@plan).bytes
  spec whole = head + @tables.flat_map(each => bytes_of(each))
  claim if whole.size < 1 << 60 { result == sha256.sha256_of(whole) }

  var hash = sha256.Sha256.new()
  hash.add(json.encode(@plan))
  for at, states in @tables {
    invariant has_hashed(hash, head + @tables[..at].flat_map(each => bytes_of(each)))

    spec before_table = head + @tables[..at].flat_map(each => bytes_of(each))
    for i, state in states {
      invariant has_hashed(hash, before_table + bytes_of(states[..i]))

      spec before_state = before_table + bytes_of(states[..i])
      for j, count in state.districts {
        invariant has_hashed(
          hash,
          before_state + state.districts[..j].flat_map(each => big_endian_bytes(each, 8)),
        )

        hash.add(u64(count).be_bytes())
        prove u64(count).be_bytes()[..] == big_endian_bytes(count, 8)
      }
    }
  }

  hash.digest()
}

spec fn bytes_of(states: [StateCounts]) -> [u8] {
  states.flat_map(state => state.districts.flat_map(each => big_endian_bytes(each, 8)))
}

spec fn has_hashed(hash: sha256.Sha256, input: [u8]) -> Bool {
  input.size >= 1 << 60 or hash.has_input(input)
}

// Returns the noisy states of each table, given each table's scale.
pub fn TrueCounts.measure(self, scales: [Scale], secret: [u8]) -> List<List<NoisyState>> {
  require scales.size == @tables.size
  claim result.size == @tables.size
  claim every at in 0..@tables.size { @is_measured(result[at], at, scales[at], secret) }

  fingerprint = @fingerprint()
  List.filled_by(@tables.size, at => List.filled_by(@plan.states.size, i => {
    label = label_of(fingerprint, at, i)
    measure_state(@plan.states[i], @tables[at][i], secret, label, scales[at])
  }))
}

// These are the states of the table at `at`, each with the noise that the sampler gave for this
// secret and scale, and for that state's own label.
pub spec fn TrueCounts.is_measured(
  self,
  states: [NoisyState],
  at: Size,
  scale: Scale,
  secret: [u8],
) -> Bool {
  states.size == @plan.states.size and every i in 0..states.size {
    any Sampler.draw(key, label, drawn_at, _) returned noise {
      key == secret
        and label == label_of(@fingerprint(), at, i)
        and drawn_at == scale
        and is_noised(states[i], @plan.states[i], @tables[at][i], noise)
    }
  }
}

// Each count has its region's name, and a value of its own from the noise.
spec fn is_noised(
  measured: NoisyState,
  state: plan.State,
  counts: StateCounts,
  noise: [Noise],
) -> Bool {
  noise.size == counts.districts.size + 1
    and measured.state.name == state.name
    and measured.state.noisy == counts.total + noise[0]
    and measured.districts.size == counts.districts.size
    and state.districts.size == counts.districts.size
    and every i, count in counts.districts {
      measured.districts[i].name == state.districts[i]
        and measured.districts[i].noisy == count + noise[i + 1]
    }
}

// Every draw's label holds the fingerprint. So if random bytes are used again, even with another
// ledger, two different releases still don't share noise that could be subtracted away.
fn label_of(fingerprint: Fingerprint, at: Size, state: Size) -> List<u8> {
  concat([fingerprint, " {at} {state}"])
}

// No two states, tables or fingerprints share a label.
pub proof fn labels_differ(a: (Fingerprint, Size, Size), b: (Fingerprint, Size, Size)) {
  claim if label_of(a.0, a.1, a.2) == label_of(b.0, b.1, b.2) { a == b }
}

fn measure_state(
  state: plan.State,
  counts: StateCounts,
  secret: [u8],
  label: [u8],
  scale: Scale,
) -> NoisyState {
  require counts.districts.size == state.districts.size

  claim any Sampler.draw(key, labeled, drawn_at, _) returned noise {
    key == secret
      and labeled == label
      and drawn_at == scale
      and is_noised(result, state, counts, noise)
  }

  noise = Sampler.draw(secret, label, scale, counts.districts.size + 1)
  NoisyState {
    state: Measurement { name: state.name, noisy: counts.total + noise[0] },
    districts: List.filled_by(counts.districts.size, i => Measurement {
      name: state.districts[i],
      noisy: counts.districts[i] + noise[i + 1],
    }),
  }
}
