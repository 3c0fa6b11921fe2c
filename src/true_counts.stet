// The code that privacy rests on. counts.stet and records.stet see the true counts as they gather
// them, but only this module can read them once they're in a TrueCounts, and only it can draw
// noise. They leave it with noise added, or as a fingerprint.
import json
import sha256
import ./noise { Noise, Sampler, Scale }
import ./plan { Plan }
import ./reconcile { Measurement, NoisyState }

// The limit on a district or a state. It leaves room for noise, and keeps every published number
// below 2^53, past which many readers of JSON would round it.
pub type TrueCount = Int where 0 <= it <= 1_000_000_000_000_000

pub type StateCounts { total: TrueCount, districts: List<TrueCount> }
  claim @total == @districts.sum()

// `tables` has the states of each table, all in the plan's order.
pub type TrueCounts { pub readonly plan: Plan, tables: List<List<StateCounts>> }
  claim @tables.size == @plan.tables.size
  claim every states in @tables { states.size == @plan.states.size }

// Identifies a plan with its counts. Someone who had it could test guesses at the counts, so it's
// never printed.
pub type Fingerprint = [u8; 32]

// Doesn't depend on the order of the rows or on either file's layout.
pub fn TrueCounts.fingerprint(self) -> Fingerprint {
  // It's the hash of the plan and of every count. The limit on the size is SHA-256's own.
  spec head = json.encode(@plan).bytes
  spec whole = head + @tables.flat_map(each => bytes_of(each))
  claim if whole.size < 1 << 60 { result == sha256.sha256_of(whole) }

  var hash = sha256.Sha256.new()
  hash.add(json.encode(@plan))
  for at, states in @tables {
    invariant has_hashed(hash, head + @tables[..at].flat_map(each => bytes_of(each)))

    spec before_table = head + @tables[..at].flat_map(each => bytes_of(each))
    for i, state in states {
      invariant has_hashed(hash, before_table + bytes_of(states[..i]))

      spec before_state = before_table + bytes_of(states[..i])
      for j, count in state.districts {
        invariant has_hashed(
          hash,
          before_state + state.districts[..j].flat_map(each => big_endian_bytes(each, 8)),
        )

        hash.add(u64(count).be_bytes())
        prove u64(count).be_bytes()[..] == big_endian_bytes(count, 8)
      }
    }
  }

  hash.digest()
}

spec fn bytes_of(states: [StateCounts]) -> [u8] {
  states.flat_map(state => state.districts.flat_map(each => big_endian_bytes(each, 8)))
}

spec fn has_hashed(hash: sha256.Sha256, input: [u8]) -> Bool {
  input.size >= 1 << 60 or hash.has_input(input)
}

// Returns the noisy states of each table, given each table's scale.
pub fn TrueCounts.measure(self, scales: [Scale], secret: [u8]) -> List<List<NoisyState>> {
  require scales.size == @tables.size
  claim result.size == @tables.size
  claim every at in 0..@tables.size { @is_measured(result[at], at, scales[at], secret) }

  fingerprint = @fingerprint()
  List.filled_by(@tables.size, at => List.filled_by(@plan.states.size, i => {
    label = label_of(fingerprint, at, i)
    measure_state(@plan.states[i], @tables[at][i], secret, label, scales[at])
  }))
}

// These are the states of the table at `at`, each with the noise that the sampler gave for this
// secret and scale, and for that state's own label.
pub spec fn TrueCounts.is_measured(
  self,
  states: [NoisyState],
  at: Size,
  scale: Scale,
  secret: [u8],
) -> Bool {
  states.size == @plan.states.size and every i in 0..states.size {
    any Sampler.draw(key, label, drawn_at, _) returned noise {
      key == secret
        and label == label_of(@fingerprint(), at, i)
        and drawn_at == scale
        and is_noised(states[i], @plan.states[i], @tables[at][i], noise)
    }
  }
}

// Each count has its region's name, and a value of its own from the noise.
spec fn is_noised(
  measured: NoisyState,
  state: plan.State,
  counts: StateCounts,
  noise: [Noise],
) -> Bool {
  noise.size == counts.districts.size + 1
    and measured.state.name == state.name
    and measured.state.noisy == counts.total + noise[0]
    and measured.districts.size == counts.districts.size
    and state.districts.size == counts.districts.size
    and every i, count in counts.districts {
      measured.districts[i].name == state.districts[i]
        and measured.districts[i].noisy == count + noise[i + 1]
    }
}

// Every draw's label holds the fingerprint. So if random bytes are used again, even with another
// ledger, two different releases still don't share noise that could be subtracted away.
fn label_of(fingerprint: Fingerprint, at: Size, state: Size) -> List<u8> {
  concat([fingerprint, " {at} {state}"])
}

// No two states, tables or fingerprints share a label.
pub proof fn labels_differ(a: (Fingerprint, Size, Size), b: (Fingerprint, Size, Size)) {
  claim if label_of(a.0, a.1, a.2) == label_of(b.0, b.1, b.2) { a == b }
}

fn measure_state(
  state: plan.State,
  counts: StateCounts,
  secret: [u8],
  label: [u8],
  scale: Scale,
) -> NoisyState {
  require counts.districts.size == state.districts.size

  claim any Sampler.draw(key, labeled, drawn_at, _) returned noise {
    key == secret
      and labeled == label
      and drawn_at == scale
      and is_noised(result, state, counts, noise)
  }

  noise = Sampler.draw(secret, label, scale, counts.districts.size + 1)
  NoisyState {
    state: Measurement { name: state.name, noisy: counts.total + noise[0] },
    districts: List.filled_by(counts.districts.size, i => Measurement {
      name: state.districts[i],
      noisy: counts.districts[i] + noise[i + 1],
    }),
  }
}

// The rest is for putting counts in. Its spec functions let a claim speak of them, and never run.

pub fn TrueCounts.new(plan: Plan, take tables: List<List<StateCounts>>) -> TrueCounts {
  proved require tables.size == plan.tables.size
  proved require every states in tables { states.size == plan.states.size }

  TrueCounts { plan, tables }
}

pub fn StateCounts.new() -> StateCounts { StateCounts { total: 0, districts: [] } }

// Adds the next district's count. Returns false if the state's total would pass the limit.
pub fn StateCounts.add(edit self, count: Int) -> Bool {
  require count >= 0
  claim result == (old @total + count <= 1_000_000_000_000_000)
  claim @districts == if result { old @districts + [count] } else { old @districts }

  @total = TrueCount.of(i128(@total) + count) else return false
  @districts.push(TrueCount(count))
  true
}

pub spec fn StateCounts.list(self) -> [Int] { @districts }

pub spec fn TrueCounts.states_of(self, at: Size) -> [StateCounts] { @tables[at] }

// The counts of the table at `at`, in the plan's order.
pub spec fn TrueCounts.list_of(self, at: Size) -> [Int] {
  @tables[at].flat_map(state => state.list())
}
