import ./samples { counts_csv, plan_json, read_counts, secret }

test "counts go by a table's own name, whatever rows it's from" {
  shared = plan_json.replace(`"cap": 2`, `"cap": 2, "from": "logins"`)
  expect read_counts(counts_csv, shared).tables == read_counts(counts_csv).tables
}

test "a fingerprint follows the plan and the counts, but not their layout" {
  fingerprint = read_counts(counts_csv).fingerprint()
  lines = counts_csv.lines()
  reordered = "{lines[0]}\r\n{lines[1..].reversed().join("\r\n")}\r\n"
  expect read_counts(reordered, plan_json.replace(" ", "")).fingerprint() == fingerprint
  expect read_counts(counts_csv.replace("West,0", "West,1")).fingerprint() != fingerprint
  expect read_counts(counts_csv, plan_json.replace("10", "11")).fingerprint() != fingerprint
}

// Inputs with one fingerprint would pass as a repeat, and would share their noise.
test "a change to any byte of any count changes the fingerprint" {
  lines = counts_csv.lines()
  var seen = Set.of([read_counts(counts_csv).fingerprint()])
  for at in 1..lines.size {
    (cell, some(digits)) = lines[at].cut_last(',') else panic("a row has commas")
    count = digits.to_int() else panic("a row ends with its count")
    for byte in 0..7 {
      var changed = lines.map(line => "{line}")
      changed[at] = "{cell},{count ^ (1 << (8 * byte))}"
      seen.add(read_counts(changed.join("\n") + "\n").fingerprint())
    }
  }

  expect seen.size == 1 + 8 * 7
}

test "moving counts between districts, states or tables changes the fingerprint" {
  (first, second) = each(("North", "South"), ("Ohio,South", "Utah,East"), ("logins", "forms"))
  swapped = counts_csv.replace(first, "?").replace(second, first).replace("?", second)
  expect read_counts(swapped).fingerprint() != read_counts(counts_csv).fingerprint()
}

test "a change to any field of the plan changes the fingerprint" {
  (before, after) = each(
    ("q4", "q3"),
    (`"epsilon": 1`, `"epsilon": 1.000001`),
    (`"cap": 2`, `"cap": 3`),
    (`"weight": 3`, `"weight": 4`),
    (`"cap": 2`, `"cap": 2, "from": "logins"`),
    (`"cap": 2`, `"cap": 2, "from": "forms"`),
    ("forms", "claims"),
    ("Utah", "Iowa"),
    ("West", "Far West"),
  )

  changed = read_counts(counts_csv.replace(before, after), plan_json.replace(before, after))
  expect changed.fingerprint() != read_counts(counts_csv).fingerprint()
}

test "each count gets its own noise, at its table's scale" {
  counts = read_counts(counts_csv)
  scales = counts.plan.scales()
  for noise in [[1, 2, 3], [4, 5, 6], [7, 8, 9], [-1, -2, -3]] {
    Sampler.draw.answer_next(noise.map(value => Noise(value)))
  }

  states = counts.measure(scales, secret).flat_map(states => states)
  expect states.flat_map(each => [each.state.noisy] + each.districts.map(one => one.noisy))
    == [27651, 18252, 9403, 3136, 3125, 18, 3087, 2218, 879, 304, 303, -3]
  expect Sampler.draw.calls.map(call => call.args.scale)
    == [scales[0], scales[0], scales[1], scales[1]]
  expect Sampler.draw.calls.all(call => call.args.secret == secret.bytes)
}

test "no two draws share a label, even in releases that differ by one count or by name" {
  for counts in [
    read_counts(counts_csv),
    read_counts(counts_csv.replace("West,0", "West,1")),
    read_counts(counts_csv, plan_json.replace("q4", "q3")),
  ] {
    _ = counts.measure(counts.plan.scales(), secret)
  }

  expect Set.of(Sampler.draw.calls.map(call => call.args.label)).size == 12
}
