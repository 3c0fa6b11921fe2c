fn noisy_state(state: Noisy, districts: [Noisy]) -> NoisyState {
  NoisyState {
    state: Measurement { name: "state", noisy: state },
    districts: List.filled_by(districts.size, i => Measurement {
      name: "{i}",
      noisy: districts[i],
    }),
  }
}

fn counts_of(state: Noisy, districts: [Noisy]) -> (Int, List<Count>) {
  figures = reconcile(noisy_state(state, districts), 0)
  (figures.state.count, figures.districts.map(district => district.count))
}

expect counts_of(100, [30, 30, 48]) == (102, [28, 28, 46])
expect counts_of(20, [-9, 1, 28]) == (20, [0, 0, 20])
expect counts_of(-5, [3, -1]) == (0, [0, 0])
expect counts_of(9, [-4, -4]) == (3, [1, 2])

// A half is rounded toward the state's own count, from either side.
expect counts_of(10, [11]) == (10, [10])
expect counts_of(10, [9]) == (10, [10])

test "the largest and smallest noisy counts don't overflow" {
  state = each(-max_noisy, max_noisy)
  (total, counts) = counts_of(state, List.filled(10_000, each(-max_noisy, max_noisy)))
  expect counts.sum() == total
}

test "counts that already agree are left alone" (first: u32, rest: List<u32>) {
  districts: List<Noisy> = ([first] + rest).map(count => Int(count))
  (total, counts) = counts_of(districts.sum(), districts)
  expect total == districts.sum()
  expect counts.map(count => Int(count)) == districts.map(count => Int(count))
}

test "no district always wins the ties" {
  expect counts_of(30, [10, 10, 9]).1 == [11, 10, 9]
  expect counts_of(31, [10, 10, 10]).1 == [10, 11, 10]
  expect counts_of(32, [10, 10, 11]).1 == [10, 10, 12]
}

type Small = Int where -12 <= it <= 12

test "no other way to share the total is closer" (state: Small, a: Small, b: Small, c: Small) {
  (total, counts) = counts_of(state, [a, b, c])
  distance = (counts[0] - a).pow(2) + (counts[1] - b).pow(2) + (counts[2] - c).pow(2)
  for x in 0..=total {
    for y in 0..=total - x {
      expect distance <= (x - a).pow(2) + (y - b).pow(2) + (total - x - y - c).pow(2)
    }
  }
}

test "a range stops at zero, and stretches to hold its count" {
  figures = reconcile(noisy_state(20, [-9, 1, 28]), 5)
  expect figures.state == Figure { name: "state", count: 20, low: 15, high: 25 }
  expect figures.districts == [
    Figure { name: "0", count: 0, low: 0, high: 0 },
    Figure { name: "1", count: 0, low: 0, high: 6 },
    Figure { name: "2", count: 20, low: 20, high: 33 },
  ]
}
