fn exact(name: Str, count: Count) -> Figure { Figure { name, count, low: count, high: count } }

fn state_of(districts: [Count]) -> StateFigures {
  StateFigures(
    exact("state", districts.sum()),
    List.filled_by(districts.size, i => exact("{i}", districts[i])),
  )
}

fn counts_of(districts: [Count], step: Step) -> (Int, List<Count>) {
  figures = round_state(state_of(districts), step)
  (figures.state.count, figures.districts.map(district => district.count))
}

test "counts go to their nearest multiples where those add up, and a half goes up" {
  expect counts_of([18_285, 1163], 10) == (19_450, [18_290, 1160])
  expect counts_of([15, 20, 0], 10) == (40, [20, 20, 0])
  expect counts_of([1], 3) == (0, [0])
  expect counts_of([2], 3) == (3, [3])
}

test "where they don't, the districts that lose least by it go the other way" {
  expect counts_of([13, 14], 10) == (30, [10, 20])
  expect counts_of([17, 16], 10) == (30, [20, 10])
  expect counts_of([0, 4, 30, 3, 4, 2, 3], 10) == (50, [0, 10, 30, 0, 10, 0, 0])
}

test "of equal remainders, the first go up" {
  expect counts_of([5, 25, 15, 5], 10) == (50, [10, 30, 10, 0])
}

test "many small districts still add up to their state" {
  expect counts_of(List.filled(2000, 1), 1000)
    == (2000, List.filled_by(2000, i => Count(if i < 2 { 1000 } else { 0 })))
}

// Noise of 10^15 on a state of 10^15 and on all its districts still leaves it below this.
test "the largest counts stay exact" {
  expect counts_of([2_999_999_999_499_999, 500_000], 1_000_000)
    == (3_000_000_000_000_000, [2_999_999_999_000_000, 1_000_000])
}

fn range_of(low: Int, count: Count, high: Int, step: Step) -> (Int, Int) {
  figure = Figure { name: "only", count, low, high }
  rounded = round_state(StateFigures(figure, [figure]), step)
  expect rounded.districts == [rounded.state]
  (rounded.state.low, rounded.state.high)
}

test "a range only widens" {
  expect range_of(18_262, 18_285, 18_310, 1000) == (18_000, 19_000)
  expect range_of(19, 20, 21, 10) == (10, 30)
  expect range_of(10, 15, 20, 10) == (10, 20)
  expect range_of(0, 0, 0, 1_000_000) == (0, 0)
}

// Starts from the nearest multiples, and moves one district at a time until they add up.
fn plain_counts(districts: [Count], step: Step) -> (Int, List<Count>) {
  total = nearest_of(districts.sum(), step)
  var counts = districts.map(count => nearest_of(count, step))
  while counts.sum() != total {
    excess = List.filled_by(counts.size, i => (counts[i] - districts[i], i))
    if counts.sum() < total {
      counts[(excess.min() else panic("there's a district")).1] += step
    } else {
      counts[(excess.max() else panic("there's a district")).1] -= step
    }
  }

  (total, counts.map(count => Count(count)))
}

fn nearest_of(count: Int, step: Step) -> Int {
  below = count - count % step
  if count - below < below + step - count { below } else { below + step }
}

test "the counts agree with a plain model" (drawn: List<u32>, step: Step) {
  districts = drawn.map(count => Count(count))
  expect counts_of(districts, step) == plain_counts(districts, step)
}

test "so do those of every small state, where ties are common" {
  for step in 1..=6 {
    for digits in 0..8 * 8 * 8 * 8 {
      districts = [1, 8, 64, 512].map(place => Count(digits / place % 8))
      expect counts_of(districts, step) == plain_counts(districts, step)
    }
  }
}
