import ./noise { Sampler }
import ./reconcile { Figure }
import ./samples { counts_csv, plan_json, read_counts, secret }

fn Release.figures(self) -> List<Figure> {
  @tables.flat_map(each => each.states).flat_map(each => [each.state] + each.districts)
}

const example_counts = [27650, 18250, 9400, 3132, 3120, 12, 3080, 2210, 870, 305, 305, 0]

test "with next to no privacy, the figures are the true counts" {
  made =
    make(read_counts(counts_csv, plan_json.replace(`"epsilon": 1`, `"epsilon": 100000`)), secret)
  expect made.figures().map(figure => (Int(figure.count), figure.low, figure.high))
    == example_counts.map(count => (count, count, count))
}

test "a table has its share of the budget, and a margin of three scales" {
  expect make(read_counts(), secret).tables.map(each => "{each.name} {each.epsilon} {each.margin}")
    == ["logins 0.750000 80", "forms 0.250000 48"]
}

test "different true counts with the same noisy counts give the same figures" {
  for _ in 0..4 { Sampler.draw.answer_next([9, 2, -30]) }
  first = make(read_counts(), secret)

  Sampler.draw.answer_next([2, -5, -30])
  for _ in 0..3 { Sampler.draw.answer_next([9, 2, -30]) }
  expect make(read_counts(counts_csv.replace("18250", "18257")), secret).figures()
    == first.figures()
}

// The secrets are fixed, so this can't fail by luck. 95% of 2,000 is 1,900, give or take 10.
test "every range holds its true count about 95 times in 100, or more" {
  set_time_limit(120s)
  counts_and_plan = read_counts()
  var hits = List.filled(example_counts.size, 0)
  for round in 0..2000 {
    for i, figure in make(counts_and_plan, "{secret}{round}").figures() {
      if figure.low <= example_counts[i] <= figure.high { hits[i] += 1 }
    }
  }

  expect hits.all(count => 1870 <= count < 2000)
}
