import ./bad_input { BadInput }
import ./samples { counts_csv, plan_json, read_counts, secret }

fn request(name: Str, epsilon: Epsilon, counts_source: Str = counts_csv) -> TrueCounts {
  source = plan_json.replace("2026-q4", name).replace(`"epsilon": 1`, `"epsilon": ` + "{epsilon}")
  read_counts(counts_source, source)
}

test "the budget can be spent exactly, and not a millionth more" {
  var book = Ledger.new(0.3)
  expect book.find_or_add(request("a", 0.1), secret) == 0
  expect book.find_or_add(request("b", 0.200001), secret) fails Refusal.over_budget(0.200001, 0.2)
  expect book.find_or_add(request("b", 0.2), secret) == 1
  expect book.spent() == 0.3
}

test "a repeat is free, even with other random bytes and nothing left" {
  var book = Ledger.new(1)
  _ = book.find_or_add(request("a", 1), secret)
  before = copy book
  expect book.find_or_add(request("a", 1), "other {secret}") == 0
  expect book == before
}

test "a name can't be used again for another plan or other counts" {
  var book = Ledger.new(9)
  _ = book.find_or_add(request("a", 1), secret)
  expect book.find_or_add(request("a", 2), secret) fails Refusal.name_taken
  expect book.find_or_add(
    request("a", 1, counts_csv.replace("305", "306")),
    secret,
  ) fails Refusal.name_taken
}

test "a plan that can't be divided costs nothing" {
  var book = Ledger.new(1)
  expect book.find_or_add(request("a", 0.000001), secret) fails BadInput { .. }
  expect book.spent() == 0
}

test "the largest budget doesn't overflow" {
  most = Epsilon.units(Int.max_value())
  var book = Ledger.new(most)
  _ = book.find_or_add(request("a", most), secret)
  expect book.find_or_add(request("b", most), secret) fails Refusal.over_budget(most, 0)
}

type Small = Int where 1 <= it <= 4
type Steps = List<(Small, Small)> where it.size <= 12

test "matches a simple model" (steps: Steps) {
  var book = Ledger.new(7), costs = Map<Int, Int>()
  for (name, cost) in steps {
    outcome = "{book.find_or_add(request("{name}", Epsilon.units(cost * 1_000_000)), secret)}" catch Refusal(refusal) {
      if refusal is :name_taken { "taken" } else { "over" }
    }

    if not costs.has(name) and costs.values().sum() + cost <= 7 { costs[name] = cost }
    expect outcome == match costs.keys().find(name) {
      none => "over"
      some(at) => if costs[name] == cost { "{at}" } else { "taken" }
    }

    expect book.spent().units == costs.values().sum() * 1_000_000
  }
}
