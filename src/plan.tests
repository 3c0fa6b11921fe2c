const source = """
  \{"name": "q4", "epsilon": 1,
   "tables": [\{"name": "logins", "cap": 10, "weight": 2}, \{"name": "forms", "cap": 1}],
   "states": [\{"name": "Ohio", "districts": ["North", "South"]},
              \{"name": "Utah", "districts": ["North"]}]}
  """

// Returns what's wrong with the plan after one edit.
fn problem_with(before: Str, after: Str) -> Text {
  _ = parse(source.replace(before, after)).scales() catch e { return e.message }
  "nothing"
}

expect parse(source).scales()
  == [Scale { sensitivity: 20, epsilon: 0.666667 }, Scale { sensitivity: 2, epsilon: 0.333333 }]

test "a name can't be listed twice" {
  expect problem_with("forms", "logins") == `"logins" is twice among the tables`
  expect problem_with("Utah", "Ohio") == `"Ohio" is twice among the states`
  expect problem_with("South", "North") == `"North" is twice among the districts of "Ohio"`
}

test "an epsilon is positive, and is never rounded" {
  expect problem_with(`"epsilon": 1`, `"epsilon": 0`) == `"epsilon": must be above 0`
  expect problem_with(`"epsilon": 1`, `"epsilon": -1`) == `"epsilon": must be above 0`
  expect problem_with(`"epsilon": 1`, `"epsilon": 0.1234567`)
    == `"epsilon": must have at most 6 digits after the point`
  expect problem_with(`"epsilon": 1`, `"epsilon": 0.000001`)
    == `the share of "forms" is below 0.000001`
}

test "other mistakes are refused with their place" {
  expect problem_with(`"cap": 10`, `"cap": 0`) == `"tables[0].cap": must be 1 to 1000000`
  expect problem_with(`"weight": 2`, `"weight": 0`) == `"tables[0].weight": must be at least 1`
  expect problem_with(`"weight"`, `"wieght"`)
    == `"tables[0]": line 2: wieght isn't allowed here. Did you mean weight?`
  expect problem_with(`["North"]`, `[]`) == `"states[1].districts": can't be empty`
  expect problem_with(`"q4"`, `" "`) == `"name": can't be blank`
}

test "a table takes the rows of its own name, unless it's from another" {
  expect parse(source).tables.map(each => "{each.rows_name()}") == ["logins", "forms"]
  shared = parse(source.replace(`"cap": 1}`, `"cap": 1, "from": "visits"}`))
  expect shared.tables.map(each => "{each.rows_name()}") == ["logins", "visits"]
  expect problem_with(`"weight": 2`, `"from": " "`) == `"tables[0].from": can't be blank`
}

test "each share is within a millionth of its weight's" (epsilon: Cost, tables: Tables) {
  plan = Plan { ..parse(source), epsilon, tables }
  whole = tables.sum(each => i128(each.weight))
  scales = plan.scales() catch _ {
    expect tables.any(each => i128(epsilon.units) * each.weight < whole)
    return
  }

  for i, each in tables {
    expect 0 <= scales[i].epsilon.units - i128(epsilon.units) * each.weight / whole <= 1
  }
}
