const four: List<District> = [
  District { state: "Ohio", name: "North" },
  District { state: "Ohio", name: "South" },
  District { state: "Utah", name: "East" },
  District { state: "Utah", name: "West" },
]

// Returns what's kept in each district. The uses are given to `keep` last first, so that the order
// in which they were seen can't pass for the plan's.
fn kept(person: Str, uses: [Int], cap: Cap, districts: [District] = four) -> List<Int> {
  var by_place = Map<Place, Uses>(), counts = List.filled(uses.size, 0)
  for place, count in reverse uses { by_place[place] = count }
  for (place, count) in keep(person, by_place, cap, districts) { counts[place] += count }
  counts
}

test "uses within the cap are all kept" {
  expect kept("ann", [3, 0, 1, 2], each(6, 7)) == [3, 0, 1, 2]
  expect kept("ann", [0, 0, 0, 0], 1) == [0, 0, 0, 0]
}

test "what's left after rounding down goes to the largest remainders" {
  expect kept("ann", [6, 1, 2, 0], 4) == [3, 0, 1, 0]
  expect kept("ann", [70, 0, 20, 0], 10) == [8, 0, 2, 0]
  expect kept("ann", [3, 0, 1, 2], 5) == [2, 0, 1, 2]
}

// These were worked out with Python's hashlib.
test "equal remainders go to the lowest hashes" {
  expect ["p1", "p2", "p3", "p4", "p5"].map(person => kept(person, [2, 2, 2, 2], 6))
    == [[1, 1, 2, 2], [1, 1, 2, 2], [2, 1, 2, 1], [1, 2, 2, 1], [2, 1, 2, 1]]
}

test "equal hashes go by the plan's order" {
  same_text = [District { state: "a\nb", name: "c" }, District { state: "a", name: "b\nc" }]
  expect kept("ann", [1, 1], 1, same_text) == [1, 0]
  expect kept("ann", [1, 1], 1, same_text.reversed()) == [1, 0]
}

test "no district gains from ties" {
  var wins = [0; 4]
  for person in 0..4000 {
    for place, count in kept("{person}", [1, 1, 1, 1], 1) { wins[place] += count }
  }

  // The standard deviation is 27.
  expect wins.all(count => 900 <= count <= 1100)
}

// Millions of rows can add up to this many, and a float couldn't tell these remainders apart.
test "the shares are exact where the cap times the uses passes 64 bits" {
  many = 3_000_000_000_000_000
  expect kept(each("ann", "bob", "cy"), [many, many + 1, many, 0], 1_000_000)
    == [333_333, 333_334, 333_333, 0]
}
