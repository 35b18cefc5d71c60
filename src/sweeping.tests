fn hundreds(input: Int) -> Text { "{input / 100}" }

fn seeds_at(inputs: [Int]) -> Seeds {
  landmarks = inputs.map(input => seeding.Landmark(input))
  Seeds { from: inputs[0], to: inputs[inputs.size - 1], radius: 0, landmarks }
}

fn changes(found: Sweep) -> List<Int> {
  transitions_between(found.runs).map(transition => transition.after.input)
}

test "two seeds are enough to find each change between them" {
  found = sweep(seeds_at([0, 250]), 10, hundreds)
  expect found.runs == [
    Run { first: 0, last: 99, label: "0" },
    Run { first: 100, last: 199, label: "1" },
    Run { first: 200, last: 250, label: "2" },
  ]

  expect transitions_between(found.runs)[0] == Transition {
    before: Probe { input: 99, label: "0" },
    after: Probe { input: 100, label: "1" },
  }
}

test "steps are found anywhere in an Int, and no input is probed twice" (steps: Set<Int>) {
  var probed = Set<Int>()
  found = sweep(seeds_at([Int.min_value(), Int.max_value()]), steps.size, input => {
    expect not probed.has(input)
    probed.add(input)
    "{steps.count(step => step <= input)}"
  })

  expect changes(found) == steps.keys().filter(step => step > Int.min_value()).sorted()
  expect found.probe_count == probed.size
  expect found.probe_count <= 2 + 64 * steps.size
}

test "a label that comes back is seen only if a probe lands in between" {
  expect changes(sweep(seeds_at([0, 45, 99]), 10, input => "{40 <= input < 50}")) == [40, 50]
  expect changes(sweep(seeds_at([0, 99]), 10, input => "{40 <= input < 50}")) == []
}

test "past its limit, a sweep still probes its seeds and invents no transition" {
  found = sweep(seeds_at([0, 999, 5000]), 2, hundreds)
  expect changes(found) == [100, 200]
  expect found.runs.last() == Run { first: 5000, last: 5000, label: "50" }
}

data Refused { input: Int }

test "a formatter's failure reaches the caller" {
  expect sweep(seeds_at([0, 9]), 10, input => if input == 4 {
    fail Refused { input }
  } else {
    "{input}"
  }) fails Refused { input: 4 }
}
