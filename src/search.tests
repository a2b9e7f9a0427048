import ./problem { Choice, Quota }

// A problem with no crews. Each choice is a vehicle, and the quotas that it serves as digits.
fn puzzle(counts: [Int], choices: [(Int, Str)]) -> Problem {
  var problem = Problem {
    vehicles: 10,
    volunteers: 0,
    quotas: counts.map(count => Quota { count }),
  }

  for at, (vehicle, digits) in choices {
    var serves = List<Size>()
    for digit in digits.bytes { serves.push(digit - '0') }
    for quota in serves { problem.quotas[quota].choices.push(at) }
    problem.choices.push(Choice { vehicle, duty: :home, crew: [], serves })
  }

  problem
}

expect solve(puzzle([0], []), 0) == :found([])
expect solve(puzzle([Int.max_value()], [(0, "0")]), 0) == :impossible

test "one duty can serve two quotas, but one vehicle can't have two duties" {
  expect solve(puzzle([1, 1], [(0, "01")]), 9) == :found([0])
  expect solve(puzzle([1, 1], [(0, "0"), (0, "1")]), 9) == :impossible
}

test "a choice that leads nowhere is undone, if the effort allows" {
  problem =
    puzzle([1, 1, 2], [(0, "01"), (1, "0"), (2, "1"), (0, "2"), (3, "2"), (3, "2"), (3, "2")])
  expect solve(problem, 9) is :found(choices) and choices.has(1) and choices.has(2)
  expect solve(problem, 0) == :gave_up
}
