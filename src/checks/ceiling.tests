// The proof shows that a ceiling never rules out too much. These show that it rules out something.
import ../crewing
import ../drawn_groups { large_brigade, odd_brigade }
import ../samples { add_brigade, empty_group }

fn brigade_of(people: [Str]) -> Group {
  var group = empty_group()
  add_brigade(edit group, "A", [2, 2], people)
  group
}

fn ceiling_of(weights: [Size], crew_weight: Size) -> Ceiling {
  var ceiling = Ceiling { weights: Map(), crew_weight }
  for at, weight in weights { ceiling.weights["a{at + 1}"] = weight }
  ceiling
}

test "equal weights show that there are too few people" {
  group = brigade_of(["leader driver", "leader driver", "leader driver"])
  expect ceiling_of([1, 1, 1], 2).rules_out(group, "A", 2)
  expect not ceiling_of([1, 1, 1], each(0..9)).rules_out(group, "A", 1)
}

test "a heavy driver shows that there are too few drivers" {
  ceiling = ceiling_of([1, 1, 2, 1], 3)
  expect ceiling.rules_out(brigade_of(["leader", "leader", "driver", ""]), "A", 2)
  expect not ceiling.rules_out(brigade_of(["leader", "leader", "driver", "driver"]), "A", 2)
}

test "a ceiling is always found for one crew more than was counted" {
  for seed in 0..5000 {
    group = if seed < 300 { large_brigade(u64(seed)) } else { odd_brigade(u64(seed)) }
    roster = Roster(group)
    one_more = crewing.most_at_home(roster).size + 1
    expect (seed, find(roster, "A", one_more).rules_out(group, "A", one_more)) == (seed, true)
  }
}
