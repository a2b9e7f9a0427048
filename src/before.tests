import ./drawn_groups { demanding_group, few_crews, large_brigade, tiny_group }
import ./model
import ./samples { add_brigade, add_town, empty_group }

fn befores_in(group: Group) -> List<Int> {
  confirmed_start(group, Roster(group)).before.map(count => Int(count))
}

test "a vehicle with no crew of its own isn't cover" {
  var group = empty_group()
  add_brigade(edit group, "A", [2, 2], ["leader driver", "leader driver", ""])
  add_brigade(edit group, "B", [2], ["leader driver", ""])
  add_town(edit group, "Ash", 2, ["A", "B"])
  add_town(edit group, "Box", 1, ["B"])
  expect befores_in(group) == [1, 0]
}

test "two small crews are counted ahead of one large one" {
  var group = empty_group()
  add_brigade(
    edit group,
    "A",
    [4, 2, 2, Int.max_value()],
    ["leader driver", "leader", "driver", "leader"],
  )
  add_town(edit group, "Ash", 2, ["A"])
  expect befores_in(group) == [2]
}

test "a basic need's Before is the most that any choice of crews gives" {
  for seed in 0..1000 {
    group = tiny_group(u64(seed))
    expect (seed, befores_in(group)) == (seed, model.best_cover_at_home(group))
  }
}

test "Before is the most that a large brigade can crew, when its vehicles need different licences" {
  group = large_brigade(u64(each(0..300)))
  expect befores_in(group) == model.best_cover_at_home(group)
}

test "a further need's Before is the most that the needs ahead of it leave it" {
  var outbid = 0
  for seed in 0..1300 {
    group = if seed < 300 { few_crews(u64(seed)) } else { demanding_group(u64(seed)) }

    before = befores_in(group)
    expect (seed, before) == (seed, model.best_cover_at_home(group))

    var undemanding = copy group
    for edit town in undemanding.towns {
      for edit need in town.also_needs { need.vehicles = 0 }
    }

    if befores_in(undemanding) != before { outbid += 1 }
  }

  expect outbid > 50
}
