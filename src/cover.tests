import ./model
import ./samples { add_brigade, add_town, empty_group, tiny_group }

fn cover_in(group: Group) -> List<Int> {
  cover_before(group, crewed_at_home(Roster(group))).map(count => Int(count))
}

test "a vehicle with no crew of its own isn't cover" {
  var group = empty_group()
  add_brigade(edit group, "A", [2, 2], ["leader driver", "leader driver", ""])
  add_brigade(edit group, "B", [2], ["leader driver", ""])
  add_town(edit group, "Ash", 2, ["A", "B"])
  add_town(edit group, "Box", 1, ["B"])
  expect cover_in(group) == [1, 0]
}

test "two small crews are counted ahead of one large one" {
  var group = empty_group()
  add_brigade(
    edit group,
    "A",
    [4, 2, 2, Int.max_value()],
    ["leader driver", "leader", "driver", "leader"],
  )
  add_town(edit group, "Ash", 2, ["A"])
  expect cover_in(group) == [2]
}

test "the cover is the most that any choice of crews gives" {
  for seed in 0..1000 {
    group = tiny_group(u64(seed))
    expect (seed, cover_in(group)) == (seed, model.best_cover_at_home(group))
  }
}
