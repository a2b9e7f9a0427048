import ./samples { add_brigade, add_need, add_town, empty_group }

fn sample() -> Group {
  var group = empty_group()
  add_brigade(edit group, "A", [2], [])
  add_town(edit group, "Ash", 1, ["A"])
  add_town(edit group, "Box", 1, ["B"])
  for kind in ["tanker", "pumper"] { add_need(edit group.towns[0], kind) }
  add_need(edit group.towns[1], "tanker")
  group
}

test "a further need follows its town in the table, and every town in priority" {
  needs = needs_of(sample())
  expect needs.map(need => need.label())
    == ["Ash", "Ash (tanker)", "Ash (pumper)", "Box", "Box (tanker)"]
  expect by_priority(needs) == [0, 3, 1, 2, 4]
}

test "a vehicle counts for every need whose kinds and time it fits" {
  var group = sample()
  tanker = sample().vehicles[0]
  expect served_by(needs_of(group), tanker, :home) == [0, 1]
  expect served_by(needs_of(group), tanker, :moved("B")) == [3, 4]
  expect served_by(needs_of(group), tanker, each(Duty.uncrewed, Duty.lent("North"))) == []
  group.towns[0].also_needs[0].within_minutes = 19
  group.towns[0].also_needs[1].kinds = []
  expect served_by(needs_of(group), tanker, :home) == [0, 2]
}

test "a town is reached up to its limit, and only from the stations that it lists" {
  var need = copy needs_of(sample())[0]
  expect need.is_reached_from("A") and not need.is_reached_from("B")
  need.minutes_from["A"] = 21
  expect not need.is_reached_from("A")
}
