import ../draft { Duty, Member }
import ../samples { add_brigade, add_need, add_town, assigned, empty_group }

test "only a brigade that lends a vehicle or a person, or moves one, may be a crew down" {
  var group = empty_group()
  add_brigade(edit group, "A", [2, 2], ["leader", "driver"])
  add_brigade(edit group, "B", [2], ["leader"])
  var assignments = assigned(group, [Duty.uncrewed; 3])
  assignments[2].duty = :lent("North")
  assignments[2].crew = [Member { volunteer: "b1", role: :leader }]
  expect not bystanders_keep_crews(group, Roster(group), assignments)

  match each(0..4) {
    0 => assignments[0].duty = :home
    1 => assignments[0].duty = :lent("North")
    2 => assignments[0].duty = :moved("B")
    else => assignments[2].crew.push(Member { volunteer: "a2", role: :driver })
  }

  expect bystanders_keep_crews(group, Roster(group), assignments)
}

test "a brigade may be a crew down if it crews a vehicle that a need for its kind can't spare" {
  var group = empty_group()
  add_brigade(edit group, "A", [3, 2, 2], ["leader", "leader", "driver", "driver"])
  for edit vehicle in group.vehicles[1..] { vehicle.kind = "light" }
  add_town(edit group, "Ash", 1, ["A"])
  (kind, vehicles) = (each("tanker", "light"), each(0, 1))
  add_need(edit group.towns[0], kind, vehicles)
  var assignments = assigned(group, [Duty.uncrewed; 3])
  assignments[0].duty = :home
  expect bystanders_keep_crews(group, Roster(group), assignments)
    == (kind == "tanker" and vehicles == 1)
}
