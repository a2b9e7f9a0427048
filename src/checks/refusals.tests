import ../planner { plan }
import ../samples { add_brigade, add_request, add_town, empty_group }

// South would take Ash's only vehicle, and nobody can use a saw. North can have the other vehicle.
fn sample() -> Group {
  var group = empty_group()
  add_brigade(edit group, "A", [4], ["leader", "driver", "", ""])
  add_brigade(edit group, "B", [2], ["leader", "driver"])
  add_town(edit group, "Ash", 1, ["A"])
  for name in ["North", "South"] { add_request(edit group, name, 1) }
  group.requests[1].specialists = ["saw"]
  group
}

fn way_past(draft: Draft) -> List<Assignment> {
  var way = draft.assignments
  way[0].duty = :lent("South")
  way[0].crew.truncate(3)
  way
}

test "a refusal has to name both a skill and a town, if both are in the way" {
  var draft = plan(sample())
  expect are_explained(sample(), draft, [way_past(draft)])
  draft.unmet[0].obstacle =
    :blocked(each(Blockers { skills: ["saw"], towns: [] }, Blockers { skills: [], towns: ["Ash"] }))
  expect not are_explained(sample(), draft, [way_past(draft)])
}

test "the way past an obstacle has to keep every rule that the refusal doesn't name" {
  draft = plan(sample())
  var way = way_past(draft)
  match each(0..5) {
    0 => _ = way[0].crew.remove(each(0..3))
    1 => way[0].crew[2].volunteer = each("a1", "a stranger")
    2 => way[1].crew.truncate(1)
    3 => way[1].duty = :home
    else => way[0] = draft.assignments[0]
  }

  expect not are_explained(sample(), draft, [way])
}
