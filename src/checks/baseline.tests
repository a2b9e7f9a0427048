import ../draft { Member }
import ../samples { add_brigade, add_request, add_town, empty_group }

test "cover is confirmed only by a real crew at home, and a ceiling above it" {
  var group = empty_group()
  add_brigade(edit group, "A", [2], ["leader", "driver"])
  add_town(edit group, "Ash", 1, ["A"])
  add_request(edit group, "North", 1)
  crew: List<Member> = [
    Member { volunteer: "a1", role: :leader },
    Member { volunteer: "a2", role: :driver },
  ]
  var best: List<Assignment> = [Assignment { vehicle: "A 1", duty: :home, crew }]
  var ceilings = Map<Text, Ceiling>()
  ceilings["A"] = Ceiling { weights: Map.of_pairs([("a1", 1), ("a2", 1)]), crew_weight: 2 }
  expect confirm(group, best, ceilings, [1])
  expect not confirm(group, best, ceilings, [0]) and not confirm(group, best, ceilings, [2])

  match each(0..4) {
    0 => best[0] = Assignment { vehicle: "A 1", duty: :uncrewed, crew: [] }
    1 => best[0].duty = :lent("North")
    2 => group.volunteers[0].rest_hours = 9
    else => ceilings = Map()
  }

  expect not confirm(group, best, ceilings, [each(0, 1)])
}
