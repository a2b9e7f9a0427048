import json
import ./draft { Draft }
import ./planner { plan }
import ./report
import ./samples { add_brigade, add_request, add_volunteers, empty_group }

// Ash and Birch are 10 minutes apart. North asks for one vehicle, and there's only "Ash 1".
fn ash_and_birch(at_ash: [(Str, Str)], at_birch: [(Str, Str)]) -> Group {
  var group = empty_group()
  group.rules.max_muster_minutes = 20
  add_brigade(edit group, "Ash", [2], [])
  add_brigade(edit group, "Birch", [], [])
  group.stations[0].minutes_to["Birch"] = 10
  add_volunteers(edit group, "Ash", at_ash)
  add_volunteers(edit group, "Birch", at_birch)
  for edit person in group.volunteers { person.rest_hours = 12 }
  add_request(edit group, "North", 1)
  group
}

test "a team whose own driver has to lead is marked, straight after its crew" {
  draft = plan(ash_and_birch([("Ann", "leader driver")], [("Bob", "driver")]))
  expect draft.assignments[0].lacks_own_driver
  expect report.text(draft)
    .contains("\n      crew: Ann (leader), Bob (driver)\n      no driver from its own brigade\n")
  expect json.encode(draft).contains(`"lacks_own_driver":true`)
}

test "a draft that was saved before there was a mark still opens" {
  draft = plan(ash_and_birch([("Ann", "driver")], [("Bob", "leader")]))
  saved = json.encode(draft).replace(`,"lacks_own_driver":false`, "")
  expect not saved.contains("lacks_own_driver") and json.decode<Draft>(saved) == draft
}
