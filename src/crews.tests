import ./samples { add_brigade, add_request, empty_group }

fn sample() -> Group {
  var group = empty_group()
  add_brigade(edit group, "A", [4], ["leader", "driver", "driver saw"])
  add_brigade(edit group, "B", [], ["leader"])
  add_request(edit group, "North", 1)
  group
}

fn describe(group: Group, crew: Crew) -> List<Text> {
  crew.map(seats => "{seats.count} of {seats.pool.map(at => group.volunteers[at].name).join(" ")}")
}

test "a home crew comes from its own brigade's rested volunteers, most rested first" {
  var group = sample()
  group.stations[0].minutes_to["B"] = 1
  group.volunteers[1].rest_hours = 9
  group.volunteers[2].rest_hours = 11
  group.volunteers[2].stays_in_group = true
  expect describe(group, Roster(group).home_crew(group.vehicles[0]))
    == ["1 of a1", "1 of a3", "2 of a3 a1"]
}

test "a loan's crew may come from nearby, but has nobody who stays in the group" {
  var group = sample()
  group.stations[0].minutes_to["B"] = 15
  group.volunteers[1].stays_in_group = true
  group.requests[0].specialists = ["saw"]
  expect describe(group, Roster(group).loan_crew(group.vehicles[0], group.requests[0]))
    == ["1 of a1 b1", "1 of a3", "1 of a3", "1 of a1 a3 b1"]

  group.stations[1].minutes_to["A"] = 16
  expect describe(group, Roster(group).loan_crew(group.vehicles[0], group.requests[0]))[0]
    == "1 of a1"
}

test "a vehicle suits a request by its kind and its seats" {
  vehicle = Vehicle { name: "A 1", station: "A", crew: 4 }
  request = Request { name: "North", rank: 1, vehicles: 1, min_crew: 4, specialists: ["saw"] }
  expect suits(vehicle, request)
    and suits(vehicle, Request { ..request, kinds: ["light", "tanker"] })
  expect not suits(vehicle, Request { ..request, kinds: ["light"] })
  expect not suits(vehicle, Request { ..request, min_crew: 5 })
  expect not suits(vehicle, Request { ..request, drivers: each(3, Int.max_value()) })
  expect not suits(Vehicle { ..vehicle, stays_in_group: true }, request)
}

test "a crew that's one short takes no seats" {
  group = sample()
  var matching = Matching(group.volunteers.size)
  expect not seat_crew(edit matching, Roster(group).home_crew(group.vehicles[0]))
  expect matching.seats.is_empty()
}
