// main.tests compares a whole report. These are the lines that its example doesn't have.

expect obstacle_lines(:too_few_vehicles(VehicleShortage { wanted: 2, suitable: 1 }))
  == ["  missing vehicles: it asks for 2, and the group has 1 suitable"]

expect obstacle_lines(:too_few_vehicles(VehicleShortage { wanted: 2, suitable: 2 }))[0]
  .ends_with("has 2 suitable, but earlier requests leave too few of them")

expect cover_lines([Cover("Ash", 1, 0, 1)])[1].ends_with("1  existing gap, now closed")

test "a refusal that isn't certain says so" {
  obstacle = Obstacle.blocked(Blockers { skills: ["leader", "firefighter"], towns: [] })
  expect unmet_lines(Unmet { request: "North", obstacle, is_certain: false }) == [
    "North",
    "  missing skill: leader, firefighter",
    "  not certain: a search with more effort might find a way",
  ]
}
