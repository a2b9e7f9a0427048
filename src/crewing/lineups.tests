import random
import ../drawn_groups { mixed_fleets }
import ../model
import ../samples { add_brigade, empty_group }

test "four people can take out two light units or one tanker" {
  var group = empty_group()
  add_brigade(edit group, "A", [3, 2, 2, 4], ["leader", "leader", "driver", "driver"])
  serves: List<List<Size>> = [[0, 1], [0], [0], [0, 1]]
  fleet: List<Size> = [0, 1, 2, 3]
  expect worth_trying(Roster(group), fleet, [], serves) == [[1, 2], [0]]
  expect worth_trying(Roster(group), fleet, [2], serves) == [[2, 1]]
}

test "no set of vehicles that a brigade can crew does better than all of its lineups" {
  var with_a_choice = 0
  for seed in 0..500 {
    var rng = random.new(u64(seed))
    group = mixed_fleets(u64(seed))
    serves = group.vehicles.map(_ => List.filled(1, Size(rng.below(3))))
    roster = Roster(group)
    possible = model.crewable_fleets(group, 1)
      .map(fleet => fleet.map(vehicle => Size(group.vehicles.find(vehicle) else panic("listed"))))
    required = possible[rng.below(possible.size)].first_items(seed % 2)
    found = worth_trying(roster, roster.fleet_at("A"), required, serves)
    rivals = possible.filter(rival => required.all(at => rival.has(at)))
    expect found.all(lineup => rivals.has(lineup.sorted()))
    for rival in rivals {
      expect found.any(lineup => {
        merit(group, lineup) >= merit(group, rival)
          and serves.all(
            sort => lineup.count(at => serves[at] == sort) >= rival.count(at => serves[at] == sort)
          )
      })
    }

    if found.size > 1 { with_a_choice += 1 }
  }

  expect with_a_choice > 200
}
