// Why the most crews at each station give the most cover to a need that any kind meets.
part of baseline

// The part of a need's cover that stands at home at these stations.
spec fn cover_from(
  group: Group,
  assignments: [Assignment],
  need: TownNeed,
  stations: [Text],
) -> Int {
  require assignments.size == group.vehicles.size

  range_list(0, group.vehicles.size).count(at => {
    assignments[at].duty is :home
      and promises.is_in_reach(need, group.vehicles[at].station)
      and stations.has(group.vehicles[at].station)
  })
}

proof fn most_crews_give_most_cover(
  group: Group,
  best: List<Assignment>,
  stations: [Text],
  need: TownNeed,
) {
  require promises.stays_home(group, best), need.kinds.size == 0
  require every vehicle in group.vehicles { stations.has(vehicle.station) }
  require every station in stations { promises.crews_the_most(group, best, station) }
  claim every rival: List<Assignment> {
    if promises.stays_home(group, rival) {
      promises.vehicles_in_reach(group, rival, need)
        <= promises.vehicles_in_reach(group, best, need)
    }
  } by {
    compare_by_station(group, best, rival, need, stations)
  }
}

proof fn compare_by_station(
  group: Group,
  best: [Assignment],
  rival: [Assignment],
  need: TownNeed,
  stations: [Text],
) {
  require best.size == group.vehicles.size, rival.size == group.vehicles.size
  require every station in stations {
    promises.crewed_at(group, rival, station) <= promises.crewed_at(group, best, station)
  }

  claim cover_from(group, rival, need, stations) <= cover_from(group, best, need, stations)
  decreases stations.size

  if stations.size > 0 {
    compare_by_station(group, best, rival, need, stations[..stations.size - 1])
    last_station_adds_its_crews(group, best, need, stations)
    last_station_adds_its_crews(group, rival, need, stations)
  }
}

proof fn last_station_adds_its_crews(
  group: Group,
  assignments: [Assignment],
  need: TownNeed,
  stations: [Text],
) {
  require assignments.size == group.vehicles.size, stations.size > 0

  spec rest = stations[..stations.size - 1]
  spec last = stations[stations.size - 1]
  spec counts = promises.is_in_reach(need, last) and not rest.has(last)
  claim cover_from(group, assignments, need, stations)
    == cover_from(group, assignments, need, rest)
      + if counts { promises.crewed_at(group, assignments, last) } else { 0 }
}
