// Groups that are drawn from a seed, each sort so that a different rule is put under strain. Some
// tests name a seed that once showed a bug, so changing what a seed draws would lose those cases.
import random
import ./group { Amount, FurtherNeed, Group, Name, Request, Station, Vehicle, Volunteer }
import ./samples { add_brigade, add_need, add_request, add_town, empty_group }

// A group that's small enough to try every deployment, and so short of everything that it matters.
pub fn tiny_group(seed: u64) -> Group {
  var rng = random.new(seed), group = empty_group()
  stations = ["A", "B", "C"][..rng.between(1, 3)]
  for name in stations {
    var station = Station { name }
    for other in stations {
      if rng.chance(0.6) { station.minutes_to[other] = [15, 16, 30, 31][rng.below(4)] }
    }

    group.stations.push(station)
  }

  for at in 0..rng.between(0, 4) {
    add_town(edit group, "Town {at}", [0, 1, 1, 1, 2][rng.below(5)], [])
    for station in stations {
      if rng.chance(0.85) { group.towns[at].minutes_from[station] = rng.between(19, 21) }
    }
  }

  for at in 0..rng.between(2, 4) {
    group.vehicles.push(Vehicle {
      name: "Truck {at}",
      station: stations[rng.below(stations.size)],
      crew: rng.between(2, 4),
      kind: if rng.chance(0.7) { "tanker" } else { "light" },
      licence: if rng.chance(0.7) { "driver" } else { "heavy" },
      stays_in_group: rng.chance(0.1),
    })
  }

  for at in 0..rng.between(6, 20) {
    var skills = List<Name>()
    for (skill, share) in [("leader", 0.5), ("driver", 0.6), ("heavy", 0.4), ("saw", 0.2)] {
      if rng.chance(share) { skills.push(skill) }
    }

    group.volunteers.push(Volunteer {
      name: "Person {at}",
      station: group.vehicles[at % group.vehicles.size].station,
      rest_hours: if rng.chance(0.1) { 9 } else { rng.between(10, 12) },
      skills,
      stays_in_group: rng.chance(0.1),
    })
  }

  for at in 0..rng.between(1, 3) {
    group.requests.push(Request {
      name: "Request {at}",
      rank: rng.between(1, 3),
      vehicles: if rng.chance(0.75) { 1 } else { 2 },
      kinds: if rng.chance(0.7) { [] } else { ["tanker"] },
      min_crew: if rng.chance(0.8) { 2 } else { 3 },
      drivers: if rng.chance(0.7) { 1 } else { 2 },
      specialists: if rng.chance(0.75) { [] } else { ["saw"] },
    })
  }

  group
}

// Five tiny groups that share their requests. With no roads between them, the model can take them
// one at a time, and the search still has to take them together.
pub fn valleys(seed: u64) -> List<Group> {
  var parts = List.filled_by(5, at => tiny_group(seed * 5 + u64(at)))
  for at, edit valley in parts {
    add_to_names(edit valley, " in valley {at}")
    valley.requests.clear()
    for vehicles in [5, 2, 1] { add_request(edit valley, "Request for {vehicles}", vehicles) }
    valley.requests[0].drivers = Int(seed % 2) + 1
    valley.requests[Int(seed % 3)].specialists = ["saw"]
  }

  parts
}

fn add_to_names(edit group: Group, suffix: Str) {
  for edit station in group.stations {
    station.name = station.name + suffix
    station.minutes_to = add_to_keys(station.minutes_to, suffix)
  }

  for edit town in group.towns {
    town.name = town.name + suffix
    town.minutes_from = add_to_keys(town.minutes_from, suffix)
  }

  for edit vehicle in group.vehicles {
    vehicle.name = vehicle.name + suffix
    vehicle.station = vehicle.station + suffix
  }

  for edit person in group.volunteers {
    person.name = person.name + suffix
    person.station = person.station + suffix
  }
}

fn add_to_keys(times: Map<Text, Amount>, suffix: Str) -> Map<Text, Amount> {
  Map.of_pairs(times.map((station, minutes) => (station + suffix, minutes)))
}

// One group made of parts that have the same rules and requests.
pub fn joined(parts: [Group]) -> Group {
  Group {
    ..parts[0],
    stations: parts.flat_map(each => each.stations),
    towns: parts.flat_map(each => each.towns),
    vehicles: parts.flat_map(each => each.vehicles),
    volunteers: parts.flat_map(each => each.volunteers),
  }
}

// Ten brigades on a rough grid, each with its town, that are asked for 5, 2 and 1 vehicles.
pub fn ordinary_group(seed: u64) -> Group {
  var rng = random.new(seed), group = empty_group()
  places = List.filled_by(10, at => (at % 3 * 10 + rng.below(9), at / 3 * 10 + rng.below(9)))
  for at, (x, y) in places {
    people = List.filled_by(rng.between(5, 10), _ => {
      shares: [(Str, F64)] = [("leader", 0.25), ("driver", 0.5), ("heavy", 0.3), ("saw", 0.1)]
      shares.filter(((_, share)) => rng.chance(share)).map(((skill, _)) => skill).join(" ")
    })

    crews = List.filled_by(rng.between(1, 3), _ => rng.between(3, 5))
    add_brigade(edit group, "S{at}-", crews, people.map(words => words[..]))
    add_town(edit group, "Town {at}", rng.between(1, 2), [])
    for other, (other_x, other_y) in places {
      minutes = ((x - other_x).pow(2) + (y - other_y).pow(2)).isqrt() + 3
      group.stations[at].minutes_to["S{other}-"] = minutes
      group.towns[at].minutes_from["S{other}-"] = minutes
    }
  }

  for edit vehicle in group.vehicles {
    if vehicle.crew == 5 { vehicle.licence = "heavy" }
  }

  for edit person in group.volunteers {
    person.rest_hours = rng.between(7, 30)
    person.stays_in_group = rng.chance(0.2)
  }

  for at, vehicles in [5, 2, 1] {
    add_request(edit group, "Request {at}", vehicles)
    group.requests[at].drivers = 2
    if rng.chance(0.25) { group.requests[at].specialists = ["saw"] }
  }

  group
}

// The same brigades, with eight small requests that compete for them.
pub fn contested_group(seed: u64) -> Group {
  var rng = random.new(seed), group = ordinary_group(seed)
  for edit vehicle in group.vehicles {
    if vehicle.crew == 3 { vehicle.kind = "light" }
  }

  group.requests.clear()
  for at in 0..8 {
    add_request(edit group, "Request {at}", rng.between(1, 2))
    edit request = group.requests[at]
    request.drivers = rng.between(1, 2)
    if rng.chance(0.4) {
      request.kinds = [if rng.chance(0.5) { "light" } else { "tanker" }]
    }

    if rng.chance(0.15) { request.specialists = ["saw"] }
  }

  group
}

// Three brigades with more vehicles than they can crew, and with licences so scarce that it matters
// which they pick. The town by the empty station can only be covered by a move.
pub fn mixed_fleets(seed: u64) -> Group {
  var rng = random.new(seed), group = empty_group()
  skills: [Str] = ["leader", "light", "medium", "heavy"]
  add_brigade(edit group, "Empty", [], [])
  for name in ["A", "B", "C"] {
    people = List.filled_by(rng.between(6, 14), _ => skills.filter(_ => rng.chance(0.3)).join(" "))
    crews = List.filled_by(5, _ => rng.between(2, 4))
    add_brigade(edit group, name, crews, people.map(words => words[..]))
    add_town(edit group, "Town {name}", rng.between(0, 1), [name])
    for edit other in group.stations { other.minutes_to[name] = [15, 30, 31][rng.below(3)] }
  }

  for edit vehicle in group.vehicles { vehicle.licence = skills[rng.between(1, 3)] }
  add_town(edit group, "Outpost", rng.between(0, 2), ["Empty"])
  add_request(edit group, "North", rng.between(1, 2))
  group
}

// Three brigades that can join each other's teams, with few drivers, most of whom are wanted for
// another seat as well. The requests aren't listed in order of rank.
pub fn few_drivers(seed: u64) -> Group {
  var rng = random.new(seed), group = empty_group()
  stations: [Str] = ["A", "B", "C"]
  shares: [(Str, F64)] = [("leader", 0.6), ("driver", 0.45), ("heavy", 0.3), ("saw", 0.3)]
  for name in stations {
    people = List.filled_by(rng.between(2, 6), _ => {
      shares.filter(((_, share)) => rng.chance(share)).map(((skill, _)) => skill).join(" ")
    })

    crews = List.filled_by(if name == "C" { 1 } else { 2 }, _ => rng.between(2, 3))
    add_brigade(edit group, name, crews, people.map(words => words[..]))
    for edit other in group.stations { other.minutes_to[name] = [0, 15, 15, 15, 30][rng.below(5)] }
    if rng.chance(0.6) {
      add_town(
        edit group,
        "Town {name}",
        1,
        stations.filter(each => each == name or rng.chance(0.2)),
      )
    }
  }

  for edit vehicle in group.vehicles {
    if rng.chance(0.25) { vehicle.licence = "heavy" }
    vehicle.stays_in_group = rng.chance(0.25)
  }

  for edit person in group.volunteers {
    person.rest_hours = rng.between(9, 20)
    person.stays_in_group = rng.chance(0.15)
  }

  for at in 0..2 {
    add_request(edit group, "Request {at}", rng.between(1, 2))
    edit request = group.requests[at]
    request.rank = rng.between(1, 2)
    if rng.chance(0.2) {
      request.drivers = 2
    } else if rng.chance(0.2) {
      request.specialists = ["saw"]
    }
  }

  group
}

// Gives the vehicles three kinds, and each town up to two further needs.
pub fn with_further_needs(take group: Group, seed: u64) -> Group {
  var rng = random.new(seed ^ 0xffff)
  kinds: List<Name> = ["tanker", "light", "pumper"]
  for edit vehicle in group.vehicles { vehicle.kind = kinds[rng.below(3)] }
  for edit town in group.towns {
    town.also_needs = List.filled_by([0, 1, 2, 2][rng.below(4)], at => FurtherNeed {
      name: "need {at}",
      vehicles: [0, 1, 1, 1, 2][rng.below(5)],
      within_minutes: rng.between(19, 22),
      kinds: kinds.filter(_ => rng.chance(0.4)),
    })
  }

  group
}

// Three brigades that each have to choose among three vehicles, for towns that share them.
pub fn few_crews(seed: u64) -> Group {
  var rng = random.new(seed), group = empty_group()
  stations: [Str] = ["A", "B", "C"]
  for name in stations {
    crews = List.filled_by(3, _ => rng.between(2, 3))
    add_brigade(edit group, name, crews, ["leader driver"; 5][..rng.between(3, 5)])
    for edit other in group.stations { other.minutes_to[name] = [15, 30, 31, 31, 31][rng.below(5)] }
    add_town(edit group, "Town {name}", rng.between(1, 2), stations.filter(_ => rng.chance(0.7)))
  }

  if rng.chance(0.5) { add_request(edit group, "North", 1) }
  with_further_needs(group, seed)
}

// Five brigades along a road, with more vehicles than crews, whose towns need two kinds each. Any
// vehicle can move, so a loan often goes ahead though it takes a crew that two needs were sharing.
pub fn shared_crews(seed: u64) -> Group {
  var rng = random.new(seed), group = empty_group()
  stations: [Str] = ["A", "B", "C", "D", "E"]
  kinds: [Str] = ["tanker", "light", "pumper"]
  for at, name in stations {
    crews = List.filled_by(rng.between(2, 3), _ => rng.between(2, 3))
    add_brigade(edit group, name, crews, ["leader driver"; 6][..rng.between(3, 6)])
    for edit other in group.stations { other.minutes_to[name] = [15, 30, 30][rng.below(3)] }
    if at > 2 { continue }
    add_town(edit group, "Town {name}", 1, stations[at..at + rng.between(1, 2)])
    first = rng.below(3)
    for step in 0..2 { add_need(edit group.towns[at], kinds[(first + step) % 3]) }
  }

  for edit vehicle in group.vehicles {
    vehicle.kind = kinds[rng.below(3)]
    vehicle.stays_in_group = vehicle.station == "D" or vehicle.station == "E"
  }

  for at in 0..2 {
    add_request(edit group, "Request {at}", rng.between(1, 2))
    group.requests[at].rank = rng.between(1, 2)
  }

  group
}

// One brigade with seven vehicles, which need different licences.
pub fn large_brigade(seed: u64) -> Group {
  var rng = random.new(seed), group = empty_group()
  skills: [Str] = ["leader", "light", "medium", "heavy"]
  people = List.filled_by(rng.between(4, 16), _ => skills.filter(_ => rng.chance(0.3)).join(" "))
  crews = List.filled_by(7, _ => rng.between(2, 5))
  add_brigade(edit group, "A", crews, people.map(words => words[..]))
  for edit vehicle in group.vehicles { vehicle.licence = skills[rng.between(1, 3)] }
  add_town(edit group, "Ash", 1, ["A"])
  group
}

// One brigade, any share of which may have each skill. A licence may even be the leader's skill.
pub fn odd_brigade(seed: u64) -> Group {
  var rng = random.new(seed), group = empty_group()
  skills: [Str] = ["leader", "light", "medium", "heavy"]
  add_brigade(
    edit group,
    "A",
    List.filled_by(rng.between(1, 12), _ => rng.between(2, 7)),
    List.filled_by(rng.between(0, 30), _ => ""),
  )
  for edit vehicle in group.vehicles { vehicle.licence = skills[rng.below(4)] }
  for skill in skills {
    share = rng.float()
    for edit person in group.volunteers {
      if rng.chance(share) { person.skills.push(skill) }
    }
  }

  group
}

pub fn assorted_groups() -> List<Group> {
  List.filled_by(1000, seed => tiny_group(u64(seed)))
    + List.filled_by(25, seed => ordinary_group(u64(seed)))
}

// The assorted groups, and many more whose licences are scarce.
pub fn varied_groups() -> List<Group> {
  assorted_groups() + List.filled_by(1000, seed => mixed_fleets(u64(seed)))
}

pub fn demanding_group(seed: u64) -> Group { with_further_needs(tiny_group(seed), seed) }

// Like the assorted groups, but with further needs.
pub fn demanding_groups() -> List<Group> {
  List.filled_by(1000, seed => demanding_group(u64(seed)))
    + List.filled_by(300, seed => few_crews(u64(seed)))
    + List.filled_by(15, seed => with_further_needs(ordinary_group(u64(seed)), u64(seed)))
}
