// Why a Ceiling holds: each crew comes up to weight, and nobody is weighed twice.
part of ceiling

// Whether `brigade` has all who may crew this station's vehicles, and each weighs at least 1.
spec fn is_weighed(ceiling: Ceiling, group: Group, station: Str, brigade: [Volunteer]) -> Bool {
  every person in group.volunteers {
    if person.station == station and person.rest_hours >= group.rules.min_rest_hours {
      brigade.has(person) and ceiling.weight(person.name) >= 1
    }
  }
}

spec fn weight_of(ceiling: Ceiling, members: [Member]) -> Int {
  claim result >= 0

  members.sum(member => ceiling.weight(member.volunteer))
}

proof fn crews_fit_the_total(
  ceiling: Ceiling,
  group: Group,
  station: Str,
  brigade: [Volunteer],
  ballasts: [Int],
  rival: [Assignment],
) {
  require promises.stays_home(group, rival), is_weighed(ceiling, group, station, brigade)
  require ballasts.size == group.vehicles.size
  require every at, vehicle in group.vehicles {
    ballasts[at] >= 0
      and if vehicle.station == station {
        is_enough_ballast(ceiling, brigade, vehicle, ballasts[at])
      }
  }

  claim promises.crewed_at(group, rival, station) * ceiling.crew_weight
    <= group.volunteers.sum(person => ceiling.weight(person.name)) + ballasts.sum()

  prove every at, vehicle in group.vehicles {
    if rival[at].duty is :home and vehicle.station == station {
      weight_of(ceiling, rival[at].crew) + ballasts[at] >= ceiling.crew_weight
    }
  } by {
    crew_is_up_to_weight(ceiling, group, brigade, vehicle, ballasts[at], rival[at].crew)
  }

  crews_add_up(ceiling, group, station, ballasts, rival, rival.size)

  everyone = rival.flat_map(assignment => assignment.crew)
  prove every assignment in rival {
    every member in assignment.crew {
      any person in group.volunteers { person.name == member.volunteer }
    }
  }

  nobody_is_weighed_twice(ceiling, everyone, group.volunteers)
}

proof fn crew_is_up_to_weight(
  ceiling: Ceiling,
  group: Group,
  brigade: [Volunteer],
  vehicle: Vehicle,
  ballast: Int,
  crew: [Member],
) {
  require promises.is_full_crew(group, vehicle, crew, 1, false)
  require is_weighed(ceiling, group, vehicle.station, brigade)
  require is_enough_ballast(ceiling, brigade, vehicle, ballast)
  claim weight_of(ceiling, crew) + ballast >= ceiling.crew_weight

  if crew.find_where(member => member.role is :leader) is some(leader)
      and crew.find_where(member => member.role is :driver) is some(driver) {
    others_weigh_at_least_one(ceiling, crew, leader, driver)
  }
}

proof fn others_weigh_at_least_one(ceiling: Ceiling, crew: [Member], first: Int, second: Int) {
  require 0 <= first < crew.size, 0 <= second < crew.size, first != second
  require every member in crew { ceiling.weight(member.volunteer) >= 1 }
  claim weight_of(ceiling, crew)
    >= ceiling.weight(crew[first].volunteer)
      + ceiling.weight(crew[second].volunteer)
      + crew.size
      - 2
}

proof fn crews_add_up(
  ceiling: Ceiling,
  group: Group,
  station: Str,
  ballasts: [Int],
  rival: [Assignment],
  end: Int,
) {
  require rival.size == group.vehicles.size, ballasts.size == rival.size, 0 <= end <= rival.size
  require every ballast in ballasts { ballast >= 0 }
  require every at, vehicle in group.vehicles {
    if rival[at].duty is :home and vehicle.station == station {
      weight_of(ceiling, rival[at].crew) + ballasts[at] >= ceiling.crew_weight
    }
  }

  claim range_list(0, end)
        .count(at => rival[at].duty is :home and group.vehicles[at].station == station)
      * ceiling.crew_weight
    <= weight_of(ceiling, rival[..end].flat_map(assignment => assignment.crew))
      + ballasts[..end].sum()
  decreases end

  if end > 0 {
    crews_add_up(ceiling, group, station, ballasts, rival, end - 1)
  }
}

proof fn nobody_is_weighed_twice(ceiling: Ceiling, members: [Member], people: [Volunteer]) {
  require members.all_distinct(member => member.volunteer)
  require every member in members {
    any person in people { person.name == member.volunteer }
  }

  claim weight_of(ceiling, members) <= people.sum(person => ceiling.weight(person.name))
  decreases people.size

  if people.last() is some(last) {
    rest = people[..people.size - 1]
    if members.find_where(member => member.volunteer == last.name) is some(at) {
      nobody_is_weighed_twice(ceiling, members.without(at), rest)
    } else {
      nobody_is_weighed_twice(ceiling, members, rest)
    }
  }
}
