// The seats in a vehicle's crew, and who may take each of them.
import ./draft { Role }
import ./group { Group, Name, Request, Vehicle, leader_skill }
import ./matching { Matching, Pool }

// Seats that are all alike. The pool holds positions in the group's list of volunteers.
pub data Seats { role: Role, pool: Pool, count: Int }
pub type Crew = List<Seats>

// The rested volunteers that each station can call on.
pub type Roster {
  pub readonly group: read Group,
  brigades: Map<Text, Pool>,  // its own, with the most rested first
  musters: Map<Text, Pool>,   // those who may leave the group from it, with the nearest first
}

pub fn Roster.new(group: Group) -> Roster {
  var brigades = Map<Text, Pool>(), musters = Map<Text, Pool>()
  for station in group.stations {
    var rested = List<Size>()
    for at, volunteer in group.volunteers {
      if volunteer.station == station.name and volunteer.rest_hours >= group.rules.min_rest_hours {
        rested.push(at)
      }
    }

    rested.sort_by(at => -group.volunteers[at].rest_hours)
    brigades[station.name] = Frozen.of(rested)
  }

  for station in group.stations {
    var nearby = List<(Int, Str)>()
    for other in group.stations {
      minutes = other.travel_minutes(station) else continue
      if minutes <= group.rules.max_muster_minutes { nearby.push((minutes, other.name)) }
    }

    var muster = List<Size>()
    for (_, name) in nearby.sorted() { muster.extend(brigades[name].value) }
    muster.retain(at => not group.volunteers[at].stays_in_group)
    musters[station.name] = Frozen.of(muster)
  }

  Roster { group, brigades, musters }
}

fn Roster.skilled(self, pool: Pool, skill: Str) -> Pool {
  Frozen.of(pool.filter(at => @group.volunteers[at].skills.any(held => held == skill)))
}

// The crew of a vehicle that covers the home towns: a leader, a driver and the rest, in that order.
pub fn Roster.home_crew(self, vehicle: Vehicle) -> Crew {
  brigade = @brigades[vehicle.station]
  [
    Seats { role: :leader, pool: @skilled(brigade, leader_skill), count: 1 },
    Seats { role: :driver, pool: @skilled(brigade, vehicle.licence), count: 1 },
    Seats { role: :firefighter, pool: brigade, count: vehicle.crew - 2 },
  ]
}

// Whether the vehicle may be lent, is of the right kind and has a seat for each role.
pub fn suits(vehicle: Vehicle, request: Request) -> Bool {
  not vehicle.stays_in_group
    and (request.kinds.is_empty() or request.kinds.has(vehicle.kind))
    and vehicle.crew >= request.min_crew
    and vehicle.crew - 1 - request.specialists.size >= request.drivers
}

// The crew of a vehicle that's lent.
pub fn Roster.loan_crew(self, vehicle: Vehicle, request: Request) -> Crew {
  require suits(vehicle, request)

  var roles: List<(Role, Name, Int)> = [
    (:leader, leader_skill, 1),
    (:driver, vehicle.licence, request.drivers),
  ]
  for skill in request.specialists { roles.push((:specialist(skill), skill, 1)) }

  muster = @musters[vehicle.station]
  var crew =
    roles.map(((role, skill, count)) => Seats { role, pool: @skilled(muster, skill), count })
  others = vehicle.crew - crew.sum(seats => seats.count)
  crew.push(Seats { role: :firefighter, pool: muster, count: others })
  crew
}

// Adds all of a crew's seats, or returns false and adds none.
pub fn seat_crew(edit matching: Matching, crew: [Seats]) -> Bool {
  size_before = matching.seats.size
  for seats in crew {
    if not matching.add(seats.pool, seats.count) {
      matching.truncate(size_before)
      return false
    }
  }

  true
}
