// The seats in a vehicle's crew, and who may take each of them.
import ./draft { Assignment, Role }
import ./group { Group, Name, Request, Vehicle, basic_skill, leader_skill }
import ./matching { Matching, Pool }
import ./promises

// Seats that are all alike. The pool holds positions in the group's list of volunteers.
pub data Seats { role: Role, skill: Name, pool: Pool, count: Int }
pub type Crew = List<Seats>

// The rested volunteers that each station can call on.
pub type Roster {
  pub readonly group: read Group,
  brigades: Map<Text, Pool>,  // its own, with the most rested first
  musters: Map<Text, Pool>,   // those who may leave the group from it, with the nearest first
}

pub fn Roster.new(group: Group) -> Roster {
  var brigades = Map<Text, Pool>(), musters = Map<Text, Pool>()
  for station in group.stations {
    var rested = List<Size>()
    for at, volunteer in group.volunteers {
      if volunteer.station == station.name and volunteer.rest_hours >= group.rules.min_rest_hours {
        rested.push(at)
      }
    }

    rested.sort_by(at => -group.volunteers[at].rest_hours)
    brigades[station.name] = Frozen.of(rested)
  }

  for station in group.stations {
    var nearby = List<(Int, Str)>()
    for other in group.stations {
      minutes = other.travel_minutes(station) else continue
      if minutes <= group.rules.max_muster_minutes { nearby.push((minutes, other.name)) }
    }

    var muster = List<Size>()
    for (_, name) in nearby.sorted() { muster.extend(brigades[name].value) }
    muster.retain(at => not group.volunteers[at].stays_in_group)
    musters[station.name] = Frozen.of(muster)
  }

  Roster { group, brigades, musters }
}

// The roster of those who are in none of these crews.
pub fn Roster.without(self, assignments: [Assignment]) -> Roster {
  from self

  seated = Set.of(assignments.flat_map(each => each.crew.map(member => member.volunteer)))
  is_free = @group.volunteers.map(person => not seated.has(person.name))
  var left = copy self
  for _, edit pool in left.brigades { pool = Frozen.of(pool.filter(at => is_free[at])) }
  for _, edit pool in left.musters { pool = Frozen.of(pool.filter(at => is_free[at])) }
  left
}

// The positions of the vehicles that belong to a station.
pub fn Roster.fleet_at(self, station: Str) -> List<Size> {
  var fleet = List<Size>()
  for at, vehicle in @group.vehicles {
    if vehicle.station == station { fleet.push(at) }
  }

  fleet
}

// Seats for those of `available` who have the skill that the role needs on this vehicle.
fn Roster.seats(self, vehicle: Vehicle, take role: Role, count: Int, available: Pool) -> Seats {
  skill: Name = match role {
    :leader => leader_skill
    :driver => vehicle.licence
    :specialist(name) => name
    :firefighter => return Seats { role, skill: basic_skill, pool: available, count }
  }

  pool = Frozen.of(available.filter(at => @group.volunteers[at].skills.has(skill)))
  Seats { role, skill, pool, count }
}

// The crew of a vehicle that covers the home towns: a leader, a driver and the rest, in that order.
pub fn Roster.home_crew(self, vehicle: Vehicle) -> Crew {
  brigade = @brigades[vehicle.station]
  [
    @seats(vehicle, :leader, 1, brigade),
    @seats(vehicle, :driver, 1, brigade),
    @seats(vehicle, :firefighter, vehicle.crew - 2, brigade),
  ]
}

// The position and the crew of each of these vehicles, smallest first.
pub fn Roster.home_crews(self, fleet: [Size]) -> List<(Size, Crew)> {
  vehicles = @group.vehicles
  fleet.sorted_by(at => vehicles[at].crew).map(at => (at, @home_crew(vehicles[at])))
}

// Whether the vehicle may be lent, is of the right kind and has a seat for each role.
pub fn suits(vehicle: Vehicle, request: Request) -> Bool {
  claim result == promises.suits(vehicle, request)

  not vehicle.stays_in_group
    and (request.kinds.is_empty() or request.kinds.has(vehicle.kind))
    and vehicle.crew >= request.min_crew
    and vehicle.crew - 1 - request.specialists.size >= request.drivers
}

// The crew of a vehicle that's lent.
pub fn Roster.loan_crew(self, vehicle: Vehicle, request: Request) -> Crew {
  require suits(vehicle, request)

  muster = @musters[vehicle.station]
  var crew: Crew = [
    @seats(vehicle, :leader, 1, muster),
    @seats(vehicle, :driver, request.drivers, muster),
  ]
  for skill in request.specialists { crew.push(@seats(vehicle, :specialist(skill), 1, muster)) }
  others = vehicle.crew - crew.sum(seats => seats.count)
  crew.push(@seats(vehicle, :firefighter, others, muster))
  crew
}

// A loan's crew, with one of its driver's seats kept for the vehicle's own brigade.
pub fn Roster.with_own_driver(self, vehicle: Vehicle, crew: Crew) -> Crew {
  [leader, drivers, ..] = crew else panic("a crew begins with its leader and drivers")
  own = Frozen.of(drivers.pool.filter(at => @group.volunteers[at].station == vehicle.station))
  first: Crew = [
    leader,
    Seats { ..drivers, pool: own, count: 1 },
    Seats { ..drivers, count: drivers.count - 1 },
  ]
  first + crew[2..]
}

// Adds all of a crew's seats, or returns false and adds none.
pub fn seat_crew(edit matching: Matching, crew: [Seats]) -> Bool {
  size_before = matching.seats.size
  for seats in crew {
    if not matching.add(seats.pool, seats.count) {
      matching.truncate(size_before)
      return false
    }
  }

  true
}
