// Evidence that a brigade can't crew some number of its vehicles at once, and a proved check of it.
//
// Each of its rested volunteers is given a weight, with more for those whose skills are scarce. If
// they weigh less in all than that many crews would, then there aren't that many crews. Finding the
// weights needs no proof, since wrong ones would only fail the check.
part proofs/ceiling

import ../crews { Roster }
import ../draft { Assignment, Member }
import ../group { Group, Name, Vehicle, Volunteer, leader_skill }
import ../matching { Matching }
import ../promises

// A vehicle whose crew could weigh less than `crew_weight` has the difference made up by ballast.
pub data Ceiling { weights: Map<Text, Size>, crew_weight: Size }

pub fn Ceiling.rules_out(self, group: Group, station: Str, crews: Size) -> Bool {
  claim if result {
    every rival: List<Assignment> {
      if promises.stays_home(group, rival) { promises.crewed_at(group, rival, station) < crews }
    }
  }

  brigade = group.volunteers.filter(
    person => person.station == station and person.rest_hours >= group.rules.min_rest_hours
  )
  if brigade.any(person => @weight(person.name) < 1) { return false }

  var ballasts = List<Int>()
  for vehicle in group.vehicles {
    ballasts.push(if vehicle.station == station { @ballast(brigade, vehicle) } else { 0 })
  }

  total = group.volunteers.sum(person => @weight(person.name)) + ballasts.sum()
  prove every rival: List<Assignment> {
    if promises.stays_home(group, rival) {
      promises.crewed_at(group, rival, station) * @crew_weight <= total
    }
  } by {
    crews_fit_the_total(self, group, station, brigade, ballasts, rival)
  }

  total < crews * @crew_weight
}

fn Ceiling.weight(self, volunteer: Name) -> Int { @weights.get(volunteer) else 0 }

fn Ceiling.ballast(self, brigade: [Volunteer], vehicle: Vehicle) -> Int {
  claim result >= 0 and is_enough_ballast(self, brigade, vehicle, result)

  leader = @lightest(brigade, leader_skill) else return 0
  driver = @lightest(brigade, vehicle.licence) else return 0
  left = @crew_weight - leader - driver
  others = vehicle.crew - 2
  if left > others { left - others } else { 0 }
}

fn Ceiling.lightest(self, brigade: [Volunteer], skill: Name) -> Int? {
  claim every person in brigade {
    if person.skills.has(skill) { result is some(least) and least <= @weight(person.name) }
  }

  var least: Int? = none
  for person in brigade {
    weight = @weight(person.name)
    if person.skills.has(skill) { least = min(least else weight, weight) }
  }

  least
}

// Whoever leads and drives, and even if the others weigh just 1, the crew comes up to weight.
spec fn is_enough_ballast(
  ceiling: Ceiling,
  brigade: [Volunteer],
  vehicle: Vehicle,
  ballast: Int,
) -> Bool {
  every leader in brigade {
    every driver in brigade {
      if leader.skills.has(leader_skill) and driver.skills.has(vehicle.licence) {
        ceiling.weight(leader.name) + ceiling.weight(driver.name) + vehicle.crew - 2 + ballast
          >= ceiling.crew_weight
      }
    }
  }
}

// For each station that has a vehicle, a ceiling on one crew more than it has in `crewed`.
pub fn find_all(roster: Roster, crewed: [Size]) -> Map<Text, Ceiling> {
  vehicles = roster.group.vehicles
  var ceilings = Map<Text, Ceiling>()
  for vehicle in vehicles {
    if ceilings.has(vehicle.station) { continue }
    one_more = crewed.count(at => vehicles[at].station == vehicle.station) + 1
    ceilings[vehicle.station] = find(roster, vehicle.station, one_more)
  }

  ceilings
}

// Finds weights that rule out `wanted` crews, for a brigade that can't make so many.
//
// It seats leaders and drivers as `lineups.fill` does. Each time that it has to go on to a larger
// crew, those whom the seats so far depend on gain the difference in size, since it's for lack of
// more like them that the smaller vehicles weren't enough.
pub fn find(roster: Roster, station: Str, wanted: Size) -> Ceiling {
  crews = roster.home_crews(roster.fleet_at(station))
  [(_, [leaders, _, everyone]), ..] = crews else panic("the station has a vehicle")
  volunteers = roster.group.volunteers
  too_many = everyone.pool.size + 1
  var weights = Map<Text, Size>(), matching = Matching(volunteers.size)
  for at in everyone.pool { weights[volunteers[at].name] = 1 }
  if not matching.add(leaders.pool, wanted) {
    for at in leaders.pool { weights[volunteers[at].name] += too_many }
    return Ceiling { weights, crew_weight: too_many }
  }

  var size = 0, next = 0, driven = 0
  while driven < wanted {
    larger = min(
      crews.get(next).map(((_, crew)) => crew.sum(seats => seats.count)) else too_many,
      too_many,
    )
    if larger > size {
      for at in everyone.pool {
        if matching.depends_on(at) { weights[volunteers[at].name] += larger - size }
      }
    }

    size = larger
    if size == too_many { break }
    (_, [_, drivers, _]) = crews[next] else panic("a home crew has three kinds of seat")
    if matching.add(drivers.pool, 1) { driven += 1 }
    next += 1
  }

  leader = leaders.pool.map(at => weights[volunteers[at].name]).min() else panic("they were seated")
  Ceiling { weights, crew_weight: leader + size - 1 }
}
