// The cover that each need has before anything is lent or moved, and the crews that give it.
import ./baseline
import ./ceiling { Ceiling }
import ./crewing { Crewing }
import ./crews { Crew, Roster }
import ./deployment { Posting }
import ./draft { Assignment, Duty }
import ./group { Amount, Group }
import ./matching { Matching }
import ./needs { by_priority, needs_of }
import ./promises
import ./safety

// Each need's Before and floor, and some vehicles that give every need its floor, from home.
pub data Start { before: List<Amount>, floors: List<Int>, crewed: List<Size> }

// Checks each basic need's Before, since too low a figure would pass for an existing gap, and let a
// loan take real cover.
pub fn confirmed_start(group: Group, roster: Roster) -> Start {
  claim promises.lists_cover_before(group, result.before)

  most = crewed_at_home(roster)
  start = find_start(roster, most)
  best = deployment.assign(roster, most.map(at => Posting.unlent(roster, at, :home)))
  if not baseline.confirm(group, best, find_ceilings(roster, most), start.before) {
    panic("the cover before the draft was miscounted")
  }

  start
}

// A need's Before is the most that it can get from home, while each need ahead of it keeps its
// floor, which is the lesser of what it requires and its own Before. `most` has to be as many
// vehicles as can be crewed.
fn find_start(roster: Roster, most: [Size]) -> Start {
  needs = needs_of(roster.group)
  var duties = List.filled(roster.group.vehicles.size, Duty.uncrewed)
  for at in most { duties[at] = :home }

  var crewing = Crewing(roster, needs, duties), trial = copy crewing
  var before = crewing.cover(), floors = List.filled(needs.size, 0)
  for at in by_priority(needs) {
    // The most crews already give each basic need all that it can get.
    if needs[at].name is not none { before[at] = trial.find_most(at, floors) }
    floors[at] = min(needs[at].vehicles, before[at])
  }

  if not crewing.try_for(floors) { panic("each floor was reached along with those ahead of it") }
  Start {
    before: before.map(count => Amount(count)),
    floors,
    crewed: crewing.in_use().flat_map(lineup => lineup),
  }
}

// Checks that no brigade has lost a crew without giving anything up, except for a need's sake.
pub fn bystanders_keep_crews(group: Group, roster: Roster, assignments: [Assignment]) -> Bool {
  require assignments.size == group.vehicles.size
  claim if result { promises.bystanders_keep_crews(group, assignments) }

  for station in group.stations {
    if not group.vehicles.any(vehicle => vehicle.station == station.name) { continue }
    if not is_bystander(group, assignments, station.name) { continue }
    one_more = baseline.count_crewed(group, assignments, station.name) + 1
    ceiling = find_ceiling(roster, station.name, one_more)
    if ceiling.rules_out(group, station.name, one_more) { continue }
    if not is_tied_down(group, assignments, station.name) { return false }
  }

  true
}

fn is_bystander(group: Group, assignments: [Assignment], station: Str) -> Bool {
  require assignments.size == group.vehicles.size
  claim result == promises.is_bystander(group, assignments, station)

  brigade = group.volunteers.filter(person => person.station == station)
  for at, assignment in assignments {
    if assignment.duty is :home | :uncrewed { continue }
    if group.vehicles[at].station == station { return false }
    if assignment.duty is :lent(_)
        and assignment.crew.any(member => brigade.any(person => person.name == member.volunteer)) {
      return false
    }
  }

  true
}

fn is_tied_down(group: Group, assignments: [Assignment], station: Str) -> Bool {
  require assignments.size == group.vehicles.size
  claim if result { promises.is_tied_down(group, assignments, station) }

  needs = needs_of(group)
  for at, vehicle in group.vehicles {
    if vehicle.station != station or assignments[at].duty is not :home { continue }
    for need in needs {
      if need.kinds.is_empty() { continue }
      if safety.depends_on(group, assignments, need, vehicle, station) { return true }
    }
  }

  false
}

// The positions of as many vehicles as their own brigades can crew at once.
pub fn crewed_at_home(roster: Roster) -> List<Size> {
  roster.group.stations.flat_map(station => crewed_at(roster, station.name))
}

fn crewed_at(roster: Roster, station: Str) -> List<Size> {
  most_crewed(roster, roster.fleet_at(station), required: [])
}

// As many of one brigade's `fleet` as it can crew at once, with the fewest people. They include
// those that are `required`, which it has to be able to crew.
pub fn most_crewed(roster: Roster, fleet: [Size], required: [Size]) -> List<Size> {
  crews = home_crews(roster, fleet).sorted_by(((at, _)) => not required.has(at))
  var most = copy required
  loop {
    more = fill(crews, most.size + 1, roster.group.volunteers.size) else return most
    if not required.all(at => more.has(at)) { return most }
    most = more
  }
}

// The position and the crew of each of these vehicles, smallest first.
pub fn home_crews(roster: Roster, fleet: [Size]) -> List<(Size, Crew)> {
  vehicles = roster.group.vehicles
  fleet.sorted_by(at => vehicles[at].crew).map(at => (at, roster.home_crew(vehicles[at])))
}

// Picks `wanted` vehicles that one brigade can crew. Any that are required come first in `crews`,
// and the rest are smallest first.
//
// Every crew needs the same kind of leader, and just one driver. So taking each one for which a
// driver can still be found gives the set that needs the fewest people.
pub fn fill(crews: [(Size, Crew)], wanted: Int, volunteers: Size) -> List<Size>? {
  [(_, [leaders, _, everyone]), ..] = crews else return none
  var matching = Matching(volunteers)
  if not matching.add(leaders.pool, wanted) { return none }

  var filled = List<Size>(), people_left: Int = everyone.pool.size
  for (vehicle, crew) in crews {
    [_, drivers, _] = crew else panic("a home crew has three kinds of seat")
    people = crew.sum(seats => seats.count)
    if people > people_left or not matching.add(drivers.pool, 1) { continue }
    people_left -= people
    filled.push(vehicle)
    if filled.size == wanted { return filled }
  }

  none
}

fn find_ceilings(roster: Roster, crewed: [Size]) -> Map<Text, Ceiling> {
  vehicles = roster.group.vehicles
  var ceilings = Map<Text, Ceiling>()
  for vehicle in vehicles {
    if ceilings.has(vehicle.station) { continue }
    one_more = crewed.count(at => vehicles[at].station == vehicle.station) + 1
    ceilings[vehicle.station] = find_ceiling(roster, vehicle.station, one_more)
  }

  ceilings
}

// Finds weights that rule out `wanted` crews, for a brigade that can't make so many.
//
// It seats leaders and drivers as `fill` does. Each time that it has to go on to a larger crew,
// those whom the seats so far depend on gain the difference in size, since it's for lack of more
// like them that the smaller vehicles weren't enough.
fn find_ceiling(roster: Roster, station: Str, wanted: Size) -> Ceiling {
  crews = home_crews(roster, roster.fleet_at(station))
  [(_, [leaders, _, everyone]), ..] = crews else panic("the station has a vehicle")
  volunteers = roster.group.volunteers
  too_many = everyone.pool.size + 1
  var weights = Map<Text, Size>(), matching = Matching(volunteers.size)
  for at in everyone.pool { weights[volunteers[at].name] = 1 }
  if not matching.add(leaders.pool, wanted) {
    for at in leaders.pool { weights[volunteers[at].name] += too_many }
    return Ceiling { weights, crew_weight: too_many }
  }

  var size = 0, next = 0, driven = 0
  while driven < wanted {
    larger = min(
      crews.get(next).map(((_, crew)) => crew.sum(seats => seats.count)) else too_many,
      too_many,
    )
    if larger > size {
      for at in everyone.pool {
        if matching.depends_on(at) { weights[volunteers[at].name] += larger - size }
      }
    }

    size = larger
    if size == too_many { break }
    (_, [_, drivers, _]) = crews[next] else panic("a home crew has three kinds of seat")
    if matching.add(drivers.pool, 1) { driven += 1 }
    next += 1
  }

  leader = leaders.pool.map(at => weights[volunteers[at].name]).min() else panic("they were seated")
  Ceiling { weights, crew_weight: leader + size - 1 }
}
