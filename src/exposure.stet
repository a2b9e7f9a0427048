// What the assignments mean for the towns: the cover that's left, and which vehicles it depends on.
import ./cover { crewed_at_home }
import ./crews { Roster }
import ./draft { Assignment, Duty }
import ./group { Group, Name, Town, Vehicle }

// For each town, the crewed vehicles within reach.
pub fn cover_under(group: Group, duties: [Duty]) -> List<Size> {
  var cover: List<Size> = List.filled(group.towns.size, 0)
  for place, town in group.towns {
    for at, duty in duties {
      if covers(town, group.vehicles[at], duty) { cover[place] += 1 }
    }
  }

  cover
}

fn covers(town: Town, vehicle: Vehicle, duty: Duty) -> Bool {
  match duty {
    :home => town.is_reached_from(vehicle.station)
    :moved(station) => town.is_reached_from(station)
    :lent(_) | :uncrewed => false
  }
}

pub fn duties_of(assignments: [Assignment]) -> List<Duty> { assignments.map(each => each.duty) }

// The towns that have no vehicle to spare.
fn stretched_towns(group: Group, assignments: [Assignment]) -> List<Town> {
  var towns = List<Town>()
  for at, cover in cover_under(group, duties_of(assignments)) {
    if cover <= group.towns[at].vehicles { towns.push(group.towns[at]) }
  }

  towns
}

// A search that ran out of effort can leave moves that no town gains by.
pub fn cancel_needless_moves(edit assignments: [Assignment], group: Group) {
  while find_needless_move(assignments, group) is some(at) { assignments[at].duty = :home }
}

pub fn find_needless_move(assignments: [Assignment], group: Group) -> Size? {
  stretched = stretched_towns(group, assignments)
  for at, vehicle in group.vehicles {
    duty = assignments[at].duty
    if duty is not :moved(_) { continue }
    if not stretched.any(town => covers(town, vehicle, duty) and not covers(town, vehicle, :home)) {
      return at
    }
  }

  none
}

// Fills in each assignment's `needed_by` and `exposes`. `floors` is the cover each town has to
// keep, and `met` is the requests that have teams, in order of rank.
pub fn name_towns(edit assignments: [Assignment], group: Group, floors: [Int], met: [Name]) {
  stretched = stretched_towns(group, assignments)
  for at, vehicle in group.vehicles {
    edit assignment = assignments[at]
    assignment.needed_by = names_of(stretched, town => covers(town, vehicle, assignment.duty))
  }

  // Only a town that depends on a move can have been left exposed.
  unmoved = assignments.map(each => if each.duty is :moved(_) { Duty.home } else { each.duty })
  for at, cover in cover_under(group, unmoved) {
    if cover < floors[at] {
      blame_teams(edit assignments, group, group.towns[at], floors[at], met)
    }
  }
}

// Lets the teams leave in turn, but holds back each one that the town's own brigades couldn't
// spare, and says that it exposes the town.
fn blame_teams(edit assignments: [Assignment], group: Group, town: Town, floor: Int, met: [Name]) {
  var nearby = brigades_near(group, town)
  for request in met {
    for edit team in assignments {
      if team.duty != :lent(request) { continue }
      var left = nearby
      left.vehicles.retain(vehicle => vehicle.name != team.vehicle)
      left.volunteers.retain(person => team.crew.all(member => member.volunteer != person.name))
      if crewed_at_home(Roster(left)).size < floor {
        team.exposes.push(town.name)
      } else {
        nearby = left
      }
    }
  }
}

fn brigades_near(group: Group, town: Town) -> Group {
  Group {
    rules: group.rules,
    stations: group.stations.filter(station => town.is_reached_from(station.name)),
    towns: [],
    vehicles: group.vehicles.filter(vehicle => town.is_reached_from(vehicle.station)),
    volunteers: group.volunteers.filter(person => town.is_reached_from(person.station)),
    requests: [],
  }
}

fn names_of(towns: [Town], is_wanted: fn(Town) -> Bool) -> List<Name> {
  var names = List<Name>()
  for town in towns {
    if is_wanted(town) { names.push(town.name) }
  }

  names
}
