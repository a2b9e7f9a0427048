// What the assignments mean for the towns: the cover that's left, and which vehicles it depends on.
import ./draft { Assignment, Duty }
import ./group { Group, Name, Town, Vehicle }

// For each town, the crewed vehicles within reach.
pub fn cover_under(group: Group, duties: [Duty]) -> List<Size> {
  var cover: List<Size> = List.filled(group.towns.size, 0)
  for place, town in group.towns {
    for at, duty in duties {
      if covers(town, group.vehicles[at], duty) { cover[place] += 1 }
    }
  }

  cover
}

fn covers(town: Town, vehicle: Vehicle, duty: Duty) -> Bool {
  match duty {
    :home => town.is_reached_from(vehicle.station)
    :moved(station) => town.is_reached_from(station)
    :lent(_) | :uncrewed => false
  }
}

pub fn duties_of(assignments: [Assignment]) -> List<Duty> { assignments.map(each => each.duty) }

// The towns that have no vehicle to spare.
fn stretched_towns(group: Group, assignments: [Assignment]) -> List<Town> {
  var towns = List<Town>()
  for at, cover in cover_under(group, duties_of(assignments)) {
    if cover <= group.towns[at].vehicles { towns.push(group.towns[at]) }
  }

  towns
}

// A search that ran out of effort can leave moves that no town gains by.
pub fn cancel_needless_moves(edit assignments: [Assignment], group: Group) {
  while find_needless_move(assignments, group) is some(at) { assignments[at].duty = :home }
}

fn find_needless_move(assignments: [Assignment], group: Group) -> Size? {
  stretched = stretched_towns(group, assignments)
  for at, vehicle in group.vehicles {
    duty = assignments[at].duty
    if duty is not :moved(_) { continue }
    if not stretched.any(town => covers(town, vehicle, duty) and not covers(town, vehicle, :home)) {
      return at
    }
  }

  none
}

// Fills in each assignment's `needed_by` and `exposes`. `floors` is the cover each town has to
// keep, and `crewed` is the vehicles that were counted as cover before the draft.
pub fn name_towns(edit assignments: [Assignment], group: Group, floors: [Int], crewed: [Size]) {
  stretched = stretched_towns(group, assignments)
  var unmoved = duties_of(assignments), exposed = List<Town>()
  for edit duty in unmoved {
    if duty is :moved(_) { duty = :home }
  }

  for at, cover in cover_under(group, unmoved) {
    if cover < floors[at] { exposed.push(group.towns[at]) }
  }

  for at, vehicle in group.vehicles {
    edit assignment = assignments[at]
    assignment.needed_by = names_of(stretched, town => covers(town, vehicle, assignment.duty))
    if assignment.duty is not :lent(_) { continue }

    // A team may also weaken each brigade that it borrows a member from.
    var stations: List<Name> = [vehicle.station]
    for person in group.volunteers {
      if assignment.crew.any(member => member.volunteer == person.name) {
        stations.push_unique(person.station)
      }
    }

    stations.retain(station => has_lost_a_crew(group, station, crewed, unmoved))
    assignment.exposes =
      names_of(exposed, town => stations.any(station => town.is_reached_from(station)))
  }
}

fn has_lost_a_crew(group: Group, station: Str, crewed: [Size], unmoved: [Duty]) -> Bool {
  var kept = 0
  for at, vehicle in group.vehicles {
    if vehicle.station == station and unmoved[at] is :home { kept += 1 }
  }

  kept < crewed.count(at => group.vehicles[at].station == station)
}

fn names_of(towns: [Town], is_wanted: fn(Town) -> Bool) -> List<Name> {
  var names = List<Name>()
  for town in towns {
    if is_wanted(town) { names.push(town.name) }
  }

  names
}
