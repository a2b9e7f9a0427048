// What the assignments mean for the towns: the cover that's left, and which vehicles it depends on.
import ./cover { crewed_at_home }
import ./crews { Roster }
import ./draft { Assignment, Duty }
import ./group { Group, Name }
import ./needs { TownNeed, needs_of }

// For each need, the crewed vehicles that count for it.
pub fn cover_under(group: Group, duties: [Duty]) -> List<Size> {
  needs_of(group).map(need => {
    var cover: Size = 0
    for at, duty in duties {
      if need.is_served_by(group.vehicles[at], duty) { cover += 1 }
    }

    cover
  })
}

pub fn duties_of(assignments: [Assignment]) -> List<Duty> { assignments.map(each => each.duty) }

// The needs that have no vehicle to spare.
fn stretched_needs(group: Group, assignments: [Assignment]) -> List<TownNeed> {
  cover = cover_under(group, duties_of(assignments))
  var stretched = List<TownNeed>()
  for at, need in needs_of(group) {
    if cover[at] <= need.vehicles { stretched.push(need) }
  }

  stretched
}

// A search that ran out of effort can leave moves that no need gains by.
pub fn cancel_needless_moves(edit assignments: [Assignment], group: Group) {
  while find_needless_move(assignments, group) is some(at) { assignments[at].duty = :home }
}

pub fn find_needless_move(assignments: [Assignment], group: Group) -> Size? {
  stretched = stretched_needs(group, assignments)
  for at, vehicle in group.vehicles {
    duty = assignments[at].duty
    if duty is not :moved(_) { continue }
    is_needed = stretched.any(
      need => need.is_served_by(vehicle, duty) and not need.is_served_by(vehicle, :home)
    )
    if not is_needed { return at }
  }

  none
}

// Fills in each assignment's `needed_by` and `exposes`. `floors` is the cover each need has to
// keep, and `met` is the requests that have teams, in order of rank.
pub fn name_needs(edit assignments: [Assignment], group: Group, floors: [Int], met: [Name]) {
  stretched = stretched_needs(group, assignments)
  for at, vehicle in group.vehicles {
    edit assignment = assignments[at]
    assignment.needed_by = labels_of(stretched, need => need.is_served_by(vehicle, assignment.duty))
  }

  // Only a need that depends on a move can have been left exposed.
  unmoved = assignments.map(each => if each.duty is :moved(_) { Duty.home } else { each.duty })
  cover = cover_under(group, unmoved)
  for at, need in needs_of(group) {
    if cover[at] < floors[at] { blame_teams(edit assignments, group, need, floors[at], met) }
  }
}

// Lets the teams leave in turn, but holds back each one that the brigades near the need couldn't
// spare, and says that it exposes the need.
fn blame_teams(
  edit assignments: [Assignment],
  group: Group,
  need: TownNeed,
  floor: Int,
  met: [Name],
) {
  var nearby = brigades_near(group, need)
  for request in met {
    for edit team in assignments {
      if team.duty != :lent(request) { continue }
      var left = nearby
      left.vehicles.retain(vehicle => vehicle.name != team.vehicle)
      left.volunteers.retain(person => team.crew.all(member => member.volunteer != person.name))
      if crewed_at_home(Roster(left)).size < floor {
        team.exposes.push(need.label())
      } else {
        nearby = left
      }
    }
  }
}

// They have only the vehicles that would count for the need, since it's judged by itself.
fn brigades_near(group: Group, need: TownNeed) -> Group {
  Group {
    rules: group.rules,
    stations: group.stations.filter(station => need.is_reached_from(station.name)),
    towns: [],
    vehicles: group.vehicles.filter(vehicle => need.is_served_by(vehicle, :home)),
    volunteers: group.volunteers.filter(person => need.is_reached_from(person.station)),
    requests: [],
  }
}

fn labels_of(needs: [TownNeed], is_wanted: fn(TownNeed) -> Bool) -> List<Name> {
  var labels = List<Name>()
  for need in needs {
    if is_wanted(need) { labels.push(need.label()) }
  }

  labels
}
