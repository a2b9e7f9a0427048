// Describes a finished deployment: which needs depend on each vehicle that stays, and which each
// team leaves exposed. It changes no duty and no crew.
import ./cover { cover_under, shortfall_after, stretched_needs }
import ./crewing
import ./crews { Roster, Seats }
import ./draft { Assignment, Duty, Member }
import ./group { Group, Name, basic_skill }
import ./needs { TownNeed, needs_of }
import ./problem { Problem }
import ./search

// Fills in each assignment's `needed_by` and `exposes`. `at_home` has the cover that each need has
// to keep, and `met` is the requests that have teams, in order of rank.
pub fn name_needs(
  edit assignments: [Assignment],
  group: Group,
  at_home: Problem,
  met: [Name],
  effort: Int,
) {
  stretched = stretched_needs(group, assignments)
  for at, vehicle in group.vehicles {
    edit assignment = assignments[at]
    assignment.needed_by = labels_of(stretched, need => need.is_served_by(vehicle, assignment.duty))
  }

  // Only a need that depends on a move can have been left exposed.
  unmoved = assignments.map(each => if each.duty is :moved(_) { Duty.home } else { each.duty })
  floors = at_home.quotas.map(quota => quota.count)
  cover = cover_under(group, unmoved)
  for at, need in needs_of(group) {
    if cover[at] >= floors[at] { continue }
    var to_keep = List.filled_by(floors.size, other => min(floors[other], cover[other]))
    to_keep[at] = floors[at]
    sharing = sharing_problem(group, at_home, need, unmoved, to_keep, effort)
    blame_teams(edit assignments, group, need, floors[at], sharing, met, effort)
  }
}

// The problem of giving every need the cover in `to_keep` by crewing the brigades near one need
// afresh, at home, while the other vehicles have their `duties`. Returns none if that need is to be
// judged alone.
fn sharing_problem(
  group: Group,
  at_home: Problem,
  need: TownNeed,
  duties: [Duty],
  to_keep: [Int],
  effort: Int,
) -> Problem? {
  is_near = group.vehicles.map(vehicle => need.is_reached_from(vehicle.station))
  others = List.filled_by(duties.size, at => if is_near[at] { Duty.uncrewed } else { duties[at] })
  counts = shortfall_after(to_keep, cover_under(group, others))

  // If any kind will do, the most crews are best for every need at once, so they don't compete.
  needs = needs_of(group)
  if every at, count in counts { count == 0 or needs[at].kinds.is_empty() } { return none }

  problem = at_home.narrowed(counts, choice => choice.duty is :home and is_near[choice.vehicle])
  if search.solve(problem, effort) is :impossible { none } else { problem }
}

// Lets the teams leave in turn, but holds back each one that the brigades near the need couldn't
// spare, and says that it exposes the need. So it does if a search gives up.
fn blame_teams(
  edit assignments: [Assignment],
  group: Group,
  need: TownNeed,
  floor: Int,
  take sharing: Problem?,
  met: [Name],
  effort: Int,
) {
  var nearby = brigades_near(group, need)
  for request in met {
    for at, edit team in assignments {
      if team.duty != :lent(request) { continue }
      var left = nearby
      left.vehicles.retain(vehicle => vehicle.name != team.vehicle)
      left.volunteers.retain(person => team.crew.all(member => member.volunteer != person.name))
      takes_people = left.volunteers.size < nearby.volunteers.size
      if not takes_people and not need.is_reached_from(group.vehicles[at].station) { continue }

      harder = sharing.map(problem => without_team(problem, group, at, team.crew))
      if crewing.most_at_home(Roster(left)).size < floor
          or (harder is some(problem) and search.solve(problem, effort) is not :found(_)) {
        team.exposes.push(need.label())
      } else {
        nearby = left
        sharing = harder
      }
    }
  }
}

// The problem without this vehicle, and with a seat reserved for each of its crew.
fn without_team(problem: Problem, group: Group, vehicle: Size, crew: [Member]) -> Problem {
  people = crew.map(member => {
    Size(
      group.volunteers.find_where(person => person.name == member.volunteer)
        else panic("a crew is from the group")
    )
  })

  var left =
    problem.narrowed(problem.quotas.map(quota => quota.count), choice => choice.vehicle != vehicle)
  left.reserved.push(Seats {
    role: :firefighter,
    skill: basic_skill,
    pool: Frozen.of(people),
    count: crew.size,
  })

  left
}

// They have only the vehicles that would count for the need, to judge it by itself.
fn brigades_near(group: Group, need: TownNeed) -> Group {
  Group {
    rules: group.rules,
    stations: group.stations.filter(station => need.is_reached_from(station.name)),
    towns: [],
    vehicles: group.vehicles.filter(vehicle => need.is_served_by(vehicle, :home)),
    volunteers: group.volunteers.filter(person => need.is_reached_from(person.station)),
    requests: [],
  }
}

fn labels_of(needs: [TownNeed], is_wanted: fn(TownNeed) -> Bool) -> List<Name> {
  var labels = List<Name>()
  for need in needs {
    if is_wanted(need) { labels.push(need.label()) }
  }

  labels
}
