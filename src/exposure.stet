// Describes a finished deployment: which needs depend on each vehicle that stays, and which each
// team leaves exposed. It changes no duty and no crew.
import ./cover { cover_under, shortfall_after, stretched_needs }
import ./crewing/lineups
import ./crews { Roster }
import ./draft { Assignment, Duty }
import ./group { Group, Name }
import ./needs { TownNeed, needs_of, served_by }
import ./problem { Problem }
import ./search

// Fills in each assignment's `needed_by`.
pub fn name_needed_by(edit assignments: [Assignment], group: Group) {
  stretched = stretched_needs(group, assignments)
  for at, edit assignment in assignments {
    served = served_by(stretched, group.vehicles[at], assignment.duty)
    assignment.needed_by = served.map(need => stretched[need].label())
  }
}

// Fills in each team's `exposes`. `at_home` has each need's floor, and `met` is the requests that
// have teams, in order of rank.
pub fn name_exposed(
  edit assignments: [Assignment],
  roster: Roster,
  at_home: Problem,
  met: [Name],
  effort: Int,
) {
  group = roster.group
  unmoved = assignments.map(each => if each.duty is :moved(_) { Duty.home } else { each.duty })
  floors = at_home.counts()
  cover = cover_under(group, unmoved)
  for at, need in needs_of(group) {
    // Only a need that depends on a move can have been left exposed.
    if cover[at] >= floors[at] { continue }
    var to_keep = List.filled_by(floors.size, other => min(floors[other], cover[other]))
    to_keep[at] = floors[at]
    sharing = find_sharing(group, at_home, need, unmoved, to_keep, effort)
    at_risk = AtRisk { need, floor: floors[at], sharing }
    for team in at_risk.teams_held_back(roster, assignments, met, effort) {
      assignments[team].exposes.push(need.label())
    }
  }
}

// A need that would be below its floor if the moves were struck out.
data AtRisk { need: TownNeed, floor: Int, sharing: Sharing }

// How it shares the crews within its reach with the other needs.
type Sharing =
  | uncontested         // any kind will do, so the most crews are best for every need at once
  | judged_alone        // they can't all keep their cover, even before any team leaves
  | contested(Problem)  // they can for as long as this can be solved

// Asks whether every need can have the cover in `to_keep`, if the brigades near one need are crewed
// afresh at home, while the other vehicles have their `duties`.
fn find_sharing(
  group: Group,
  at_home: Problem,
  need: TownNeed,
  duties: [Duty],
  to_keep: [Int],
  effort: Int,
) -> Sharing {
  is_near = group.vehicles.map(vehicle => need.is_reached_from(vehicle.station))
  others = List.filled_by(duties.size, at => if is_near[at] { Duty.uncrewed } else { duties[at] })
  counts = shortfall_after(to_keep, cover_under(group, others))
  needs = needs_of(group)
  if every at, count in counts { count == 0 or needs[at].kinds.is_empty() } { return :uncontested }

  problem = at_home.narrowed(counts, choice => choice.duty is :home and is_near[choice.vehicle])
  if search.solve(problem, effort) is :impossible { :judged_alone } else { :contested(problem) }
}

// Lets the teams leave in turn, but holds back each one that the need couldn't spare. Returns the
// positions of those teams' vehicles.
fn AtRisk.teams_held_back(
  self,
  roster: Roster,
  assignments: [Assignment],
  met: [Name],
  effort: Int,
) -> List<Size> {
  var gone = List<Size>(), held_back = List<Size>()
  for at in teams_drawing_on(roster.group, @need, assignments, met) {
    gone.push(at)
    if @is_covered_by(Remaining(roster, assignments, gone), effort) { continue }
    _ = gone.pop()
    held_back.push(at)
  }

  held_back
}

// The positions of the teams that take a vehicle or a person from within the need's reach, in order
// of rank and then as they're listed.
fn teams_drawing_on(
  group: Group,
  need: TownNeed,
  assignments: [Assignment],
  met: [Name],
) -> List<Size> {
  locals = group.volunteers.filter(person => need.is_reached_from(person.station))
  names = Set.of(locals.map(person => person.name))
  var teams = List<Size>()
  for request in met {
    for at, team in assignments {
      if team.duty != :lent(request) { continue }
      takes_people = team.crew.any(member => names.has(member.volunteer))
      if takes_people or need.is_reached_from(group.vehicles[at].station) { teams.push(at) }
    }
  }

  teams
}

// Whether those who are left can give the need its floor from home, at no other need's cost unless
// it's judged alone. It's false if a search gives up.
fn AtRisk.is_covered_by(self, left: Remaining, effort: Int) -> Bool {
  left.most_cover(@need) >= @floor and match @sharing {
    :uncontested | :judged_alone => true
    :contested(problem) => search.solve(left.confine(problem), effort) is :found(_)
  }
}

// The people and the vehicles that are left when some teams have gone.
type Remaining {
  roster: Roster,
  is_here: List<Bool>,  // by vehicle
}

fn Remaining.new(roster: Roster, assignments: [Assignment], gone: [Size]) -> Remaining {
  from roster

  Remaining {
    roster: roster.without(gone.map(at => assignments[at])),
    is_here: List.filled_by(assignments.size, at => not gone.has(at)),
  }
}

// The most that a need could get from home, if no other mattered.
fn Remaining.most_cover(self, need: TownNeed) -> Int {
  group = @roster.group
  var most = 0
  for station in group.stations {
    if not need.is_reached_from(station.name) { continue }
    fleet =
      @roster.fleet_at(station.name).filter(at => @is_here[at] and need.accepts(group.vehicles[at]))
    most += lineups.most_crewed(@roster, fleet).size
  }

  most
}

// A problem whose choices are all at home, with only these vehicles and people to solve it.
fn Remaining.confine(self, problem: Problem) -> Problem {
  var confined = problem.narrowed(problem.counts(), choice => @is_here[choice.vehicle])
  for edit choice in confined.choices {
    choice.crew = @roster.home_crew(@roster.group.vehicles[choice.vehicle])
  }

  confined
}
