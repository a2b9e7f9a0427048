// A lent vehicle goes with a driver from its own brigade, or else its team is marked.
import ./crews { Roster, seat_crew }
import ./deployment
import ./draft { Assignment }
import ./exposure
import ./group { Group, Request }
import ./matching { Matching }
import ./needs { needs_of }
import ./problem { Choice, Problem }
import ./safety

// Lends the same vehicles as `drafted`, and gives each team in turn an own driver, if those before
// it can keep theirs and no need is left short, or shorter. Returns none if nothing has to change.
pub fn redeploy(
  roster: Roster,
  at_home: Problem,
  ranked: [Request],
  drafted: [Assignment],
) -> List<Assignment>? {
  group = roster.group
  floors = cover_to_keep(group, drafted)
  var teams = lent_teams(roster, ranked, drafted), assignments = copy drafted
  for turn in 0..teams.size {
    at = teams[turn].vehicle
    open_crew = copy teams[turn].crew
    teams[turn].crew = roster.with_own_driver(group.vehicles[at], open_crew)
    if safety.has_own_driver(group, group.vehicles[at], assignments[at].crew) { continue }
    staying = at_home.choices.filter(choice => choice.duty == assignments[choice.vehicle].duty)
    match make_way(group, teams, staying, floors) {
      some(others) => assignments = deployment.assign(roster, teams + others)
      none => teams[turn].crew = open_crew
    }
  }

  if assignments == drafted { none } else { assignments }
}

fn cover_to_keep(group: Group, drafted: [Assignment]) -> List<Int> {
  cover = exposure.cover_under(group, exposure.duties_of(drafted))
  needs = needs_of(group)
  List.filled_by(needs.size, at => min(cover[at], needs[at].vehicles))
}

// In order of rank, and then as their vehicles are listed.
fn lent_teams(roster: Roster, ranked: [Request], drafted: [Assignment]) -> List<Choice> {
  var teams = List<Choice>()
  for request in ranked {
    for at, team in drafted {
      if team.duty != :lent(request.name) { continue }
      crew = roster.loan_crew(roster.group.vehicles[at], request)
      teams.push(Choice { vehicle: at, duty: team.duty, crew, serves: [] })
    }
  }

  teams
}

// Those that are `staying` and can still be crewed along with the teams, if they keep the floors.
fn make_way(group: Group, teams: [Choice], staying: [Choice], floors: [Int]) -> List<Choice>? {
  var seating = Matching(group.volunteers.size), shortfall = copy floors, kept = List<Choice>()
  for team in teams {
    if not seat_crew(edit seating, team.crew) { return none }
  }

  for choice in staying {
    if not seat_crew(edit seating, choice.crew) { continue }
    for need in choice.serves { shortfall[need] -= 1 }
    kept.push(choice)
  }

  if shortfall.any(count => count > 0) { none } else { kept }
}

// Fills in each assignment's `lacks_own_driver`. No crew may change after this.
pub fn mark_teams(edit assignments: [Assignment], group: Group) {
  for at, edit team in assignments {
    team.lacks_own_driver =
      team.duty is :lent(_) and not safety.has_own_driver(group, group.vehicles[at], team.crew)
  }
}
