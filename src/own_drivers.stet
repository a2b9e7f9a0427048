// A lent vehicle goes with a driver from its own brigade, or else its team is marked.
import ./checks/safety
import ./cover { drafted_cover, secured_cover }
import ./crews { Roster, seat_crew }
import ./deployment { Posting }
import ./draft { Assignment }
import ./group { Group, Request }
import ./matching { Matching }
import ./needs { needs_of }
import ./problem { Choice, Problem }
import ./search

// Lends the same vehicles as `drafted`, and gives each team in turn an own driver, if those before
// it can keep theirs and no need is left short, or shorter. `met` is in order of rank.
pub fn redeploy(
  roster: Roster,
  at_home: Problem,
  met: [Request],
  drafted: [Assignment],
  effort: Int,
) -> List<Assignment> {
  group = roster.group
  secured = secured_cover(needs_of(group), drafted_cover(group, drafted))
  var unlent = at_home.narrowed(secured, choice => drafted[choice.vehicle].duty is not :lent(_))
  var teams = lent_teams(roster, met, drafted), assignments = copy drafted
  for turn in 0..teams.size {
    at = teams[turn].vehicle
    open_crew = copy teams[turn].crew
    teams[turn].crew = roster.with_own_driver(group.vehicles[at], open_crew)
    if safety.has_own_driver(group, group.vehicles[at], assignments[at].crew) { continue }
    unlent.reserved = teams.flat_map(team => team.crew)
    match make_way(unlent, choices_in_use(at_home, assignments), effort) {
      some(others) => assignments = deployment.assign(roster, teams + others)
      none => teams[turn].crew = open_crew
    }
  }

  // Each turn only looked at the needs that it put at stake, so fewer moves may do for them all.
  unlent.reserved = teams.flat_map(team => team.crew)
  while count_moves(assignments) > count_moves(drafted) {
    unlent.max_moves = count_moves(assignments) - 1
    unmoved = choices_in_use(at_home, assignments).filter(choice => not choice.is_move())
    others = make_way(unlent, unmoved, effort) else break
    assignments = deployment.assign(roster, teams + others)
  }

  assignments
}

fn choices_in_use(problem: Problem, assignments: [Assignment]) -> List<Choice> {
  problem.choices.filter(choice => choice.duty == assignments[choice.vehicle].duty)
}

fn count_moves(assignments: [Assignment]) -> Size {
  assignments.count(each => each.duty is :moved(_))
}

// In order of rank, and then as their vehicles are listed.
fn lent_teams(roster: Roster, met: [Request], drafted: [Assignment]) -> List<Posting> {
  var teams = List<Posting>()
  for request in met {
    for at, team in drafted {
      if team.duty != :lent(request.name) { continue }
      crew = roster.loan_crew(roster.group.vehicles[at], request)
      teams.push(Posting { vehicle: at, duty: team.duty, crew })
    }
  }

  teams
}

// Solves the problem with little change to the vehicles that are `staying`.
//
// One driver seldom matters to more than a few needs, so the search only hears of a need once it
// has been left short. If those few can't all be met, then nor can the whole list.
fn make_way(problem: Problem, staying: [Choice], effort: Int) -> List<Posting>? {
  var at_stake = List.filled(problem.quotas.size, 0), chosen = List<Choice>()
  loop {
    kept = try add_crews(problem, chosen, staying)
    var shortfall = problem.counts()
    for choice in kept {
      for quota in choice.serves { shortfall[quota] -= 1 }
    }

    // This ends, since each pass puts another need at stake.
    if shortfall.all(count => count <= 0) { return kept.map(choice => choice.posting()) }
    for at, quota in problem.quotas {
      if shortfall[at] > 0 { at_stake[at] = quota.count }
    }

    same_moves = problem.narrowed(at_stake, choice => not choice.is_move() or staying.has(choice))
    chosen = search.find_choices(same_moves, effort)
      else search.find_choices(problem.narrowed(at_stake, _ => true), effort)
      else return none
  }
}

// Adds to `chosen` each of the other vehicles that can still be crewed. Returns none if not even
// the reserved seats can be filled.
fn add_crews(problem: Problem, chosen: [Choice], staying: [Choice]) -> List<Choice>? {
  var seating = Matching(problem.volunteers), kept = List<Choice>()
  if not seat_crew(edit seating, problem.reserved) { return none }
  var is_busy = List.filled(problem.vehicles, false)
  for choice in chosen + staying {
    if is_busy[choice.vehicle] or not seat_crew(edit seating, choice.crew) { continue }
    is_busy[choice.vehicle] = true
    kept.push(choice)
  }

  kept
}

// Fills in each assignment's `lacks_own_driver`. No crew may change after this.
pub fn mark_teams(edit assignments: [Assignment], group: Group) {
  for at, edit team in assignments {
    team.lacks_own_driver =
      team.duty is :lent(_) and not safety.has_own_driver(group, group.vehicles[at], team.crew)
  }
}
