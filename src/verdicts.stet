// Decides one request, and finds what stands in the way if it can't be met.
import ./crews { Roster, seat_crew }
import ./deployment
import ./draft { Assignment, Blockers, Obstacle, Unmet, VehicleShortage }
import ./group { Name, Request, basic_skill }
import ./matching { Matching }
import ./needs { TownNeed, by_priority, needs_of }
import ./problem { Problem, Quota }
import ./search { Outcome, Solved }

pub type Verdict = met | refused(Refusal)

// `way_past` is a deployment that would meet the request, if what blocks it were lifted.
pub data Refusal { unmet: Unmet, way_past: List<Assignment> }

// Adds the request to `agreed`, or else says why not and leaves that as it was. The earlier
// requests stay met, but may get other vehicles and crews.
pub fn consider(edit agreed: Solved, roster: Roster, request: Request, effort: Int) -> Verdict {
  full = agreed.problem.with_request(roster, request)
  var inquiry = Inquiry { solved: agreed, effort }
  if not inquiry.can_solve(full)
      and inquiry.find_obstacle(full, needs_of(roster.group)) is some(obstacle) {
    unmet = Unmet {
      request: request.name,
      obstacle,
      is_certain: inquiry.is_ruled_out,
      is_obstacle_certain: not inquiry.has_doubts,
    }

    if obstacle is :too_few_vehicles(_) { return :refused(Refusal { unmet, way_past: [] }) }
    way_past = deployment.assign(roster, inquiry.solved.postings())
    return :refused(Refusal { unmet, way_past })
  }

  agreed = inquiry.solved
  :met
}

// Meets a request with vehicles that `later` lends to lower ranks, and calls off all of those
// loans. `earlier` is the problem as it stood when the request was refused, which `later` only
// added to.
pub fn take_over(
  later: Solved,
  take earlier: Problem,
  roster: Roster,
  request: Request,
  vehicles: [Size],
) -> Solved {
  kept = later.chosen.filter(at => at < earlier.choices.size)
  problem = earlier.with_request(roster, request)
  loans = last_request(problem).choices.filter(at => vehicles.has(problem.choices[at].vehicle))
  Solved { problem, chosen: kept + loans[..request.vehicles] }
}

// A series of attempts at a problem, and at easier forms of it.
type Inquiry {
  solved: Solved,
  effort: Int,
  is_ruled_out: Bool = false,
  has_doubts: Bool = false,  // whether something was blamed just because a search gave up on it
}

fn Inquiry.can_solve(edit self, take problem: Problem) -> Bool {
  @note(@solved.try_instead(problem, @effort))
}

// Returns whether a solution was found. If an easier problem is impossible, so is the full one.
fn Inquiry.note(edit self, outcome: Outcome) -> Bool {
  if outcome is :impossible { @is_ruled_out = true }
  if outcome is :gave_up { @has_doubts = true }
  outcome is :found(_)
}

// Drops the towns' cover and the last request's crews, and puts them back a piece at a time. What
// won't go back is the obstacle. If it all does, this has solved a problem that the search gave up
// on.
fn Inquiry.find_obstacle(edit self, full: Problem, needs: [TownNeed]) -> Obstacle? {
  var townless = full
  for edit quota in townless.quotas[..needs.size] { quota.count = 0 }

  skills = skills_needed(full)
  crewless = without_seats(townless, skills)
  @has_doubts = false  // Giving up on the full problem blamed nothing.
  if not @can_solve(crewless) and not @can_use_unlent_vehicles(crewless) {
    quota = last_request(full)
    return :too_few_vehicles(VehicleShortage { wanted: quota.count, suitable: quota.choices.size })
  }

  @has_doubts = false  // Nor are the vehicles to blame.
  var blockers = Blockers { skills, towns: [] }
  for skill in skills {
    others = blockers.skills.filter(other => other != skill)
    if @can_solve(without_seats(townless, others)) { blockers.skills = others }
  }

  for at in by_priority(needs) {
    _ = @note(@solved.try_count(at, full.quotas[at].count, @effort))
  }

  @settle_blame(edit blockers, full, needs)
  if blockers.skills.is_empty() and blockers.towns.is_empty() { none } else { :blocked(blockers) }
}

// With no towns to cover and no seats to fill, any suitable vehicles that aren't lent will do. A
// search that gave up may have missed them, and mustn't be taken to mean that there are none.
fn Inquiry.can_use_unlent_vehicles(edit self, crewless: Problem) -> Bool {
  choices = crewless.choices
  quota = last_request(crewless)
  loans = @solved.chosen.filter(at => choices[at].duty is :lent(_))
  unlent =
    quota.choices.filter(at => loans.all(loan => choices[loan].vehicle != choices[at].vehicle))
  if unlent.size < quota.count { return false }
  @solved = Solved { problem: crewless, chosen: loans + unlent[..quota.count] }
  true
}

// A search may give up on a skill or a need that a later solution happens to provide for, so only
// what the last solution lacks is blamed.
fn Inquiry.settle_blame(edit self, edit blockers: Blockers, full: Problem, needs: [TownNeed]) {
  for skill in copy blockers.skills {
    others = blockers.skills.filter(other => other != skill)
    choices = without_seats(full, others).choices
    var seating = Matching(full.volunteers)
    if @solved.chosen.all(at => seat_crew(edit seating, choices[at].crew)) {
      @solved.problem.choices = choices
      blockers.skills = others
    }
  }

  for at, need in needs {
    if @solved.serving(at) < full.quotas[at].count {
      blockers.towns.push(need.label())
    } else {
      @solved.problem.quotas[at].count = full.quotas[at].count
    }
  }
}

fn last_request(problem: Problem) -> read Quota { problem.quotas[problem.quotas.size - 1] }

// The basic skill comes last, so that a crew that's just one person short isn't said to lack more.
fn skills_needed(problem: Problem) -> List<Name> {
  var skills = List<Name>()
  for at in last_request(problem).choices {
    for seats in problem.choices[at].crew { skills.push_unique(seats.skill) }
  }

  skills.sorted_by(skill => skill == basic_skill)
}

// Takes away the last request's seats for these skills, as if they were filled from elsewhere.
fn without_seats(problem: Problem, skills: [Name]) -> Problem {
  var easier = problem
  for at in last_request(problem).choices {
    for edit seats in easier.choices[at].crew {
      if skills.has(seats.skill) { seats.count = 0 }
    }
  }

  easier
}
