// Decides which requests are met and which vehicles go, along with moves that keep the cover.
import ./checks/safety
import ./crews { Roster }
import ./deployment
import ./draft { Assignment }
import ./group { Group, Request }
import ./needs { by_priority, needs_of }
import ./problem { Problem }
import ./search { Solved }
import ./verdicts { Refusal, Verdict, consider, take_over }

pub data Decision {
  met: List<Request>,             // in order of rank
  refusals: List<Refusal>,        // in order of rank
  assignments: List<Assignment>,  // the loans are final, but crews and moves may still change
  gave_up_on_gap: List<Bool>,     // by need: whether a search gave up on narrowing its gap
}

// `at_home` is the problem of keeping each need's floor, which the `crewed` vehicles do from home.
pub fn decide(roster: Roster, at_home: Problem, crewed: [Size], effort: Int) -> Decision {
  ranked = roster.group.requests.sorted_by(each => each.rank)
  var solved = Solved { problem: at_home, chosen: at_home.staying_home(crewed) }
  var verdicts = List<Verdict>()
  loop {
    for request in ranked[verdicts.size..] {
      verdicts.push(consider(edit solved, roster, request, effort))
    }

    gave_up_on_gap = narrow_gaps(edit solved, roster.group, effort)
    reduce_moves(edit solved, effort)
    assignments = deployment.assign(roster, solved.postings())
    (place, vehicles) = find_passed_over(roster.group, ranked, verdicts, assignments) else {
      met = requests_met(ranked, verdicts)
      return Decision { met, refusals: refusals_in(verdicts), assignments, gave_up_on_gap }
    }

    // This ends, since each pass overturns a refusal and leaves the verdicts above it alone.
    verdicts.truncate(place)
    var earlier = at_home
    for request in requests_met(ranked, verdicts) {
      earlier = earlier.with_request(roster, request)
    }

    solved = take_over(solved, earlier, roster, ranked[place], vehicles)
    verdicts.push(:met)
  }
}

fn requests_met(ranked: [Request], verdicts: [Verdict]) -> List<Request> {
  var met = List<Request>()
  for at, verdict in verdicts {
    if verdict is :met { met.push(ranked[at]) }
  }

  met
}

fn refusals_in(take verdicts: List<Verdict>) -> List<Refusal> {
  var refusals = List<Refusal>()
  for verdict in take verdicts {
    match take verdict {
      :met => {}
      :refused(refusal) => refusals.push(refusal)
    }
  }

  refusals
}

// A search may give up on a request, and then find teams for a lower one that would have done for
// it. Returns the place in `ranked` of the first such request, and the vehicles of those teams.
fn find_passed_over(
  group: Group,
  ranked: [Request],
  verdicts: [Verdict],
  assignments: [Assignment],
) -> (Size, List<Size>)? {
  for place, request in ranked {
    if verdicts[place] is :met { continue }
    vehicles = safety.teams_sent_below(group, assignments, request)
    if vehicles.size >= request.vehicles { return (place, vehicles) }
  }

  none
}

// Raises the cover of each need that's short, as far as the loans and the needs ahead of it allow.
// Returns, for each need, whether it stopped because the search gave up.
fn narrow_gaps(edit solved: Solved, group: Group, effort: Int) -> List<Bool> {
  needs = needs_of(group)
  var gave_up = List.filled(needs.size, false)
  for at in by_priority(needs) {
    while solved.problem.quotas[at].count < needs[at].vehicles {
      one_more = solved.problem.quotas[at].count + 1
      outcome = solved.try_count(at, one_more, effort)
      gave_up[at] = outcome is :gave_up
      if outcome is not :found(_) { break }
    }
  }

  gave_up
}

fn reduce_moves(edit solved: Solved, effort: Int) {
  loop {
    moves = solved.chosen.count(at => solved.problem.choices[at].is_move())
    if moves == 0 { return }
    fewer = Problem { ..solved.problem, max_moves: moves - 1 }
    if solved.try_instead(fewer, effort) is not :found(_) { return }
  }
}
