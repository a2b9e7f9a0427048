// Turns a Group into a Draft.
import ./before { Start, confirmed_start }
import ./checks/bystanders
import ./checks/refusals
import ./checks/safety
import ./cover { drafted_cover }
import ./crewing
import ./crews { Roster }
import ./deployment
import ./draft { Assignment, Cover, Draft, Unmet }
import ./exposure
import ./group { Amount, Group, Name, Request }
import ./moves
import ./needs { by_priority, needs_of }
import ./own_drivers
import ./problem { Problem }
import ./promises
import ./requests { Refusal }
import ./search { Solved }
import ./uncrewed

pub const default_effort = 2000

// Takes the requests in order of rank, and meets each one that can be met along with those before
// it. `effort` is how many dead ends each search may try. Fails if the group has a Mistake.
pub fn plan(group: Group, effort: Amount = default_effort) -> Draft {
  claim if succeeds { promises.all_kept(group, result) }
  claim if succeeds { promises.obstacles_are_complete(group, result) }
  claim if succeeds { promises.bystanders_keep_crews(group, result.assignments) }
  claim if succeeds { promises.unknown_kinds_are_reported(group, result.cover) }

  // Whatever its figures say, a draft leaves no basic need short that could have done better
  // without it. A further need may have to give way to those ahead of it.
  claim if succeeds {
    every need in promises.needs_of(group) {
      left = promises.vehicles_in_reach(group, result.assignments, need)
      need.name is not none or left >= need.vehicles or every instead: List<Assignment> {
        if promises.stays_home(group, instead) {
          left >= promises.vehicles_in_reach(group, instead, need)
        }
      }
    }
  }

  group.validate()
  roster = Roster(group)
  start = confirmed_start(group, roster)
  Proposal { draft, ways_past } = propose(roster, start, effort)
  if not safety.is_safe(group, start.before, draft) {
    panic("the planner made a draft that breaks a promise")
  }

  if not refusals.are_explained(group, draft, ways_past) {
    panic("the planner left an obstacle out of a refusal")
  }

  if not bystanders.keep_crews(group, roster, draft.assignments) {
    panic("the planner took a crew from a brigade that gave nothing up")
  }

  draft
}

// A draft that isn't checked yet, with a way past each unmet request's obstacle.
data Proposal { draft: Draft, ways_past: List<List<Assignment>> }

fn propose(roster: Roster, start: Start, effort: Int) -> Proposal {
  claim promises.unknown_kinds_are_reported(roster.group, result.draft.cover)

  group = roster.group
  ranked = group.requests.sorted_by(each => each.rank)
  at_home = Problem(roster, start.floors)
  var (verdicts, assignments, gave_up) = decide(roster, at_home, start.crewed, ranked, effort)

  var met = List<Name>(), unmet = List<Unmet>(), ways_past = List<List<Assignment>>()
  for at, verdict in verdicts {
    match verdict {
      none => met.push(ranked[at].name)
      some(refusal) => {
        unmet.push(refusal.unmet)
        ways_past.push(refusal.way_past)
      }
    }
  }

  // Settling may narrow a gap that a search gave up on, and no own driver is to take that cover.
  if gave_up.has(true) { settle(edit assignments, roster) }
  assignments = own_drivers.redeploy(roster, at_home, ranked, assignments, effort)

  // The moves and the crews are settled before anything that describes them.
  settle(edit assignments, roster)
  own_drivers.mark_teams(edit assignments, group)
  uncrewed.name_missing_skills(edit assignments, roster)
  exposure.name_needed_by(edit assignments, group)
  exposure.name_exposed(edit assignments, roster, at_home, met, effort)
  rows = cover_rows(group, start.before, assignments, gave_up)
  Proposal { draft: Draft { met, unmet, assignments, cover: rows }, ways_past }
}

fn cover_rows(
  group: Group,
  before: [Amount],
  assignments: [Assignment],
  gave_up: [Bool],
) -> List<Cover> {
  claim promises.unknown_kinds_are_reported(group, result)

  after = drafted_cover(group, assignments)
  var rows = List<Cover>()
  for at, need in needs_of(group) {
    unknown = need.unknown_kinds(group)
    rows.push(
      Cover(need.town, need.vehicles, before[at], after[at], gave_up[at], need.name, unknown)
    )
  }

  rows
}

// An extra crew can make a move needless, and a brigade whose move is called off may then make more
// crews. This ends, since each pass but the last calls off a move.
fn settle(edit assignments: [Assignment], roster: Roster) {
  loop {
    moves.cancel_needless(edit assignments, roster.group)
    crewing.make_most_crews(edit assignments, roster)
    if moves.find_needless(assignments, roster.group) is none { return }
  }
}

// Gives a verdict on each request, which is none if it's met, and the assignments that meet those.
// Last, it says for each need whether a search gave up on narrowing its gap.
fn decide(
  roster: Roster,
  at_home: Problem,
  crewed: [Size],
  ranked: [Request],
  effort: Int,
) -> (List<Refusal?>, List<Assignment>, List<Bool>) {
  var solved = Solved { problem: at_home, chosen: at_home.staying_home(crewed) }
  var verdicts = List<Refusal?>()
  loop {
    for request in ranked[verdicts.size..] {
      verdicts.push(requests.consider(edit solved, roster, request, effort))
    }

    gave_up = narrow_gaps(edit solved, roster.group, effort)
    reduce_moves(edit solved, effort)
    assignments = deployment.assign(roster, solved.postings())
    (place, vehicles) = find_passed_over(roster.group, ranked, verdicts, assignments)
      else return (verdicts, assignments, gave_up)

    // This ends, since each pass overturns a refusal and leaves the verdicts above it alone.
    verdicts.truncate(place)
    var earlier = at_home
    for at, verdict in verdicts {
      if verdict is none { earlier = earlier.with_request(roster, ranked[at]) }
    }

    solved = requests.take_over(solved, earlier, roster, ranked[place], vehicles)
    verdicts.push(none)
  }
}

// A search may give up on a request, and then find teams for a lower one that would have done for
// it. Returns the place in `ranked` of the first such request, and the vehicles of those teams.
fn find_passed_over(
  group: Group,
  ranked: [Request],
  verdicts: [Refusal?],
  assignments: [Assignment],
) -> (Size, List<Size>)? {
  for place, request in ranked {
    if verdicts[place] is none { continue }
    vehicles = safety.teams_sent_below(group, assignments, request)
    if vehicles.size >= request.vehicles { return (place, vehicles) }
  }

  none
}

// Raises the cover of each need that's short, as far as the loans and the needs ahead of it allow.
// Returns, for each need, whether it stopped because the search gave up.
fn narrow_gaps(edit solved: Solved, group: Group, effort: Int) -> List<Bool> {
  needs = needs_of(group)
  var gave_up = List.filled(needs.size, false)
  for at in by_priority(needs) {
    while solved.problem.quotas[at].count < needs[at].vehicles {
      one_more = solved.problem.quotas[at].count + 1
      outcome = solved.try_count(at, one_more, effort)
      gave_up[at] = outcome is :gave_up
      if outcome is not :found(_) { break }
    }
  }

  gave_up
}

fn reduce_moves(edit solved: Solved, effort: Int) {
  loop {
    moves = solved.chosen.count(at => solved.problem.choices[at].is_move())
    if moves == 0 { return }
    fewer = Problem { ..solved.problem, max_moves: moves - 1 }
    if solved.try_instead(fewer, effort) is not :found(_) { return }
  }
}
