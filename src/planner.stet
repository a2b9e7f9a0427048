// Turns a Group into a Draft, in five stages:
// 1. `confirmed_start` finds the cover that each need has to begin with, and so has to keep.
// 2. `decide` says which requests are met, and which vehicles go.
// 3. `finish_crews` says who crews each vehicle, and which of those that stay are moved.
// 4. `describe` and `cover_rows` say what that means for the officer.
// 5. The modules in checks/ hold the draft to promises.stet.
import ./before { Start, confirmed_start }
import ./checks/bystanders { bystanders_keep_crews }
import ./checks/refusals
import ./checks/safety
import ./cover { drafted_cover }
import ./crewing
import ./crews { Roster }
import ./decision { Decision, decide }
import ./draft { Assignment, Cover, Draft }
import ./exposure
import ./group { Amount, Group, Name }
import ./moves
import ./needs { needs_of }
import ./own_drivers
import ./problem { Problem }
import ./promises
import ./uncrewed

pub const default_effort = 2000

// Takes the requests in order of rank, and meets each one that can be met along with those before
// it. `effort` is how many dead ends each search may try. Fails if the group has a Mistake.
pub fn plan(group: Group, effort: Amount = default_effort) -> Draft {
  claim if succeeds { promises.all_kept(group, result) }
  claim if succeeds { promises.obstacles_are_complete(group, result) }
  claim if succeeds { promises.bystanders_keep_crews(group, result.assignments) }
  claim if succeeds { promises.unknown_kinds_are_reported(group, result.cover) }

  // Whatever its figures say, a draft leaves no basic need short that could have done better
  // without it. A further need may have to give way to those ahead of it.
  claim if succeeds {
    every need in promises.needs_of(group) {
      left = promises.vehicles_in_reach(group, result.assignments, need)
      need.name is not none or left >= need.vehicles or every instead: List<Assignment> {
        if promises.stays_home(group, instead) {
          left >= promises.vehicles_in_reach(group, instead, need)
        }
      }
    }
  }

  group.validate()
  roster = Roster(group)
  start = confirmed_start(group, roster)
  Proposal { draft, ways_past } = propose(roster, start, effort)
  if not safety.is_safe(group, start.before, draft) {
    panic("the planner made a draft that breaks a promise")
  }

  if not refusals.are_explained(group, draft, ways_past) {
    panic("the planner left an obstacle out of a refusal")
  }

  if not bystanders_keep_crews(group, roster, draft.assignments) {
    panic("the planner took a crew from a brigade that gave nothing up")
  }

  draft
}

// A draft that isn't checked yet, with a way past each unmet request's obstacle.
data Proposal { draft: Draft, ways_past: List<List<Assignment>> }

fn propose(roster: Roster, start: Start, effort: Int) -> Proposal {
  claim promises.unknown_kinds_are_reported(roster.group, result.draft.cover)

  at_home = Problem(roster, start.floors)
  decision = decide(roster, at_home, start.crewed, effort)
  var assignments = finish_crews(decision, roster, at_home, effort)
  met = decision.met.map(request => request.name)
  describe(edit assignments, roster, at_home, met, effort)

  rows = cover_rows(roster.group, start.before, assignments, decision.gave_up_on_gap)
  unmet = decision.refusals.map(refusal => refusal.unmet)
  Proposal {
    draft: Draft { met, unmet, assignments, cover: rows },
    ways_past: decision.refusals.map(refusal => refusal.way_past),
  }
}

// Gives the teams their own drivers, and then settles the moves and the crews that stay.
fn finish_crews(
  decision: Decision,
  roster: Roster,
  at_home: Problem,
  effort: Int,
) -> List<Assignment> {
  var assignments = decision.assignments

  // No own driver may take cover that settling would have given. It can only give more where a
  // search gave up, since any other gap is already as narrow as it can be. Otherwise it waits until
  // the end, since choosing a large depot's crews twice is slow. Settling here also changes which
  // crews the own drivers start from, so doing it every time would change some drafts.
  if decision.gave_up_on_gap.has(true) { settle(edit assignments, roster) }

  assignments = own_drivers.redeploy(roster, at_home, decision.met, assignments, effort)
  settle(edit assignments, roster)
  assignments
}

// An extra crew can make a move needless, and a brigade whose move is called off may then make more
// crews. This ends, since each pass but the last calls off a move.
fn settle(edit assignments: [Assignment], roster: Roster) {
  loop {
    moves.cancel_needless(edit assignments, roster.group)
    crewing.make_most_crews(edit assignments, roster)
    if moves.find_needless(assignments, roster.group) is none { return }
  }
}

// Fills in what the draft says about each vehicle. No duty and no crew changes here, or afterward.
fn describe(
  edit assignments: [Assignment],
  roster: Roster,
  at_home: Problem,
  met: [Name],
  effort: Int,
) {
  own_drivers.mark_teams(edit assignments, roster.group)
  uncrewed.name_missing_skills(edit assignments, roster)
  exposure.name_needed_by(edit assignments, roster.group)
  exposure.name_exposed(edit assignments, roster, at_home, met, effort)
}

fn cover_rows(
  group: Group,
  before: [Amount],
  assignments: [Assignment],
  gave_up: [Bool],
) -> List<Cover> {
  claim promises.unknown_kinds_are_reported(group, result)

  after = drafted_cover(group, assignments)
  var rows = List<Cover>()
  for at, need in needs_of(group) {
    unknown = need.unknown_kinds(group)
    rows.push(
      Cover(need.town, need.vehicles, before[at], after[at], gave_up[at], need.name, unknown)
    )
  }

  rows
}
