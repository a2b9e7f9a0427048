// Compares refusals with the model where the search gives up, as it often does on real groups.
import ./crewing
import ./draft { Draft }
import ./drawn_groups { contested_group, demanding_group, joined, tiny_group, valleys }
import ./group { Group }
import ./model { Leeway }
import ./planner { default_effort, plan }
import ./report

// A refusal is overstated if lifting less than it names would have been enough.
type Tally { refusals: Int = 0, uncertain: Int = 0, overstated: Int = 0 }

// Checks what has to hold at any effort, for a group whose parts can't reach each other.
fn Tally.check(edit self, parts: [Group], effort: Int) {
  group = joined(parts)
  draft = plan(group, effort)
  var granted = List<Text>()
  for request in group.requests.sorted_by(each => each.rank) {
    granted.push(request.name)
    unmet = draft.unmet.first_where(each => each.request == request.name) else continue
    @refusals += 1
    if unmet.is_certain {
      expect not model.could_meet_between(parts, granted, Leeway {})
    } else {
      @uncertain += 1
    }

    if unmet.obstacle is :blocked(Blockers { skills, towns }) {
      expect model.could_meet_between(parts, granted, Leeway {
        request: request.name,
        skills,
        towns,
      })
    }

    lesser = model.lesser_leeways(group, unmet)
    if lesser.any(less => model.could_meet_between(parts, granted, less)) {
      expect has_warning(unmet) and not unmet.is_obstacle_certain
      @overstated += 1
    }

    _ = granted.pop()
  }
}

// Whether the officer is told that a longer search might say otherwise.
fn has_warning(unmet: Unmet) -> Bool {
  report.text(Draft { met: [], unmet: [unmet], assignments: [], cover: [] }).contains("more effort")
}

test "on some ten brigades, just the real obstacle is named, even if the refusal isn't certain" {
  set_time_limit(120s)
  var tally = Tally {}
  for seed in 0..400 { tally.check(valleys(u64(seed)), default_effort) }
  expect tally.uncertain >= 20 and tally.overstated == 0
}

test "with little or no effort, a refusal names enough, and any excess has a warning" {
  set_time_limit(120s)
  var tally = Tally {}
  effort = each(0, 50)
  for seed in 0..150 { tally.check(valleys(u64(seed)), effort) }
  expect tally.uncertain >= 20
}

test "with no effort, a tiny group's refusal names enough, and seldom more" {
  var tally = Tally {}
  for seed in 0..2000 { tally.check([tiny_group(u64(seed))], 0) }
  expect tally.uncertain >= 100 and tally.overstated * 50 < tally.refusals
}

test "with no effort and further needs, a tiny group's refusal names enough, and seldom more" {
  set_time_limit(120s)
  var tally = Tally {}
  for seed in 0..1000 { tally.check([demanding_group(u64(seed))], 0) }
  expect tally.uncertain >= 50 and tally.overstated * 50 < tally.refusals
}

test "a town that isn't in the way isn't blamed without a warning" {
  group = contested_group(9)
  [.., thorough] = plan(group, effort: 20000).unmet else panic("the last request is refused")
  expect thorough.obstacle == :blocked(Blockers { skills: [], towns: ["Town 9"] })

  [.., usual] = plan(group).unmet else panic("the last request is refused")
  expect usual.obstacle == thorough.obstacle or has_warning(usual)
}

// In the last group, a request is only met once a town is cleared of blame.
test "the rules that were lifted to find an obstacle are all back for the next request" {
  for seed in List.filled_by(1000, at => u64(at)) + [24219] {
    group = tiny_group(seed)
    roster = Roster(group)
    before = model.best_cover_at_home(group)
    at_home = Problem(
      roster,
      List.filled_by(before.size, at => Int(min(before[at], group.towns[at].vehicles))),
    )
    var agreed = Solved {
      problem: at_home,
      chosen: at_home.staying_home(crewing.most_at_home(roster)),
    }

    for request in group.requests.sorted_by(each => each.rank) {
      earlier = agreed.problem
      is_met = consider(edit agreed, roster, request, 0) is :met
      expect agreed.problem == if is_met { earlier.with_request(roster, request) } else { earlier }
    }
  }
}
