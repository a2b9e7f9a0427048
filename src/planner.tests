import ./draft { Blockers, Duty, Obstacle, Unmet, VehicleShortage }
import ./drawn_groups {
  contested_group, demanding_group, few_drivers, mixed_fleets, ordinary_group, tiny_group,
  with_further_needs,
}
import ./group { Request }
import ./model { Leeway }
import ./samples { add_brigade, add_request, add_town, empty_group }

const pair: [Str] = ["leader", "driver"]

// Two brigades with one crewed vehicle each, and a town that either can cover.
fn neighbours() -> Group {
  var group = empty_group()
  add_brigade(edit group, "A", [2], pair)
  add_brigade(edit group, "B", [2], pair)
  add_town(edit group, "Ash", 1, ["A", "B"])
  group
}

fn obstacles(group: Group) -> List<Obstacle> { plan(group).unmet.map(unmet => unmet.obstacle) }

expect plan(empty_group()) == Draft { met: [], unmet: [], assignments: [], cover: [] }

test "a group with a mistake gets no draft" {
  var group = neighbours()
  group.vehicles[0].station = "Z"
  expect plan(group) fails :unknown_station("A 1", "Z")
}

test "the one spare vehicle goes to the best rank, and a tie to the first listed" {
  var group = neighbours()
  for name in ["North", "South", "East"] { add_request(edit group, name, 1) }
  group.requests[0].rank = 9
  group.requests[2].rank = 2
  draft = plan(group)
  expect draft.met == ["South"] and draft.unmet.map(unmet => unmet.request) == ["East", "North"]
}

test "a request that's too large gets nothing, and doesn't hold up the next" {
  var group = neighbours()
  add_request(edit group, "North", each(2, Int.max_value()))
  add_request(edit group, "South", 1)
  expect plan(group).met == ["South"]
}

test "an earlier request gives up the only vehicle that suits a later one" {
  var group = neighbours()
  group.towns.clear()
  group.vehicles[each(0, 1)].kind = "light"
  add_request(edit group, "North", 1)
  group.requests.push(Request { name: "South", rank: 2, vehicles: 1, drivers: 1, kinds: ["light"] })
  expect plan(group).met == ["North", "South"]
}

test "a second vehicle isn't spare if it would take the only driver" {
  var group = empty_group()
  add_brigade(edit group, "A", [2, 2], ["leader", "leader", "driver", ""])
  add_town(edit group, "Ash", 1, ["A"])
  add_request(edit group, "North", 1)
  expect obstacles(group) == [:blocked(Blockers { skills: [], towns: ["Ash"] })]
}

test "an existing gap is reported, gets no worse, and stops no loan from elsewhere" {
  var group = neighbours()
  add_town(edit group, "Box", 2, ["B"])
  add_request(edit group, "North", 1)
  draft = plan(group)
  expect draft.assignments.map(assignment => assignment.duty) == [:lent("North"), :home]
  expect draft.cover[1]
    == Cover { town: "Box", required: 2, before: 1, after: 1, status: :gap, is_gap_certain: true }
}

test "a vehicle is moved to cover for one that's lent, if it's near enough" {
  var group = neighbours()
  group.towns[0].minutes_from["B"] = 21
  group.vehicles[1].stays_in_group = true
  add_request(edit group, "North", 1)
  group.stations[1].minutes_to["A"] = 30
  expect plan(group).assignments.map(assignment => assignment.duty) == [:lent("North"), :moved("A")]
  group.stations[1].minutes_to["A"] = 31
  expect obstacles(group) == [:blocked(Blockers { skills: [], towns: ["Ash"] })]
}

test "a spare vehicle closes a gap, unless a request needs it" {
  var group = neighbours()
  add_brigade(edit group, "C", [], [])
  group.stations[1].minutes_to["C"] = 5
  add_town(edit group, "Cove", 1, ["C"])
  expect plan(group).cover[1].status == :gap_closed
  add_request(edit group, "North", 1)
  expect plan(group).met == ["North"] and plan(group).cover[1].status == :gap
}

test "a missing skill is named, along with a town that would still be in the way" {
  var group = empty_group()
  add_brigade(edit group, "A", [3], ["leader", "driver", "saw"])
  add_request(edit group, "North", 1)
  group.requests[0].specialists = ["saw"]
  skills = replace(edit group.volunteers[each(0..3)].skills, [])
  expect obstacles(group) == [:blocked(Blockers { skills, towns: [] })]
  if skills != ["saw"] { return }

  add_town(edit group, "Ash", 1, ["A"])
  expect obstacles(group) == [:blocked(Blockers { skills, towns: ["Ash"] })]
}

test "a shortage of vehicles isn't blamed on a town or a skill" {
  var group = neighbours()
  add_request(edit group, "North", 3)
  expect obstacles(group) == [:too_few_vehicles(VehicleShortage { wanted: 3, suitable: 2 })]
}

test "a volunteer who isn't rested is missed for their skill, on a loan and at home" {
  var group = empty_group()
  add_brigade(edit group, "A", [3], ["leader", "driver", ""])
  add_request(edit group, "North", 1)
  tired = each(0..3)
  group.volunteers[tired].rest_hours = 9
  skill: Name = ["leader", "driver", "firefighter"][tired]
  expect obstacles(group) == [:blocked(Blockers { skills: [skill], towns: [] })]
  expect plan(group).assignments[0].missing_skills == [skill]
}

test "the people left at home crew two small vehicles ahead of one large one" {
  var group = neighbours()
  add_brigade(edit group, "C", [4, 2, 2], ["leader", "driver", "leader", "driver"])
  add_request(edit group, "North", 1)
  expect plan(group).assignments[2..].map(each => each.duty) == [:uncrewed, :home, :home]
}

test "with no effort, a request that could have been met isn't called impossible" {
  var doubts = 0
  for seed in 0..1000 {
    group = tiny_group(u64(seed))
    draft = plan(group, effort: 0)
    for unmet in draft.unmet {
      if not unmet.is_certain {
        doubts += 1
        continue
      }

      expect not model.could_meet(group, with_those_before(group, draft, unmet), Leeway {})
    }
  }

  expect doubts > 0
}

test "a search that gives up doesn't blame a shortage of vehicles, when enough aren't lent" {
  unmet = plan(tiny_group(6303), effort: 0).unmet
  expect unmet.any(each => each.request == "Request 2" and each.obstacle is :blocked(_))
}

test "a search that gives up doesn't blame a skill that a later search found people for" {
  group = tiny_group(each(316, 653, 750))
  draft = plan(group, effort: 0)
  for unmet in draft.unmet {
    :blocked(Blockers { skills, towns }) = unmet.obstacle else continue
    for skill in skills {
      less = Leeway {
        request: unmet.request,
        towns,
        skills: skills.filter(other => other != skill),
      }

      expect not model.could_meet(group, with_those_before(group, draft, unmet), less)
    }
  }
}

expect plan(tiny_group(3749), effort: 0).unmet[1].obstacle
  == :blocked(Blockers { skills: ["leader"], towns: [] })

test "a request is met if a later search covers the one town that was blamed" {
  expect plan(tiny_group(24219), effort: 0).met.has("Request 0")
}

test "a request isn't refused while a lower one gets teams that would have done for it" {
  group = contested_group(409)
  draft = plan(group)
  expect draft.met.has("Request 3")
}

// The requests are listed in order of rank, and none asks for more than one specialist.
test "at any effort, a request never fares worse than a harder one below it" {
  set_time_limit(120s)
  effort = each(0, 20)
  for seed in 0..300 {
    group = contested_group(u64(seed))
    met = plan(group, effort).met
    for at, lower in group.requests {
      if not met.has(lower.name) { continue }
      for higher in group.requests[..at] {
        is_no_harder = higher.vehicles <= lower.vehicles
          and higher.drivers <= lower.drivers
          and higher.specialists.size <= lower.specialists.size
          and (higher.kinds.is_empty() or higher.kinds == lower.kinds)
        if is_no_harder { expect met.has(higher.name) }
      }
    }
  }
}

// An unmet request, after the requests above it that were met.
fn with_those_before(group: Group, draft: Draft, unmet: Unmet) -> List<Text> {
  var names = List<Text>()
  for request in group.requests.sorted_by(each => each.rank) {
    if request.name == unmet.request { break }
    if draft.met.has(request.name) { names.push(request.name) }
  }

  names.push(unmet.request)
  names
}

// Lifting the obstacle has to be enough, and lifting any less of it mustn't be.
fn check_obstacle(group: Group, names: [Text], unmet: Unmet) {
  for less in model.lesser_leeways(group, unmet) { expect not model.could_meet(group, names, less) }
  :blocked(Blockers { skills, towns }) = unmet.obstacle else return
  enough = Leeway { request: unmet.request, skills, towns }
  expect model.could_meet(group, names, enough)

  // They're in the table's order, and no need is named where those behind it would have done.
  labels = model.needs_in(group).map(need => need.label)
  expect towns == labels.filter(label => towns.has(label))
  ranked = model.rows_by_priority(group).map(row => labels[row])
  for at, label in ranked {
    if not towns.has(label) { continue }
    instead = towns.filter(other => other != label) + ranked[at + 1..]
    expect not model.could_meet(group, names, Leeway { ..enough, towns: instead })
  }
}

fn compare_with_model(group: Group) {
  draft = plan(group)
  jobs = model.jobs_in(group, draft)
  before = model.best_cover_at_home(group)
  deployments = model.deployments(group)
  harmless = deployments.filter(each => model.harmed_needs(group, before, each).is_empty())
  met = model.best_requests(group, harmless)
  expect harmless.has(jobs) and model.meets_just(group, met, jobs)
  rivals = harmless.filter(each => model.meets_just(group, met, each))

  // The loans are those of a best deployment, whoever drives. Own drivers may then take more moves.
  best = rivals.map(each => model.drawbacks(group, each)).min()
  gaps = model.gaps_in(group, jobs)
  alike = model.with_same_loans(group, jobs)
    .filter(each => harmless.has(each) and model.gaps_in(group, each) == gaps)
  expect alike.map(each => model.drawbacks(group, each)).min() == best
  (_, own_driven) = model.share_own_drivers(group, alike)
  expect own_driven.map(each => model.moves_in(group, each)).min() == model.moves_in(group, jobs)

  expect draft.cover.map(each => Int(each.before)) == before
  expect draft.cover.all(each => each.is_gap_certain)
  for unmet in draft.unmet {
    expect unmet.is_certain and unmet.is_obstacle_certain
    check_obstacle(group, with_those_before(group, draft, unmet), unmet)
  }

  for at, assignment in draft.assignments {
    for person in group.volunteers {
      if not assignment.crew.any(member => member.volunteer == person.name) { continue }
      expect model.may_join(group, person, group.vehicles[at], jobs[at])
    }
  }
}

test "a draft is as good as the best of all deployments" {
  compare_with_model(tiny_group(u64(each(0..1000))))
}

test "with further needs, a draft is as good as the best of all deployments" {
  compare_with_model(demanding_group(u64(each(0..1000))))
}

test "where drivers are short, a draft is as good as the best of all deployments" {
  compare_with_model(few_drivers(u64(each(0..100))))
}

fn loans_in(assignments: [Assignment]) -> List<(Name, Duty)> {
  assignments.filter(each => each.duty is :lent(_)).map(each => (each.vehicle, each.duty))
}

fn compare_with_any_drivers(group: Group, effort: Int) {
  roster = Roster(group)
  start = confirmed_start(group, roster)
  decision = decide(roster, Problem(roster, start.floors), start.crewed, effort)
  var anyone_drives = copy decision.assignments
  settle(edit anyone_drives, roster)

  draft = plan(group, effort)
  expect draft.unmet == decision.refusals.map(refusal => refusal.unmet)
  expect loans_in(draft.assignments) == loans_in(anyone_drives)
  had = drafted_cover(group, anyone_drives)
  for at, row in draft.cover { expect row.after >= min(row.required, had[at]) }
}

test "own drivers change no verdict and no loan, and leave no need shorter" {
  set_time_limit(120s)
  effort = each(0, 20)
  groups = List.filled_by(1000, seed => few_drivers(u64(seed)))
    + List.filled_by(100, seed => contested_group(u64(seed)))
    + List.filled_by(50, seed => with_further_needs(ordinary_group(u64(seed)), u64(seed)))
  for group in groups { compare_with_any_drivers(group, effort) }
}

test "own drivers take no cover that a search missed and a brigade's extra crew gave" {
  var group = mixed_fleets(each(13797, 23461, 27063))
  for edit town in group.towns { town.vehicles = 3 }
  group.rules.max_muster_minutes = 30
  compare_with_any_drivers(group, 0)
}

test "a further need's numbers may be as large as an Int" (seed: u64) {
  var group = demanding_group(seed)
  for edit town in group.towns {
    for edit need in town.also_needs {
      need.vehicles = Int.max_value()
      need.within_minutes = Int.max_value()
    }
  }

  for edit vehicle in group.vehicles[..each(0, 2)] { vehicle.crew = Int.max_value() }
  expect plan(group).cover.all(row => row.need is none or row.status is :gap)
}

test "the tiny groups reach each kind of result" {
  drafts = List.filled_by(1000, seed => plan(tiny_group(u64(seed))))
  duties = drafts.flat_map(draft => draft.assignments.map(each => each.duty))
  found = drafts.flat_map(draft => draft.unmet.map(unmet => unmet.obstacle))
  expect duties.count(duty => duty is :lent(_)) > 50
    and duties.count(duty => duty is :moved(_)) > 50
  expect found.count(each => each is :blocked(by) and by.towns.size > 0) > 50
  expect found.count(each => each is :blocked(by) and by.skills.size > 0) > 50
}

test "any number may be as large as an Int" (seed: u64) {
  var group = tiny_group(seed)
  most = Int.max_value()
  match each(0..7) {
    0 => for edit vehicle in group.vehicles { vehicle.crew = most }
    1 => for edit town in group.towns {
      town.vehicles = most
      town.within_minutes = most
    }
    2 => for edit volunteer in group.volunteers { volunteer.rest_hours = most }
    3 => {
      group.requests[0].drivers = most - 1
      group.vehicles[0].crew = most
    }
    4 => {
      group.requests[0].vehicles = most
      group.requests[0].rank = most
    }
    5 => {
      group.rules.max_move_minutes = most
      group.rules.max_muster_minutes = most
    }
    else => group.rules.min_rest_hours = most
  }

  expect plan(group, effort: most).unmet.all(unmet => unmet.is_certain)
}

test "the checks pass when one skill is asked for in several roles" {
  skills: List<Name> = ["leader", "driver", "firefighter", "saw"]
  (licence, specialist) = (skills[each(0..4)], skills[each(0..4)])
  for seed in 0..100 {
    var group = tiny_group(u64(seed))
    group.vehicles[0].licence = licence
    group.requests[0].specialists = List.filled(seed % 3, specialist)
    group.volunteers[0].skills = skills
    expect plan(group, effort: seed % 2 * default_effort) succeeds
  }
}

test "a large group that's one short is known to be, without trying every arrangement" {
  var group = empty_group()
  for at in 0..30 {
    add_brigade(edit group, "S{at}-", [3], ["leader", "driver", if at < 9 { "saw" } else { "" }])
    for other in 0..at { group.stations[at].minutes_to["S{other}-"] = 5 }
  }

  add_town(edit group, "Ash", 10, [])
  for at in 0..30 { group.towns[0].minutes_from["S{at}-"] = 5 }
  add_request(edit group, "Sawyers", 10)
  group.requests[0].specialists = ["saw"]
  add_request(edit group, "Too many", 21)
  add_request(edit group, "Just enough", 20)

  draft = plan(group, effort: 0)
  expect draft.met == ["Just enough"] and draft.unmet.all(unmet => unmet.is_certain)
}
