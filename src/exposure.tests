import ./draft { Draft, Member, duties_of }
import ./drawn_groups { assorted_groups, demanding_groups, shared_crews }
import ./group { Volunteer }
import ./model
import ./planner { default_effort, plan }
import ./report
import ./samples {
  add_brigade, add_need, add_request, add_town, assigned, empty_group, three_brigades,
}

fn name_with_floors(
  edit assignments: [Assignment],
  group: Group,
  floors: [Int],
  met: [Name],
  effort: Int = default_effort,
) {
  roster = Roster(group)
  name_needed_by(edit assignments, group)
  name_exposed(edit assignments, roster, Problem(roster, floors), met, effort)
}

test "a departure exposes the town that a moved vehicle then covers" {
  var assignments = assigned(three_brigades(), [:lent("North"), :home, :moved("A")])
  name_with_floors(edit assignments, three_brigades(), [1, 1], met: ["North"])
  expect assignments.map(each => each.exposes.join(" ")) == ["Ash", "", ""]
  expect assignments.map(each => each.needed_by.join(" ")) == ["", "Box", "Ash"]
}

test "a team exposes the town of a brigade that it borrows from" {
  var assignments = assigned(three_brigades(), [:uncrewed, :moved("A"), :lent("North")])
  assignments[2].crew = [Member { volunteer: "a1", role: :leader }]
  name_with_floors(edit assignments, three_brigades(), [1, 0], met: ["North"])
  expect assignments[2].exposes == ["Ash"]
}

test "a team doesn't expose a town by borrowing from a brigade that still crews all that it did" {
  var group = three_brigades()
  add_brigade(edit group, "D", [], ["leader"])
  group.towns[0].minutes_from["D"] = 5
  var assignments = assigned(group, [:lent("North"), :moved("A"), :lent("South")])
  assignments[2].crew = [Member { volunteer: "d1", role: :leader }]
  name_with_floors(edit assignments, group, [1, 0], met: ["North", "South"])
  expect assignments.map(each => each.exposes.join(" ")) == ["Ash", "", ""]
}

test "if a town could spare either of two teams but not both, the lower rank exposes it" {
  var group = three_brigades()
  group.towns[0].minutes_from["B"] = 5
  var assignments = assigned(group, [:lent("North"), :lent("South"), :moved("A")])
  name_with_floors(edit assignments, group, [1, 0], met: ["South", "North"])
  expect assignments.map(each => each.exposes.join(" ")) == ["Ash", "", ""]
}

test "a team that only borrows a spare hand doesn't expose the town that another team leaves" {
  var group = three_brigades()
  group.towns.truncate(1)
  group.stations[0].minutes_to = Map.of_pairs([("B", 30), ("C", 15)])
  group.volunteers.push(Volunteer { name: "Spare", station: "A", rest_hours: 10 })
  group.vehicles[1].stays_in_group = true
  group.vehicles[2].crew = 3
  for name in ["North", "South"] { add_request(edit group, name, 1) }
  group.requests[each(0, 1)].min_crew = 3

  assignments = plan(group).assignments
  expect assignments[2].crew.map(member => member.volunteer) == ["c1", "c2", "Spare"]
  expect assignments.map(each => each.exposes.join(" ")) == ["Ash", "", ""]
}

// Ash needs a tanker and a pumper. It has one crew for those, and one for each of its light units,
// which these requests ask for. Birch's tanker can move in.
fn short_of_crews(requests: [Str]) -> Group {
  var group = empty_group()
  group.rules.max_muster_minutes = 20
  lights = requests.size
  add_brigade(edit group, "Ash", [2; 4][..2 + lights], ["leader driver"; 6][..2 + 2 * lights])
  add_brigade(edit group, "Birch", [2], ["leader driver"; 2])
  group.stations[0].minutes_to["Birch"] = 25
  group.vehicles[1].kind = "pumper"
  add_town(edit group, "Ash", 1, ["Ash"])
  for kind in ["tanker", "pumper"] { add_need(edit group.towns[0], kind) }
  for at, name in requests {
    group.vehicles[2 + at].kind = "light"
    add_request(edit group, name, 1)
    group.requests[at].kinds = ["light"]
  }

  group
}

test "a team exposes a need that it leaves to share one crew with another" {
  draft = plan(short_of_crews(["North"]), each(0, default_effort))
  expect duties_of(draft.assignments) == [:uncrewed, :home, :lent("North"), :moved("Ash")]
  expect draft.assignments.map(each => each.exposes.join(" ")) == ["", "", "Ash (tanker)", ""]
  expect report.text(draft).contains("without the moves, leaves exposed: Ash (tanker)\n")
}

test "if needs that share crews could spare one of two teams, only the second exposes anything" {
  var group = short_of_crews(["North", "South"])
  both = plan(group).assignments
  expect duties_of(both)[2..] == [:lent("North"), :lent("South"), :moved("Ash")]
  expect both.map(each => each.exposes.join(" ")) == ["", "", "", "Ash (tanker)", ""]

  group.requests.truncate(1)
  draft = plan(group)
  expect draft.met == ["North"]
  expect draft.assignments.all(each => each.duty is not :moved(_) and each.exposes.is_empty())
}

test "if a search stops, each team that draws on the need's brigades is held back" {
  var group = empty_group()
  add_brigade(edit group, "A", [2; 5], ["leader driver"; 4])
  for station in ["B", "C", "D"] { add_brigade(edit group, station, [2], ["leader driver"; 2]) }
  for at in [1, 2, 6] { group.vehicles[at].kind = "pumper" }
  for at in [3, 4] { group.vehicles[at].kind = "light" }
  add_town(edit group, "Ash", 1, ["A", "B"])
  for kind in ["tanker", "pumper"] { add_need(edit group.towns[0], kind) }

  var assignments = assigned(group, [Duty.uncrewed; 8])
  assignments[5].duty = :home
  assignments[6].duty = :moved("A")
  teams: [(Int, Str, Str, Str)] = [
    (3, "North", "a1", "a2"),
    (4, "South", "a3", "a4"),
    (7, "West", "d1", "d2"),
  ]
  for (at, request, leader, driver) in teams {
    assignments[at].duty = :lent(request)
    assignments[at].crew = [
      Member { volunteer: leader, role: :leader },
      Member { volunteer: driver, role: :driver },
    ]
  }

  // Once North has left, giving A's last crew to its tanker is a dead end.
  (effort, by_north) = each((0, "Ash (pumper)"), (default_effort, ""))
  name_with_floors(edit assignments, group, [1, 1, 1], ["North", "South", "West"], effort)
  expect assignments[3..].map(each => each.exposes.join(" "))
    == [by_north, "Ash (pumper)", "", "", ""]
}

test "a vehicle is needed by just the needs that losing it would leave short, or shorter" {
  set_time_limit(120s)
  effort = each(0, 200)
  var listed = 0
  for group in assorted_groups() + demanding_groups() {
    draft = plan(group, effort)
    jobs = model.jobs_in(group, draft)
    cover = model.needs_in(group).map(need => model.cover_of(group, need, jobs))
    for at, assignment in draft.assignments {
      var without = copy jobs
      without[at] = :idle
      expect assignment.needed_by.join(", ") == model.harmed_needs(group, cover, without).join(", ")
      listed += assignment.needed_by.size

      // A move is only made for a town that needs it.
      without[at] = :stand(model.station_at(group, group.vehicles[at].station))
      if assignment.duty is :moved(_) { expect model.harmed_needs(group, cover, without).size > 0 }
    }
  }

  expect listed > 500
}

// Whether those who are left when these teams have gone can't cover the need from home.
fn is_exposed_by(group: Group, need: model.Need, floor: Int, teams: [Assignment]) -> Bool {
  left = model.left_by(group, teams)
  var most = 0
  for at, station in group.stations {
    if need.is_near(station.name) { most += model.most_crews(left, at, need) }
  }

  most < floor
}

// Checks the teams that list one need, and returns whether it had to be judged alone. If a search
// may have stopped, more teams may list it than have to.
fn check_exposure(group: Group, draft: Draft, row: Size, may_have_stopped: Bool) -> Bool {
  needs = model.needs_in(group)
  need = needs[row]
  teams = draft.met.flat_map(name => draft.assignments.filter(each => each.duty == :lent(name)))
  jobs = model.unmoved(group, model.jobs_in(group, draft))
  floors = draft.cover.map(cover => Int(min(cover.required, cover.before)))
  var least =
    List.filled_by(needs.size, at => min(floors[at], model.cover_of(group, needs[at], jobs)))
  if least[row] == floors[row] {
    expect teams.all(team => not team.exposes.has(need.label))
    expect not is_exposed_by(group, need, floors[row], teams)
    return false
  }

  least[row] = floors[row]
  has_further_needs = needs.size > group.towns.size
  is_alone = not has_further_needs or not model.can_keep_without(group, [], need, jobs, least)
  var gone = List<Assignment>()
  for team in teams {
    can_spare = if is_alone {
      not is_exposed_by(group, need, floors[row], gone + [team])
    } else {
      model.can_keep_without(group, gone + [team], need, jobs, least)
    }

    if team.exposes.has(need.label) {
      expect not can_spare or (may_have_stopped and has_further_needs)
    } else {
      expect can_spare
      gone.push(team)
    }
  }

  expect not is_exposed_by(group, need, floors[row], gone)
  is_alone and has_further_needs
}

test "a team lists each need that can't spare it, or only at the cost of another need" {
  set_time_limit(120s)
  effort = each(0, 200)
  var listed = 0, judged_alone = 0
  sharing = List.filled_by(500, seed => shared_crews(u64(seed)))
  for group in assorted_groups() + demanding_groups() + sharing {
    draft = plan(group, effort)
    teams = draft.assignments.filter(each => each.duty is :lent(_))
    expect draft.assignments.all(each => each.duty is :lent(_) or each.exposes.is_empty())
    labels = model.needs_in(group).map(need => need.label)
    expect teams.all(team => team.exposes == labels.filter(label => team.exposes.has(label)))
    listed += teams.sum(team => team.exposes.size)
    for row in 0..labels.size {
      if check_exposure(group, draft, row, may_have_stopped: effort == 0) { judged_alone += 1 }
    }
  }

  expect listed > 200 and judged_alone > 3
}
