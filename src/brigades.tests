import ./draft { Cover }
import ./drawn_groups {
  assorted_groups, demanding_group, few_crews, mixed_fleets, tiny_group, with_further_needs,
}
import ./group { Group, Name, Request, Vehicle }
import ./model { Job, Leeway }
import ./planner { plan }
import ./samples { add_brigade, add_need, add_town, add_volunteers, empty_group }

// Ash's only driver for Heavy is one of its two leaders. Birch can meet the request by itself.
fn one_heavy_driver() -> Group {
  var group = empty_group()
  group.vehicles.push(Vehicle { name: "Heavy", station: "Ash", crew: 3, licence: "MR" })
  add_brigade(edit group, "Ash", [3, 3], [])
  add_volunteers(edit group, "Ash", [("Ann", "leader MR"), ("Bob", "leader"), ("Cy", "driver")])
  add_volunteers(edit group, "Ash", [("Di", "driver"), ("Ed", ""), ("Flo", "")])
  add_brigade(edit group, "Birch", [4], [])
  add_volunteers(edit group, "Birch", [("Gus", "leader"), ("Hal", "driver")])
  add_volunteers(edit group, "Birch", [("Ivy", "driver"), ("Jo", "")])
  add_town(edit group, "Ash", 1, ["Ash"])
  group.requests.push(Request { name: "North", rank: 1, vehicles: 1, min_crew: 4 })
  group
}

test "a brigade that lends nothing keeps its second crew" {
  draft = plan(one_heavy_driver())
  expect draft.cover == [Cover("Ash", 1, 2, 2)]
  expect draft.assignments.map(each => each.duty) == [:uncrewed, :home, :home, :lent("North")]
  expect draft.assignments[0].missing_skills == ["leader", "MR", "firefighter"]
  expect draft.assignments.all(each => each.needed_by.is_empty())
}

test "a brigade that's one person short of a second crew makes one, which its town needs" {
  var group = one_heavy_driver()
  edit flo = group.volunteers.first_where(each => each.name == "Flo") else panic("she's listed")
  flo.rest_hours = 9
  draft = plan(group)
  expect draft.cover == [Cover("Ash", 1, 1, 1)] and draft.assignments[3].duty == :lent("North")
  at_home = draft.assignments.filter(each => each.duty is :home)
  expect at_home.size == 1 and at_home[0].needed_by == ["Ash"]
}

fn varied_groups() -> List<Group> {
  assorted_groups() + List.filled_by(1000, seed => mixed_fleets(u64(seed)))
}

// More is better: the number of crews, and then the fewest people.
fn merit(fleet: [Vehicle]) -> (Int, Int) { (fleet.size, -fleet.sum(vehicle => Int(vehicle.crew))) }

test "each brigade makes the most crews that the loans and moves allow, and then the smallest" {
  set_time_limit(120s)
  effort = each(0, 200)
  var held_back_by_moves = 0
  for group in varied_groups() {
    assignments = plan(group, effort).assignments
    left = model.left_by(group, assignments.filter(each => each.duty is :lent(_)))
    duties = Map.of(assignments, each => (each.vehicle, each.duty))
    for at, station in group.stations {
      own = left.vehicles.filter(vehicle => vehicle.station == station.name)
      moved = own.filter(vehicle => duties[vehicle.name] is :moved(_))
      crewed = own.filter(vehicle => duties[vehicle.name] is not :uncrewed)
      fleets = model.crewable_fleets(left, at)
      allowed = fleets.filter(fleet => moved.all(vehicle => fleet.has(vehicle)))
      expect allowed.map(fleet => merit(fleet)).max() == merit(crewed)
      if fleets.any(fleet => fleet.size > crewed.size) { held_back_by_moves += 1 }
    }
  }

  expect held_back_by_moves > 0
}

// Every way for the brigades to crew what they have left, with the same moves. Each has a list of
// vehicles for each station.
fn other_crewings(group: Group, assignments: [Assignment]) -> List<List<List<Vehicle>>> {
  left = model.left_by(group, assignments.filter(each => each.duty is :lent(_)))
  duties = Map.of(assignments, each => (each.vehicle, each.duty))
  var crewings: List<List<List<Vehicle>>> = [[]]
  for at, station in group.stations {
    own = left.vehicles.filter(vehicle => vehicle.station == station.name)
    moved = own.filter(vehicle => duties[vehicle.name] is :moved(_))
    fleets = model.crewable_fleets(left, at).filter(fleet => moved.all(each => fleet.has(each)))
    crewings = crewings.flat_map(start => fleets.map(fleet => start + [fleet]))
  }

  crewings
}

// Returns whether some brigade could have done better, but for the needs.
fn check_crews_given_up(group: Group, effort: Int) -> Bool {
  draft = plan(group, effort)
  jobs = model.jobs_in(group, draft)
  cover = draft.cover.map(row => Int(row.after))
  staying =
    model.left_by(group, draft.assignments.filter(each => each.duty is :lent(_) | :uncrewed))
  merits = group.stations.map(
    station => merit(staying.vehicles.filter(vehicle => vehicle.station == station.name))
  )

  var is_held_back = false
  for fleets in other_crewings(group, draft.assignments) {
    rival = fleets.map(fleet => merit(fleet))
    if rival == merits or any at, each in rival { each < merits[at] } { continue }
    instead = List.filled_by(jobs.size, at => {
      home = model.station_at(group, group.vehicles[at].station)
      if not fleets[home].has(group.vehicles[at]) { return Job.idle }
      if jobs[at] is :idle { Job.stand(home) } else { jobs[at] }
    })

    expect model.harmed_needs(group, cover, instead).size > 0
    is_held_back = true
  }

  is_held_back
}

test "with further needs, a brigade could only do better at a cost to a need or another brigade" {
  set_time_limit(120s)
  effort = each(0, 200)
  groups = List.filled_by(500, seed => demanding_group(u64(seed)))
    + List.filled_by(600, seed => few_crews(u64(seed)))
    + List.filled_by(200, seed => with_further_needs(mixed_fleets(u64(seed)), u64(seed)))
  var held_back = 0
  for group in groups {
    if check_crews_given_up(group, effort) { held_back += 1 }
  }

  expect held_back > 100
}

test "a brigade keeps two light units if another can take out a tanker and lose no crew" {
  var group = empty_group()
  add_brigade(edit group, "A", [2, 2, 3], ["leader", "leader", "driver", "driver"])
  add_brigade(edit group, "B", [3, 3], ["leader", "driver", ""])
  for at in [0, 1, 3] { group.vehicles[at].kind = "light" }
  add_town(edit group, "Ash", 1, ["A", "B"])
  add_need(edit group.towns[0], "tanker")
  if each(true, false) { group.stations.reverse() }
  expect plan(group).assignments.map(each => each.duty)
    == [:home, :home, :uncrewed, :uncrewed, :home]
}

test "making the crews changes no lent team and no move" {
  for seed in 0..300 {
    group = mixed_fleets(u64(seed))
    drafted = plan(group, effort: 0).assignments
    var again = drafted.map(each => {
      if each.duty is :home { Assignment { ..each, duty: :uncrewed, crew: [] } } else { each }
    })

    make_most_crews(edit again, Roster(group))
    for at, assignment in drafted {
      match assignment.duty {
        :lent(_) => expect again[at] == assignment
        :moved(_) => expect again[at].duty == assignment.duty
        :home | :uncrewed => expect again[at].duty is :home | :uncrewed
      }
    }
  }
}

// There's only one leader, so Heavy can't be crewed as well as Light.
fn light_and_heavy(skills_of_cy: Str) -> Group {
  var group = empty_group()
  add_brigade(edit group, "Ash", [], [])
  add_town(edit group, "Ash", 1, ["Ash"])
  group.vehicles.push(Vehicle { name: "Light", station: "Ash", crew: 2 })
  group.vehicles.push(Vehicle { name: "Heavy", station: "Ash", crew: 3, licence: "MR" })
  add_volunteers(edit group, "Ash", [("Ann", "leader"), ("Bob", "driver MR")])
  add_volunteers(edit group, "Ash", [("Cy", skills_of_cy), ("Di", "")])
  group
}

test "a vehicle lacks a driver if its only one is on another crew" {
  [light, heavy] = plan(light_and_heavy("driver")).assignments else panic("there are two")
  expect light.crew.map(member => member.volunteer) == ["Ann", "Bob"]
  expect heavy.missing_skills == ["leader", "MR"]
}

test "an uncrewed vehicle doesn't lack a driver if one with its licence is free" {
  [light, heavy] = plan(light_and_heavy("driver MR")).assignments else panic("there are two")
  expect light.duty == :home and heavy.missing_skills == ["leader"]
}

// Those who have no seat could crew the vehicle given these skills, and not given fewer.
fn check_missing_skills(idle: Group, vehicle: Vehicle, skills: List<Name>) {
  alone = Group { ..idle, vehicles: [vehicle] }
  jobs: List<Job> = [:stand(model.station_at(idle, vehicle.station))]
  expect model.can_crew(alone, jobs, Leeway { vehicle: vehicle.name, skills })
  for dropped in skills {
    less = Leeway { vehicle: vehicle.name, skills: skills.filter(skill => skill != dropped) }
    expect not model.can_crew(alone, jobs, less)
  }

  var in_order: List<Name> = ["leader", vehicle.licence, "firefighter"]
  in_order.dedup()
  expect skills == in_order.filter(skill => skills.has(skill))
}

test "an uncrewed vehicle lacks just the skills that it lists, with the other crews as they are" {
  set_time_limit(120s)
  effort = each(0, 200)
  var named = Set<Text>(), groups = varied_groups()

  // A vehicle that only a leader may drive has two kinds of seat for one skill.
  for seed in 0..300 {
    var group = tiny_group(u64(seed))
    group.vehicles[0].licence = "leader"
    groups.push(group)
  }

  for group in groups {
    assignments = plan(group, effort).assignments
    idle = model.left_by(group, assignments)
    for at, assignment in assignments {
      skills = assignment.missing_skills
      expect skills.is_empty() == (assignment.duty is not :uncrewed)
      if not skills.is_empty() { check_missing_skills(idle, group.vehicles[at], skills) }
      for skill in skills { named.add(skill) }
    }
  }

  expect named.keys().sorted() == ["driver", "firefighter", "heavy", "leader", "light", "medium"]
}
