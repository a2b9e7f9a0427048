import ./drawn_groups { tiny_group, varied_groups }
import ./group { Group }
import ./model { Job, Leeway }
import ./planner { plan }
import ./samples { add_brigade, add_town, add_volunteers, empty_group }

// There's only one leader, so Heavy can't be crewed as well as Light.
fn light_and_heavy(skills_of_cy: Str) -> Group {
  var group = empty_group()
  add_brigade(edit group, "Ash", [], [])
  add_town(edit group, "Ash", 1, ["Ash"])
  group.vehicles.push(Vehicle { name: "Light", station: "Ash", crew: 2 })
  group.vehicles.push(Vehicle { name: "Heavy", station: "Ash", crew: 3, licence: "MR" })
  add_volunteers(edit group, "Ash", [("Ann", "leader"), ("Bob", "driver MR")])
  add_volunteers(edit group, "Ash", [("Cy", skills_of_cy), ("Di", "")])
  group
}

test "a vehicle lacks a driver if its only one is on another crew" {
  [light, heavy] = plan(light_and_heavy("driver")).assignments else panic("there are two")
  expect light.crew.map(member => member.volunteer) == ["Ann", "Bob"]
  expect heavy.missing_skills == ["leader", "MR"]
}

test "an uncrewed vehicle doesn't lack a driver if one with its licence is free" {
  [light, heavy] = plan(light_and_heavy("driver MR")).assignments else panic("there are two")
  expect light.duty == :home and heavy.missing_skills == ["leader"]
}

// Those who have no seat could crew the vehicle given these skills, and not given fewer.
fn check_missing_skills(idle: Group, vehicle: Vehicle, skills: List<Name>) {
  alone = Group { ..idle, vehicles: [vehicle] }
  jobs: List<Job> = [:stand(model.station_at(idle, vehicle.station))]
  expect model.can_crew(alone, jobs, Leeway { vehicle: vehicle.name, skills })
  for dropped in skills {
    less = Leeway { vehicle: vehicle.name, skills: skills.filter(skill => skill != dropped) }
    expect not model.can_crew(alone, jobs, less)
  }

  var in_order: List<Name> = ["leader", vehicle.licence, "firefighter"]
  in_order.dedup()
  expect skills == in_order.filter(skill => skills.has(skill))
}

test "an uncrewed vehicle lacks just the skills that it lists, with the other crews as they are" {
  set_time_limit(120s)
  effort = each(0, 200)
  var named = Set<Text>(), groups = varied_groups()

  // A vehicle that only a leader may drive has two kinds of seat for one skill.
  for seed in 0..300 {
    var group = tiny_group(u64(seed))
    group.vehicles[0].licence = "leader"
    groups.push(group)
  }

  for group in groups {
    assignments = plan(group, effort).assignments
    idle = model.left_by(group, assignments)
    for at, assignment in assignments {
      skills = assignment.missing_skills
      expect skills.is_empty() == (assignment.duty is not :uncrewed)
      if not skills.is_empty() { check_missing_skills(idle, group.vehicles[at], skills) }
      for skill in skills { named.add(skill) }
    }
  }

  expect named.keys().sorted() == ["driver", "firefighter", "heavy", "leader", "light", "medium"]
}
