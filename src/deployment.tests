import ./draft { Cover }
import ./group { Group, Request, Vehicle }
import ./model { Leeway }
import ./planner { plan }
import ./samples { add_brigade, add_town, add_volunteers, assorted_groups, empty_group }

// Ash's only driver for Heavy is one of its two leaders. Birch can meet the request by itself.
fn ash_and_birch() -> Group {
  var group = empty_group()
  group.vehicles.push(Vehicle { name: "Heavy", station: "Ash", crew: 3, licence: "MR" })
  add_brigade(edit group, "Ash", [3, 3], [])
  add_volunteers(edit group, "Ash", [("Ann", "leader MR"), ("Bob", "leader"), ("Cy", "driver")])
  add_volunteers(edit group, "Ash", [("Di", "driver"), ("Ed", ""), ("Flo", "")])
  add_brigade(edit group, "Birch", [4], [])
  add_volunteers(edit group, "Birch", [("Gus", "leader"), ("Hal", "driver")])
  add_volunteers(edit group, "Birch", [("Ivy", "driver"), ("Jo", "")])
  add_town(edit group, "Ash", 1, ["Ash"])
  group.requests.push(Request { name: "North", rank: 1, vehicles: 1, min_crew: 4 })
  group
}

test "a brigade that lends nothing keeps its second crew" {
  draft = plan(ash_and_birch())
  expect draft.cover == [Cover("Ash", 1, 2, 2)]
  expect draft.assignments.map(each => each.duty) == [:uncrewed, :home, :home, :lent("North")]
  expect draft.assignments[0].missing_skills == ["leader", "MR", "firefighter"]
  expect draft.assignments.all(each => each.needed_by.is_empty())
}

test "with one volunteer fewer it has just the one, which its town needs" {
  var group = ash_and_birch()
  edit flo = group.volunteers.first_where(each => each.name == "Flo") else panic("she's listed")
  flo.rest_hours = 9
  draft = plan(group)
  expect draft.cover == [Cover("Ash", 1, 1, 1)] and draft.assignments[3].duty == :lent("North")
  at_home = draft.assignments.filter(each => each.duty is :home)
  expect at_home.size == 1 and at_home[0].needed_by == ["Ash"]
}

test "an uncrewed vehicle could be crewed given the skills that it lacks, and not given fewer" {
  effort = each(0, 200)
  var named = Set<Text>()
  for group in assorted_groups() {
    draft = plan(group, effort)
    for at, assignment in draft.assignments {
      skills = assignment.missing_skills
      expect skills.is_empty() == (assignment.duty is not :uncrewed)
      if skills.is_empty() { continue }

      var jobs = model.jobs_in(group, draft)
      jobs[at] = :stand(model.station_at(group, group.vehicles[at].station))
      enough = Leeway { vehicle: assignment.vehicle, skills }
      expect model.can_crew(group, jobs, enough)
      for place in 0..skills.size {
        var less = copy enough
        named.add(less.skills.remove(place))
        expect not model.can_crew(group, jobs, less)
      }
    }
  }

  expect named.keys().sorted() == ["driver", "firefighter", "heavy", "leader"]
}
