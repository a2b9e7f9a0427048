import ./model { Leeway }
import ./planner { plan }
import ./samples { assorted_groups }

test "an uncrewed vehicle could be crewed given the skills that it lacks, and not given fewer" {
  effort = each(0, 200)
  var named = Set<Text>()
  for group in assorted_groups() {
    draft = plan(group, effort)
    for at, assignment in draft.assignments {
      skills = assignment.missing_skills
      expect skills.is_empty() == (assignment.duty is not :uncrewed)
      if skills.is_empty() { continue }

      var jobs = model.jobs_in(group, draft)
      jobs[at] = :stand(model.station_at(group, group.vehicles[at].station))
      enough = Leeway { vehicle: assignment.vehicle, skills }
      expect model.can_crew(group, jobs, enough)
      for place in 0..skills.size {
        var less = copy enough
        named.add(less.skills.remove(place))
        expect not model.can_crew(group, jobs, less)
      }
    }
  }

  expect named.keys().sorted() == ["driver", "firefighter", "heavy", "leader"]
}
