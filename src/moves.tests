import ./draft { Duty, duties_of }
import ./drawn_groups { mixed_fleets }
import ./model
import ./planner { plan }
import ./samples { assigned, three_brigades }

test "a move that only covered for a needless one is canceled too" {
  var assignments = assigned(three_brigades(), [:home, :moved("C"), :moved("B")])
  cancel_needless(edit assignments, three_brigades())
  expect duties_of(assignments) == [:home, :home, :home]
}

test "a chain of moves that the towns need is kept" {
  duties: List<Duty> = [:lent("North"), :moved("A"), :moved("B")]
  var assignments = assigned(three_brigades(), duties)
  cancel_needless(edit assignments, three_brigades())
  expect duties_of(assignments) == duties
}

test "a move is called off if a brigade's extra crew makes it needless" {
  var group = mixed_fleets(each(36, 115, 215, 513, 794, 949, 15664))
  for edit town in group.towns { town.vehicles = 2 }
  draft = plan(group, effort: each(0, 2))
  jobs = model.jobs_in(group, draft)
  cover = draft.cover.map(row => Int(row.after))
  for at, assignment in draft.assignments {
    if assignment.duty is not :moved(_) { continue }
    var without = copy jobs
    without[at] = :stand(model.station_at(group, group.vehicles[at].station))
    expect model.harmed_needs(group, cover, without).size > 0
  }
}
