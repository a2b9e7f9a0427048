import ./draft { Member }
import ./model { Job }
import ./planner { default_effort, plan }
import ./samples { add_brigade, add_town, assorted_groups, empty_group }

// Each of three stations has a vehicle, and the first two have a town.
fn sample() -> Group {
  var group = empty_group()
  for station in ["A", "B", "C"] { add_brigade(edit group, station, [2], ["leader", "driver"]) }
  add_town(edit group, "Ash", 1, ["A"])
  add_town(edit group, "Box", 1, ["B"])
  group
}

fn assigned(duties: [Duty]) -> List<Assignment> {
  List.filled_by(duties.size, at => Assignment { vehicle: "{at}", duty: duties[at], crew: [] })
}

test "a departure exposes the town that a moved vehicle then covers" {
  var assignments = assigned([:lent("North"), :home, :moved("A")])
  name_towns(edit assignments, sample(), [1, 1])
  expect assignments.map(each => each.exposes.join(" ")) == ["Ash", "", ""]
  expect assignments.map(each => each.needed_by.join(" ")) == ["", "Box", "Ash"]
}

test "a team exposes the town of a brigade that it borrows from" {
  var assignments = assigned([:uncrewed, :moved("A"), :lent("North")])
  assignments[2].crew = [Member { volunteer: "a1", role: :leader }]
  name_towns(edit assignments, sample(), [1, 0])
  expect assignments[2].exposes == ["Ash"]
}

test "a move that only covered for a needless one is canceled too" {
  var assignments = assigned([:home, :moved("C"), :moved("B")])
  cancel_needless_moves(edit assignments, sample())
  expect duties_of(assignments) == [:home, :home, :home]
}

test "a chain of moves that the towns need is kept" {
  duties: List<Duty> = [:lent("North"), :moved("A"), :moved("B")]
  var assignments = assigned(duties)
  cancel_needless_moves(edit assignments, sample())
  expect duties_of(assignments) == duties
}

test "a vehicle is needed by just the towns that losing it would leave short, or shorter" {
  effort = each(0, 200)
  var listed = 0
  for group in assorted_groups() {
    draft = plan(group, effort)
    jobs = model.jobs_in(group, draft)
    cover = group.towns.map(town => model.cover_of(group, town, jobs))
    for at, assignment in draft.assignments {
      var without = copy jobs
      without[at] = :idle
      expect assignment.needed_by.join(", ") == model.harmed_towns(group, cover, without).join(", ")
      listed += assignment.needed_by.size

      // A move is only made for a town that needs it.
      without[at] = :stand(model.station_at(group, group.vehicles[at].station))
      if assignment.duty is :moved(_) { expect model.harmed_towns(group, cover, without).size > 0 }
    }
  }

  expect listed > 500
}
