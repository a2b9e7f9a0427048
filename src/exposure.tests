import ./draft { Member }
import ./samples { add_brigade, add_town, empty_group }

// Each of three stations has a vehicle, and the first two have a town.
fn sample() -> Group {
  var group = empty_group()
  for station in ["A", "B", "C"] { add_brigade(edit group, station, [2], ["leader", "driver"]) }
  add_town(edit group, "Ash", 1, ["A"])
  add_town(edit group, "Box", 1, ["B"])
  group
}

fn assigned(duties: [Duty]) -> List<Assignment> {
  List.filled_by(duties.size, at => Assignment { vehicle: "{at}", duty: duties[at], crew: [] })
}

test "a departure exposes the town that a moved vehicle then covers" {
  var assignments = assigned([:lent("North"), :home, :moved("A")])
  name_towns(edit assignments, sample(), [1, 1])
  expect assignments.map(each => each.exposes.join(" ")) == ["Ash", "", ""]
  expect assignments.map(each => each.needed_by.join(" ")) == ["", "Box", "Ash"]
}

test "a team exposes the town of a brigade that it borrows from" {
  var assignments = assigned([:uncrewed, :moved("A"), :lent("North")])
  assignments[2].crew = [Member { volunteer: "a1", role: :leader }]
  name_towns(edit assignments, sample(), [1, 0])
  expect assignments[2].exposes == ["Ash"]
}

test "a move that only covered for a needless one is canceled too" {
  var assignments = assigned([:home, :moved("C"), :moved("B")])
  cancel_needless_moves(edit assignments, sample())
  expect duties_of(assignments) == [:home, :home, :home]
}

test "a chain of moves that the towns need is kept" {
  duties: List<Duty> = [:lent("North"), :moved("A"), :moved("B")]
  var assignments = assigned(duties)
  cancel_needless_moves(edit assignments, sample())
  expect duties_of(assignments) == duties
}
