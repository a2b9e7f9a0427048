// Whether a draft says which of its gaps a longer search might narrow.
import ./draft { Cover, Draft }
import ./group { Group, Station, Vehicle }
import ./planner { plan }
import ./report
import ./samples { add_town, add_volunteers, empty_group }

// The one vehicle can cover both towns, but only from Mid.
fn two_towns(minutes_to_mid: Int) -> Group {
  var group = empty_group()
  for name in ["Ash", "Mid", "Birch"] { group.stations.push(Station { name }) }
  group.stations[0].minutes_to["Mid"] = minutes_to_mid
  group.stations[0].minutes_to["Birch"] = 10
  add_town(edit group, "Ash", 1, ["Ash", "Mid"])
  add_town(edit group, "Birch", 1, ["Mid", "Birch"])
  group.vehicles.push(Vehicle { name: "Light", station: "Ash", crew: 2 })
  add_volunteers(edit group, "Ash", [("Ann", "leader"), ("Bob", "driver")])
  group
}

// The town's row in the report.
fn row(cover: Cover) -> Text {
  text = report.text(Draft { met: [], unmet: [], assignments: [], cover: [cover] })
  text.lines().last() else panic("the table of cover comes last")
}

test "a gap that one move would close has a warning, if the search gives up on it" {
  birch = plan(two_towns(20), effort: 0).cover[1]
  expect birch.after == 0
  expect row(birch).ends_with("EXISTING GAP, more effort might narrow it")
}

test "at the default effort, the move is made" {
  draft = plan(two_towns(20))
  expect draft.assignments[0].duty == :moved("Mid") and draft.cover[1].status == :gap_closed
}

test "a gap that could only be closed by opening another has no warning" {
  draft = plan(two_towns(31))
  expect draft.assignments[0].duty == :home and row(draft.cover[1]).ends_with("EXISTING GAP")
}
