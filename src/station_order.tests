// Fifty small brigades whose stations are listed in no order. test/station_order.sh draws more.
import ./group { Group }
import ./planner { default_effort, plan }
import ./report
import ./samples { add_brigade, add_need, add_town, empty_group }

// Where each station stands on the map.
const east: List<Int> = [
  30, 69, 47, 60, 74, 77, 60, 70, 24, 69, 60, 81, 29, 19, 49, 8, 75, 38, 34, 76, 54, 73, 17, 12, 17,
  27, 55, 38, 64, 73, 68, 52, 29, 3, 77, 41, 73, 13, 27, 73, 36, 8, 81, 11, 8, 19, 37, 53, 5, 78,
]

const north: List<Int> = [
  75, 16, 77, 80, 8, 1, 33, 29, 60, 70, 50, 19, 81, 66, 1, 20, 5, 3, 60, 49, 50, 56, 46, 4, 63, 33,
  80, 53, 49, 44, 74, 74, 43, 35, 20, 69, 72, 83, 81, 34, 15, 61, 61, 44, 52, 2, 54, 15, 77, 5,
]

// Each brigade has one crew for three kinds of vehicle, and each town needs two of each kind.
fn scattered_group() -> Group {
  var group = empty_group()
  kinds: [Str] = ["tanker", "pumper", "rescue"]
  for at in 0..east.size {
    add_brigade(edit group, "S{at}-", [4; 3], ["leader driver"; 4])
    add_town(edit group, "S{at}", 1, [])
    edit town = group.towns[at]
    for kind in kinds { add_need(edit town, kind, vehicles: 2) }
    town.within_minutes = 15
    for other in 0..east.size {
      distance = ((east[at] - east[other]).pow(2) + (north[at] - north[other]).pow(2)).isqrt()
      town.minutes_from["S{other}-"] = distance + 3
    }
  }

  for at, edit vehicle in group.vehicles { vehicle.kind = kinds[at % 3] }
  group
}

// From a plain search that took the stations from west to east.
const befores: List<Int> = [
  4, 9, 7, 5, 5, 9, 7, 5, 4, 6, 4, 2, 4, 5, 5, 3, 6, 5, 5, 3, 4, 3, 3, 1, 2, 6, 4, 2, 4, 4, 4, 3, 4,
  11, 9, 7, 3, 5, 5, 4, 3, 5, 5, 3, 3, 5, 5, 4, 3, 5, 3, 1, 4, 8, 7, 5, 2, 3, 1, 0, 1, 3, 1, 0, 5,
  3, 3, 3, 3, 3, 1, 0, 5, 8, 7, 5, 4, 5, 5, 3, 3, 5, 3, 1, 5, 5, 5, 4, 4, 9, 7, 5, 2, 3, 1, 0, 4, 6,
  6, 4, 2, 3, 1, 0, 4, 4, 4, 3, 3, 6, 5, 3, 6, 4, 4, 4, 5, 4, 4, 4, 4, 3, 3, 2, 5, 3, 3, 3, 3, 5, 4,
  3, 2, 5, 3, 1, 5, 4, 4, 4, 5, 4, 5, 5, 3, 4, 4, 2, 2, 3, 2, 0, 3, 3, 3, 1, 3, 4, 4, 4, 2, 3, 1, 0,
  4, 5, 4, 4, 2, 3, 3, 1, 4, 3, 2, 1, 4, 4, 4, 4, 2, 2, 0, 0, 3, 3, 3, 3, 1, 4, 1, 0, 2, 3, 2, 0, 4,
  3, 3, 3,
]

test "fifty scattered brigades get a draft in seconds, and each Before is exact" {
  draft = plan(scattered_group(), each(0, default_effort))
  expect report.text(draft).lines()[1] == "0 of 0 requests met, 0 moves, 17 towns short of cover"
  expect draft.cover.count(row => row.status is :gap) == 25
  expect draft.cover.map(row => Int(row.before)) == befores
}
