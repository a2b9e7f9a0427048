#!/bin/sh
# Adds this package to another project, as a user would, and uses all that it offers there.
set -eu

package=$(cd "$(dirname "$0")/.." && pwd)
project=$(mktemp -d)
trap 'rm -rf "$project"' EXIT
cd "$project"
stet new . tool empty > /dev/null
stet add "$package" local/tankers

# README.md's sample.
cat > src/user.stet <<'END'
import local/tankers { Group }

pub fn needs_with_gaps(source: Str) -> List<Text> {
  draft = tankers.plan(Group.from_json(source))
  draft.cover.filter(cover => cover.status is :gap).map(cover => "{cover.label()}")
}
END

cp "$package/examples/weekend.json" "$package/examples/weekend.txt" src
cat > src/user.tests <<'END'
import json
import local/tankers { Assignment, Blockers, Cover, Draft, Duty, Member, Obstacle, Role, Status }
import local/tankers { Mistake, Request, Rules, Station, Town, Unmet, Vehicle, Volunteer }
import local/tankers { FurtherNeed, VehicleShortage }

const example: Str = embed "weekend.json"
const example_report: Str = embed "weekend.txt"

expect needs_with_gaps(example) == ["Stony Creek"]
expect tankers.report(tankers.plan(Group.from_json(example))) == example_report

fn one_brigade() -> Group {
  Group {
    rules: Rules { min_rest_hours: 10, max_move_minutes: 30, max_muster_minutes: 15 },
    stations: [Station { name: "A" }],
    towns: [
      Town { name: "Ash", vehicles: 1, within_minutes: 9, minutes_from: Map.of_pairs([("A", 5)]) },
    ],
    vehicles: [Vehicle { name: "Truck", station: "A", crew: 2 }],
    volunteers: [
      Volunteer { name: "Ava", station: "A", rest_hours: 10, skills: [tankers.leader_skill] },
      Volunteer { name: "Ben", station: "A", rest_hours: 10, skills: ["driver"] },
    ],
    requests: [
      Request { name: "North", rank: 1, vehicles: 1, drivers: 1 },
      Request { name: "South", rank: 2, vehicles: 2, drivers: 1 },
    ],
  }
}

test "a user can build a group, and name each part of its draft" {
  draft: Draft = tankers.plan(one_brigade(), effort: tankers.default_effort)
  unmet: List<Unmet> = draft.unmet
  expect unmet.map(each => each.obstacle) == [
    Obstacle.blocked(Blockers { skills: [], towns: ["Ash"] }),
    Obstacle.too_few_vehicles(VehicleShortage { wanted: 2, suitable: 1 }),
  ]

  truck: Assignment = draft.assignments[0]
  cover: Cover = draft.cover[0]
  expect truck.duty == Duty.home and cover.status == Status.covered
  expect not truck.lacks_own_driver
  expect truck.crew[0] == Member { volunteer: "Ava", role: Role.leader }
  expect json.decode<Draft>(json.encode(draft)) == draft
}

test "a user can give a town a further need" {
  var group = one_brigade()
  group.towns[0].also_needs =
    [FurtherNeed { name: "pumper", vehicles: 1, within_minutes: 9, kinds: ["pumper"] }]
  cover = tankers.plan(group).cover
  expect cover[0].need is none and cover[1].town == "Ash" and cover[1].need == "pumper"
  expect cover[1].label() == "Ash (pumper)" and cover[1].status == Status.gap
  expect cover[0].unknown_kinds == [] and cover[1].unknown_kinds == ["pumper"]
}

test "a user can tell what was wrong with a group" {
  var group = one_brigade()
  group.vehicles[0].station = "Z"
  expect tankers.plan(group) fails Mistake.unknown_station("Truck", "Z")
  expect Group.from_json("[]") fails
}
END

stet test src/user.tests
