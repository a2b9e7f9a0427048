// Examples of towns that need the right kind of truck, or a second one behind the first.
import json
import ./draft { Blockers, Draft, Duty }
import ./group { FurtherNeed, Group, Name, Request }
import ./planner { default_effort, plan }
import ./report
import ./samples { add_brigade, add_need, add_town, empty_group }

const one_crew: [Str] = ["leader", "driver", "driver"]

// One brigade, whose town needs a vehicle, and also one of each kind in `also_needs`.
fn ash(crews: [Int], kinds: [Str], people: [Str], also_needs: [Str]) -> Group {
  var group = empty_group()
  group.rules.max_muster_minutes = 0
  add_brigade(edit group, "Ash", crews, people, kinds)
  add_town(edit group, "Ash", 1, ["Ash"])
  for kind in also_needs { add_need(edit group.towns[0], kind) }
  group
}

fn tanker_and_light_unit() -> Group {
  ash([3, 2], ["tanker", "light"], ["leader", "leader", "driver", "driver", "driver"], ["tanker"])
}

fn with_north(group: Group) -> Group {
  Group { ..group, requests: [Request { name: "North", rank: 1, vehicles: 1 }] }
}

// The cover table as it's printed, with single spaces.
fn rows(draft: Draft) -> List<Text> {
  report.text(draft).lines().last_items(draft.cover.size).map(row => row.words().list().join(" "))
}

fn duties(draft: Draft) -> List<Duty> { draft.assignments.map(each => each.duty) }

fn expect_refusal_for(draft: Draft, label: Name) {
  expect draft.unmet[0].obstacle == :blocked(Blockers { skills: [], towns: [label] })
  expect report.text(draft).contains("would leave short of cover: {label}\n")
}

test "a light unit doesn't free a town's last tanker for a loan" {
  var group = with_north(tanker_and_light_unit())
  draft = plan(group)
  expect_refusal_for(draft, "Ash (tanker)")
  expect rows(draft) == ["Ash 1 2 2", "Ash (tanker) 1 1 1"]
  expect draft.assignments.map(each => each.needed_by) == [["Ash (tanker)"], []]

  group.towns[0].also_needs = []
  expect duties(plan(group)) == [:lent("North"), :home]
}

test "a tanker that moves in frees a town's last tanker for a loan" {
  var group = with_north(tanker_and_light_unit())
  add_brigade(edit group, "Birch", [3], one_crew)
  group.stations[1].minutes_to["Ash"] = 20
  group.vehicles[2].stays_in_group = true
  draft = plan(group)
  expect duties(draft) == [:lent("North"), :home, :moved("Ash")]
  expect draft.assignments[0].exposes == ["Ash (tanker)"]
  expect draft.assignments[2].needed_by == ["Ash (tanker)"]
  expect rows(draft) == ["Ash 1 2 2", "Ash (tanker) 1 1 1"]
}

test "a second vehicle is kept for a town, if it's within that need's own time" {
  var group = with_north(ash([3], ["tanker"], one_crew, also_needs: []))
  add_brigade(edit group, "Birch", [3], one_crew)
  group.towns[0].also_needs = [FurtherNeed { name: "backup", vehicles: 2, within_minutes: 25 }]
  group.towns[0].minutes_from["Birch"] = 25
  expect_refusal_for(plan(group), "Ash (backup)")
  expect rows(plan(group)) == ["Ash 1 1 1", "Ash (backup) 2 2 2"]

  group.towns[0].minutes_from["Birch"] = 26
  expect duties(plan(group)) == [:home, :lent("North")]
  expect rows(plan(group)) == ["Ash 1 1 1", "Ash (backup) 2 1 1 EXISTING GAP"]
}

test "one crew goes to the need that's listed first, and the town is short just once" {
  draft = plan(ash([3, 3], ["tanker", "pumper"], one_crew, ["pumper", "tanker", "rescue"]))
  expect duties(draft) == [:uncrewed, :home]
  expect rows(draft) == [
    "Ash 1 1 1",
    "Ash (pumper) 1 1 1",
    "Ash (tanker) 1 0 0 EXISTING GAP",
    "Ash (rescue) 1 0 0 EXISTING GAP",
  ]

  expect report.text(draft).contains(", 1 town short of cover\n")
  saved = json.encode(draft)
  expect saved.contains(`[{"town":"Ash","required":1,`)
  expect saved.contains(`},{"town":"Ash","need":"pumper","required":1,`)
  expect json.decode<Draft>(saved) == draft
}

test "if either of two needs could give way, a refusal names the later" {
  var group = with_north(ash([3, 3], ["tanker", "pumper"], one_crew, ["tanker", "pumper"]))
  add_brigade(edit group, "Birch", [3], one_crew)
  group.towns[0].minutes_from["Birch"] = 5
  draft = plan(group, each(0, default_effort))
  expect_refusal_for(draft, "Ash (pumper)")
  expect duties(draft) == [:uncrewed, :home, :home]
  expect rows(draft) == ["Ash 1 2 2", "Ash (tanker) 1 2 1", "Ash (pumper) 1 1 1"]
}

test "one tanker is crewed in place of two light units, unless the basic need is for two" {
  people: [Str] = ["leader", "leader", "driver", "driver"]
  var group = ash([2, 2, 3], ["light", "light", "tanker"], people, also_needs: ["tanker"])
  expect duties(plan(group)) == [:uncrewed, :uncrewed, :home]
  expect rows(plan(group)) == ["Ash 1 2 1", "Ash (tanker) 1 1 1"]

  group.towns[0].vehicles = 2
  expect duties(plan(group)) == [:home, :home, :uncrewed]
  expect rows(plan(group)) == ["Ash 2 2 2", "Ash (tanker) 1 0 0 EXISTING GAP"]
}

test "some truck for every town comes before the right truck for one" {
  var group = ash([2], ["light"], ["leader", "driver"], also_needs: ["tanker"])
  add_brigade(edit group, "Birch", [], [])
  add_brigade(edit group, "Depot", [3], one_crew)
  group.stations[2].minutes_to = Map.of_pairs([("Ash", 20), ("Birch", 20)])
  add_town(edit group, "Birch", 1, ["Birch"])
  closed = "1 0 1 existing gap, now closed"
  expect duties(plan(group)) == [:home, :moved("Birch")]
  expect rows(plan(group)) == ["Ash 1 1 1", "Ash (tanker) 1 0 0 EXISTING GAP", "Birch {closed}"]

  group.stations[0].minutes_to["Birch"] = 20
  expect duties(plan(group)) == [:moved("Birch"), :moved("Ash")]
  expect rows(plan(group)) == ["Ash 1 1 1", "Ash (tanker) {closed}", "Birch {closed}"]
}
