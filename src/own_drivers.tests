import json
import ./draft { Draft }
import ./drawn_groups { contested_group, few_drivers, with_further_needs }
import ./group { Vehicle }
import ./model
import ./planner { plan }
import ./report
import ./samples { add_brigade, add_request, add_town, add_volunteers, empty_group }

// Ash and Birch are 10 minutes apart. North asks for one vehicle, and there's only "Ash 1".
fn one_to_lend(at_ash: [(Str, Str)], at_birch: [(Str, Str)]) -> Group {
  var group = empty_group()
  group.rules.max_muster_minutes = 20
  add_brigade(edit group, "Ash", [2], [])
  add_brigade(edit group, "Birch", [], [])
  group.stations[0].minutes_to["Birch"] = 10
  add_volunteers(edit group, "Ash", at_ash)
  add_volunteers(edit group, "Birch", at_birch)
  for edit person in group.volunteers { person.rest_hours = 12 }
  add_request(edit group, "North", 1)
  group
}

// Each vehicle's crew as it's printed, with a star if it's marked.
fn crews_in(draft: Draft) -> List<Text> {
  draft.assignments.map(each => {
    lines =
      report.text(Draft { ..draft, assignments: [each] }).lines().map(line => copy line.trim())
    crew = lines.filter_map(line => line.strip_prefix("crew: ")).join("")
    expect lines.has("no driver from its own brigade") == each.lacks_own_driver
    if each.lacks_own_driver { "{crew} *" } else { crew }
  })
}

// Where no town is at stake, own drivers take no search.
fn crews_for(group: Group) -> List<Text> {
  draft = plan(group)
  expect draft.unmet.is_empty() and plan(group, effort: 0) == draft
  crews_in(draft)
}

test "an own driver gives up the lead, and one is enough for a team with two drivers" {
  var group = one_to_lend([("Ann", "leader driver")], [("Bob", "leader driver"), ("Cy", "driver")])
  group.vehicles[0].crew = 3
  group.requests[0].drivers = 2
  expect crews_for(group) == ["Bob (leader), Ann (driver), Cy (driver)"]
}

test "a team whose own driver has to lead is marked, straight after its crew" {
  draft = plan(one_to_lend([("Ann", "leader driver")], [("Bob", "driver")]))
  expect draft.assignments[0].lacks_own_driver
  expect report.text(draft)
    .contains("\n      crew: Ann (leader), Bob (driver)\n      no driver from its own brigade\n")
  expect json.encode(draft).contains(`"lacks_own_driver":true`)
}

test "an own driver has to be rested, licensed and free to leave the group" {
  var group = one_to_lend([("Ann", "leader driver")], [("Bob", "leader driver"), ("Cy", "driver")])
  group.volunteers[0].rest_hours = 10
  expect crews_for(group) == ["Bob (leader), Ann (driver)"]

  match each(0..3) {
    0 => group.volunteers[0].rest_hours = 9
    1 => group.volunteers[0].stays_in_group = true
    else => {
      group.volunteers[0].skills = ["leader"]
      expect crews_for(group) == ["Ann (leader), Bob (driver) *"]
      return
    }
  }

  expect crews_for(group) == ["Bob (leader), Cy (driver) *"]
}

test "an own driver leaves a specialist's seat only if someone else can take it" {
  var group =
    one_to_lend([("Ann", "driver chainsaw")], [("Bob", "leader"), ("Cy", "driver"), ("Di", "")])
  group.vehicles[0].crew = 3
  group.requests[0].specialists = ["chainsaw"]
  expect crews_for(group) == ["Bob (leader), Cy (driver), Ann (chainsaw) *"]
  group.volunteers[3].skills = ["chainsaw"]
  expect crews_for(group) == ["Bob (leader), Ann (driver), Di (chainsaw)"]
}

fn one_driver_for_two() -> Group {
  var group =
    one_to_lend([("Ann", "driver")], [("Bob", "leader"), ("Cy", "leader"), ("Di", "driver")])
  group.vehicles.push(Vehicle { name: "Ash 2", station: "Ash", crew: 2, kind: "light" })
  group
}

test "a brigade's one driver goes to the higher rank" {
  var group = one_driver_for_two()
  add_request(edit group, "South", 1)
  group.requests[0].kinds = ["light"]
  group.requests[1].kinds = ["tanker"]
  if each(true, false) { group.requests.reverse() }
  [first, second] = crews_for(group) else panic("there are two")
  expect first.ends_with("Di (driver) *") and second.ends_with("Ann (driver)")
}

test "within a request, a brigade's one driver goes to the vehicle that's listed first" {
  var group = one_driver_for_two()
  group.requests[0].vehicles = 2
  [first, second] = crews_for(group) else panic("there are two")
  expect first.ends_with("Ann (driver)") and second.ends_with("Di (driver) *")
}

test "two brigades don't drive each other's trucks" {
  var group = one_to_lend(
    [("Ann", "leader driver"), ("Di", "leader")],
    [("Bob", "leader driver"), ("Cy", "leader")],
  )
  group.vehicles.push(Vehicle { name: "Birch 1", station: "Birch", crew: 2 })
  group.requests[0].vehicles = 2
  [ash, birch] = crews_for(group) else panic("there are two")
  expect ash.ends_with("Ann (driver)") and birch.ends_with("Bob (driver)")
}

// Ann could drive "Ash 1" on its loan, or "Ash 2" at home.
fn wanted_at_home() -> Group {
  var group =
    one_to_lend([("Ann", "driver"), ("Eve", "leader")], [("Bob", "leader"), ("Cy", "driver")])
  group.vehicles.push(Vehicle { name: "Ash 2", station: "Ash", crew: 2, stays_in_group: true })
  group.volunteers[1].stays_in_group = true
  group
}

test "an own driver comes before a crew at home that no town needs" {
  expect crews_for(wanted_at_home()) == ["Bob (leader), Ann (driver)", ""]
  left = plan(wanted_at_home()).assignments[1]
  expect left.duty == :uncrewed and left.missing_skills == ["driver"]
}

test "a town's cover comes before an own driver, even if the town is short already" {
  var group = wanted_at_home()
  add_town(edit group, "Ash", each(1, 2), ["Ash"])
  expect crews_for(group) == ["Bob (leader), Cy (driver) *", "Eve (leader), Ann (driver)"]
}

test "a move that closes a gap comes before an own driver" {
  var group = wanted_at_home()
  add_town(edit group, "Birch", 1, ["Birch"])
  expect crews_for(group) == ["Bob (leader), Cy (driver) *", "Eve (leader), Ann (driver)"]
  expect plan(group).cover[0].status == :gap_closed
}

test "an own driver is freed if another vehicle at home can cover the town" {
  var group = wanted_at_home()
  add_town(edit group, "Ash", 1, ["Ash"])
  group.vehicles.push(Vehicle { name: "Ash 3", station: "Ash", crew: 2, licence: "MR" })
  group.vehicles[2].stays_in_group = true
  add_volunteers(edit group, "Ash", [("Flo", "MR")])
  expect crews_in(plan(group)) == ["Bob (leader), Ann (driver)", "", "Eve (leader), Flo (driver)"]
}

test "an own driver is freed if another vehicle can be moved to cover the town" {
  var group = wanted_at_home()
  add_town(edit group, "Ash", 1, ["Ash"])
  add_brigade(edit group, "Cove", [2], ["leader", "driver"])
  group.vehicles[2].stays_in_group = true
  is_near = each(true, false)
  group.stations[2].minutes_to["Ash"] = if is_near { 30 } else { 31 }
  [lent, _, spare] = plan(group).assignments else panic("there are three")
  expect lent.duty == :lent("North") and lent.lacks_own_driver != is_near
  expect spare.duty == (if is_near { :moved("Ash") } else { :home })
}

test "a draft that was saved without lacks_own_driver still opens" {
  draft = plan(one_to_lend([("Ann", "driver")], [("Bob", "leader")]))
  saved = json.encode(draft).replace(`,"lacks_own_driver":false`, "")
  expect not saved.contains("lacks_own_driver") and json.decode<Draft>(saved) == draft
}

// The positions of the vehicles that are marked.
fn marked_in(draft: Draft) -> List<Size> {
  List
    .filled_by(draft.assignments.size, at => Size(at))
    .filter(at => draft.assignments[at].lacks_own_driver)
}

test "a team lacks an own driver only if no deployment frees one, and no move is made in vain" {
  set_time_limit(120s)
  has_further_needs = each(false, true)
  var for_a_seat = 0, for_a_need = 0, extra_moves = 0
  for seed in 0..1500 {
    var group = few_drivers(u64(seed))
    if has_further_needs { group = with_further_needs(group, u64(seed)) }
    draft = plan(group)
    jobs = model.jobs_in(group, draft)
    cover = draft.cover.map(row => Int(row.after))
    same_loans = model.with_same_loans(group, jobs)
    harmless = same_loans.filter(each => model.harmed_needs(group, cover, each).is_empty())
    (without, rivals) = model.share_own_drivers(group, harmless)
    moves = model.moves_in(group, jobs)
    expect marked_in(draft) == without
    expect rivals.map(each => model.moves_in(group, each)).min() == moves

    (whatever_the_cover, _) = model.share_own_drivers(group, same_loans)
    if whatever_the_cover.size > 0 { for_a_seat += 1 }
    if whatever_the_cover != without { for_a_need += 1 }
    if harmless.any(each => model.moves_in(group, each) < moves) { extra_moves += 1 }
  }

  expect for_a_seat > 300 and for_a_need > 30 and extra_moves > 10
}

test "with no towns, ten brigades' teams get own drivers in turn, even at no effort" {
  var group = contested_group(u64(each(0..100)))
  group.towns.clear()
  draft = plan(group, effort: 0)
  loans = model.jobs_in(group, draft).map(job => if job is :lend(_) { job } else { model.Job.idle })
  expect marked_in(draft) == model.share_own_drivers(group, [loans]).0
}
