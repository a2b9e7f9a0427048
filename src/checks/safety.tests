// The proofs show that the check matches the promises. These show that both refuse a bad draft.
import ../before { confirmed_start }
import ../crews { Roster }
import ../draft { Obstacle, Unmet, VehicleShortage }
import ../samples { add_brigade, add_need, add_request, add_town, empty_group }

fn accepts(group: Group, draft: Draft) -> Bool {
  is_safe(group, confirmed_start(group, Roster(group)).before, draft)
}

fn sample_group() -> Group {
  var group = empty_group()
  add_brigade(edit group, "A", [3], ["leader", "driver", "saw"])
  add_brigade(edit group, "B", [2], ["leader", "driver"])
  group.stations[1].minutes_to["A"] = 30
  add_town(edit group, "Ash", 1, ["A"])
  add_town(edit group, "Box", 2, ["A", "B"])
  group.towns[1].minutes_from["B"] = 21
  add_request(edit group, "North", 1)
  group.requests[0].specialists = ["saw"]

  // With a reserve, the changes below leave the cover as it was, and can't be refused for that.
  group.volunteers.push(Volunteer {
    name: "a4",
    station: "A",
    rest_hours: 10,
    skills: ["leader", "driver", "heavy"],
  })

  group
}

fn sample_draft() -> Draft {
  lent: List<Member> = [
    Member { volunteer: "a1", role: :leader },
    Member { volunteer: "a2", role: :driver },
    Member { volunteer: "a3", role: :specialist("saw") },
  ]
  moved: List<Member> = [
    Member { volunteer: "b1", role: :leader },
    Member { volunteer: "b2", role: :driver },
  ]
  Draft {
    met: ["North"],
    unmet: [],
    assignments: [
      Assignment { vehicle: "A 1", duty: :lent("North"), crew: lent },
      Assignment { vehicle: "B 1", duty: :moved("A"), crew: moved },
    ],
    cover: [Cover("Ash", 1, 1, 1), Cover("Box", 2, 1, 1)],
  }
}

expect accepts(sample_group(), sample_draft())

test "a draft with one thing wrong is refused" {
  var draft = sample_draft()
  match each(0..10) {
    0 => draft.assignments[1].duty = :home  // The cover that it reports isn't there.
    1 => {
      draft.assignments[1].duty = :home
      draft.cover = [Cover("Ash", 1, 1, 0), Cover("Box", 2, 1, 0)]
    }
    2 => draft.cover[1].status = :covered
    3 => draft.cover.truncate(1)
    4 => draft.assignments[0].crew[0].volunteer = "b1"
    5 => draft.assignments[0].crew[0].volunteer = "a stranger"
    6 => draft.assignments[0].crew[0].role = :firefighter
    7 => draft.assignments[1].crew = []
    8 => draft.assignments[1].vehicle = "A 1"
    else => draft.met = []
  }

  expect not accepts(sample_group(), draft)
}

test "a draft is refused for a group that it doesn't fit" {
  var group = sample_group()
  match each(0..11) {
    0 => group.volunteers[each(0..5)].rest_hours = 9
    1 => group.volunteers[each(0..5)].skills = []
    2 => group.volunteers[0].stays_in_group = true
    3 => group.volunteers[4].station = "A"
    4 => group.vehicles[each(0, 1)].crew = 4
    5 => group.vehicles[each(0, 1)].licence = "heavy"
    6 => group.vehicles[0].stays_in_group = true
    7 => group.requests[0].drivers = 2
    8 => group.requests[0].vehicles = 2
    9 => group.requests[0].specialists = ["saw", "saw"]
    else => group.requests[0].kinds = ["light"]
  }

  expect not accepts(group, sample_draft())
}

// Sets the times from a station to A and back, and returns whether they keep to the limit.
fn try_each_journey(edit group: Group, from: Size, limit: Int) -> Bool {
  journeys: List<(Int?, Int?, Bool)> = [
    (limit, none, true),
    (none, limit, true),
    (limit, limit + 1, true),
    (limit + 1, limit, false),
    (none, limit + 1, false),
    (none, none, false),
  ]
  (there, back, is_allowed) = journeys[each(0..journeys.size)]
  group.stations[from].minutes_to = Map()
  if there is some(minutes) { group.stations[from].minutes_to["A"] = minutes }
  if back is some(minutes) {
    group.stations[0].minutes_to[group.stations[from].name] = minutes
  }

  is_allowed
}

test "a vehicle is only moved to a station that it can get to in time" {
  var group = sample_group()
  is_allowed = try_each_journey(edit group, 1, 30)
  expect accepts(group, sample_draft()) == is_allowed
}

test "a volunteer only joins a team that they can get to in time" {
  var group = sample_group()
  add_brigade(edit group, "C", [], [])
  group.volunteers[2].station = "C"
  is_allowed = try_each_journey(edit group, 2, 15)
  expect accepts(group, sample_draft()) == is_allowed
}

test "a team has to be marked if its driver is a stranger, whoever else is aboard" {
  var group = sample_group(), draft = sample_draft()
  add_brigade(edit group, "C", [], [])
  group.stations[2].minutes_to["A"] = 15
  stranger = each(0..3)
  group.volunteers[stranger].station = "C"
  is_marked = each(true, false)
  draft.assignments[0].lacks_own_driver = is_marked
  expect accepts(group, draft) == (is_marked == (stranger == 1))
}

test "a vehicle that isn't lent can't be marked" {
  var draft = sample_draft()
  draft.assignments[1].lacks_own_driver = true
  expect not accepts(sample_group(), draft)
}

test "a move is to another of the group's stations" {
  group = sample_group()
  move = Assignment { ..sample_draft().assignments[1], duty: :moved(each("B", "Z")) }
  expect not is_sound(group, group.vehicles[1], move)
}

test "a move is refused if no town would be short without it" {
  var group = sample_group(), draft = sample_draft()
  group.towns.truncate(1)
  if each(true, false) {
    group.towns[0].minutes_from["B"] = 20
    draft.cover = [Cover("Ash", 1, 2, 1)]
  } else {
    group.towns[0].vehicles = 0
    draft.cover = [Cover("Ash", 0, 1, 1)]
  }

  expect not accepts(group, draft)
  draft.assignments[1].duty = :home
  draft.cover[0].after = group.towns[0].vehicles
  expect accepts(group, draft)
}

test "a draft can't lend a town's only truck by saying that it had none" {
  var draft = sample_draft()
  draft.assignments[1].duty = :home
  draft.cover = [Cover("Ash", 1, 0, 0), Cover("Box", 2, 0, 0)]
  expect not accepts(sample_group(), draft)
}

test "a draft that keeps the cover still has to say what it was before" {
  var draft = sample_draft()
  draft.cover[0] = Cover("Ash", 1, each(0, 2), 1)
  expect not accepts(sample_group(), draft)
}

test "only a town with a gap may be in doubt" {
  var draft = sample_draft()
  at = each(0, 1)
  draft.cover[at].is_gap_certain = false
  expect accepts(sample_group(), draft) == (draft.cover[at].town == "Box")
}

test "a further need has to keep its cover, from the right kind and within its own time" {
  var group = sample_group(), draft = sample_draft()
  add_need(edit group.towns[0], "tanker")
  draft.cover.insert(1, Cover("Ash", 1, 1, 1, need: "tanker"))
  expect accepts(group, draft)

  match each(0..4) {
    0 => group.vehicles[1].kind = "light"
    1 => group.towns[0].also_needs[0].within_minutes = 19
    2 => draft.cover[1].need = none
    else => draft.cover.swap(1, 2)
  }

  expect not accepts(group, draft)
  draft.cover[1] = Cover("Ash", 1, 1, 0, need: "tanker")
  expect not accepts(group, draft)
}

// After North, South and East tie. Each wants a vehicle with three seats, which only "A 1" has.
fn busy_group() -> Group {
  var group = sample_group()
  for name in ["South", "East"] {
    group.requests.push(Request { name, rank: 2, vehicles: 1, min_crew: 3, drivers: 1 })
  }

  group
}

fn refusal(request: Name, take obstacle: Obstacle) -> Unmet {
  Unmet { request, obstacle, is_certain: true, is_obstacle_certain: true }
}

fn shortage(wanted: Int, suitable: Int) -> Obstacle {
  :too_few_vehicles(VehicleShortage { wanted, suitable })
}

fn blocked(take skills: List<Name>, take towns: List<Name>) -> Obstacle {
  :blocked(Blockers { skills, towns })
}

fn busy_draft() -> Draft {
  unmet: List<Unmet> = [
    refusal("South", shortage(1, 1)),
    refusal("East", blocked(["driver"], ["Ash"])),
  ]
  Draft { ..sample_draft(), unmet }
}

expect accepts(busy_group(), busy_draft())

test "the requests listed are those that were made, once each and in order" {
  var draft = busy_draft()
  match each(0..6) {
    0 => draft.met.push(each("North", "West"))
    1 => draft.unmet.push(draft.unmet[1])
    2 => draft.unmet.push(refusal("West", shortage(1, 1)))
    3 => draft.unmet.insert(0, refusal("North", blocked([], ["Ash"])))
    4 => draft.unmet.reverse()
    else => draft.unmet.truncate(1)
  }

  expect not accepts(busy_group(), draft)
}

test "an obstacle has to name something that could stop the request" {
  var draft = busy_draft()
  draft.unmet[0].obstacle = each(
    blocked([], []),
    blocked([], ["Nowhere"]),
    blocked([], ["Ash", "Ash"]),
    blocked(["saw"], []),
    blocked(["leader", "leader"], []),
    shortage(1, 0),
    shortage(2, 1),
  )
  expect not accepts(busy_group(), draft)
}

test "there's no shortage if a suitable vehicle is left, or went to a lower rank" {
  var group = busy_group()

  // North's team won't do for them.
  for edit request in group.requests[1..] { request.drivers = 2 }
  expect accepts(group, busy_draft())
  if each(true, false) {
    group.requests[1] = Request { ..group.requests[1], min_crew: 2, drivers: 1 }
  } else {
    group.requests[0].rank = 3
  }

  expect not accepts(group, busy_draft())
}

test "a certain shortage can't be put down to the loan of a vehicle that wouldn't have done" {
  var group = busy_group(), draft = busy_draft()
  group.vehicles[1].kind = "light"
  group.requests[1] = Request { ..group.requests[1], min_crew: 2, kinds: ["light"] }
  draft.unmet[0].is_obstacle_certain = each(true, false)
  expect accepts(group, draft) != draft.unmet[0].is_obstacle_certain
}

test "a team only goes to a lower rank if it wouldn't do for a request that's refused" {
  var group = busy_group(), draft = busy_draft()
  group.requests[0].rank = 3
  draft.unmet[0].obstacle = blocked([], ["Ash"])
  drivers = each(1, 2)
  for edit request in group.requests[1..] { request.drivers = drivers }
  expect accepts(group, draft) == (drivers == 2)
}
