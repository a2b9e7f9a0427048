import random
import ./draft { Cover }
import ./drawn_groups {
  demanding_group, few_crews, mixed_fleets, varied_groups, with_further_needs,
}
import ./group { Group, Request, Vehicle }
import ./model { Job }
import ./planner { plan }
import ./samples { add_brigade, add_need, add_town, add_volunteers, empty_group }

// Each option is just the needs that it serves.
fn crewing_of(needs: Size, brigades: [List<List<Size>>]) -> Crewing {
  Crewing {
    needs,
    brigades: brigades.map(options => options.map(serves => Option {
      lineup: [],
      merit: (0, 0),
      serves,
    })),
  }
}

// The cover that each way of choosing gives.
fn every_cover(crewing: Crewing) -> List<List<Int>> {
  var covers: List<List<Int>> = [List.filled(crewing.needs, 0)]
  for options in crewing.brigades {
    covers = covers.flat_map(cover => options.map(option => {
      var more = copy cover
      for need in option.serves { more[need] += 1 }
      more
    }))
  }

  covers
}

fn reaches(cover: [Int], targets: [Int]) -> Bool {
  every at, target in targets { cover[at] >= target }
}

test "the first choice of options that reaches the targets is taken, or else nothing changes" {
  var reached = 0
  for seed in 0..2000 {
    var rng = random.new(u64(seed))
    var crewing = crewing_of(5, List.filled_by(6, _ => List.filled_by(rng.between(1, 3), _ => {
      List.filled_by(rng.between(1, 4), _ => Size(rng.below(5)))
    })))

    targets = List.filled_by(5, _ => rng.between(1, 4))
    original = copy crewing
    first = every_cover(crewing).first_where(cover => reaches(cover, targets))
    is_possible = first is not none
    expect (seed, crewing.try_for(targets)) == (seed, is_possible)
    expect if is_possible { crewing.cover() == first } else { crewing == original }
    if is_possible { reached += 1 }
  }

  expect 500 < reached < 1500
}

test "sixty crews are shared among three kinds without trying every way" {
  one_of_each: List<List<Size>> = [[0], [1], [2]]
  var crewing = crewing_of(3, List.filled(60, one_of_each))
  expect crewing.try_for([20, 20, 0]) and crewing.find_most(2, [20, 20, 0]) == 20
}

// Ash's only driver for Heavy is one of its two leaders. Birch can meet the request by itself.
fn one_heavy_driver() -> Group {
  var group = empty_group()
  group.vehicles.push(Vehicle { name: "Heavy", station: "Ash", crew: 3, licence: "MR" })
  add_brigade(edit group, "Ash", [3, 3], [])
  add_volunteers(edit group, "Ash", [("Ann", "leader MR"), ("Bob", "leader"), ("Cy", "driver")])
  add_volunteers(edit group, "Ash", [("Di", "driver"), ("Ed", ""), ("Flo", "")])
  add_brigade(edit group, "Birch", [4], [])
  add_volunteers(edit group, "Birch", [("Gus", "leader"), ("Hal", "driver")])
  add_volunteers(edit group, "Birch", [("Ivy", "driver"), ("Jo", "")])
  add_town(edit group, "Ash", 1, ["Ash"])
  group.requests.push(Request { name: "North", rank: 1, vehicles: 1, min_crew: 4 })
  group
}

test "a brigade that lends nothing keeps its second crew" {
  draft = plan(one_heavy_driver())
  expect draft.cover == [Cover("Ash", 1, 2, 2)]
  expect draft.assignments.map(each => each.duty) == [:uncrewed, :home, :home, :lent("North")]
  expect draft.assignments[0].missing_skills == ["leader", "MR", "firefighter"]
  expect draft.assignments.all(each => each.needed_by.is_empty())
}

test "a brigade that's one person short of a second crew makes one, which its town needs" {
  var group = one_heavy_driver()
  edit flo = group.volunteers.first_where(each => each.name == "Flo") else panic("she's listed")
  flo.rest_hours = 9
  draft = plan(group)
  expect draft.cover == [Cover("Ash", 1, 1, 1)] and draft.assignments[3].duty == :lent("North")
  at_home = draft.assignments.filter(each => each.duty is :home)
  expect at_home.size == 1 and at_home[0].needed_by == ["Ash"]
}

// More is better: the number of crews, and then the fewest people.
fn merit(fleet: [Vehicle]) -> (Int, Int) { (fleet.size, -fleet.sum(vehicle => Int(vehicle.crew))) }

test "each brigade makes the most crews that the loans and moves allow, and then the smallest" {
  set_time_limit(120s)
  effort = each(0, 200)
  var held_back_by_moves = 0
  for group in varied_groups() {
    assignments = plan(group, effort).assignments
    left = model.left_by(group, assignments.filter(each => each.duty is :lent(_)))
    duties = Map.of(assignments, each => (each.vehicle, each.duty))
    for at, station in group.stations {
      own = left.vehicles.filter(vehicle => vehicle.station == station.name)
      moved = own.filter(vehicle => duties[vehicle.name] is :moved(_))
      crewed = own.filter(vehicle => duties[vehicle.name] is not :uncrewed)
      fleets = model.crewable_fleets(left, at)
      allowed = fleets.filter(fleet => moved.all(vehicle => fleet.has(vehicle)))
      expect allowed.map(fleet => merit(fleet)).max() == merit(crewed)
      if fleets.any(fleet => fleet.size > crewed.size) { held_back_by_moves += 1 }
    }
  }

  expect held_back_by_moves > 0
}

// Every way for the brigades to crew what they have left, with the same moves. Each has a list of
// vehicles for each station.
fn other_crewings(group: Group, assignments: [Assignment]) -> List<List<List<Vehicle>>> {
  left = model.left_by(group, assignments.filter(each => each.duty is :lent(_)))
  duties = Map.of(assignments, each => (each.vehicle, each.duty))
  var crewings: List<List<List<Vehicle>>> = [[]]
  for at, station in group.stations {
    own = left.vehicles.filter(vehicle => vehicle.station == station.name)
    moved = own.filter(vehicle => duties[vehicle.name] is :moved(_))
    fleets = model.crewable_fleets(left, at).filter(fleet => moved.all(each => fleet.has(each)))
    crewings = crewings.flat_map(start => fleets.map(fleet => start + [fleet]))
  }

  crewings
}

// Returns whether some brigade could have done better, but for the needs.
fn check_crews_given_up(group: Group, effort: Int) -> Bool {
  draft = plan(group, effort)
  jobs = model.jobs_in(group, draft)
  cover = draft.cover.map(row => Int(row.after))
  staying =
    model.left_by(group, draft.assignments.filter(each => each.duty is :lent(_) | :uncrewed))
  merits = group.stations.map(
    station => merit(staying.vehicles.filter(vehicle => vehicle.station == station.name))
  )

  var is_held_back = false
  for fleets in other_crewings(group, draft.assignments) {
    rival = fleets.map(fleet => merit(fleet))
    if rival == merits or any at, each in rival { each < merits[at] } { continue }
    instead = List.filled_by(jobs.size, at => {
      home = model.station_at(group, group.vehicles[at].station)
      if not fleets[home].has(group.vehicles[at]) { return Job.idle }
      if jobs[at] is :idle { Job.stand(home) } else { jobs[at] }
    })

    expect model.harmed_needs(group, cover, instead).size > 0
    is_held_back = true
  }

  is_held_back
}

test "with further needs, a brigade could only do better at a cost to a need or another brigade" {
  set_time_limit(120s)
  effort = each(0, 200)
  groups = List.filled_by(500, seed => demanding_group(u64(seed)))
    + List.filled_by(600, seed => few_crews(u64(seed)))
    + List.filled_by(200, seed => with_further_needs(mixed_fleets(u64(seed)), u64(seed)))
  var held_back = 0
  for group in groups {
    if check_crews_given_up(group, effort) { held_back += 1 }
  }

  expect held_back > 100
}

test "a brigade keeps two light units if another can take out a tanker and lose no crew" {
  var group = empty_group()
  add_brigade(edit group, "A", [2, 2, 3], ["leader", "leader", "driver", "driver"])
  add_brigade(edit group, "B", [3, 3], ["leader", "driver", ""])
  for at in [0, 1, 3] { group.vehicles[at].kind = "light" }
  add_town(edit group, "Ash", 1, ["A", "B"])
  add_need(edit group.towns[0], "tanker")
  if each(true, false) { group.stations.reverse() }
  expect plan(group).assignments.map(each => each.duty)
    == [:home, :home, :uncrewed, :uncrewed, :home]
}

test "making the crews changes no lent team and no move" {
  for seed in 0..300 {
    group = mixed_fleets(u64(seed))
    drafted = plan(group, effort: 0).assignments
    var again = drafted.map(each => {
      if each.duty is :home { Assignment { ..each, duty: :uncrewed, crew: [] } } else { each }
    })

    make_most_crews(edit again, Roster(group))
    for at, assignment in drafted {
      match assignment.duty {
        :lent(_) => expect again[at] == assignment
        :moved(_) => expect again[at].duty == assignment.duty
        :home | :uncrewed => expect again[at].duty is :home | :uncrewed
      }
    }
  }
}
