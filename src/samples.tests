// Short ways to build a group in a test.
import ./draft { Assignment, Duty }
import ./group { FurtherNeed, Group, Name, Request, Rules, Station, Town, Vehicle, Volunteer }

pub fn empty_group() -> Group {
  rules = Rules { min_rest_hours: 10, max_move_minutes: 30, max_muster_minutes: 15 }
  Group { rules, stations: [], towns: [], vehicles: [], volunteers: [], requests: [] }
}

// Adds a station, with a vehicle for each crew size and a rested volunteer for each list of skills.
// At station A, the vehicles are "A 1", "A 2" and so on, and the volunteers are "a1", "a2". The
// vehicles are tankers, unless `kinds` has a kind for each.
pub fn add_brigade(
  edit group: Group,
  station: Str,
  crews: [Int],
  people: [Str],
  kinds: [Str] = [],
) {
  group.stations.push(Station { name: station })
  for at, crew in crews {
    var vehicle = Vehicle { name: "{station} {at + 1}", station, crew }
    if not kinds.is_empty() { vehicle.kind = kinds[at] }
    group.vehicles.push(vehicle)
  }

  for at, words in people {
    add_volunteers(edit group, station, [("{station.lower_ascii()}{at + 1}", words)])
  }
}

// Adds a rested volunteer for each name and list of skills.
pub fn add_volunteers(edit group: Group, station: Str, people: [(Str, Str)]) {
  for (name, words) in people {
    var skills = List<Name>()
    for word in words.words() { skills.push(word) }
    group.volunteers.push(Volunteer { name, station, rest_hours: 10, skills })
  }
}

// Adds a town that's only just within reach of each of these stations.
pub fn add_town(edit group: Group, name: Str, vehicles: Int, stations: [Str]) {
  var town = Town { name, vehicles, within_minutes: 20, minutes_from: Map() }
  for station in stations { town.minutes_from[station] = 20 }
  group.towns.push(town)
}

// Adds a further need, named after the kind that it asks for, with the town's own time.
pub fn add_need(edit town: Town, kind: Str, vehicles: Int = 1) {
  within_minutes = town.within_minutes
  town.also_needs.push(FurtherNeed { name: kind, vehicles, within_minutes, kinds: [kind] })
}

// Adds a request for teams with one driver each, ranked below those that are there.
pub fn add_request(edit group: Group, name: Str, vehicles: Int) {
  group.requests.push(Request { name, rank: group.requests.size + 1, vehicles, drivers: 1 })
}

// Each of three stations has a vehicle, and the first two have a town.
pub fn three_brigades() -> Group {
  var group = empty_group()
  for station in ["A", "B", "C"] { add_brigade(edit group, station, [2], ["leader", "driver"]) }
  add_town(edit group, "Ash", 1, ["A"])
  add_town(edit group, "Box", 1, ["B"])
  group
}

// Gives each vehicle a duty, and no crew.
pub fn assigned(group: Group, duties: [Duty]) -> List<Assignment> {
  List.filled_by(group.vehicles.size, at => Assignment {
    vehicle: group.vehicles[at].name,
    duty: duties[at],
    crew: [],
  })
}
