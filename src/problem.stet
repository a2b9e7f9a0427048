// Planning, put as a puzzle: choose at most one duty for each vehicle, so that each quota is filled
// and all of their crews can be seated at once.
import ./crews { Crew, Roster, suits }
import ./deployment { Posting }
import ./draft { Duty }
import ./group { Amount, Request }
import ./needs { TownNeed, needs_of }

// One thing that a vehicle could do, and the quotas that it would count toward.
pub data Choice {
  vehicle: Size,
  duty: Duty,
  crew: Crew,
  serves: List<Size>,
  move_minutes: Amount = 0,
}

// How many vehicles a town's need or a request has to get, and the choices that would count.
pub data Quota { count: Int, choices: List<Size> = [] }

pub data Problem {
  vehicles: Size,
  volunteers: Size,
  // one for each need in the cover table's order, and then one for each request that was added
  quotas: List<Quota>,
  choices: List<Choice> = [],
  max_moves: Size? = none,
  reserved: Crew = [],  // seats that have to be filled as well, whatever is chosen
}

pub fn Choice.is_move(self) -> Bool { @duty is :moved(_) }

pub fn Choice.posting(self) -> Posting { Posting { vehicle: @vehicle, duty: @duty, crew: @crew } }

// The problem of giving each town's need its number of vehicles in `floors`, with nothing lent.
pub fn Problem.new(roster: Roster, floors: [Int]) -> Problem {
  group = roster.group
  var problem = Problem {
    vehicles: group.vehicles.size,
    volunteers: group.volunteers.size,
    quotas: floors.map(count => Quota { count }),
  }

  needs = needs_of(group)
  reached = group.stations.map(station => needs_reached_from(needs, station.name))
  for at, vehicle in group.vehicles {
    crew = roster.home_crew(vehicle)
    home = group.stations.first_where(station => station.name == vehicle.station)
      else panic("the group is valid")
    for place, station in group.stations {
      move_minutes = home.travel_minutes(station) else continue
      if move_minutes > group.rules.max_move_minutes { continue }
      duty: Duty = if station.name == home.name { :home } else { :moved(station.name) }
      serves = reached[place].filter(need => needs[need].accepts(vehicle))
      problem.add(Choice { vehicle: at, duty, crew, serves, move_minutes })
    }
  }

  problem
}

fn needs_reached_from(needs: [TownNeed], station: Str) -> List<Size> {
  var reached = List<Size>()
  for at, need in needs {
    if need.is_reached_from(station) { reached.push(at) }
  }

  reached
}

pub fn Problem.with_request(take self, roster: Roster, request: Request) -> Problem {
  quota = @quotas.size
  @quotas.push(Quota { count: request.vehicles })
  for at, vehicle in roster.group.vehicles {
    if not suits(vehicle, request) { continue }
    crew = roster.loan_crew(vehicle, request)
    @add(Choice { vehicle: at, duty: :lent(request.name), crew, serves: [quota] })
  }

  self
}

pub fn Problem.counts(self) -> List<Int> { @quotas.map(quota => quota.count) }

// The problem with other counts for its quotas, and just the open choices that help toward those.
pub fn Problem.narrowed(self, counts: [Int], is_open: fn(Choice) -> Bool) -> Problem {
  var problem = Problem {
    vehicles: @vehicles,
    volunteers: @volunteers,
    quotas: counts.map(count => Quota { count }),
    max_moves: @max_moves,
    reserved: @reserved,
  }

  for choice in @choices {
    if choice.serves.any(quota => counts[quota] > 0) and is_open(choice) { problem.add(choice) }
  }

  problem
}

// The choices that keep these vehicles at their own stations.
pub fn Problem.staying_home(self, vehicles: [Size]) -> List<Size> {
  var chosen = List<Size>()
  for at, choice in @choices {
    if choice.duty is :home and vehicles.has(choice.vehicle) { chosen.push(at) }
  }

  chosen
}

fn Problem.add(edit self, take choice: Choice) {
  for quota in choice.serves { @quotas[quota].choices.push(@choices.size) }
  @choices.push(choice)
}
