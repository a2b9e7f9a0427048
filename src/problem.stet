// Planning, put as a puzzle: choose at most one duty for each vehicle, so that each need has enough
// vehicles and all of their crews can be seated at once. A need is a town or a request.
import ./crews { Crew, Roster, suits }
import ./draft { Duty }
import ./group { Request }

// One thing that a vehicle could do, and the needs that it would count toward.
pub data Choice { vehicle: Size, duty: Duty, crew: Crew, serves: List<Size> }
pub data Need { count: Int, choices: List<Size> = [] }

pub data Problem {
  vehicles: Size,
  volunteers: Size,
  needs: List<Need>,  // the towns in the group's order, and then the requests that were added
  choices: List<Choice> = [],
}

// The problem of giving each town its number of vehicles in `floors`, with nothing lent.
pub fn Problem.new(roster: Roster, floors: [Int]) -> Problem {
  group = roster.group
  var problem = Problem {
    vehicles: group.vehicles.size,
    volunteers: group.volunteers.size,
    needs: floors.map(count => Need { count }),
  }

  for station in group.stations {
    var serves = List<Size>()
    for at, town in group.towns {
      if town.is_reached_from(station.name) { serves.push(at) }
    }

    for at, vehicle in group.vehicles {
      if vehicle.station != station.name { continue }
      problem.add(Choice { vehicle: at, duty: :home, crew: roster.home_crew(vehicle), serves })
    }
  }

  problem
}

pub fn Problem.with_request(take self, roster: Roster, request: Request) -> Problem {
  need = @needs.size
  @needs.push(Need { count: request.vehicles })
  for at, vehicle in roster.group.vehicles {
    if not suits(vehicle, request) { continue }
    crew = roster.loan_crew(vehicle, request)
    @add(Choice { vehicle: at, duty: :lent(request.name), crew, serves: [need] })
  }

  self
}

// The choices that keep these vehicles at their own stations.
pub fn Problem.staying_home(self, vehicles: [Size]) -> List<Size> {
  var chosen = List<Size>()
  for at, choice in @choices {
    if choice.duty is :home and vehicles.has(choice.vehicle) { chosen.push(at) }
  }

  chosen
}

fn Problem.add(edit self, take choice: Choice) {
  for need in choice.serves { @needs[need].choices.push(@choices.size) }
  @choices.push(choice)
}
