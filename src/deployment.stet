// Turns the search's choices into an assignment for each vehicle, with its crew named.
import ./crews { Roster, seat_crew }
import ./draft { Assignment, Duty, Member }
import ./group { Group, Town, Vehicle }
import ./matching { Matching }
import ./problem { Choice }

// A vehicle that has no choice stands at home, if its brigade can still crew it.
pub fn assign(roster: Roster, take choices: List<Choice>) -> List<Assignment> {
  group = roster.group

  // Loans are seated first, so that they get the first pick of the most rested.
  choices.sort_by(choice => choice.duty is not :lent(_))
  var seating = Matching(group.volunteers.size)
  for choice in choices {
    if not seat_crew(edit seating, choice.crew) { panic("the search has seated these crews") }
  }

  for at, vehicle in group.vehicles {
    if choices.any(choice => choice.vehicle == at) { continue }
    crew = roster.home_crew(vehicle)
    if seat_crew(edit seating, crew) {
      choices.push(Choice { vehicle: at, duty: :home, crew, serves: [] })
    }
  }

  var assignments =
    group.vehicles.map(vehicle => Assignment { vehicle: vehicle.name, duty: :uncrewed, crew: [] })
  var next_seat = 0
  for choice in choices {
    edit assignment = assignments[choice.vehicle]
    assignment.duty = choice.duty
    for seats in choice.crew {
      for seat in seating.seats[next_seat..next_seat + seats.count] {
        assignment.crew.push(Member {
          volunteer: group.volunteers[seat.holder].name,
          role: seats.role,
        })
      }

      next_seat += seats.count
    }
  }

  assignments
}

pub fn cover_of(town: Town, group: Group, assignments: [Assignment]) -> Size {
  var count = 0
  for at, vehicle in group.vehicles {
    if covers(town, vehicle, assignments[at].duty) { count += 1 }
  }

  count
}

fn covers(town: Town, vehicle: Vehicle, duty: Duty) -> Bool {
  match duty {
    :home => town.is_reached_from(vehicle.station)
    :moved(station) => town.is_reached_from(station)
    :lent(_) | :uncrewed => false
  }
}
