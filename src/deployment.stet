// Turns the search's choices into an assignment for each vehicle, with its crew named.
import ./crews { Roster, seat_crew }
import ./draft { Assignment, Member }
import ./group { Group }
import ./matching { Matching }
import ./problem { Choice }

// A vehicle that has no choice stands at home, if its brigade can still crew it.
pub fn assign(roster: Roster, take choices: List<Choice>) -> List<Assignment> {
  group = roster.group

  // Loans are seated first, so that they get the first pick of the most rested.
  choices.sort_by(choice => choice.duty is not :lent(_))
  var seating = seat_all(group, choices)

  // Small crews go first, so that the people who are left crew more vehicles.
  positions = List.filled_by(group.vehicles.size, at => at)
  for at in positions.sorted_by(each => group.vehicles[each].crew) {
    if choices.any(choice => choice.vehicle == at) { continue }
    crew = roster.home_crew(group.vehicles[at])
    if seat_crew(edit seating, crew) {
      choices.push(Choice { vehicle: at, duty: :home, crew, serves: [] })
    }
  }

  var assignments =
    group.vehicles.map(vehicle => Assignment { vehicle: vehicle.name, duty: :uncrewed, crew: [] })
  name_crews(edit assignments, group, choices, seating)
  assignments
}

// Gives each chosen vehicle its duty and its crew. `seating` has their seats, in the same order.
pub fn name_crews(
  edit assignments: [Assignment],
  group: Group,
  choices: [Choice],
  seating: Matching,
) {
  var next_seat = 0
  for choice in choices {
    edit assignment = assignments[choice.vehicle]
    assignment.duty = choice.duty
    for seats in choice.crew {
      for seat in seating.seats[next_seat..next_seat + seats.count] {
        assignment.crew.push(Member {
          volunteer: group.volunteers[seat.holder].name,
          role: seats.role,
        })
      }

      next_seat += seats.count
    }
  }
}

// Seats the crews of choices that are known to fit together.
pub fn seat_all(group: Group, choices: [Choice]) -> Matching {
  var seating = Matching(group.volunteers.size)
  for choice in choices {
    if not seat_crew(edit seating, choice.crew) { panic("a search has seated these crews") }
  }

  seating
}
