// Turns postings into an assignment for each vehicle, with its crew named.
import ./crews { Crew, Roster, seat_crew }
import ./draft { Assignment, Duty, Member }
import ./group { Group }
import ./matching { Matching }

// A vehicle's duty, and the seats that have to be filled for it.
pub data Posting { vehicle: Size, duty: Duty, crew: Crew }

// For a vehicle that its own brigade crews, whether it's at home or moved.
pub fn Posting.unlent(roster: Roster, vehicle: Size, take duty: Duty) -> Posting {
  Posting { vehicle, duty, crew: roster.home_crew(roster.group.vehicles[vehicle]) }
}

// A vehicle that has no posting stands at home, if its brigade can still crew it.
pub fn assign(roster: Roster, take postings: List<Posting>) -> List<Assignment> {
  group = roster.group

  // Loans are seated first, so that they get the first pick of the most rested.
  postings.sort_by(posting => posting.duty is not :lent(_))
  var seating = seat_all(group, postings)

  // Small crews go first, so that the people who are left crew more vehicles.
  positions = List.filled_by(group.vehicles.size, at => at)
  for at in positions.sorted_by(each => group.vehicles[each].crew) {
    if postings.any(posting => posting.vehicle == at) { continue }
    posting = Posting.unlent(roster, at, :home)
    if seat_crew(edit seating, posting.crew) { postings.push(posting) }
  }

  var assignments =
    group.vehicles.map(vehicle => Assignment { vehicle: vehicle.name, duty: :uncrewed, crew: [] })
  name_crews(edit assignments, group, postings, seating)
  assignments
}

// Gives each posted vehicle its duty and its crew. `seating` has their seats, in the same order.
pub fn name_crews(
  edit assignments: [Assignment],
  group: Group,
  postings: [Posting],
  seating: Matching,
) {
  var next_seat = 0
  for posting in postings {
    edit assignment = assignments[posting.vehicle]
    assignment.duty = posting.duty
    for seats in posting.crew {
      for seat in seating.seats[next_seat..next_seat + seats.count] {
        assignment.crew.push(Member {
          volunteer: group.volunteers[seat.holder].name,
          role: seats.role,
        })
      }

      next_seat += seats.count
    }
  }
}

// Seats the crews of postings that are known to fit together.
pub fn seat_all(group: Group, postings: [Posting]) -> Matching {
  var seating = Matching(group.volunteers.size)
  for posting in postings {
    if not seat_crew(edit seating, posting.crew) { panic("a search has seated these crews") }
  }

  seating
}
