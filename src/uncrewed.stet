// What a vehicle that's left without a crew would need, to get on the road.
import ./crews { Roster, seat_crew }
import ./draft { Assignment }
import ./group { Name, Vehicle }
import ./matching { Matching }

// Fills in each uncrewed vehicle's `missing_skills`. No crew may change after this.
pub fn name_missing_skills(edit assignments: [Assignment], roster: Roster) {
  idle = roster.without(assignments)
  for at, vehicle in roster.group.vehicles {
    if assignments[at].duty is not :uncrewed { continue }
    assignments[at].missing_skills = missing_skills(idle, vehicle)
  }
}

// A skill's seats are filled or missed together, since a licence may be the leader's skill too.
fn missing_skills(idle: Roster, vehicle: Vehicle) -> List<Name> {
  var seating = Matching(idle.group.volunteers.size), missing = List<Name>()
  for skill, seats in idle.home_crew(vehicle).group_by(each => each.skill) {
    if not seat_crew(edit seating, seats) { missing.push(skill) }
  }

  missing
}
