// What each brigade can do with the vehicles and people that it has left, once the loans and the
// moves are settled.
import ./cover
import ./crews { Roster, seat_crew }
import ./deployment
import ./draft { Assignment, Duty }
import ./group { Group, Name, Vehicle }
import ./matching { Matching }
import ./problem { Choice }

// Crews a brigade's vehicles afresh if that makes more crews, or as many with fewer people. No town
// loses by it, since the moves are kept, and the others all stand at the same station.
pub fn make_most_crews(edit assignments: [Assignment], roster: Roster) {
  group = roster.group
  unlent = roster.without(assignments.filter(each => each.duty is :lent(_)))
  for station in group.stations {
    fleet = roster.fleet_at(station.name).filter(at => assignments[at].duty is not :lent(_))
    crewed = fleet.filter(at => assignments[at].duty is not :uncrewed)
    moved = fleet.filter(at => assignments[at].duty is :moved(_))
    best = cover.most_crewed(unlent, fleet, required: moved)
    if best.size > crewed.size or people_in(group, best) < people_in(group, crewed) {
      crew_afresh(edit assignments, unlent, fleet, best)
    }
  }
}

fn people_in(group: Group, crewed: [Size]) -> Int { crewed.sum(at => Int(group.vehicles[at].crew)) }

// Stands down all the crews of a brigade's `fleet`, and makes new ones for those that are `chosen`.
fn crew_afresh(edit assignments: [Assignment], roster: Roster, fleet: [Size], chosen: [Size]) {
  group = roster.group
  choices = chosen.map(at => {
    duty = if assignments[at].duty is :uncrewed { Duty.home } else { assignments[at].duty }
    Choice { vehicle: at, duty, crew: roster.home_crew(group.vehicles[at]), serves: [] }
  })

  for at in fleet {
    assignments[at] = Assignment { vehicle: group.vehicles[at].name, duty: :uncrewed, crew: [] }
  }

  deployment.name_crews(edit assignments, group, choices, deployment.seat_all(group, choices))
}

// Fills in each uncrewed vehicle's `missing_skills`. No crew may change after this.
pub fn name_missing_skills(edit assignments: [Assignment], roster: Roster) {
  idle = roster.without(assignments)
  for at, vehicle in roster.group.vehicles {
    if assignments[at].duty is not :uncrewed { continue }
    assignments[at].missing_skills = missing_skills(idle, vehicle)
  }
}

// A skill's seats are filled or missed together, since a licence may be the leader's skill too.
fn missing_skills(idle: Roster, vehicle: Vehicle) -> List<Name> {
  var seating = Matching(idle.group.volunteers.size), missing = List<Name>()
  for skill, seats in idle.home_crew(vehicle).group_by(each => each.skill) {
    if not seat_crew(edit seating, seats) { missing.push(skill) }
  }

  missing
}
