// What each brigade can do with the vehicles and people that it has left, once the loans and the
// moves are settled.
import ./crewing { Crewing }
import ./crews { Roster, seat_crew }
import ./deployment { Posting }
import ./draft { Assignment, Duty }
import ./group { Name, Vehicle }
import ./matching { Matching }
import ./needs { needs_of }

// Crews a brigade's vehicles afresh if that makes more crews, or as many with fewer people, and
// leaves no need short or shorter. Others may change vehicles to allow it, if they lose nothing.
pub fn make_most_crews(edit assignments: [Assignment], roster: Roster) {
  group = roster.group
  needs = needs_of(group)
  unlent = roster.without(assignments.filter(each => each.duty is :lent(_)))
  var crewing = Crewing(unlent, needs, assignments.map(each => each.duty))
  drafted = crewing.in_use()

  // One pass is enough, since no floor and no brigade's merit ever falls.
  for brigade in 0..group.stations.size {
    loop {
      cover = crewing.cover()
      floors = List.filled_by(needs.size, at => min(cover[at], needs[at].vehicles))
      crewing = crewing.better_for(brigade, floors) else break
    }
  }

  for brigade, lineup in crewing.in_use() {
    if lineup == drafted[brigade] { continue }
    fleet = roster.fleet_at(group.stations[brigade].name)
    left = fleet.filter(at => assignments[at].duty is not :lent(_))
    crew_afresh(edit assignments, unlent, left, lineup)
  }
}

// Stands down all the crews of a brigade's `fleet`, and makes new ones for those that are `chosen`.
fn crew_afresh(edit assignments: [Assignment], roster: Roster, fleet: [Size], chosen: [Size]) {
  group = roster.group
  postings = chosen.map(at => {
    duty = if assignments[at].duty is :uncrewed { Duty.home } else { assignments[at].duty }
    Posting.unlent(roster, at, duty)
  })

  for at in fleet {
    assignments[at] = Assignment { vehicle: group.vehicles[at].name, duty: :uncrewed, crew: [] }
  }

  deployment.name_crews(edit assignments, group, postings, deployment.seat_all(group, postings))
}

// Fills in each uncrewed vehicle's `missing_skills`. No crew may change after this.
pub fn name_missing_skills(edit assignments: [Assignment], roster: Roster) {
  idle = roster.without(assignments)
  for at, vehicle in roster.group.vehicles {
    if assignments[at].duty is not :uncrewed { continue }
    assignments[at].missing_skills = missing_skills(idle, vehicle)
  }
}

// A skill's seats are filled or missed together, since a licence may be the leader's skill too.
fn missing_skills(idle: Roster, vehicle: Vehicle) -> List<Name> {
  var seating = Matching(idle.group.volunteers.size), missing = List<Name>()
  for skill, seats in idle.home_crew(vehicle).group_by(each => each.skill) {
    if not seat_crew(edit seating, seats) { missing.push(skill) }
  }

  missing
}
