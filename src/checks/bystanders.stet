// The check that a brigade which gives nothing up keeps its crews.
import ../crews { Roster }
import ../draft { Assignment }
import ../group { Group }
import ../needs { needs_of }
import ../promises
import ./baseline
import ./ceiling
import ./safety

// True only if no brigade has lost a crew without giving anything up, except for a need's sake.
pub fn bystanders_keep_crews(group: Group, roster: Roster, assignments: [Assignment]) -> Bool {
  require assignments.size == group.vehicles.size
  claim if result { promises.bystanders_keep_crews(group, assignments) }

  for station in group.stations {
    if not group.vehicles.any(vehicle => vehicle.station == station.name) { continue }
    if not is_bystander(group, assignments, station.name) { continue }
    one_more = baseline.count_crewed(group, assignments, station.name) + 1
    evidence = ceiling.find(roster, station.name, one_more)
    if evidence.rules_out(group, station.name, one_more) { continue }
    if not is_tied_down(group, assignments, station.name) { return false }
  }

  true
}

fn is_bystander(group: Group, assignments: [Assignment], station: Str) -> Bool {
  require assignments.size == group.vehicles.size
  claim result == promises.is_bystander(group, assignments, station)

  brigade = group.volunteers.filter(person => person.station == station)
  for at, assignment in assignments {
    if assignment.duty is :home | :uncrewed { continue }
    if group.vehicles[at].station == station { return false }
    if assignment.duty is :lent(_)
        and assignment.crew.any(member => brigade.any(person => person.name == member.volunteer)) {
      return false
    }
  }

  true
}

fn is_tied_down(group: Group, assignments: [Assignment], station: Str) -> Bool {
  require assignments.size == group.vehicles.size
  claim if result { promises.is_tied_down(group, assignments, station) }

  needs = needs_of(group)
  for at, vehicle in group.vehicles {
    if vehicle.station != station or assignments[at].duty is not :home { continue }
    for need in needs {
      if need.kinds.is_empty() { continue }
      if safety.depends_on(group, assignments, need, vehicle, station) { return true }
    }
  }

  false
}
