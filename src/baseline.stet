// The check on the cover that the towns had to begin with, which every draft is measured against.
part proofs/baseline

import ./ceiling { Ceiling }
import ./draft { Assignment }
import ./group { Amount, Group, Name, Town }
import ./promises
import ./safety

// Counts each town's cover under `best`, which should crew as many vehicles at home as can be.
// Returns none unless each station that has a vehicle has a ceiling that rules out one crew more.
pub fn confirm(
  group: Group,
  best: List<Assignment>,
  ceilings: Map<Text, Ceiling>,
) -> List<Amount>? {
  claim if result is some(before) { promises.lists_cover_before(group, before) }

  if not safety.is_workable(group, best) { return none }
  if best.any(assignment => assignment.duty is :lent(_) | :moved(_)) { return none }
  stations = ceilings.keys()
  if not group.vehicles.all(vehicle => stations.has(vehicle.station)) { return none }
  for at, station in stations {
    // Brigades don't share people at home, so each can be shown to be at its best by itself.
    invariant every done in stations[..at] { promises.crews_the_most(group, best, done) }

    one_more = count_crewed(group, best, station) + 1
    if not ceilings[station].rules_out(group, station, one_more) { return none }
  }

  var before = List<Amount>()
  for at, town in group.towns {
    invariant before.size == at
    invariant every i in 0..at { promises.is_cover_before(group, group.towns[i], before[i]) }

    proof most_crews_give_most_cover(group, best, stations, town)
    before.push(safety.count_cover(group, best, town))
  }

  before
}

pub fn count_crewed(group: Group, assignments: [Assignment], station: Str) -> Size {
  require assignments.size == group.vehicles.size
  claim result == promises.crewed_at(group, assignments, station)

  var count = 0
  for at, vehicle in group.vehicles {
    if assignments[at].duty is :home and vehicle.station == station { count += 1 }
  }

  count
}
