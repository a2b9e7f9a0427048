// The check on the cover that the towns had to begin with, which every draft is measured against.
part proofs/baseline

import ../draft { Assignment }
import ../group { Amount, Group, Name }
import ../needs { TownNeed, needs_of }
import ../promises
import ./ceiling { Ceiling }
import ./safety

// Whether `before` has each basic need's cover under `best`, and that crews as many vehicles at
// home as can be. So each station that has a vehicle needs a ceiling that rules out one crew more.
pub fn confirm(
  group: Group,
  best: List<Assignment>,
  ceilings: Map<Text, Ceiling>,
  before: [Amount],
) -> Bool {
  claim if result { promises.lists_cover_before(group, before) }

  if not safety.is_workable(group, best) { return false }
  if best.any(assignment => assignment.duty is :lent(_) | :moved(_)) { return false }
  stations = ceilings.keys()
  if not group.vehicles.all(vehicle => stations.has(vehicle.station)) { return false }
  for at, station in stations {
    // Brigades don't share people at home, so each can be shown to be at its best by itself.
    invariant every done in stations[..at] { promises.crews_the_most(group, best, done) }

    one_more = count_crewed(group, best, station) + 1
    if not ceilings[station].rules_out(group, station, one_more) { return false }
  }

  needs = needs_of(group)
  if before.size != needs.size { return false }
  for at, need in needs {
    invariant every i in 0..at {
      if needs[i].name is none { promises.is_cover_before(group, needs[i], before[i]) }
    }

    if need.name is not none { continue }
    proof most_crews_give_most_cover(group, best, stations, need)
    if before[at] != safety.count_cover(group, best, need) { return false }
  }

  true
}

pub fn count_crewed(group: Group, assignments: [Assignment], station: Str) -> Size {
  require assignments.size == group.vehicles.size
  claim result == promises.crewed_at(group, assignments, station)

  var count = 0
  for at, vehicle in group.vehicles {
    if assignments[at].duty is :home and vehicle.station == station { count += 1 }
  }

  count
}
