// The cover that each need has before anything is lent or moved, and the crews that give it.
import ./checks/baseline
import ./checks/ceiling
import ./crewing { Crewing, most_at_home }
import ./crews { Roster }
import ./deployment { Posting }
import ./draft { Duty }
import ./group { Amount, Group }
import ./needs { by_priority, needs_of }
import ./promises

// Each need's Before and floor, and some vehicles that give every need its floor, from home.
pub data Start { before: List<Amount>, floors: List<Int>, crewed: List<Size> }

// Checks each basic need's Before, since too low a figure would pass for an existing gap, and let a
// loan take real cover.
pub fn confirmed_start(group: Group, roster: Roster) -> Start {
  claim promises.lists_cover_before(group, result.before)

  most = most_at_home(roster)
  start = find_start(roster, most)
  best = deployment.assign(roster, most.map(at => Posting.unlent(roster, at, :home)))
  if not baseline.confirm(group, best, ceiling.find_all(roster, most), start.before) {
    panic("the cover before the draft was miscounted")
  }

  start
}

// A need's Before is the most that it can get from home, while each need ahead of it keeps its
// floor, which is the lesser of what it requires and its own Before. `most` has to be as many
// vehicles as can be crewed.
fn find_start(roster: Roster, most: [Size]) -> Start {
  needs = needs_of(roster.group)
  var duties = List.filled(roster.group.vehicles.size, Duty.uncrewed)
  for at in most { duties[at] = :home }

  var crewing = Crewing(roster, needs, duties), trial = copy crewing
  var before = crewing.cover(), floors = List.filled(needs.size, 0)
  for at in by_priority(needs) {
    // The most crews already give each basic need all that it can get.
    if needs[at].name is not none { before[at] = trial.find_most(at, floors) }
    floors[at] = min(needs[at].vehicles, before[at])
  }

  if not crewing.try_for(floors) { panic("each floor was reached along with those ahead of it") }
  Start {
    before: before.map(count => Amount(count)),
    floors,
    crewed: crewing.in_use().flat_map(lineup => lineup),
  }
}
