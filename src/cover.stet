// The cover that each need has before anything is lent or moved, and the crews that give it.
import ./checks/baseline
import ./checks/ceiling
import ./crewing { Crewing }
import ./crews { Crew, Roster }
import ./deployment { Posting }
import ./draft { Duty }
import ./group { Amount, Group }
import ./matching { Matching }
import ./needs { by_priority, needs_of }
import ./promises

// Each need's Before and floor, and some vehicles that give every need its floor, from home.
pub data Start { before: List<Amount>, floors: List<Int>, crewed: List<Size> }

// Checks each basic need's Before, since too low a figure would pass for an existing gap, and let a
// loan take real cover.
pub fn confirmed_start(group: Group, roster: Roster) -> Start {
  claim promises.lists_cover_before(group, result.before)

  most = crewed_at_home(roster)
  start = find_start(roster, most)
  best = deployment.assign(roster, most.map(at => Posting.unlent(roster, at, :home)))
  if not baseline.confirm(group, best, ceiling.find_all(roster, most), start.before) {
    panic("the cover before the draft was miscounted")
  }

  start
}

// A need's Before is the most that it can get from home, while each need ahead of it keeps its
// floor, which is the lesser of what it requires and its own Before. `most` has to be as many
// vehicles as can be crewed.
fn find_start(roster: Roster, most: [Size]) -> Start {
  needs = needs_of(roster.group)
  var duties = List.filled(roster.group.vehicles.size, Duty.uncrewed)
  for at in most { duties[at] = :home }

  var crewing = Crewing(roster, needs, duties), trial = copy crewing
  var before = crewing.cover(), floors = List.filled(needs.size, 0)
  for at in by_priority(needs) {
    // The most crews already give each basic need all that it can get.
    if needs[at].name is not none { before[at] = trial.find_most(at, floors) }
    floors[at] = min(needs[at].vehicles, before[at])
  }

  if not crewing.try_for(floors) { panic("each floor was reached along with those ahead of it") }
  Start {
    before: before.map(count => Amount(count)),
    floors,
    crewed: crewing.in_use().flat_map(lineup => lineup),
  }
}

// The positions of as many vehicles as their own brigades can crew at once.
pub fn crewed_at_home(roster: Roster) -> List<Size> {
  roster.group.stations.flat_map(station => crewed_at(roster, station.name))
}

fn crewed_at(roster: Roster, station: Str) -> List<Size> {
  most_crewed(roster, roster.fleet_at(station), required: [])
}

// As many of one brigade's `fleet` as it can crew at once, with the fewest people. They include
// those that are `required`, which it has to be able to crew.
pub fn most_crewed(roster: Roster, fleet: [Size], required: [Size]) -> List<Size> {
  crews = roster.home_crews(fleet).sorted_by(((at, _)) => not required.has(at))
  var most = copy required
  loop {
    more = fill(crews, most.size + 1, roster.group.volunteers.size) else return most
    if not required.all(at => more.has(at)) { return most }
    most = more
  }
}

// Picks `wanted` vehicles that one brigade can crew. Any that are required come first in `crews`,
// and the rest are smallest first.
//
// Every crew needs the same kind of leader, and just one driver. So taking each one for which a
// driver can still be found gives the set that needs the fewest people.
pub fn fill(crews: [(Size, Crew)], wanted: Int, volunteers: Size) -> List<Size>? {
  [(_, [leaders, _, everyone]), ..] = crews else return none
  var matching = Matching(volunteers)
  if not matching.add(leaders.pool, wanted) { return none }

  var filled = List<Size>(), people_left: Int = everyone.pool.size
  for (vehicle, crew) in crews {
    [_, drivers, _] = crew else panic("a home crew has three kinds of seat")
    people = crew.sum(seats => seats.count)
    if people > people_left or not matching.add(drivers.pool, 1) { continue }
    people_left -= people
    filled.push(vehicle)
    if filled.size == wanted { return filled }
  }

  none
}
