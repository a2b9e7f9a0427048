// Which of its vehicles one brigade can crew at once: the most, and the other sets that are worth
// trying when they serve different needs. ../crewing.stet chooses among these.
import ../crews { Crew, Roster }
import ../group { Group, Name }
import ../matching { Matching }

// The positions of some vehicles that one brigade can crew at once.
pub type Lineup = List<Size>

// More is better: the number of crews, and then the fewest people.
pub fn merit(group: Group, lineup: [Size]) -> (Int, Int) {
  (lineup.size, -lineup.sum(at => Int(group.vehicles[at].crew)))
}

// As many of one brigade's `fleet` as it can crew at once, with the fewest people. They include
// those that are `required`, which it has to be able to crew.
pub fn most_crewed(roster: Roster, fleet: [Size], required: [Size] = []) -> Lineup {
  crews = roster.home_crews(fleet).sorted_by(((at, _)) => not required.has(at))
  var most = copy required
  loop {
    more = fill(crews, most.size + 1, roster.group.volunteers.size) else return most
    if not required.all(at => more.has(at)) { return most }
    most = more
  }
}

// Picks `wanted` vehicles that one brigade can crew. Any that are required come first in `crews`,
// and the rest are smallest first.
//
// Every crew needs the same kind of leader, and just one driver. So taking each one for which a
// driver can still be found gives the set that needs the fewest people.
fn fill(crews: [(Size, Crew)], wanted: Int, volunteers: Size) -> Lineup? {
  [(_, [leaders, _, everyone]), ..] = crews else return none
  var matching = Matching(volunteers)
  if not matching.add(leaders.pool, wanted) { return none }

  var filled = List<Size>(), people_left: Int = everyone.pool.size
  for (vehicle, crew) in crews {
    [_, drivers, _] = crew else panic("a home crew has three kinds of seat")
    people = crew.sum(seats => seats.count)
    if people > people_left or not matching.add(drivers.pool, 1) { continue }
    people_left -= people
    filled.push(vehicle)
    if filled.size == wanted { return filled }
  }

  none
}

// The lineups from `fleet` that are worth trying, by merit. Each has the `required` vehicles, and
// one of them does at least as well as any other that has those, both in merit and for every need.
// `serves` is the needs that each of the group's vehicles would count for.
pub fn worth_trying(
  roster: Roster,
  fleet: [Size],
  required: [Size],
  serves: [List<Size>],
) -> List<Lineup> {
  best = most_crewed(roster, fleet, required)
  optional = fleet.filter(at => not required.has(at))
  if best.size == fleet.size or optional.all(at => serves[at] == serves[optional[0]]) {
    return [best]
  }

  // Vehicles that serve the same needs are of one sort, which is known by the first of them.
  sorts = Map.of(fleet, at => {
    (at, fleet.find_where(other => serves[other] == serves[at]) else panic("it's like itself"))
  })

  var crewable = crewable_lineups(roster, optional, required, sorts)
  crewable.sort_with((a, b) => merit(roster.group, a) > merit(roster.group, b))

  var worthwhile = List<Lineup>(), outdone = Set<List<Int>>()
  for lineup in crewable {
    mix = lineup.map(at => sorts[at]).sorted()
    if outdone.add(mix) { worthwhile.push(lineup) }
    for at in 0..mix.size { outdone.add(mix[..at] + mix[at + 1..]) }
  }

  worthwhile
}

// For each mix of sorts and licences that can be crewed, the lineup that takes the fewest people.
fn crewable_lineups(
  roster: Roster,
  optional: [Size],
  required: [Size],
  sorts: Map<Size, Int>,
) -> List<Lineup> {
  group = roster.group
  vehicles = group.vehicles
  crews = roster.home_crews(required + optional)
  by_size = optional.sorted_by(at => vehicles[at].crew)
  var smallest = Map<(List<Int>, List<Name>), Lineup>()
  smallest[([], [])] = required
  for _, alike in by_size.group_by(at => (sorts[at], vehicles[at].licence)) {
    for lineup in smallest.values() {
      // Of vehicles that differ only in size, there's no reason to pass over a smaller one.
      var larger = copy lineup
      for vehicle in alike {
        larger.push(vehicle)
        wanted = crews.filter(((at, _)) => larger.has(at))
        if fill(wanted, larger.size, group.volunteers.size) is none { break }
        licences = larger.map(at => vehicles[at].licence).sorted()
        edit rival =
          smallest.get_or_insert((larger.map(at => sorts[at]).sorted(), licences), larger)
        if merit(group, larger) > merit(group, rival) { rival = copy larger }
      }
    }
  }

  smallest.values()
}
