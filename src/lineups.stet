// A brigade's choices, when it can't crew all its vehicles and they serve different needs.
import ./cover
import ./crews { Roster, seat_crew }
import ./group { Group, Name }
import ./matching { Matching }

// The positions of some vehicles that one brigade can crew at once.
pub type Lineup = List<Size>

// More is better: the number of crews, and then the fewest people.
pub fn merit(group: Group, lineup: [Size]) -> (Int, Int) {
  (lineup.size, -lineup.sum(at => Int(group.vehicles[at].crew)))
}

// The lineups from `fleet` that are worth trying, by merit. Each has the `required` vehicles, and
// one of them does at least as well as any other that has those, both in merit and for every need.
// `serves` is the needs that each of the group's vehicles would count for.
pub fn worth_trying(
  roster: Roster,
  fleet: [Size],
  required: [Size],
  serves: [List<Size>],
) -> List<Lineup> {
  best = cover.most_crewed(roster, fleet, required)
  optional = fleet.filter(at => not required.has(at))
  if best.size == fleet.size or optional.all(at => serves[at] == serves[optional[0]]) {
    return [best]
  }

  // Vehicles that serve the same needs are of one sort, which is known by the first of them.
  sorts = Map.of(fleet, at => {
    (at, fleet.find_where(other => serves[other] == serves[at]) else panic("it's like itself"))
  })

  var crewable = crewable_lineups(roster, optional, required, sorts)
  crewable.sort_with((a, b) => merit(roster.group, a) > merit(roster.group, b))

  var worthwhile = List<Lineup>(), outdone = Set<List<Int>>()
  for lineup in crewable {
    mix = lineup.map(at => sorts[at]).sorted()
    if outdone.add(mix) { worthwhile.push(lineup) }
    for at in 0..mix.size { outdone.add(mix[..at] + mix[at + 1..]) }
  }

  worthwhile
}

// For each mix of sorts and licences that can be crewed, the lineup that takes the fewest people.
fn crewable_lineups(
  roster: Roster,
  optional: [Size],
  required: [Size],
  sorts: Map<Size, Int>,
) -> List<Lineup> {
  group = roster.group
  var smallest = Map<(List<Int>, List<Name>), Lineup>()
  smallest[([], [])] = required
  for vehicle in optional {
    for lineup in smallest.values() {
      larger = lineup + [vehicle]
      if not can_crew(roster, larger) { continue }
      licences = larger.map(at => group.vehicles[at].licence).sorted()
      edit rival = smallest.get_or_insert((larger.map(at => sorts[at]).sorted(), licences), larger)
      if merit(group, larger) > merit(group, rival) { rival = larger }
    }
  }

  smallest.values()
}

fn can_crew(roster: Roster, lineup: [Size]) -> Bool {
  var seating = Matching(roster.group.volunteers.size)
  lineup.all(at => seat_crew(edit seating, roster.home_crew(roster.group.vehicles[at])))
}
