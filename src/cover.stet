// The cover that each town has before anything is lent or moved.
import ./crews { Crew, Roster }
import ./group { Amount, Group }
import ./matching { Matching }

// For each town, how many of the `crewed` vehicles reach it from their own stations.
pub fn cover_before(group: Group, crewed: [Size]) -> List<Amount> {
  var cover = List<Amount>()
  for town in group.towns {
    cover.push(crewed.count(at => town.is_reached_from(group.vehicles[at].station)))
  }

  cover
}

// The positions of as many vehicles as their own brigades can crew at once.
//
// This has to be the true maximum. Any less would pass for an existing gap, and let a loan take
// cover that the town really has.
pub fn crewed_at_home(roster: Roster) -> List<Size> {
  roster.group.stations.flat_map(station => crewed_at(roster, station.name))
}

fn crewed_at(roster: Roster, station: Str) -> List<Size> {
  group = roster.group
  var crews = List<(Size, Crew)>()
  for at, vehicle in group.vehicles {
    if vehicle.station == station { crews.push((at, roster.home_crew(vehicle))) }
  }

  crews.sort_by(((at, _)) => group.vehicles[at].crew)
  var most = List<Size>()
  while fill(crews, most.size + 1, group.volunteers.size) is some(more) { most = more }
  most
}

// Picks `wanted` vehicles that one brigade can crew, from home crews that are given smallest first.
//
// Every crew needs the same kind of leader, and just one driver. So taking each one for which a
// driver can still be found gives the set that needs the fewest people.
fn fill(crews: [(Size, Crew)], wanted: Int, volunteers: Size) -> List<Size>? {
  [(_, [leaders, _, everyone]), ..] = crews else return none
  var matching = Matching(volunteers)
  if not matching.add(leaders.pool, wanted) { return none }

  var filled = List<Size>(), people_left: Int = everyone.pool.size
  for (vehicle, crew) in crews {
    [_, drivers, _] = crew else panic("a home crew has three kinds of seat")
    people = crew.sum(seats => seats.count)
    if people > people_left or not matching.add(drivers.pool, 1) { continue }
    people_left -= people
    filled.push(vehicle)
    if filled.size == wanted { return filled }
  }

  none
}
