// The cover that each town has before anything is lent or moved.
import ./crews { Crew, Roster }
import ./group { Amount }
import ./matching { Matching }

// For each town, the vehicles within reach if every brigade crews as many of its own as it can.
pub fn cover_before(roster: Roster) -> List<Amount> {
  group = roster.group
  crewed = group.stations.map(station => (station.name, most_crewed(roster, station.name)))
  var cover = List<Amount>()
  for town in group.towns {
    cover.push(crewed.sum(((station, count)) => if town.is_reached_from(station) {
      count
    } else {
      0
    }))
  }

  cover
}

// This has to be the true maximum. Any less would pass for an existing gap, and let a loan take
// cover that the town really has.
fn most_crewed(roster: Roster, station: Str) -> Int {
  crews = roster.group.vehicles
    .filter(vehicle => vehicle.station == station)
    .sorted_by(vehicle => vehicle.crew)
    .map(vehicle => roster.home_crew(vehicle))
  var most = 0
  while can_fill(crews, most + 1, roster.group.volunteers.size) { most += 1 }
  most
}

// Whether one brigade can fill any `wanted` of its home crews, which are given smallest first.
//
// Every crew needs the same kind of leader, and just one driver. So taking each one for which a
// driver can still be found gives the set that needs the fewest people.
fn can_fill(crews: [Crew], wanted: Int, volunteers: Size) -> Bool {
  [[leaders, _, everyone], ..] = crews else return false
  var matching = Matching(volunteers)
  if not matching.add(leaders.pool, wanted) { return false }

  var filled = 0, people_left: Int = everyone.pool.size
  for crew in crews {
    [_, drivers, _] = crew else panic("a home crew has three kinds of seat")
    people = crew.sum(seats => seats.count)
    if people > people_left or not matching.add(drivers.pool, 1) { continue }
    people_left -= people
    filled += 1
  }

  filled >= wanted
}
