// A slow model of the rules, which tries every deployment. It uses only the input's types from the
// real code, so that a slip there isn't repeated here.
import ./group { Group, Town, Vehicle, Volunteer }

// What a vehicle does, with the position of a station.
pub type Job = idle | stand(Size)

// Every way to pick one job for each vehicle.
fn combinations(choices: [List<Job>]) -> List<List<Job>> {
  var all: List<List<Job>> = [[]]
  for jobs in choices { all = all.flat_map(start => jobs.map(job => start + [job])) }
  all
}

fn home_of(group: Group, vehicle: Vehicle) -> Size {
  group.stations.find_where(station => station.name == vehicle.station) else panic("no station")
}

fn rested_where(group: Group, may_sit: fn(Volunteer) -> Bool) -> List<Int> {
  var people = List<Int>()
  for at, person in group.volunteers {
    if person.rest_hours >= group.rules.min_rest_hours and may_sit(person) { people.push(at) }
  }

  people
}

// For each seat that a job needs, those who may take it.
fn seats_for(group: Group, vehicle: Vehicle, job: Job) -> List<List<Int>> {
  if job is :idle { return [] }
  skills: List<Text> = ["leader", vehicle.licence]
  List.filled_by(vehicle.crew, seat => rested_where(group, person => {
    is_skilled = seat >= skills.size or person.skills.any(skill => skill == skills[seat])
    is_skilled and person.station == vehicle.station
  }))
}

fn fill(seat: Int, seats: [List<Int>], edit seat_of: Map<Int, Int>, edit asked: Set<Int>) -> Bool {
  for person in seats[seat] {
    if not asked.add(person) { continue }
    if seat_of.get(person) is some(held) and not fill(held, seats, edit seat_of, edit asked) {
      continue
    }

    seat_of[person] = seat
    return true
  }

  false
}

fn can_crew(group: Group, jobs: [Job]) -> Bool {
  var seats = List<List<Int>>(), seat_of = Map<Int, Int>()
  for at, job in jobs { seats += seats_for(group, group.vehicles[at], job) }
  for seat in 0..seats.size {
    var asked = Set<Int>()
    if not fill(seat, seats, edit seat_of, edit asked) { return false }
  }

  true
}

pub fn cover_of(group: Group, town: Town, jobs: [Job]) -> Int {
  jobs.count(job => {
    job is :stand(at)
      and town.minutes_from.get(group.stations[at].name) is some(minutes)
      and minutes <= town.within_minutes
  })
}

// The most cover that each town can have with no vehicle lent or moved.
pub fn best_cover_at_home(group: Group) -> List<Int> {
  var choices = List<List<Job>>()
  for vehicle in group.vehicles { choices.push([:idle, :stand(home_of(group, vehicle))]) }
  possible = combinations(choices).filter(jobs => can_crew(group, jobs))
  group.towns.map(town => {
    possible.map(jobs => cover_of(group, town, jobs)).max() else panic("all can be idle")
  })
}
