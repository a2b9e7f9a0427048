// A slow model of the rules, which tries every deployment. It uses only types from the real code,
// so that a slip there isn't repeated here.
import ./draft { Assignment, Blockers, Draft, Unmet }
import ./group { FurtherNeed, Group, Name, Town, Vehicle, Volunteer }

// What a vehicle does, with the position of a station or a request.
pub type Job = idle | stand(Size) | lend(Size)

// Rules that are lifted: some needs' cover, and one request's or vehicle's seats for some skills.
pub data Leeway {
  towns: List<Name> = [],
  request: Text = "",
  vehicle: Text = "",
  skills: List<Name> = [],
}

// Each of these lifts as much as it can without lifting all of the obstacle.
pub fn lesser_leeways(group: Group, unmet: Unmet) -> List<Leeway> {
  request = unmet.request
  match unmet.obstacle {
    :too_few_vehicles(_) => {
      towns = needs_in(group).map(need => need.label)
      [Leeway { request, towns, skills: ["leader", "driver", "heavy", "saw", "firefighter"] }]
    }
    :blocked(Blockers { skills, towns }) => (skills + towns).map(kept => Leeway {
      request,
      skills: skills.filter(skill => skill != kept),
      towns: towns.filter(town => town != kept),
    })
  }
}

// Every way to pick one job for each vehicle.
fn combinations(choices: [List<Job>]) -> List<List<Job>> {
  var all: List<List<Job>> = [[]]
  for jobs in choices { all = all.flat_map(start => jobs.map(job => start + [job])) }
  all
}

pub fn station_at(group: Group, name: Str) -> Size {
  group.stations.find_where(station => station.name == name) else panic("no such station")
}

pub fn jobs_in(group: Group, draft: Draft) -> List<Job> {
  var jobs = List<Job>()
  for at, assignment in draft.assignments {
    jobs.push(match assignment.duty {
      :lent(name) =>
        :lend(group.requests.find_where(each => each.name == name) else panic("unknown"))
      :home => :stand(station_at(group, group.vehicles[at].station))
      :moved(station) => :stand(station_at(group, station))
      :uncrewed => :idle
    })
  }

  jobs
}

fn rested_where(group: Group, may_sit: fn(Volunteer) -> Bool) -> List<Int> {
  var people = List<Int>()
  for at, person in group.volunteers {
    if person.rest_hours >= group.rules.min_rest_hours and may_sit(person) { people.push(at) }
  }

  people
}

fn is_within(group: Group, from: Size, to: Size, limit: Int) -> Bool {
  there = group.stations[from].minutes_to.get(group.stations[to].name)
  back = group.stations[to].minutes_to.get(group.stations[from].name)
  from == to or ((there else back) is some(minutes) and minutes <= limit)
}

// The skill for each seat that needs one.
fn skills_for(group: Group, vehicle: Vehicle, job: Job) -> List<Text> {
  var skills: List<Text> = ["leader", vehicle.licence]
  if job is :lend(at) {
    for _ in 1..group.requests[at].drivers { skills.push(vehicle.licence) }
    for skill in group.requests[at].specialists { skills.push(skill) }
  }

  skills
}

pub fn may_join(group: Group, person: Volunteer, vehicle: Vehicle, job: Job) -> Bool {
  if job is not :lend(_) { return person.station == vehicle.station }
  (from, to) = (station_at(group, person.station), station_at(group, vehicle.station))
  not person.stays_in_group and is_within(group, from, to, group.rules.max_muster_minutes)
}

// For each seat that a job needs, those who may take it.
fn seats_for(group: Group, vehicle: Vehicle, job: Job, leeway: Leeway) -> List<List<Int>> {
  if job is :idle { return [] }
  var skills = skills_for(group, vehicle, job)
  skills.grow_to(vehicle.crew, "firefighter")
  if vehicle.name == leeway.vehicle
      or (job is :lend(at) and group.requests[at].name == leeway.request) {
    skills.retain(skill => leeway.skills.all(waived => waived != skill))
  }

  skills.map(skill => rested_where(group, person => {
    is_skilled = skill == "firefighter" or person.skills.any(held => held == skill)
    is_skilled and may_join(group, person, vehicle, job)
  }))
}

fn fill(seat: Int, seats: [List<Int>], edit seat_of: Map<Int, Int>, edit asked: Set<Int>) -> Bool {
  for person in seats[seat] {
    if not asked.add(person) { continue }
    if seat_of.get(person) is some(held) and not fill(held, seats, edit seat_of, edit asked) {
      continue
    }

    seat_of[person] = seat
    return true
  }

  false
}

// The vehicles at the positions in `own_driven` each need a driver from their own brigade.
pub fn can_crew(
  group: Group,
  jobs: [Job],
  leeway: Leeway = Leeway {},
  own_driven: List<Size> = [],
) -> Bool {
  var seats = List<List<Int>>(), seat_of = Map<Int, Int>()
  for at, vehicle in group.vehicles {
    var crew = seats_for(group, vehicle, jobs[at], leeway)
    if own_driven.has(at) {
      crew[1].retain(person => group.volunteers[person].station == vehicle.station)
    }

    seats += crew
  }

  for seat in 0..seats.size {
    var asked = Set<Int>()
    if not fill(seat, seats, edit seat_of, edit asked) { return false }
  }

  true
}

// One of a town's needs. Its basic need has the town's name, and any kind meets it.
pub data Need { label: Name, town: Town, wants: FurtherNeed }

// In the order of the cover table.
pub fn needs_in(group: Group) -> List<Need> {
  var needs = List<Need>()
  for town in group.towns {
    basic = FurtherNeed {
      name: town.name,
      vehicles: town.vehicles,
      within_minutes: town.within_minutes,
    }

    needs.push(Need { label: town.name, town, wants: basic })
    for wants in town.also_needs {
      needs.push(Need { label: "{town.name} ({wants.name})", town, wants })
    }
  }

  needs
}

// The rows of the cover table, with all the basic needs first.
pub fn rows_by_priority(group: Group) -> List<Size> {
  var basic = List<Size>(), further = List<Size>()
  for town in group.towns {
    basic.push(basic.size + further.size)
    for _ in town.also_needs { further.push(basic.size + further.size) }
  }

  basic + further
}

pub fn Need.takes(self, vehicle: Vehicle) -> Bool {
  @wants.kinds.size == 0 or @wants.kinds.has(vehicle.kind)
}

pub fn Need.is_near(self, station: Str) -> Bool {
  @town.minutes_from.get(station) is some(minutes) and minutes <= @wants.within_minutes
}

pub fn cover_of(group: Group, need: Need, jobs: [Job]) -> Int {
  var cover = 0
  for at, job in jobs {
    :stand(place) = job else continue
    if need.takes(group.vehicles[at]) and need.is_near(group.stations[place].name) { cover += 1 }
  }

  cover
}

// The most cover that each need can have with no vehicle lent or moved, while those ahead of it
// keep what they require, or the most that they can have if that's less.
pub fn best_cover_at_home(group: Group) -> List<Int> {
  var choices = List<List<Job>>()
  for vehicle in group.vehicles {
    choices.push([:idle, :stand(station_at(group, vehicle.station))])
  }

  needs = needs_in(group)
  var possible = combinations(choices).filter(jobs => can_crew(group, jobs))
  var best = List.filled(needs.size, 0)
  for row in rows_by_priority(group) {
    need = needs[row]
    best[row] = possible.map(jobs => cover_of(group, need, jobs)).max() else panic("one is left")
    possible.retain(jobs => cover_of(group, need, jobs) >= min(need.wants.vehicles, best[row]))
  }

  best
}

// The most of its own vehicles that one brigade can crew, of the kinds that a need takes.
pub fn most_crews(group: Group, station: Size, need: Need) -> Int {
  crewable_fleets(group, station).map(fleet => fleet.count(vehicle => need.takes(vehicle))).max()
    else panic("all can be idle")
}

// Every set of its own vehicles that one brigade can crew at once.
pub fn crewable_fleets(group: Group, station: Size) -> List<List<Vehicle>> {
  vehicles = group.vehicles.filter(vehicle => vehicle.station == group.stations[station].name)
  brigade = Group { ..group, vehicles }
  either: List<Job> = [:idle, :stand(station)]
  var fleets = List<List<Vehicle>>()
  for jobs in combinations(List.filled(vehicles.size, either)) {
    if not can_crew(brigade, jobs) { continue }
    var fleet = List<Vehicle>()
    for at, job in jobs {
      if job is not :idle { fleet.push(vehicles[at]) }
    }

    fleets.push(fleet)
  }

  fleets
}

// The group without these vehicles and their crews.
pub fn left_by(group: Group, teams: [Assignment]) -> Group {
  var left = copy group
  left.vehicles.retain(vehicle => teams.all(team => team.vehicle != vehicle.name))
  left.volunteers.retain(
    person => teams.all(team => team.crew.all(member => member.volunteer != person.name))
  )
  left
}

// The same deployment with its moves struck out.
pub fn unmoved(group: Group, jobs: [Job]) -> List<Job> {
  List.filled_by(jobs.size, at => {
    if jobs[at] is :stand(_) {
      Job.stand(station_at(group, group.vehicles[at].station))
    } else {
      jobs[at]
    }
  })
}

// Whether each need can have its `least` cover once these teams have gone, if the brigades near one
// need crew what they like at home, and the others do their `jobs`.
pub fn can_keep_without(
  group: Group,
  teams: [Assignment],
  near: Need,
  jobs: [Job],
  least: [Int],
) -> Bool {
  needs = needs_in(group)
  left = left_by(group, teams)
  elsewhere = List.filled_by(jobs.size, at => if near.is_near(group.vehicles[at].station) {
    Job.idle
  } else {
    jobs[at]
  })

  var lacks = Set<List<Int>>()
  lacks.add(
    List.filled_by(needs.size, row => max(least[row] - cover_of(group, needs[row], elsewhere), 0))
  )
  for at, station in group.stations {
    if not near.is_near(station.name) { continue }
    var next = Set<List<Int>>()
    for fleet in crewable_fleets(left, at) {
      gives = needs.map(
        need => fleet.count(vehicle => need.takes(vehicle) and need.is_near(station.name))
      )
      for lack in lacks {
        next.add(List.filled_by(needs.size, row => max(lack[row] - gives[row], 0)))
      }
    }

    lacks = next
  }

  lacks.any(lack => lack.sum() == 0)
}

fn jobs_for(group: Group, vehicle: Vehicle) -> List<Job> {
  var jobs: List<Job> = [:idle]
  home = station_at(group, vehicle.station)
  for at in 0..group.stations.size {
    if is_within(group, home, at, group.rules.max_move_minutes) { jobs.push(:stand(at)) }
  }

  for at, request in group.requests {
    if vehicle.stays_in_group or vehicle.crew < request.min_crew { continue }
    if request.kinds.size > 0 and not request.kinds.has(vehicle.kind) { continue }
    if skills_for(group, vehicle, :lend(at)).size <= vehicle.crew { jobs.push(:lend(at)) }
  }

  jobs
}

// Every deployment that can be crewed, whatever it does to the towns.
pub fn deployments(group: Group) -> List<List<Job>> {
  combinations(group.vehicles.map(vehicle => jobs_for(group, vehicle)))
    .filter(jobs => can_crew(group, jobs))
}

// The labels of the needs that end up with less than they require, and less than they had.
pub fn harmed_needs(group: Group, before: [Int], jobs: [Job]) -> List<Text> {
  var labels = List<Text>()
  for at, need in needs_in(group) {
    after = cover_of(group, need, jobs)
    if after < need.wants.vehicles and after < before[at] { labels.push(need.label) }
  }

  labels
}

// Whether a deployment meets these requests, and lends nothing to the others.
pub fn meets_just(group: Group, names: [Text], jobs: [Job]) -> Bool {
  for at, request in group.requests {
    wanted = if names.has(request.name) { request.vehicles } else { 0 }
    if jobs.count(job => job == :lend(at)) != wanted { return false }
  }

  true
}

pub fn could_meet(group: Group, names: [Text], leeway: Leeway) -> Bool {
  before = best_cover_at_home(group)
  combinations(group.vehicles.map(vehicle => jobs_for(group, vehicle))).any(jobs => {
    meets_just(group, names, jobs) and is_allowed(group, before, jobs, leeway)
  })
}

// The same, for groups that can't reach each other, and share the requests out among them.
// `least_cover` is what some of the needs have to be given as well.
pub fn could_meet_between(
  groups: [Group],
  names: [Text],
  leeway: Leeway,
  least_cover: Map<Text, Int> = Map(),
) -> Bool {
  var still_wanted = Set<List<Int>>()
  still_wanted.add(groups[0].requests.map(each => if names.has(each.name) {
    Int(each.vehicles)
  } else {
    0
  }))

  for group in groups {
    var next = Set<List<Int>>()
    for sent in possible_loans(group, leeway, least_cover) {
      for wanted in still_wanted {
        left = List.filled_by(wanted.size, at => wanted[at] - sent[at])
        if left.all(count => count >= 0) { next.add(left) }
      }
    }

    still_wanted = next
  }

  still_wanted.any(wanted => wanted.sum() == 0)
}

// Each list says how many vehicles the group could send to each request at once.
fn possible_loans(group: Group, leeway: Leeway, least_cover: Map<Text, Int>) -> Set<List<Int>> {
  before = best_cover_at_home(group)
  needs = needs_in(group)
  var loans = Set<List<Int>>()
  for jobs in combinations(group.vehicles.map(vehicle => jobs_for(group, vehicle))) {
    if not gives_at_least(group, needs, least_cover, jobs) { continue }
    sent = List.filled_by(group.requests.size, at => Int(jobs.count(job => job == :lend(at))))
    if not loans.has(sent) and is_allowed(group, before, jobs, leeway) { loans.add(sent) }
  }

  loans
}

fn gives_at_least(group: Group, needs: [Need], least_cover: Map<Text, Int>, jobs: [Job]) -> Bool {
  needs.all(need => {
    least = least_cover.get(need.label) else return true
    cover_of(group, need, jobs) >= least
  })
}

fn is_allowed(group: Group, before: [Int], jobs: [Job], leeway: Leeway) -> Bool {
  harmed_needs(group, before, jobs).all(label => leeway.towns.any(each => each == label))
    and can_crew(group, jobs, leeway)
}

// The requests that should be met, in order of rank, given the deployments that harm no town.
pub fn best_requests(group: Group, harmless: [List<Job>]) -> List<Text> {
  var names = List<Text>()
  for request in group.requests.sorted_by(each => each.rank) {
    names.push(request.name)
    if not harmless.any(jobs => meets_just(group, names, jobs)) { _ = names.pop() }
  }

  names
}

// Every deployment that can be crewed, and lends the same vehicles to the same requests as `jobs`.
pub fn with_same_loans(group: Group, jobs: [Job]) -> List<List<Job>> {
  choices = List.filled_by(jobs.size, at => {
    jobs_for(group, group.vehicles[at])
      .filter(job => if jobs[at] is :lend(_) { job == jobs[at] } else { job is not :lend(_) })
  })

  combinations(choices).filter(each => can_crew(group, each))
}

// Takes the teams by rank and then as listed, and gives each an own driver if one of `rivals`,
// which all have the same loans, still allows it. Returns the positions of the vehicles that go
// without, and the rivals that allow it for all the others.
pub fn share_own_drivers(
  group: Group,
  take rivals: List<List<Job>>,
) -> (List<Size>, List<List<Job>>) {
  var own_driven = List<Size>(), without = List<Size>()
  jobs = copy rivals[0]
  for request in group.requests.sorted_by(each => each.rank) {
    for at, job in jobs {
      if not (job is :lend(to) and group.requests[to].name == request.name) { continue }
      left = rivals.filter(each => can_crew(group, each, own_driven: own_driven + [at]))
      if left.is_empty() {
        without.push(at)
      } else {
        own_driven.push(at)
        rivals = left
      }
    }
  }

  (without.sorted(), rivals)
}

pub fn moves_in(group: Group, jobs: [Job]) -> Int {
  var moves = 0
  for at, vehicle in group.vehicles {
    if jobs[at] is :stand(place) and group.stations[place].name != vehicle.station { moves += 1 }
  }

  moves
}

// Each need's gap, by priority.
pub fn gaps_in(group: Group, jobs: [Job]) -> List<Int> {
  needs = needs_in(group)
  rows_by_priority(group)
    .map(row => max(needs[row].wants.vehicles - cover_of(group, needs[row], jobs), 0))
}

// Less is better: the gaps, and then the moves.
pub fn drawbacks(group: Group, jobs: [Job]) -> List<Int> {
  gaps_in(group, jobs) + [moves_in(group, jobs)]
}
