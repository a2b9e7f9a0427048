// The check of each promise that can be read straight off a draft, given the Befores. Those that
// take further evidence are checked by the other modules in this folder.
import ../crews { suits }
import ../draft { Assignment, Blockers, Cover, Draft, Member, Obstacle, Role, Unmet }
import ../group { Amount, Group, Name, Request, Vehicle, Volunteer, basic_skill, leader_skill }
import ../needs { TownNeed, needs_of }
import ../promises

pub fn is_safe(group: Group, before: [Amount], draft: Draft) -> Bool {
  proved require promises.lists_cover_before(group, before)
  claim result == promises.all_kept(group, draft)

  is_workable(group, draft.assignments)
    and answers_each_request(group, draft)
    and is_in_rank_order(group, draft.met)
    and is_in_rank_order(group, draft.unmet.map(unmet => unmet.request))
    and respects_ranks(group, draft)
    and names_obstacles(group, draft)
    and keeps_cover(group, before, draft)
    and needs_each_move(group, draft)
    and reports_own_drivers(group, draft.assignments)
}

pub fn is_workable(group: Group, assignments: [Assignment]) -> Bool {
  claim result == promises.is_workable(group, assignments)

  lists_each_vehicle_once(group, assignments)
    and seats_nobody_twice(assignments)
    and has_sound_duties(group, assignments)
}

pub fn lists_each_vehicle_once(group: Group, assignments: [Assignment]) -> Bool {
  claim result == promises.vehicles_assigned_once(group, assignments)

  if assignments.size != group.vehicles.size { return false }
  for at, assignment in assignments {
    if assignment.vehicle != group.vehicles[at].name { return false }
    if assignments[..at].any(other => other.vehicle == assignment.vehicle) { return false }
  }

  true
}

pub fn seats_nobody_twice(assignments: [Assignment]) -> Bool {
  claim result == promises.volunteers_assigned_once(assignments)

  everyone = assignments.flat_map(assignment => assignment.crew)
  for at, member in everyone {
    if everyone[..at].any(other => other.volunteer == member.volunteer) { return false }
  }

  true
}

fn has_sound_duties(group: Group, assignments: [Assignment]) -> Bool {
  require assignments.size == group.vehicles.size
  claim result == promises.duties_are_sound(group, assignments)

  for at, assignment in assignments {
    if not is_sound(group, group.vehicles[at], assignment) { return false }
  }

  true
}

pub fn is_sound(group: Group, vehicle: Vehicle, assignment: Assignment) -> Bool {
  claim result == promises.duty_is_sound(group, vehicle, assignment)

  crew = assignment.crew
  match assignment.duty {
    :uncrewed => crew.is_empty()
    :home => is_full_crew(group, vehicle, crew, drivers: 1, is_lent: false)
    :moved(station) => is_full_crew(group, vehicle, crew, drivers: 1, is_lent: false)
      and station != vehicle.station
      and is_within(group, vehicle.station, station, group.rules.max_move_minutes)
    :lent(name) => group.requests.any(
      request => request.name == name and is_team_for(group, request, vehicle, crew)
    )
  }
}

fn is_team_for(group: Group, request: Request, vehicle: Vehicle, crew: [Member]) -> Bool {
  claim result == promises.is_team_for(group, request, vehicle, crew)

  if vehicle.stays_in_group or crew.size < request.min_crew { return false }
  if not request.kinds.is_empty() and not request.kinds.has(vehicle.kind) { return false }
  for skill in request.specialists {
    seated = crew.count(member => member.role is :specialist(held) and held == skill)
    if seated != request.specialists.count(wanted => wanted == skill) { return false }
  }

  is_full_crew(group, vehicle, crew, request.drivers, is_lent: true)
}

fn is_full_crew(
  group: Group,
  vehicle: Vehicle,
  crew: [Member],
  drivers: Int,
  is_lent: Bool,
) -> Bool {
  claim result == promises.is_full_crew(group, vehicle, crew, drivers, is_lent)

  crew.size == vehicle.crew
    and crew.count(member => member.role is :leader) == 1
    and crew.count(member => member.role is :driver) == drivers
    and crew.all(member => may_sit(group, vehicle, member, is_lent))
}

pub fn may_sit(group: Group, vehicle: Vehicle, member: Member, is_lent: Bool) -> Bool {
  claim result == promises.may_sit(group, vehicle, member, is_lent)

  group.volunteers.any(person => {
    person.name == member.volunteer
      and person.rest_hours >= group.rules.min_rest_hours
      and can_take(person, member.role, vehicle)
      and if is_lent {
        not person.stays_in_group
          and is_within(group, person.station, vehicle.station, group.rules.max_muster_minutes)
      } else {
        person.station == vehicle.station
      }
  })
}

fn is_within(group: Group, from: Str, to: Str, limit: Amount) -> Bool {
  claim result == promises.is_within(group, from, to, limit)

  group.stations.any(
    start => start.name == from and group.stations.any(end => {
      end.name == to and start.travel_minutes(end) is some(minutes) and minutes <= limit
    })
  )
}

fn can_take(person: Volunteer, role: Role, vehicle: Vehicle) -> Bool {
  needed: Str = match role {
    :leader => leader_skill
    :driver => vehicle.licence
    :specialist(skill) => skill
    :firefighter => return true
  }

  person.skills.any(skill => skill == needed)
}

fn reports_own_drivers(group: Group, assignments: [Assignment]) -> Bool {
  require assignments.size == group.vehicles.size
  claim result == promises.own_drivers_are_reported(group, assignments)

  for at, team in assignments {
    is_lacking = team.duty is :lent(_) and not has_own_driver(group, group.vehicles[at], team.crew)
    if team.lacks_own_driver != is_lacking { return false }
  }

  true
}

pub fn has_own_driver(group: Group, vehicle: Vehicle, crew: [Member]) -> Bool {
  claim result == promises.has_own_driver(group, vehicle, crew)

  crew.any(member => {
    member.role is :driver
      and group.volunteers.any(
        person => person.name == member.volunteer and person.station == vehicle.station
      )
  })
}

fn answers_each_request(group: Group, draft: Draft) -> Bool {
  claim result == promises.requests_are_answered(group, draft)

  for request in group.requests {
    is_met = draft.met.has(request.name)
    if is_met == draft.unmet.any(unmet => unmet.request == request.name) { return false }
    sent = draft.assignments.count(each => each.duty is :lent(name) and name == request.name)
    if sent != (if is_met { request.vehicles } else { 0 }) { return false }
  }

  true
}

fn is_in_rank_order(group: Group, names: [Name]) -> Bool {
  claim result == promises.is_in_rank_order(group, names)

  for at, name in names {
    if not group.requests.any(request => request.name == name) { return false }
    if at > 0 and not outranks(group, names[at - 1], name) { return false }
  }

  true
}

pub fn outranks(group: Group, first: Name, second: Name) -> Bool {
  claim result == promises.outranks(group, first, second)

  a = group.requests.find_where(request => request.name == first) else return false
  b = group.requests.find_where(request => request.name == second) else return false
  (group.requests[a].rank, a) < (group.requests[b].rank, b)
}

fn respects_ranks(group: Group, draft: Draft) -> Bool {
  require draft.assignments.size == group.vehicles.size
  claim result == promises.ranks_are_respected(group, draft)

  for request in group.requests {
    if draft.met.has(request.name) { continue }
    if teams_sent_below(group, draft.assignments, request).size >= request.vehicles { return false }
  }

  true
}

// The positions of the vehicles whose teams would do for this request, but go to lower ranks.
pub fn teams_sent_below(group: Group, assignments: [Assignment], request: Request) -> List<Size> {
  require assignments.size == group.vehicles.size
  claim result.size == promises.teams_sent_below(group, assignments, request)

  var teams = List<Size>()
  for at, vehicle in group.vehicles {
    if has_first_call(group, request, vehicle, assignments[at]) { teams.push(at) }
  }

  teams
}

fn has_first_call(group: Group, request: Request, vehicle: Vehicle, team: Assignment) -> Bool {
  claim result == promises.has_first_call(group, request, vehicle, team)

  :lent(name) = team.duty else return false
  if not outranks(group, request.name, name) or not suits(vehicle, request) { return false }
  for skill in request.specialists {
    seated = team.crew.count(member => member.role is :specialist(held) and held == skill)
    if seated < request.specialists.count(wanted => wanted == skill) { return false }
  }

  team.crew.count(member => member.role is :driver) >= request.drivers
}

fn names_obstacles(group: Group, draft: Draft) -> Bool {
  require draft.assignments.size == group.vehicles.size
  claim result == promises.obstacles_are_named(group, draft)

  draft.unmet.all(
    unmet => group.requests.any(
      request => request.name == unmet.request and could_stop(group, draft, unmet, request)
    )
  )
}

fn could_stop(group: Group, draft: Draft, unmet: Unmet, request: Request) -> Bool {
  require draft.assignments.size == group.vehicles.size
  claim result == promises.could_stop(group, draft, unmet, request)

  match unmet.obstacle {
    :too_few_vehicles(shortage) => {
      suitable = group.vehicles.count(vehicle => suits(vehicle, request))
      lent_above = draft.assignments.count(
        each => each.duty is :lent(name) and outranks(group, name, request.name)
      )
      shortage.wanted == request.vehicles
        and shortage.suitable == suitable
        and suitable - lent_above < request.vehicles
        and (not unmet.is_obstacle_certain
          or vehicles_left(group, draft, request) < request.vehicles)
    }
    :blocked(Blockers { skills, towns }) => {
      if skills.is_empty() and towns.is_empty() { return false }
      if has_repeats(skills) or has_repeats(towns) { return false }
      if not skills.all(skill => calls_for(group, request, skill)) { return false }
      towns.all(
        label => draft.cover.any(
          cover => cover.label() == label and cover.required > 0 and cover.before > 0
        )
      )
    }
  }
}

fn vehicles_left(group: Group, draft: Draft, request: Request) -> Size {
  require draft.assignments.size == group.vehicles.size
  claim result == promises.vehicles_left(group, draft, request)

  var left: Size = 0
  for at, vehicle in group.vehicles {
    is_taken = draft.assignments[at].duty is :lent(name) and outranks(group, name, request.name)
    if suits(vehicle, request) and not is_taken { left += 1 }
  }

  left
}

fn has_repeats(names: [Name]) -> Bool {
  claim result == not names.all_distinct(name => name)

  for at, name in names {
    if names[..at].has(name) { return true }
  }

  false
}

fn calls_for(group: Group, request: Request, skill: Name) -> Bool {
  claim result == promises.calls_for(group, request, skill)

  if skill == leader_skill or skill == basic_skill or request.specialists.has(skill) { return true }
  group.vehicles.any(vehicle => vehicle.licence == skill and suits(vehicle, request))
}

fn keeps_cover(group: Group, before: [Amount], draft: Draft) -> Bool {
  require draft.assignments.size == group.vehicles.size
  proved require promises.lists_cover_before(group, before)
  claim result == promises.needs_keep_cover(group, draft)

  needs = needs_of(group)
  if draft.cover.size != needs.size { return false }
  for at, need in needs {
    row = draft.cover[at]
    had = if need.name is none { before[at] } else { row.before }
    after = count_cover(group, draft.assignments, need)
    if after < min(need.vehicles, had) { return false }
    gave_up = not row.is_gap_certain
    if row != Cover(need.town, need.vehicles, had, after, gave_up, need.name, row.unknown_kinds) {
      return false
    }
  }

  true
}

fn needs_each_move(group: Group, draft: Draft) -> Bool {
  require draft.assignments.size == group.vehicles.size
  claim result == promises.moves_are_needed(group, draft)

  needs = needs_of(group)
  for at, vehicle in group.vehicles {
    :moved(station) = draft.assignments[at].duty else continue
    is_needed = needs.any(need => {
      depends_on(group, draft.assignments, need, vehicle, station)
        and not need.is_reached_from(vehicle.station)
    })

    if not is_needed { return false }
  }

  true
}

pub fn depends_on(
  group: Group,
  assignments: [Assignment],
  need: TownNeed,
  vehicle: Vehicle,
  station: Str,
) -> Bool {
  require assignments.size == group.vehicles.size
  claim result == promises.depends_on(group, assignments, need, vehicle, station)

  need.accepts(vehicle)
    and need.is_reached_from(station)
    and count_cover(group, assignments, need) <= need.vehicles
}

pub fn count_cover(group: Group, assignments: [Assignment], need: TownNeed) -> Size {
  require assignments.size == group.vehicles.size
  claim result == promises.vehicles_in_reach(group, assignments, need)

  var count = 0
  for at, vehicle in group.vehicles {
    if need.is_served_by(vehicle, assignments[at].duty) { count += 1 }
  }

  count
}
