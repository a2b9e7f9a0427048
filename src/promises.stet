// What every draft promises, in the terms of SPEC.md. None of this runs. The modules in checks/ are
// proved to test these, except that needs.stet and planner.stet are proved to list the unknown
// kinds with no check. They call nothing else, so that they can't share a slip with the code.
import ./draft { Assignment, Blockers, Cover, Draft, Duty, Member, Unmet }
import ./group { Amount, Group, Name, Request, Station, Town, Vehicle, Volunteer }
import ./needs { TownNeed }

pub spec fn all_kept(group: Group, draft: Draft) -> Bool {
  is_workable(group, draft.assignments)
    and requests_are_answered(group, draft)
    and is_in_rank_order(group, draft.met)
    and is_in_rank_order(group, draft.unmet.map(unmet => unmet.request))
    and ranks_are_respected(group, draft)
    and obstacles_are_named(group, draft)
    and needs_keep_cover(group, draft)
    and moves_are_needed(group, draft)
    and own_drivers_are_reported(group, draft.assignments)
}

// Whether the group could carry out these assignments, whatever they'd do to the towns.
pub spec fn is_workable(group: Group, assignments: [Assignment]) -> Bool {
  vehicles_assigned_once(group, assignments)
    and volunteers_assigned_once(assignments)
    and duties_are_sound(group, assignments)
}

pub spec fn vehicles_assigned_once(group: Group, assignments: [Assignment]) -> Bool {
  assignments.size == group.vehicles.size and every at, assignment in assignments {
    assignment.vehicle == group.vehicles[at].name
      and every other in assignments[..at] { other.vehicle != assignment.vehicle }
  }
}

pub spec fn volunteers_assigned_once(assignments: [Assignment]) -> Bool {
  everyone = assignments.flat_map(assignment => assignment.crew)
  every i in 0..everyone.size {
    every j in 0..i { everyone[i].volunteer != everyone[j].volunteer }
  }
}

pub spec fn duties_are_sound(group: Group, assignments: [Assignment]) -> Bool {
  assignments.size == group.vehicles.size
    and every at, assignment in assignments { duty_is_sound(group, group.vehicles[at], assignment) }
}

pub spec fn duty_is_sound(group: Group, vehicle: Vehicle, assignment: Assignment) -> Bool {
  match assignment.duty {
    :uncrewed => assignment.crew.size == 0
    :home => is_full_crew(group, vehicle, assignment.crew, 1, false)
    :moved(station) => is_full_crew(group, vehicle, assignment.crew, 1, false)
      and station != vehicle.station
      and is_within(group, vehicle.station, station, group.rules.max_move_minutes)
    :lent(name) => any request in group.requests {
      request.name == name and is_team_for(group, request, vehicle, assignment.crew)
    }
  }
}

pub spec fn is_team_for(group: Group, request: Request, vehicle: Vehicle, crew: [Member]) -> Bool {
  is_full_crew(group, vehicle, crew, request.drivers, true)
    and not vehicle.stays_in_group
    and (request.kinds.size == 0 or request.kinds.has(vehicle.kind))
    and crew.size >= request.min_crew
    and every skill in request.specialists {
      crew.count(member => member.role is :specialist(held) and held == skill)
        == request.specialists.count(wanted => wanted == skill)
    }
}

pub spec fn is_full_crew(
  group: Group,
  vehicle: Vehicle,
  crew: [Member],
  drivers: Int,
  is_lent: Bool,
) -> Bool {
  crew.size == vehicle.crew
    and crew.count(member => member.role is :leader) == 1
    and crew.count(member => member.role is :driver) == drivers
    and every member in crew { may_sit(group, vehicle, member, is_lent) }
}

pub spec fn may_sit(group: Group, vehicle: Vehicle, member: Member, is_lent: Bool) -> Bool {
  any person in group.volunteers {
    person.name == member.volunteer
      and person.rest_hours >= group.rules.min_rest_hours
      and is_qualified(person, member, vehicle)
      and if is_lent {
        not person.stays_in_group
          and is_within(group, person.station, vehicle.station, group.rules.max_muster_minutes)
      } else {
        person.station == vehicle.station
      }
  }
}

// Whether both are stations of the group, and the journey takes no more than `limit` minutes. The
// time for the way back only counts if the way there has none.
pub spec fn is_within(group: Group, from: Str, to: Str, limit: Int) -> Bool {
  any start in group.stations {
    start.name == from
      and any end in group.stations { end.name == to and is_short_journey(start, end, limit) }
  }
}

spec fn is_short_journey(start: Station, end: Station, limit: Int) -> Bool {
  if start.name == end.name { return true }
  if start.minutes_to.has(end.name) { return start.minutes_to[end.name] <= limit }
  end.minutes_to.has(start.name) and end.minutes_to[start.name] <= limit
}

spec fn is_qualified(person: Volunteer, member: Member, vehicle: Vehicle) -> Bool {
  match member.role {
    :leader => any skill in person.skills { skill == "leader" }
    :driver => person.skills.has(vehicle.licence)
    :specialist(skill) => person.skills.has(skill)
    :firefighter => true
  }
}

// A vehicle is marked exactly when it's lent, and none of its drivers is from its own brigade.
pub spec fn own_drivers_are_reported(group: Group, assignments: [Assignment]) -> Bool {
  assignments.size == group.vehicles.size and every at, team in assignments {
    team.lacks_own_driver
      == (team.duty is :lent(_) and not has_own_driver(group, group.vehicles[at], team.crew))
  }
}

pub spec fn has_own_driver(group: Group, vehicle: Vehicle, crew: [Member]) -> Bool {
  any member in crew {
    member.role is :driver and any person in group.volunteers {
      person.name == member.volunteer and person.station == vehicle.station
    }
  }
}

// A request gets all of its vehicles, or gets none and is listed as unmet.
pub spec fn requests_are_answered(group: Group, draft: Draft) -> Bool {
  every request in group.requests {
    sent = draft.assignments.count(each => each.duty is :lent(name) and name == request.name)
    is_unmet = any unmet in draft.unmet { unmet.request == request.name }
    if draft.met.has(request.name) {
      sent == request.vehicles and not is_unmet
    } else {
      sent == 0 and is_unmet
    }
  }
}

// Each name is of a request that was made, and comes strictly after those before it, so only once.
pub spec fn is_in_rank_order(group: Group, names: [Name]) -> Bool {
  every at, name in names {
    (any request in group.requests { request.name == name })
      and every earlier in names[..at] { outranks(group, earlier, name) }
  }
}

// Of two requests with the same rank, the one that's listed first outranks the other.
pub spec fn outranks(group: Group, first: Name, second: Name) -> Bool {
  a = group.requests.find_where(request => request.name == first) else return false
  b = group.requests.find_where(request => request.name == second) else return false
  group.requests[a].rank < group.requests[b].rank
    or (group.requests[a].rank == group.requests[b].rank and a < b)
}

// No request is refused while enough teams that would do for it are sent to those ranked below it.
pub spec fn ranks_are_respected(group: Group, draft: Draft) -> Bool {
  draft.assignments.size == group.vehicles.size and every request in group.requests {
    draft.met.has(request.name)
      or teams_sent_below(group, draft.assignments, request) < request.vehicles
  }
}

pub spec fn teams_sent_below(group: Group, assignments: [Assignment], request: Request) -> Int {
  require assignments.size == group.vehicles.size

  range_list(0, group.vehicles.size)
    .count(at => has_first_call(group, request, group.vehicles[at], assignments[at]))
}

// Whether the team is lent to a lower rank, and has at least all that this request asks of one.
pub spec fn has_first_call(
  group: Group,
  request: Request,
  vehicle: Vehicle,
  team: Assignment,
) -> Bool {
  team.duty is :lent(name)
    and outranks(group, request.name, name)
    and suits(vehicle, request)
    and team.crew.count(member => member.role is :driver) >= request.drivers
    and every skill in request.specialists {
      team.crew.count(member => member.role is :specialist(held) and held == skill)
        >= request.specialists.count(wanted => wanted == skill)
    }
}

pub spec fn obstacles_are_named(group: Group, draft: Draft) -> Bool {
  draft.assignments.size == group.vehicles.size and every unmet in draft.unmet {
    any request in group.requests {
      request.name == unmet.request and could_stop(group, draft, unmet, request)
    }
  }
}

// A shortage has the right figures, and the loans ranked above account for it: if it's certain, by
// taking the very vehicles that would do. Any other obstacle names at least one skill that the
// request calls for or need that has cover to lose, each once.
pub spec fn could_stop(group: Group, draft: Draft, unmet: Unmet, request: Request) -> Bool {
  require draft.assignments.size == group.vehicles.size

  match unmet.obstacle {
    :too_few_vehicles(shortage) => {
      lent_above = draft.assignments.count(
        each => each.duty is :lent(name) and outranks(group, name, request.name)
      )
      shortage.wanted == request.vehicles
        and shortage.suitable == group.vehicles.count(vehicle => suits(vehicle, request))
        and shortage.suitable - lent_above < request.vehicles
        and (not unmet.is_obstacle_certain
          or vehicles_left(group, draft, request) < request.vehicles)
    }
    :blocked(blockers) => blockers.skills.size + blockers.towns.size > 0
      and blockers.skills.all_distinct(skill => skill)
      and blockers.towns.all_distinct(label => label)
      and (every skill in blockers.skills { calls_for(group, request, skill) })
      and every label in blockers.towns {
        any cover in draft.cover {
          has_label(cover, label) and cover.required > 0 and cover.before > 0
        }
      }
  }
}

// The vehicles that suit a request, and aren't lent to one that's ranked above it.
pub spec fn vehicles_left(group: Group, draft: Draft, request: Request) -> Int {
  require draft.assignments.size == group.vehicles.size

  range_list(0, group.vehicles.size).count(at => {
    suits(group.vehicles[at], request)
      and not (draft.assignments[at].duty is :lent(name) and outranks(group, name, request.name))
  })
}

pub spec fn suits(vehicle: Vehicle, request: Request) -> Bool {
  not vehicle.stays_in_group
    and (request.kinds.size == 0 or request.kinds.has(vehicle.kind))
    and vehicle.crew >= request.min_crew
    and vehicle.crew >= 1 + request.drivers + request.specialists.size
}

pub spec fn calls_for(group: Group, request: Request, skill: Name) -> Bool {
  skill == "leader"
    or skill == "firefighter"
    or request.specialists.has(skill)
    or any vehicle in group.vehicles { suits(vehicle, request) and vehicle.licence == skill }
}

// Nothing stands in a request's way but the skills and needs that its refusal names.
pub spec fn obstacles_are_complete(group: Group, draft: Draft) -> Bool {
  every unmet in draft.unmet {
    if unmet.obstacle is :blocked(blockers) {
      any way: List<Assignment> { is_way_past(group, draft, unmet.request, blockers, way) }
    }
  }
}

// Whether `way` meets the refused request and those that were met above it, and breaks no rule but
// for the seats and the cover that `blockers` names.
pub spec fn is_way_past(
  group: Group,
  draft: Draft,
  refused: Name,
  blockers: Blockers,
  way: [Assignment],
) -> Bool {
  vehicles_assigned_once(group, way)
    and volunteers_assigned_once(way)
    and duties_are_sound_but_for(group, refused, blockers.skills, way)
    and meets_down_to(group, draft, refused, way)
    and keeps_cover_but_for(group, draft, blockers.towns, way)
}

pub spec fn duties_are_sound_but_for(
  group: Group,
  refused: Name,
  skills: [Name],
  way: [Assignment],
) -> Bool {
  way.size == group.vehicles.size and every at, vehicle in group.vehicles {
    if way[at].duty is :lent(name) and name == refused {
      any request in group.requests {
        request.name == name and is_team_but_for(group, request, vehicle, way[at].crew, skills)
      }
    } else {
      duty_is_sound(group, vehicle, way[at])
    }
  }
}

pub spec fn is_team_but_for(
  group: Group,
  request: Request,
  vehicle: Vehicle,
  crew: [Member],
  skills: [Name],
) -> Bool {
  others = vehicle.crew - 1 - request.drivers - request.specialists.size
  suits(vehicle, request)
    and (every member in crew { may_sit(group, vehicle, member, true) })
    and (skills.has("leader") or crew.count(member => member.role is :leader) == 1)
    and (skills.has(vehicle.licence)
      or crew.count(member => member.role is :driver) == request.drivers)
    and (skills.has("firefighter") or crew.count(member => member.role is :firefighter) == others)
    and every skill in request.specialists {
      skills.has(skill)
        or crew.count(member => member.role is :specialist(held) and held == skill)
          == request.specialists.count(wanted => wanted == skill)
    }
}

pub spec fn meets_down_to(group: Group, draft: Draft, refused: Name, way: [Assignment]) -> Bool {
  every request in group.requests {
    if request.name == refused
        or (draft.met.has(request.name) and outranks(group, request.name, refused)) {
      way.count(each => each.duty is :lent(name) and name == request.name) == request.vehicles
    }
  }
}

pub spec fn keeps_cover_but_for(
  group: Group,
  draft: Draft,
  labels: [Name],
  way: [Assignment],
) -> Bool {
  way.size == group.vehicles.size
    and draft.cover.size == needs_of(group).size
    and every at, need in needs_of(group) {
      (any label in labels { has_label(draft.cover[at], label) })
        or vehicles_in_reach(group, way, need) >= min(need.vehicles, draft.cover[at].before)
    }
}

pub spec fn has_label(cover: Cover, label: Str) -> Bool {
  if cover.need is some(name) {
    label == cover.town + " (" + name + ")"
  } else {
    label == cover.town
  }
}

// Each town's basic need, which any kind meets, and then its further needs as they're listed.
pub spec fn needs_of(group: Group) -> [TownNeed] { group.towns.flat_map(town => needs_in(town)) }

pub spec fn needs_in(town: Town) -> [TownNeed] {
  basic = TownNeed {
    town: town.name,
    name: none,
    vehicles: town.vehicles,
    within_minutes: town.within_minutes,
    kinds: [],
    minutes_from: town.minutes_from,
  }

  [basic] + town.also_needs.map(further => TownNeed {
    town: town.name,
    name: further.name,
    vehicles: further.vehicles,
    within_minutes: further.within_minutes,
    kinds: further.kinds,
    minutes_from: town.minutes_from,
  })
}

// Each need has the cover that it requires, or has a gap that's reported and is no worse than
// before. Only a gap can be in doubt. Nothing here says that a further need's Before is right.
pub spec fn needs_keep_cover(group: Group, draft: Draft) -> Bool {
  draft.assignments.size == group.vehicles.size
    and draft.cover.size == needs_of(group).size
    and every at, need in needs_of(group) {
      cover = draft.cover[at]
      cover.town == need.town
        and cover.need == need.name
        and cover.required == need.vehicles
        and (need.name is not none or is_cover_before(group, need, cover.before))
        and cover.after == vehicles_in_reach(group, draft.assignments, need)
        and (cover.after >= need.vehicles or cover.after >= cover.before)
        and (cover.status is :gap) == (cover.after < need.vehicles)
        and (cover.status is :covered) == (cover.before >= need.vehicles)
        and (cover.is_gap_certain or cover.after < need.vehicles)
    }
}

// Each row lists exactly the kinds that its need names and no vehicle has.
pub spec fn unknown_kinds_are_reported(group: Group, rows: [Cover]) -> Bool {
  rows.size == needs_of(group).size
    and every at, need in needs_of(group) { are_unknown_kinds(group, need, rows[at].unknown_kinds) }
}

pub spec fn are_unknown_kinds(group: Group, need: TownNeed, listed: [Name]) -> Bool {
  (every kind in listed { need.kinds.has(kind) }) and every kind in need.kinds {
    listed.has(kind) == (every vehicle in group.vehicles { vehicle.kind != kind })
  }
}

// Each moved vehicle counts for a need that has none to spare, and wouldn't if it stayed home.
pub spec fn moves_are_needed(group: Group, draft: Draft) -> Bool {
  draft.assignments.size == group.vehicles.size and every at, vehicle in group.vehicles {
    if draft.assignments[at].duty is :moved(station) {
      any need in needs_of(group) {
        depends_on(group, draft.assignments, need, vehicle, station)
          and not is_in_reach(need, vehicle.station)
      }
    }
  }
}

// Whether the need would be short, or shorter, without this vehicle that stands at this station.
pub spec fn depends_on(
  group: Group,
  assignments: [Assignment],
  need: TownNeed,
  vehicle: Vehicle,
  station: Str,
) -> Bool {
  require assignments.size == group.vehicles.size

  is_right_kind(need, vehicle)
    and is_in_reach(need, station)
    and vehicles_in_reach(group, assignments, need) <= need.vehicles
}

pub spec fn vehicles_in_reach(group: Group, assignments: [Assignment], need: TownNeed) -> Int {
  require assignments.size == group.vehicles.size

  range_list(0, group.vehicles.size).count(at => {
    is_right_kind(need, group.vehicles[at]) and match assignments[at].duty {
      :home => is_in_reach(need, group.vehicles[at].station)
      :moved(station) => is_in_reach(need, station)
      :lent(_) | :uncrewed => false
    }
  })
}

pub spec fn is_right_kind(need: TownNeed, vehicle: Vehicle) -> Bool {
  need.kinds.size == 0 or need.kinds.has(vehicle.kind)
}

pub spec fn is_in_reach(need: TownNeed, station: Str) -> Bool {
  need.minutes_from.has(station) and need.minutes_from[station] <= need.within_minutes
}

// Whether this is the most cover that the need can have with nothing lent or moved.
pub spec fn is_cover_before(group: Group, need: TownNeed, count: Int) -> Bool {
  is_possible = any best: List<Assignment> {
    stays_home(group, best) and vehicles_in_reach(group, best, need) == count
  }

  is_possible and every rival: List<Assignment> {
    if stays_home(group, rival) { vehicles_in_reach(group, rival, need) <= count }
  }
}

// Whether there's a figure for each need, and each basic need's is right.
pub spec fn lists_cover_before(group: Group, before: [Amount]) -> Bool {
  before.size == needs_of(group).size and every at, need in needs_of(group) {
    if need.name is none { is_cover_before(group, need, before[at]) }
  }
}

// A way for the brigades to crew their own vehicles, with nothing lent or moved.
pub spec fn stays_home(group: Group, assignments: [Assignment]) -> Bool {
  is_workable(group, assignments)
    and every assignment in assignments { assignment.duty is :home | :uncrewed }
}

pub spec fn crewed_at(group: Group, assignments: [Assignment], station: Str) -> Int {
  require assignments.size == group.vehicles.size

  range_list(0, group.vehicles.size)
    .count(at => assignments[at].duty is :home and group.vehicles[at].station == station)
}

// A brigade that lends no vehicle and no person, and has no vehicle moved, keeps as many crews as
// it could make before the draft, unless a need for certain kinds depends on one of its vehicles.
pub spec fn bystanders_keep_crews(group: Group, assignments: [Assignment]) -> Bool {
  assignments.size == group.vehicles.size and every station in group.stations {
    if is_bystander(group, assignments, station.name)
        and not is_tied_down(group, assignments, station.name) {
      crews_the_most(group, assignments, station.name)
    }
  }
}

pub spec fn is_bystander(group: Group, assignments: [Assignment], station: Str) -> Bool {
  assignments.size == group.vehicles.size and every at, assignment in assignments {
    is_its_own = group.vehicles[at].station == station
    match assignment.duty {
      :home | :uncrewed => true
      :moved(_) => not is_its_own
      :lent(_) => not is_its_own and every member in assignment.crew {
        every person in group.volunteers {
          person.name != member.volunteer or person.station != station
        }
      }
    }
  }
}

pub spec fn is_tied_down(group: Group, assignments: [Assignment], station: Str) -> Bool {
  assignments.size == group.vehicles.size and any at, vehicle in group.vehicles {
    vehicle.station == station and assignments[at].duty is :home and any need in needs_of(group) {
      need.kinds.size > 0 and depends_on(group, assignments, need, vehicle, station)
    }
  }
}

pub spec fn crews_the_most(group: Group, best: [Assignment], station: Str) -> Bool {
  best.size == group.vehicles.size and every rival: List<Assignment> {
    if stays_home(group, rival) {
      crewed_at(group, rival, station) <= crewed_at(group, best, station)
    }
  }
}
