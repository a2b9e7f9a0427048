// The check that a refusal names all that's in the way. It doesn't matter whether the search gave
// up, since each refusal comes with a deployment that would do if what it names were lifted.
import ../crews { suits }
import ../draft { Assignment, Blockers, Draft, Member }
import ../group { Group, Name, Request, Vehicle, basic_skill, leader_skill }
import ../needs { needs_of }
import ../promises
import ./safety

// `ways_past` has a deployment for each unmet request. A shortage of vehicles doesn't use its own.
pub fn are_explained(group: Group, draft: Draft, ways_past: [List<Assignment>]) -> Bool {
  require ways_past.size == draft.unmet.size
  claim if result { promises.obstacles_are_complete(group, draft) }

  for at, unmet in draft.unmet {
    :blocked(blockers) = unmet.obstacle else continue
    if not is_way_past(group, draft, unmet.request, blockers, ways_past[at]) { return false }
  }

  true
}

fn is_way_past(
  group: Group,
  draft: Draft,
  refused: Name,
  blockers: Blockers,
  way: [Assignment],
) -> Bool {
  claim result == promises.is_way_past(group, draft, refused, blockers, way)

  safety.lists_each_vehicle_once(group, way)
    and safety.seats_nobody_twice(way)
    and has_sound_duties_but_for(group, refused, blockers.skills, way)
    and meets_down_to(group, draft, refused, way)
    and keeps_cover_but_for(group, draft, blockers.towns, way)
}

fn has_sound_duties_but_for(
  group: Group,
  refused: Name,
  skills: [Name],
  way: [Assignment],
) -> Bool {
  require way.size == group.vehicles.size
  claim result == promises.duties_are_sound_but_for(group, refused, skills, way)

  for at, vehicle in group.vehicles {
    is_sound = if way[at].duty is :lent(name) and name == refused {
      group.requests.any(
        request => request.name == name
          and is_team_but_for(group, request, vehicle, way[at].crew, skills)
      )
    } else {
      safety.is_sound(group, vehicle, way[at])
    }

    if not is_sound { return false }
  }

  true
}

fn is_team_but_for(
  group: Group,
  request: Request,
  vehicle: Vehicle,
  crew: [Member],
  skills: [Name],
) -> Bool {
  claim result == promises.is_team_but_for(group, request, vehicle, crew, skills)

  if not suits(vehicle, request) { return false }
  for skill in request.specialists {
    seated = crew.count(member => member.role is :specialist(held) and held == skill)
    if not skills.has(skill) and seated != request.specialists.count(wanted => wanted == skill) {
      return false
    }
  }

  others = vehicle.crew - 1 - request.drivers - request.specialists.size
  crew.all(member => safety.may_sit(group, vehicle, member, is_lent: true))
    and (skills.has(Name(leader_skill)) or crew.count(member => member.role is :leader) == 1)
    and (skills.has(vehicle.licence)
      or crew.count(member => member.role is :driver) == request.drivers)
    and (skills.has(Name(basic_skill))
      or crew.count(member => member.role is :firefighter) == others)
}

fn meets_down_to(group: Group, draft: Draft, refused: Name, way: [Assignment]) -> Bool {
  claim result == promises.meets_down_to(group, draft, refused, way)

  for request in group.requests {
    is_above = draft.met.has(request.name) and safety.outranks(group, request.name, refused)
    if request.name != refused and not is_above { continue }
    if way.count(each => each.duty is :lent(name) and name == request.name) != request.vehicles {
      return false
    }
  }

  true
}

fn keeps_cover_but_for(group: Group, draft: Draft, labels: [Name], way: [Assignment]) -> Bool {
  require way.size == group.vehicles.size
  claim result == promises.keeps_cover_but_for(group, draft, labels, way)

  needs = needs_of(group)
  if draft.cover.size != needs.size { return false }
  for at, need in needs {
    if labels.has(draft.cover[at].label()) { continue }
    if safety.count_cover(group, way, need) < min(need.vehicles, draft.cover[at].before) {
      return false
    }
  }

  true
}
