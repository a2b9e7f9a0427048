// The draft deployment that the group officer is asked to approve.
import json { Json }
import ./group { Amount, Name, label_of }

pub data Draft {
  met: List<Name>,                // the requests that are met, in order of rank
  unmet: List<Unmet>,             // the others, in order of rank
  assignments: List<Assignment>,  // one for each vehicle, in the group's order
  cover: List<Cover>,             // for each town in turn, its basic need and then any others
}

pub Draft is Json

pub data Unmet {
  request: Name,
  obstacle: Obstacle,
  is_certain: Bool,  // false if the search ran out of effort, so that there may yet be a way
  is_obstacle_certain: Bool,  // false if it ran out while asking whether less is in the way
}

// What stops a request, once the requests that are ranked above it have been met.
pub type Obstacle = too_few_vehicles(VehicleShortage) | blocked(Blockers)

// If there are enough suitable vehicles, it's earlier requests that need them.
pub data VehicleShortage { wanted: Int, suitable: Int }

// The request could be met if its seats for these skills were filled from elsewhere, and these
// needs went without their cover. `towns` has their labels, in the order of the draft's cover.
pub data Blockers { skills: List<Name>, towns: List<Name> }

pub data Assignment {
  vehicle: Name,
  duty: Duty,
  crew: List<Member>,
  // If it's lent, the labels of the needs that would be short but for the moves, and that can't
  // spare this team.
  exposes: List<Name> = [],
  // If it stays, the labels of the needs that it counts for and that couldn't spare it.
  needed_by: List<Name> = [],
  // If it's uncrewed, the skills that it needs from elsewhere, with the other crews as they are.
  missing_skills: List<Name> = [],
  // True if it's lent, and none of its drivers is from its own brigade.
  lacks_own_driver: Bool = false,
}

pub type Duty = lent(request: Name) | home | moved(station: Name) | uncrewed
pub data Member { volunteer: Name, role: Role }

// Each member of a crew has one role. A specialist's is named by the skill that it needs.
pub type Role = leader | driver | specialist(Name) | firefighter

pub fn duties_of(assignments: [Assignment]) -> List<Duty> { assignments.map(each => each.duty) }

// The crewed vehicles that count for one of a town's needs, before the draft and under it.
pub data Cover {
  town: Name,
  need: Name? = none,  // a further need's name, or none for the town's basic need
  required: Amount,
  before: Amount,
  after: Amount,
  status: Status,
  // False if it has a gap that a search gave up on narrowing. JSON without it vouches for nothing.
  is_gap_certain: Bool = false,
  // The need's kinds that no vehicle in the group has, as listed and without repeats.
  unknown_kinds: List<Name> = [],
}

pub type Status = covered | gap_closed | gap

pub fn Cover.new(
  town: Name,
  required: Amount,
  before: Amount,
  after: Amount,
  gave_up: Bool = false,
  need: Name? = none,
  unknown_kinds: List<Name> = [],
) -> Cover {
  status: Status = if after < required {
    :gap
  } else if before < required {
    :gap_closed
  } else {
    :covered
  }

  Cover {
    town,
    need,
    required,
    before,
    after,
    status,
    is_gap_certain: status is not :gap or not gave_up,
    unknown_kinds,
  }
}

// Such as "Ash" for a basic need, or "Ash (tanker)" for a further one.
pub fn Cover.label(self) -> Name { label_of(@town, @need) }
