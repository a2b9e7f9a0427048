// Calls off the moves that no need depends on.
import ./cover { stretched_needs }
import ./draft { Assignment }
import ./group { Group }

// A search that ran out of effort can leave moves that no need gains by.
pub fn cancel_needless(edit assignments: [Assignment], group: Group) {
  while find_needless(assignments, group) is some(at) { assignments[at].duty = :home }
}

pub fn find_needless(assignments: [Assignment], group: Group) -> Size? {
  stretched = stretched_needs(group, assignments)
  for at, vehicle in group.vehicles {
    duty = assignments[at].duty
    if duty is not :moved(_) { continue }
    is_needed = stretched.any(
      need => need.is_served_by(vehicle, duty) and not need.is_served_by(vehicle, :home)
    )
    if not is_needed { return at }
  }

  none
}
