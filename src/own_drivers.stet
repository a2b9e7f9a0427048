// A lent vehicle goes with a driver from its own brigade, or else its team is marked.
import ./draft { Assignment }
import ./group { Group }
import ./safety

// Fills in each assignment's `lacks_own_driver`. No crew may change after this.
pub fn mark_teams(edit assignments: [Assignment], group: Group) {
  for at, edit team in assignments {
    team.lacks_own_driver =
      team.duty is :lent(_) and not safety.has_own_driver(group, group.vehicles[at], team.crew)
  }
}
