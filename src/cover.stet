// Counts cover, which is the crewed vehicles that count for a need. Each list of counts is by need.
import ./draft { Assignment, Duty, duties_of }
import ./group { Group }
import ./needs { TownNeed, needs_of }

pub fn cover_under(group: Group, duties: [Duty]) -> List<Int> {
  needs_of(group).map(need => {
    var cover = 0
    for at, duty in duties {
      if need.is_served_by(group.vehicles[at], duty) { cover += 1 }
    }

    cover
  })
}

pub fn drafted_cover(group: Group, assignments: [Assignment]) -> List<Int> {
  cover_under(group, duties_of(assignments))
}

// The part of its `cover` that each need has to keep, if a change to a draft is to leave none short
// or shorter. That's more than the need's floor where the draft has narrowed its gap.
pub fn secured_cover(needs: [TownNeed], cover: [Int]) -> List<Int> {
  List.filled_by(needs.size, at => min(cover[at], needs[at].vehicles))
}

// What's left of a shortfall. A surplus is worth nothing, so it counts as 0.
pub fn shortfall_after(shortfall: [Int], given: [Int]) -> List<Int> {
  List.filled_by(shortfall.size, at => max(shortfall[at] - given[at], 0))
}

// The needs that have no vehicle to spare.
pub fn stretched_needs(group: Group, assignments: [Assignment]) -> List<TownNeed> {
  cover = drafted_cover(group, assignments)
  var stretched = List<TownNeed>()
  for at, need in needs_of(group) {
    if cover[at] <= need.vehicles { stretched.push(need) }
  }

  stretched
}
