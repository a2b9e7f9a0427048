// A quick test that can show that a search is hopeless. Without it, a group that's one truck or one
// driver short would find that out only by trying every way of arranging the rest.
import ./crews { Crew, seat_crew }
import ./matching { Matching }
import ./problem { Problem }

// What's left of a quota: how many more vehicles it must have, and the choices that are still open.
pub data Want { quota: Size, count: Int, open: List<Size> }

pub type Bound {
  problem: read Problem,
  easiest_crews: List<Crew>,  // by quota
}

pub fn Bound.new(problem: Problem) -> Bound {
  easiest_crews = problem.quotas.map(quota => easiest_crew(problem, quota.choices))
  Bound { problem, easiest_crews }
}

// A crew that can be seated whenever any of these choices' can. Their roles are in the same order.
fn easiest_crew(problem: Problem, choices: [Size]) -> Crew {
  first = choices.first() else return []
  var crew = problem.choices[first].crew
  for role in 0..crew.size {
    var is_in_pool = List.filled(problem.volunteers, false), pool = List<Size>()
    for at in choices {
      seats = problem.choices[at].crew[role]
      crew[role].count = min(crew[role].count, seats.count)
      for person in seats.pool {
        if not replace(edit is_in_pool[person], true) { pool.push(person) }
      }
    }

    crew[role].pool = Frozen.of(pool)
  }

  crew
}

// Returns false only if the wants can't all be met. It leaves `seating` with the seats that it had.
//
// It takes wants that have no choice in common, so that each must have vehicles, people and moves
// of its own, and sees whether there are enough of each.
pub fn Bound.allows(self, wants: [Want], edit seating: Matching, moves_left: Int) -> Bool {
  var is_excused = List.filled(@problem.quotas.size, false)
  var fleet = Matching(@problem.vehicles), moves = 0, is_allowed = true
  seats_before = seating.seats.size
  for want in wants {
    if is_excused[want.quota] { continue }
    var vehicles = List<Size>(), unmoved = 0
    for at in want.open {
      choice = @problem.choices[at]
      for quota in choice.serves { is_excused[quota] = true }
      if not choice.is_move() { unmoved += 1 }
      vehicles.push(choice.vehicle)
    }

    vehicles.dedup()
    is_allowed = fleet.add(Frozen.of(vehicles), want.count)
    if not is_allowed { break }
    moves += max(want.count - unmoved, 0)
    is_allowed = moves <= moves_left
      and @easiest_crews[want.quota].all(seats => seating.add(seats.pool, seats.count * want.count))
    if not is_allowed { break }
  }

  seating.truncate(seats_before)
  is_allowed
}
