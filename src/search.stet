// Solves a Problem by backtracking. It contains set cover, so some problems would take too long,
// and the caller says when to give up.
import ./crews { seat_crew }
import ./matching { Matching }
import ./problem { Problem }

// A solution lists the positions of its choices.
pub type Outcome = found(List<Size>) | impossible | gave_up

pub data Solved { problem: Problem, chosen: List<Size> }

// Changes to another problem if a solution to it is found, and otherwise stays as it is.
pub fn Solved.try_instead(edit self, take problem: Problem, effort: Int) -> Outcome {
  outcome = solve(problem, effort)
  if outcome is :found(chosen) { self = Solved { problem, chosen } }
  outcome
}

type Search {
  problem: read Problem,
  dead_ends_left: Int,
  taken: List<Size> = [],
  moves_left: Int,
  seating: Matching,
  is_busy: List<Bool>,    // by vehicle
  is_banned: List<Bool>,  // by choice
  shortfall: List<Int>,   // by need
}

// Gives up after `effort` dead ends.
fn solve(problem: Problem, effort: Int) -> Outcome {
  var search = Search(problem, effort)
  search.explore()
}

fn Search.new(problem: Problem, dead_ends: Int) -> Search {
  Search {
    problem,
    dead_ends_left: dead_ends,
    moves_left: problem.max_moves else problem.vehicles,
    seating: Matching(problem.volunteers),
    is_busy: List.filled(problem.vehicles, false),
    is_banned: List.filled(problem.choices.size, false),
    shortfall: problem.needs.map(need => need.count),
  }
}

// Tries to complete the choices taken so far. If that's impossible, it leaves them as they were.
fn Search.explore(edit self) -> Outcome {
  var tried = List<Size>()
  loop {
    need = @tightest_need() else return :found(@taken)
    if @slack(need) < 0 { break }

    choice = @best_choice(need)
    seats_before = @seating.seats.size
    if seat_crew(edit @seating, @problem.choices[choice].crew) {
      @choose(choice)
      outcome = @explore()
      if outcome is not :impossible { return outcome }
      @undo(seats_before)
    }

    // Every solution with this choice has been ruled out, so the later branches leave it out.
    @is_banned[choice] = true
    tried.push(choice)
  }

  for choice in tried { @is_banned[choice] = false }
  @dead_ends_left -= 1
  if @dead_ends_left < 0 and not @taken.is_empty() { :gave_up } else { :impossible }
}

fn Search.choose(edit self, choice: Size) {
  @taken.push(choice)
  if @problem.choices[choice].is_move() { @moves_left -= 1 }
  @is_busy[@problem.choices[choice].vehicle] = true
  for need in @problem.choices[choice].serves { @shortfall[need] -= 1 }
}

fn Search.undo(edit self, seats_before: Size) {
  choice = @taken.pop() else panic("a choice is undone only after it's taken")
  if @problem.choices[choice].is_move() { @moves_left += 1 }
  @is_busy[@problem.choices[choice].vehicle] = false
  for need in @problem.choices[choice].serves { @shortfall[need] += 1 }
  @seating.truncate(seats_before)
}

fn Search.is_open(self, choice: Size) -> Bool {
  if @moves_left == 0 and @problem.choices[choice].is_move() { return false }
  not @is_banned[choice] and not @is_busy[@problem.choices[choice].vehicle]
}

// How many more open choices a need has than it must take.
fn Search.slack(self, need: Size) -> Int {
  @problem.needs[need].choices.count(choice => @is_open(choice)) - @shortfall[need]
}

fn Search.unmet_needs(self) -> List<Size> {
  var needs = List<Size>()
  for need, shortfall in @shortfall {
    if shortfall > 0 { needs.push(need) }
  }

  needs
}

fn Search.tightest_need(self) -> Size? { @unmet_needs().min_by(need => @slack(need)) }

// Prefers a vehicle that needn't move, then one that helps more needs, and then a short move.
fn Search.best_choice(self, need: Size) -> Size {
  open = @problem.needs[need].choices.filter(at => @is_open(at))
  open.min_by(at => {
    choice = @problem.choices[at]
    (choice.is_move(), -choice.serves.count(each => @shortfall[each] > 0), choice.move_minutes)
  }) else panic("a need with slack has an open choice")
}
