// Solves a Problem by backtracking. It contains set cover, so some problems would take too long,
// and the caller says when to give up.
import random
import ./bound { Bound, Want }
import ./crews { seat_crew }
import ./deployment { Posting }
import ./matching { Matching }
import ./problem { Choice, Problem }

// A solution lists the positions of its choices.
pub type Outcome = found(List<Size>) | impossible | gave_up

pub data Solved { problem: Problem, chosen: List<Size> }

pub fn Solved.postings(self) -> List<Posting> { @chosen.map(at => @problem.choices[at].posting()) }

// How many of the chosen vehicles count toward a quota.
pub fn Solved.serving(self, quota: Size) -> Size {
  @chosen.count(at => @problem.choices[at].serves.has(quota))
}

// Changes to another problem if a solution to it is found, and otherwise stays as it is.
pub fn Solved.try_instead(edit self, take problem: Problem, effort: Int) -> Outcome {
  outcome = solve(problem, effort)
  if outcome is :found(chosen) { self = Solved { problem, chosen } }
  outcome
}

// The same, for the problem in which one quota has another count. The solution in hand often does.
pub fn Solved.try_count(edit self, quota: Size, count: Int, effort: Int) -> Outcome {
  if @serving(quota) >= count {
    @problem.quotas[quota].count = count
    return :found(@chosen)
  }

  var changed = @problem
  changed.quotas[quota].count = count
  @try_instead(changed, effort)
}

// The choices of a solution, for a caller that doesn't mind why none was found.
pub fn find_choices(problem: Problem, effort: Int) -> List<Choice>? {
  :found(chosen) = solve(problem, effort) else return none
  chosen.map(at => problem.choices[at])
}

type Search {
  problem: read Problem,
  bound: Bound,
  dead_ends_left: Int = 0,
  round: Int = 0,
  taken: List<Size> = [],
  moves_left: Int,
  seating: Matching,
  is_busy: List<Bool>,    // by vehicle
  is_banned: List<Bool>,  // by choice
  shortfall: List<Int>,   // by quota
  blame: List<Int>,       // by quota: the dead ends that were met while choosing for it
  rng: random.Rng,
}

const first_round_effort = 16

// Gives up after `effort` dead ends. One bad choice early on can use up any amount of effort, so it
// starts again now and then, and begins with the quotas that have given the most trouble.
pub fn solve(problem: Problem, effort: Int) -> Outcome {
  var search = Search(problem), spent = 0
  loop {
    allowed = min(first_round_effort + spent / 2, effort - spent)
    search.dead_ends_left = allowed
    outcome = search.explore()
    spent += allowed
    if outcome is not :gave_up or spent == effort { return outcome }
    search.round += 1
  }
}

fn Search.new(problem: Problem) -> Search {
  var seating = Matching(problem.volunteers), is_banned = List<Bool>()
  if not seat_crew(edit seating, problem.reserved) { panic("only seats that fit are reserved") }
  reserved = seating.seats.size

  // A choice that can't be crewed even by itself is never open.
  for choice in problem.choices {
    is_banned.push(not seat_crew(edit seating, choice.crew))
    seating.truncate(reserved)
  }

  Search {
    problem,
    bound: Bound(problem),
    moves_left: problem.max_moves else problem.vehicles,
    seating,
    is_busy: List.filled(problem.vehicles, false),
    is_banned,
    shortfall: problem.counts(),
    blame: List.filled(problem.quotas.size, 0),
    rng: random.new(1),  // A fixed seed gives the same draft each time.
  }
}

// Tries to complete the choices taken so far, and leaves them as they were.
fn Search.explore(edit self) -> Outcome {
  var banned = List<Size>()

  // allow(may-not-terminate): each level makes one more vehicle busy, so it ends when all are.
  outcome = @branch(edit banned)
  for choice in banned { @is_banned[choice] = false }
  outcome
}

fn Search.branch(edit self, edit banned: List<Size>) -> Outcome {
  seats_before = @seating.seats.size
  loop {
    wants = @wants()
    want = wants.min_by(each => @ease(each)) else return :found(@taken)
    if want.open.size < want.count or not @bound.allows(wants, edit @seating, @moves_left) {
      @blame[want.quota] += 1
      @dead_ends_left -= 1
      return if @dead_ends_left < 0 and not @taken.is_empty() { :gave_up } else { :impossible }
    }

    choice = @best_choice(want)
    if seat_crew(edit @seating, @problem.choices[choice].crew) {
      @choose(choice)
      outcome = @explore()
      @undo(seats_before)
      if outcome is not :impossible { return outcome }
    }

    // Every solution with this choice has been ruled out, so the later branches leave it out.
    @is_banned[choice] = true
    banned.push(choice)
  }
}

fn Search.choose(edit self, choice: Size) {
  @taken.push(choice)
  if @problem.choices[choice].is_move() { @moves_left -= 1 }
  @is_busy[@problem.choices[choice].vehicle] = true
  for quota in @problem.choices[choice].serves { @shortfall[quota] -= 1 }
}

fn Search.undo(edit self, seats_before: Size) {
  choice = @taken.pop() else panic("a choice is undone only after it's taken")
  if @problem.choices[choice].is_move() { @moves_left += 1 }
  @is_busy[@problem.choices[choice].vehicle] = false
  for quota in @problem.choices[choice].serves { @shortfall[quota] += 1 }
  @seating.truncate(seats_before)
}

fn Search.is_open(self, choice: Size) -> Bool {
  if @moves_left == 0 and @problem.choices[choice].is_move() { return false }
  not @is_banned[choice] and not @is_busy[@problem.choices[choice].vehicle]
}

// The quotas that aren't met yet, with the fewest open choices for each vehicle wanted first.
fn Search.wants(self) -> List<Want> {
  var wants = List<Want>()
  for quota, count in @shortfall {
    if count <= 0 { continue }
    wants.push(Want {
      quota,
      count,
      open: @problem.quotas[quota].choices.filter(at => @is_open(at)),
    })
  }

  wants.sort_by(want => F64(want.open.size) / F64(want.count))
  wants
}

// The quota with the least ease is settled first.
fn Search.ease(self, want: Want) -> F64 {
  F64(want.open.size - want.count + 1) / F64(@blame[want.quota] + 1)
}

// Prefers a choice that helps more quotas, then a small crew, and then a short move. Every other
// round, starting with the first, avoids moves above all.
fn Search.best_choice(edit self, want: Want) -> Size {
  var open = copy want.open
  if @round > 0 { @rng.shuffle(edit open) }
  open.min_by(at => {
    choice = @problem.choices[at]
    helped = choice.serves.count(quota => @shortfall[quota] > 0)
    people = choice.crew.sum(seats => seats.count)
    (choice.is_move() and @round % 2 == 0, -helped, people, choice.move_minutes)
  }) else panic("a want that can be met has an open choice")
}
