// Chooses a lineup for each brigade, with the loans and moves fixed, so that each need has a given
// cover. Unlike the search for loans and moves, this one never gives up.
import ./crews { Roster }
import ./draft { Duty }
import ./lineups { Lineup }
import ./needs { TownNeed, served_by }

// `serves` lists a need once for each of the lineup's vehicles that counts for it.
data Option { lineup: Lineup, merit: (Int, Int), serves: List<Size> }

fn Option.count_for(self, need: Size) -> Int { @serves.count(each => each == need) }

pub type Crewing {
  needs: Size,
  brigades: List<List<Option>>,  // by station, with the option that's in use first
}

// Starts with the vehicles that `duties` has at home or moved. `roster` has nobody who's lent.
pub fn Crewing.new(roster: Roster, needs: [TownNeed], duties: [Duty]) -> Crewing {
  group = roster.group
  serves = List.filled_by(duties.size, at => {
    served_by(needs, group.vehicles[at], if duties[at] is :uncrewed { :home } else { duties[at] })
  })

  brigades = group.stations.map(station => {
    fleet = roster.fleet_at(station.name).filter(at => duties[at] is not :lent(_))
    crewed = fleet.filter(at => duties[at] is not :uncrewed)
    moved = fleet.filter(at => duties[at] is :moved(_))
    others =
      lineups.worth_trying(roster, fleet, moved, serves).filter(each => each.sorted() != crewed)
    ([crewed] + others).map(lineup => Option {
      lineup,
      merit: lineups.merit(group, lineup),
      serves: lineup.flat_map(at => serves[at]),
    })
  })

  Crewing { needs: needs.size, brigades }
}

// The lineup that's in use at each station.
pub fn Crewing.in_use(self) -> List<Lineup> { @brigades.map(options => options[0].lineup) }

// For each need, the crewed vehicles that count for it.
pub fn Crewing.cover(self) -> List<Int> { @cover_with(List.filled(@brigades.size, 0)) }

fn Crewing.cover_with(self, picks: [Int]) -> List<Int> {
  var cover = List.filled(@needs, 0)
  for at, options in @brigades {
    for need in options[picks[at]].serves { cover[need] += 1 }
  }

  cover
}

// The most that one need can get while the others have their floors, which they must have already.
pub fn Crewing.find_most(edit self, need: Size, take floors: List<Int>) -> Int {
  loop {
    most = @cover()[need]
    floors[need] = most + 1
    if not @try_for(floors) { return most }
  }
}

// Lineups that keep the floors, in which this brigade has more merit and no other has less.
pub fn Crewing.better_for(self, brigade: Size, floors: [Int]) -> Crewing? {
  better = @brigades[brigade].filter(option => option.merit > @brigades[brigade][0].merit)
  if better.is_empty() { return none }

  brigades = @brigades.map(options => options.filter(option => option.merit >= options[0].merit))
  var trial = Crewing { needs: @needs, brigades }
  trial.brigades[brigade] = better
  if trial.try_for(floors) { trial } else { none }
}

// Changes to lineups that give each need its floor, or returns false if there are none.
//
// A change seldom matters to more than a few needs, so the search only hears of a need once one of
// its answers has left it short. If those few can't all be met, then nor can the whole list.
pub fn Crewing.try_for(edit self, floors: [Int]) -> Bool {
  var picks = List.filled(@brigades.size, 0), at_stake = List<Size>()
  loop {
    cover = @cover_with(picks)
    short = List.filled_by(@needs, at => cover[at] < floors[at]).find(true) else break
    at_stake.push(short)
    picks = @find_picks(at_stake, floors) else return false
  }

  for at, edit options in @brigades { options.swap(0, picks[at]) }
  true
}

// An option for each brigade, such that at least these needs have their floors.
fn Crewing.find_picks(self, at_stake: [Size], floors: [Int]) -> List<Int>? {
  var shortfall = at_stake.map(need => floors[need]), turns = List<Turn>()
  for brigade, options in @brigades {
    gives = options.map(option => at_stake.map(need => option.count_for(need)))
    if gives.all(each => each == gives[0]) {
      shortfall = less(shortfall, gives[0])
    } else {
      turns.push(Turn { brigade, gives })
    }
  }

  var most_after = List.filled(at_stake.size, 0)
  for edit turn in reverse turns {
    turn.most_after = most_after
    for at, count in turn.most() { most_after[at] += count }
  }

  var search = Search {
    picks: List.filled(@brigades.size, 0),
    weights: List.filled(at_stake.size, 1),
  }

  if search.can_make_up(shortfall, turns) { search.picks } else { none }
}

// A brigade whose choice matters. Each list of counts has one for each need that's at stake.
data Turn {
  brigade: Size,
  gives: List<List<Int>>,      // by option
  most_after: List<Int> = [],  // the most that the later turns could give
}

fn Turn.most(self) -> List<Int> {
  List.filled_by(@gives[0].size, at => {
    @gives.map(counts => counts[at]).max() else panic("one option is in use")
  })
}

// Many choices leave the same shortfall for the same turns, and that's only tried once.
type Search { picks: List<Int>, weights: List<Int>, tried: Set<(List<Int>, Size)> = Set() }

fn Search.can_make_up(edit self, shortfall: List<Int>, turns: [Turn]) -> Bool {
  if shortfall.all(count => count == 0) { return true }
  turn = turns.first() else return false
  if not @tried.add((shortfall, turns.size)) or @is_outweighed(shortfall, turns) { return false }
  for option, gives in turn.gives {
    left = less(shortfall, gives)
    if less(left, turn.most_after).any(count => count > 0) { continue }

    // allow(may-not-terminate): each level takes one brigade's turn, so it ends when all have.
    if @can_make_up(left, turns[1..]) {
      @picks[turn.brigade] = option
      return true
    }
  }

  false
}

// Any number gives the same answers. More of them rule out more, and take longer.
const weighings = 10

// Returns true only if the turns can't make up the shortfall. That's so if the needs can be given
// weights by which it's more than each turn's heaviest option, all added up. Without this, needs
// that compete for the same crews would find that out only by trying every way to share them.
fn Search.is_outweighed(edit self, shortfall: [Int], turns: [Turn]) -> Bool {
  for _ in 0..weighings {
    var lack = copy shortfall
    for turn in turns {
      heaviest = turn.gives.max_by(counts => @weigh(counts)) else panic("one option is in use")
      for at, count in heaviest { lack[at] -= count }
    }

    if @weigh(lack) > 0 { return true }

    // The needs that were left short count for more next time.
    for at, edit weight in @weights { weight = max(weight + lack[at], 0) }
  }

  false
}

fn Search.weigh(self, counts: [Int]) -> Int {
  var total = 0
  for at, count in counts { total += count * @weights[at] }
  total
}

// What's left of a shortfall. A surplus is worth nothing, so it counts as 0.
fn less(shortfall: [Int], given: [Int]) -> List<Int> {
  List.filled_by(shortfall.size, at => max(shortfall[at] - given[at], 0))
}
