// Chooses which of its vehicles each brigade crews, with the loans and moves fixed. That set is its
// lineup. Unlike the search for loans and moves, this one never gives up.
//
// crewing/lineups.stet lists the lineups that one brigade could have, and crewing/picking.stet
// searches for one from each that give the needs their cover. deployment.stet then seats people.
import ./cover { secured_cover, shortfall_after }
import ./crewing/lineups { Lineup }
import ./crewing/picking { Offer, Picker, Turn }
import ./crews { Roster }
import ./deployment { Posting }
import ./draft { Assignment, Duty, duties_of }
import ./needs { TownNeed, needs_of, served_by }

// The positions of as many vehicles as their own brigades can crew at once.
pub fn most_at_home(roster: Roster) -> List<Size> {
  roster.group.stations.flat_map(
    station => lineups.most_crewed(roster, roster.fleet_at(station.name))
  )
}

// Crews a brigade's vehicles afresh if that makes more crews, or as many with fewer people, and
// leaves no need short or shorter. Others may change vehicles to allow it, if they lose nothing.
pub fn make_most_crews(edit assignments: [Assignment], roster: Roster) {
  group = roster.group
  needs = needs_of(group)
  unlent = roster.without(assignments.filter(each => each.duty is :lent(_)))
  var crewing = Crewing(unlent, needs, duties_of(assignments))
  drafted = crewing.in_use()

  // One pass is enough, since no secured cover and no brigade's merit ever falls.
  for brigade in 0..group.stations.size {
    loop {
      secured = secured_cover(needs, crewing.cover())
      crewing = crewing.better_for(brigade, secured) else break
    }
  }

  for brigade, lineup in crewing.in_use() {
    if lineup == drafted[brigade] { continue }
    fleet = roster.fleet_at(group.stations[brigade].name)
    left = fleet.filter(at => assignments[at].duty is not :lent(_))
    crew_afresh(edit assignments, unlent, left, lineup)
  }
}

// Stands down all the crews of a brigade's `fleet`, and makes new ones for those that are `chosen`.
fn crew_afresh(edit assignments: [Assignment], roster: Roster, fleet: [Size], chosen: [Size]) {
  group = roster.group
  postings = chosen.map(at => {
    duty = if assignments[at].duty is :uncrewed { Duty.home } else { assignments[at].duty }
    Posting.unlent(roster, at, duty)
  })

  for at in fleet {
    assignments[at] = Assignment { vehicle: group.vehicles[at].name, duty: :uncrewed, crew: [] }
  }

  deployment.name_crews(edit assignments, group, postings, deployment.seat_all(group, postings))
}

// `serves` lists a need once for each of the lineup's vehicles that counts for it.
data Option { lineup: Lineup, merit: (Int, Int), serves: List<Size> }

// The lineups that each brigade could have. Its methods take `targets`, which is the cover that
// each need has to get.
pub type Crewing {
  needs: Size,
  brigades: List<List<Option>>,  // by station, with the option that's in use first
}

// Starts with the vehicles that `duties` has at home or moved. `roster` has nobody who's lent.
pub fn Crewing.new(roster: Roster, needs: [TownNeed], duties: [Duty]) -> Crewing {
  group = roster.group
  serves = List.filled_by(duties.size, at => {
    served_by(needs, group.vehicles[at], if duties[at] is :uncrewed { :home } else { duties[at] })
  })

  brigades = group.stations.map(station => {
    fleet = roster.fleet_at(station.name).filter(at => duties[at] is not :lent(_))
    crewed = fleet.filter(at => duties[at] is not :uncrewed)
    moved = fleet.filter(at => duties[at] is :moved(_))
    others =
      lineups.worth_trying(roster, fleet, moved, serves).filter(each => each.sorted() != crewed)
    ([crewed] + others).map(lineup => Option {
      lineup,
      merit: lineups.merit(group, lineup),
      serves: lineup.flat_map(at => serves[at]),
    })
  })

  Crewing { needs: needs.size, brigades }
}

// The lineup that's in use at each station.
pub fn Crewing.in_use(self) -> List<Lineup> { @brigades.map(options => options[0].lineup) }

// For each need, the crewed vehicles that count for it.
pub fn Crewing.cover(self) -> List<Int> { @cover_with(@picks_in_use()) }

fn Crewing.picks_in_use(self) -> List<Size> { List.filled(@brigades.size, 0) }

fn Crewing.cover_with(self, picks: [Size]) -> List<Int> {
  var cover = List.filled(@needs, 0)
  for at, options in @brigades {
    for need in options[picks[at]].serves { cover[need] += 1 }
  }

  cover
}

// The most that one need can get while the others have their targets, which they must have already.
pub fn Crewing.find_most(edit self, need: Size, take targets: List<Int>) -> Int {
  loop {
    most = @cover()[need]
    targets[need] = most + 1
    @adopt(@find_picks(@picks_in_use(), targets) else return most)
  }
}

// Lineups that keep the targets, in which this brigade has more merit and no other has less.
fn Crewing.better_for(self, brigade: Size, targets: [Int]) -> Crewing? {
  better = @brigades[brigade].filter(option => option.merit > @brigades[brigade][0].merit)
  if better.is_empty() { return none }

  brigades = @brigades.map(options => options.filter(option => option.merit >= options[0].merit))
  var trial = Crewing { needs: @needs, brigades }
  trial.brigades[brigade] = better
  if trial.try_for(targets) { trial } else { none }
}

// Changes to lineups that give each need its target, or returns false if there are none. Each
// brigade in turn has its first option that allows it, whichever the search happened to find.
pub fn Crewing.try_for(edit self, targets: [Int]) -> Bool {
  var picks = @find_picks(@picks_in_use(), targets) else return false
  var settled = copy self, firsts = List<Size>()
  for brigade, options in @brigades {
    known = replace(edit picks[brigade], 0)
    for at, option in options {
      settled.brigades[brigade] = [option]
      if at < known { picks = settled.find_picks(picks, targets) else continue }
      firsts.push(at)
      break
    }
  }

  @adopt(firsts)
  true
}

fn Crewing.adopt(edit self, picks: [Size]) {
  for at, edit options in @brigades { options.swap(0, picks[at]) }
}

// An option for each brigade, such that each need has its target. It tries those in `start` first.
//
// A change seldom matters to more than a few needs, so the picker only hears of a need once one of
// its answers has left it short. If those few can't all be met, then nor can the whole list.
fn Crewing.find_picks(self, start: [Size], targets: [Int]) -> List<Size>? {
  var picker = Picker(start), at_stake = List<Size>()
  loop {
    heard_of = at_stake.size
    for need, count in @cover_with(picker.picks) {
      if count < targets[need] { at_stake.push(need) }
    }

    if at_stake.size == heard_of { return picker.picks }
    (shortfall, turns) = @turns_for(at_stake, targets, picker.picks)
    if not picker.make_up(shortfall, turns) { return none }
  }
}

// What these needs lack after the brigades whose choice is nothing to them, and a turn for each of
// the other brigades, with its pick first.
fn Crewing.turns_for(
  self,
  at_stake: [Size],
  targets: [Int],
  picks: [Size],
) -> (List<Int>, List<Turn>) {
  var places: List<Size?> = List.filled(@needs, none)
  for at, need in at_stake { places[need] = at }

  var shortfall = at_stake.map(need => targets[need]), turns = List<Turn>()
  for brigade, options in @brigades {
    var offers = List.filled_by(options.size, option => {
      serves = options[option].serves.filter_map(need => places[need])
      var counts = List.filled(at_stake.size, 0)
      for need in serves { counts[need] += 1 }
      Frozen.of(Offer { option, serves, counts })
    })

    if offers.all(offer => offer.counts == offers[0].counts) {
      shortfall = shortfall_after(shortfall, offers[0].counts)
    } else {
      offers.swap(0, picks[brigade])
      turns.push(Turn(brigade, offers))
    }
  }

  (shortfall, turns)
}
