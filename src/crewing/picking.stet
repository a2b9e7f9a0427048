// The search behind ../crewing.stet. It picks an option for each brigade, so that they make up each
// need's shortfall between them. Any list that's "by need" has just the needs that are at stake.
import ../cover { shortfall_after }

// What one option would give. `serves` lists a need once for each vehicle that counts for it, and
// `counts` says the same by need.
pub data Offer { option: Size, serves: List<Size>, counts: List<Int> }

// A brigade whose choice matters.
pub type Turn {
  brigade: Size,
  offers: Frozen<List<Frozen<Offer>>>,  // those that are still open
  most: Frozen<Map<Size, Int>>,  // the most that one of them gives to each need that they serve
}

pub fn Turn.new(brigade: Size, take offers: List<Frozen<Offer>>) -> Turn {
  var most = Map<Size, Int>()
  for offer in offers {
    for need in offer.serves {
      edit count = most.get_or_insert(need, 0)
      count = max(count, offer.counts[need])
    }
  }

  Turn { brigade, offers: Frozen.of(offers), most: Frozen.of(most) }
}

pub type Picker {
  pub readonly picks: List<Size>,  // by brigade
  blame: List<F64> = [],           // by need: grows with its part in each dead end
  weights: List<Int> = [],         // by need
  tried: Set<(List<Int>, List<Size>)> = Set(),
}

pub fn Picker.new(picks: [Size]) -> Picker { Picker { picks } }

// Changes the picks so that they make up the shortfall, or returns false if none would. It may be
// called again with more needs at the end, and goes by what it has learned of the others.
pub fn Picker.make_up(edit self, shortfall: [Int], take turns: List<Turn>) -> Bool {
  @blame.grow_to(shortfall.size, 1.0)
  @weights.grow_to(shortfall.size, first_weight)
  @tried = Set()
  @explore(shortfall, turns)
}

fn Picker.explore(edit self, shortfall: [Int], take turns: List<Turn>) -> Bool {
  if shortfall.all(count => count == 0) { return true }

  // Many choices leave the same shortfall for the same brigades, and that's only tried once.
  if not @tried.add((copy shortfall, turns.map(turn => turn.brigade))) { return false }
  spare = close_offers(edit turns, shortfall)
  if @is_dead_end(shortfall, spare, turns) { return false }

  next = turns.find_max_by(turn => @urgency(turn, shortfall, spare))
    else panic("a shortfall with no turns left is a dead end")
  turn = turns.remove(next)
  for offer in turn.offers {
    // allow(may-not-terminate): each level takes one brigade's turn, so it ends when all have.
    if @explore(shortfall_after(shortfall, offer.counts), copy turns) {
      @picks[turn.brigade] = offer.option
      return true
    }
  }

  false
}

// If it is, the needs that make it so are blamed.
fn Picker.is_dead_end(edit self, shortfall: [Int], spare: [Int], turns: [Turn]) -> Bool {
  if spare.find_where(count => count < 0) is some(need) {
    @blame[need] += 1.0
    return true
  }

  if not @is_outweighed(shortfall, turns) { return false }
  for need, weight in @weights { @blame[need] += F64(weight) / F64(top_weight) }
  true
}

// A brigade with no choice goes first, and then one whose needs are tight and have given trouble.
// Taken as they're listed, a clash in one corner would be found again for every choice elsewhere.
fn Picker.urgency(self, turn: Turn, shortfall: [Int], spare: [Int]) -> (Bool, F64) {
  var strain = 0.0
  for need, _ in turn.most {
    if shortfall[need] > 0 { strain += @blame[need] / F64(spare[need] + 1) }
  }

  (turn.offers.size == 1, strain / F64(turn.offers.size))
}

// Drops each offer that would leave a need short whatever the other brigades did. Returns how many
// vehicles each need could then do without, and stops if that's below 0 for any.
fn close_offers(edit turns: [Turn], shortfall: [Int]) -> List<Int> {
  loop {
    var spare = shortfall.map(count => -count)
    for turn in turns {
      for need, most in turn.most { spare[need] += most }
    }

    if spare.any(count => count < 0) { return spare }
    open = turns.sum(turn => turn.offers.size)
    for edit turn in turns {
      if turn.narrowed(spare) is some(narrower) { turn = narrower }
    }

    if turns.sum(turn => turn.offers.size) == open { return spare }
  }
}

// Finds a need that some offers would leave short, and returns the turn without those.
fn Turn.narrowed(self, spare: [Int]) -> Turn? {
  for need, most in @most {
    least = most - spare[need]
    if least > 0 and @offers.any(offer => offer.counts[need] < least) {
      return Turn(@brigade, @offers.filter(offer => offer.counts[need] >= least))
    }
  }

  none
}

// Any numbers give the same answers. More weighings rule out more, and take longer.
const weighings = 20
const first_weight = 1000
const top_weight = 10_000

// Returns true only if the turns can't make up the shortfall. That's so if the needs can be given
// weights by which it's more than each turn's heaviest offer, all added up. Without this, needs
// that compete for the same crews would find that out only by trying every way to share them.
fn Picker.is_outweighed(edit self, shortfall: [Int], turns: [Turn]) -> Bool {
  for need, edit weight in @weights {
    if shortfall[need] == 0 { weight = 0 }
  }

  var drift = List.filled(shortfall.size, 0.0)
  for _ in 0..weighings {
    var lack = copy shortfall
    for turn in turns {
      heaviest = turn.offers.max_by(offer => offer.serves.sum(need => @weights[need]))
        else panic("the offer that gives a need the most is never closed")
      for need in heaviest.serves { lack[need] -= 1 }
    }

    var excess = 0
    for need, count in lack { excess += count * @weights[need] }
    if excess > 0 { return true }

    // The needs that were left short count for more next time. Some of the last change is kept, or
    // the weights would only swing to and fro.
    for need, edit change in drift {
      change = 0.7 * change + F64(lack[need])
      if change < 0.0 and @weights[need] == 0 { change = 0.0 }
    }

    @weights = shifted(@weights, drift, first_weight - excess) else break
  }

  false
}

// Moves the weights far enough along `drift` to add about `gain` to the excess, and scales them to
// the top weight. Returns none if there's nowhere to go, or no weight would be left. Any
// weights from 0 up make a sound test, so rounding here can't change an answer.
fn shifted(weights: [Int], drift: [F64], gain: Int) -> List<Int>? {
  length = drift.sum(change => change * change)
  if length == 0.0 { return none }
  moved = List.filled_by(weights.size, at => F64(weights[at]) + drift[at] * F64(gain) / length)
  top = try moved.max()
  if top <= 0.0 { return none }
  moved.map(weight => (weight / top * F64(top_weight)).to_int_clamped(0, top_weight))
}
