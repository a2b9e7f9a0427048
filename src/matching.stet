// Gives each seat a different holder from that seat's pool. Holders are numbered from 0.
//
// The search adds and removes a few seats at a time, so this keeps its answer between calls, where
// the graph library's matching would start again.

// Those who may hold a seat, with the first choice first.
pub type Pool = Frozen<List<Size>>

pub data Seat { pool: Pool, holder: Size }
pub type Matching { pub readonly seats: List<Seat>, seat_of: List<Size?> }

pub fn Matching.new(holders: Size) -> Matching {
  Matching { seats: [], seat_of: List.filled(holders, none) }
}

// Adds `count` seats, and changes who holds the earlier ones if that's needed. Returns false, with
// no seat added, if they can't all be filled at once.
pub fn Matching.add(edit self, pool: Pool, count: Int) -> Bool {
  size_before = @seats.size
  for _ in 0..count {
    holder = pool.first_where(each => @seat_of[each] is none) else @free_one_of(pool) else {
      @truncate(size_before)
      return false
    }

    @seat_of[holder] = @seats.size
    @seats.push(Seat { pool, holder })
  }

  true
}

// Whether the seats can't all be filled without this holder. It may change who holds them.
pub fn Matching.depends_on(edit self, holder: Size) -> Bool {
  @seat_of[holder] is not none and @free_one_of(Frozen.of([holder])) is none
}

// Removes all but the first `size` seats.
pub fn Matching.truncate(edit self, size: Size) {
  for seat in @seats[size..] { @seat_of[seat.holder] = none }
  @seats.truncate(size)
}

// Frees one of a pool who are all seated, by the shortest chain of replacements that ends with
// somebody who has no seat.
fn Matching.free_one_of(edit self, pool: Pool) -> Size? {
  var would_replace: List<Size?> = List.filled(@seat_of.size, none)
  var is_seen = List.filled(@seat_of.size, false), waiting = Deque<Size>()
  for holder in pool {
    is_seen[holder] = true
    waiting.push_back(holder)
  }

  while waiting.pop_front() is some(holder) {
    seat = @seat_of[holder] else return @shift_along(holder, would_replace)
    for other in @seats[seat].pool {
      if is_seen[other] { continue }
      is_seen[other] = true
      would_replace[other] = holder
      waiting.push_back(other)
    }
  }

  none
}

// Has each holder in the chain take the next one's seat, and returns the last, who is then free.
fn Matching.shift_along(edit self, first: Size, would_replace: [Size?]) -> Size {
  var free = first
  while would_replace[free] is some(replaced) {
    seat = @seat_of[replaced].take() else panic("only a seated holder is replaced")
    @seats[seat].holder = free
    @seat_of[free] = seat
    free = replaced
  }

  free
}
